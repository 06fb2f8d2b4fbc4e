// Says which decisions can be in a book together, and which amendments and voids are then in force.
// The claims on replaying, taking back and loading a file are all put in these terms.
import ./amendments { Amendment, Amendments, Voids, loaded_under }
import ./decisions { Decision, has_acceptance, has_void }
import ./exits { could_follow, is_retyped_exit }
import ./month { Month }

// Whether a decision can come after the `earlier` ones, whatever weights and voids are in force.
internal spec fn fits(month: Month, earlier: [Decision], decision: Decision) -> Bool {
  match decision {
    :accept(acceptances) => (every it in acceptances {
      month.ticket(it.ticket) is not none and not has_void(earlier, it.ticket)
    }) and any it in acceptances { not has_acceptance(earlier, it) }
    :pair(it) => month.ticket(it.ticket) is some(ticket)
      and month.stray(it.exit) is some(exit)
      and could_follow(exit, ticket)
      and not has_void(earlier, it.ticket)
      and every made in earlier {
        if made is :pair(other) { other.ticket != it.ticket }
      }
    :date_weight(dated) => any ticket in month.tickets { dated.is_for(ticket) }
    :amend(it) => is_suitable(month, it)
    :void(it) => month.ticket(it.ticket) is not none and not has_void(earlier, it.ticket)
  }
}

internal spec fn all_fit(month: Month, decisions: [Decision]) -> Bool {
  every at, decision in decisions { fits(month, decisions[..at], decision) }
}

// A pairing answers to the weights in force, and not to those that it was made under. So it stays
// when an amendment that let it be made is taken back, if a later one allows it too. While
// it's set aside, its exit may be another ticket's own.
internal fn stands(month: Month, amendments: Amendments, voids: Voids, decision: Decision) -> Bool {
  :pair(it) = decision else return true
  (some(ticket), some(exit)) = (month.ticket(it.ticket), month.stray(it.exit)) else return true
  exit.weight < loaded_under(amendments, ticket)
    and (voids.has(it.ticket) or not is_retyped_exit(exit, month, amendments))
}

internal spec fn all_stand(
  month: Month,
  amendments: Amendments,
  voids: Voids,
  decisions: [Decision],
) -> Bool {
  every decision in decisions { stands(month, amendments, voids, decision) }
}

// Whether two pairings would have one weighing serve two visits. This too goes by the voids that
// are in force, whenever they were made.
internal spec fn clash(month: Month, voids: Voids, first: Decision, second: Decision) -> Bool {
  first is :pair(a)
    and second is :pair(b)
    and a.ticket != b.ticket
    and not voids.has(a.ticket)
    and not voids.has(b.ticket)
    and month.stray(a.exit)?.weighing() == month.stray(b.exit)?.weighing()
}

internal spec fn none_clash(month: Month, voids: Voids, decisions: [Decision]) -> Bool {
  every first in decisions {
    every second in decisions { not clash(month, voids, first, second) }
  }
}

internal spec fn can_join(
  month: Month,
  amendments: Amendments,
  voids: Voids,
  earlier: [Decision],
  decision: Decision,
) -> Bool {
  fits(month, earlier, decision)
    and stands(month, amendments, voids, decision)
    and every made in earlier { not clash(month, voids, made, decision) }
}

// The saved decisions that can each join those that were kept before it.
internal spec fn replayed(
  month: Month,
  amendments: Amendments,
  voids: Voids,
  saved: [Decision],
) -> [Decision] {
  last = saved.last() else return []
  kept = replayed(month, amendments, voids, saved[..saved.size - 1])
  if can_join(month, amendments, voids, kept, last) { kept + [last] } else { kept }
}

internal fn is_suitable(month: Month, amendment: Amendment) -> Bool {
  month.ticket(amendment.ticket) is some(ticket) and amendment.weights.suits(ticket)
}

internal spec fn amends(month: Month, decision: Decision, number: Text) -> Bool {
  decision is :amend(it) and it.ticket == number and is_suitable(month, it)
}

internal spec fn latest(month: Month, decisions: [Decision], number: Text) -> Amendment? {
  if decisions.filter(it => amends(month, it, number)).last() is some(:amend(it)) {
    it
  } else {
    none
  }
}

// Whether these are each ticket's latest amendment, and no others.
internal spec fn are_latest(amendments: Amendments, month: Month, decisions: [Decision]) -> Bool {
  every number: Text { amendments.get(number) == latest(month, decisions, number) }
}

internal fn latest_amendments(month: Month, decisions: [Decision]) -> Amendments {
  claim are_latest(result, month, decisions)

  var amendments = Amendments()
  for decision in decisions {
    if decision is :amend(it) and is_suitable(month, it) { amendments[it.ticket] = it }
  }

  amendments
}

// Whether these are the month's tickets that the decisions void, and no others.
internal spec fn are_voided(voids: Voids, month: Month, decisions: [Decision]) -> Bool {
  every number: Text {
    voids.has(number) == (has_void(decisions, number) and month.ticket(number) is not none)
  }
}

internal fn voids_in(month: Month, decisions: [Decision]) -> Voids {
  claim are_voided(result, month, decisions)

  var voids = Voids()
  for decision in decisions {
    if decision is :void(it) and month.ticket(it.ticket) is not none and not voids.has(it.ticket) {
      voids[it.ticket] = it.note
    }
  }

  voids
}

// A replay drops nothing from decisions that can all be together.
internal proof fn replay_keeps_all(
  month: Month,
  amendments: Amendments,
  voids: Voids,
  decisions: [Decision],
) {
  require all_fit(month, decisions) and all_stand(month, amendments, voids, decisions)
  require none_clash(month, voids, decisions)
  claim replayed(month, amendments, voids, decisions) == decisions

  if decisions.size > 0 {
    replay_keeps_all(month, amendments, voids, decisions[..decisions.size - 1])
  }
}
