// Takes a decision back, unless a pairing is in the way. One can be in an amendment's way too.
part of book

// A paired exit would be no lighter than the loaded truck, or another ticket's own, or also serve a
// ticket that's no longer void.
pub type Harm = too_heavy | own_exit | two_visits

// A pairing that wouldn't stand after a change, and so has to be taken back first.
pub data Obstacle { pairing: Pairing, harm: Harm }

// Fails with an Obstacle if a pairing rests on the decision.
pub fn Book.decisions_without(self, index: Size) -> List<Decision> {
  require index < @decisions.size
  spec rest = @decisions[..index] + @decisions[index + 1..]
  claim if succeeds { result == rest }
  claim succeeds or @decisions[index] is :amend(_) | :void(_)
  claim every amendments: Amendments {
    every voids: Voids {
      if are_latest(amendments, @month.value, rest) and are_voided(voids, @month.value, rest) {
        succeeds
          == (all_stand(@month.value, amendments, voids, rest)
            and none_clash(@month.value, voids, rest))
      }
    }
  }

  prove if @decisions[index] is not :amend(_) {
    every number: Text {
      latest(@month.value, rest, number) == latest(@month.value, @decisions, number)
    }
  }

  prove all_stand(@month.value, @ledger.amendments, @ledger.voids, rest)
  prove every voids: Voids {
    if are_voided(voids, @month.value, rest) {
      none_clash(@month.value, voids, rest)
        == not (@decisions[index] is :void(it) and @rival_of(it.ticket) is not none)
    }
  } by {
    if are_voided(voids, @month.value, rest) { only_a_rival_clashes(self, index, voids) }
  }

  var others = copy @decisions
  found = match others.remove(index) {
    :amend(_) => @obstacle_under(latest_amendments(@month.value, others), @ledger.voids)
    :void(it) =>
      @rival_of(it.ticket) else @obstacle_under(@ledger.amendments, voids_in(@month.value, others))
    :accept(_) | :pair(_) | :date_weight(_) => none
  }

  if found is some(obstacle) { fail obstacle }
  others
}

// The pairing that has taken a void ticket's exit, or a repeat of it.
fn Book.rival_of(self, number: Str) -> Obstacle? {
  (ticket, exit) = try @ledger.paired_as((try @ledger.pairs.get(number)).weighing())
  Obstacle { pairing: Pairing { ticket, exit }, harm: :two_visits }
}

pub fn Book.obstacle_to(self, amendment: Amendment) -> Obstacle? {
  claim (result is none) == every ticket, exit in @ledger.pairs {
    (ticket != amendment.ticket or exit.weight < amendment.weights.loaded)
      and (@ledger.voids.has(ticket)
        or exit.number != amendment.ticket
        or amendment.weights.exit != exit.weight
        or not (@month.ticket(exit.number) is some(namesake) and is_within_a_day(exit, namesake)))
  }

  var amendments = copy @ledger.amendments
  amendments[amendment.ticket] = amendment
  prove every decision in @decisions {
    if decision is :pair(it) {
      @month.stray(it.exit) is some(exit) and @ledger.pairs.get(it.ticket) == exit
    }
  }

  @obstacle_under(amendments, @ledger.voids)
}

fn Book.obstacle_under(self, amendments: Amendments, voids: Voids) -> Obstacle? {
  claim (result is none) == all_stand(@month.value, amendments, voids, @decisions)
  claim if result is some(it) {
    @decisions.has(:pair(it.pairing))
      and not stands(@month.value, amendments, voids, :pair(it.pairing))
  }

  fallen = try @decisions.first_where(it => not stands(@month.value, amendments, voids, it))
  :pair(pairing) = fallen else panic("only a pairing can fall")
  exit = @month.stray(pairing.exit) else panic("a paired exit is in the month")
  is_own = is_retyped_exit(exit, @month.value, amendments) and not voids.has(pairing.ticket)
  Obstacle { pairing, harm: if is_own { :own_exit } else { :too_heavy } }
}
