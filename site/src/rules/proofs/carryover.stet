// What's proved of loading another file, and then the lemmas for it.
part of carryover

// Every decision that the clerk is told she'll keep is still there once the next file is loaded.
pub proof fn kept_decisions_come_back(book: Book, next: Frozen<Month>) {
  claim if kept_in(next, book) returns kept and Book(next, kept) returns after {
    after.decisions == kept
  }

  survivors_fit(book.month.value, next.value, book.decisions)
  if unchanged_in(next.value, book) returns unchanged
      and reopened_by(next, book, unchanged) returns reopened
      and kept_in(next, book) returns kept
      and Book(next, kept) returns after {
    the_rest_fit(next.value, unchanged, reopened)
    survivors_stand(book, next.value, reopened, after.ledger.amendments, after.ledger.voids)
    replay_keeps_all(next.value, after.ledger.amendments, after.ledger.voids, kept)
  }
}

// Loading a file never bills a ticket with the clerk's weight unless she had one like it before
// her: the same truck, hauler and stored figure, in the same month.
pub proof fn kept_weights_bring_no_surprise(book: Book, next: Frozen<Month>, ticket: Ticket) {
  require next.tickets.has(ticket)
  claim if kept_in(next, book) returns kept
      and Book(next, kept) returns after
      and after.ledger.bill(ticket)?.empty.source == :dated {
    any seen in book.month.tickets {
      (seen.vehicle, seen.hauler, seen.stored) == (ticket.vehicle, ticket.hauler, ticket.stored)
        and (seen.date.year, seen.date.month) == (ticket.date.year, ticket.date.month)
    }
  }

  if kept_in(next, book) returns kept
      and Book(next, kept) returns after
      and after.ledger.weights.filter(it => it.covers(ticket)).last() is some(dated) {
    kept_decisions_come_back(book, next)
    prove after.ledger.weights.has(dated) and dated.covers(ticket)
    prove kept.has(:date_weight(dated))
    prove overrules_no_more(dated, book.month.value, next.value)
  }
}

spec fn carried(
  month: Month,
  next: Month,
  decisions: [Decision],
  reopened: Set<Text>,
) -> [Decision] {
  decisions.filter(it => survives(it, month, next)).filter(it => not accepts_any(it, reopened))
}

// A kept pairing's ticket is unchanged, and so keeps its amendments and its void too.
proof fn survivors_stand(
  book: Book,
  next: Month,
  reopened: Set<Text>,
  amendments: Amendments,
  voids: Voids,
) {
  spec kept = carried(book.month.value, next, book.decisions, reopened)

  require are_latest(amendments, next, kept) and are_voided(voids, next, kept)

  claim all_stand(next, amendments, voids, kept) and none_clash(next, voids, kept)

  prove every number: Text {
    amendments.get(number)
      == if next.ticket(number) == book.month.ticket(number) {
        book.ledger.amendments.get(number)
      } else {
        none
      }
  } by {
    amendments_kept(book.month.value, next, book.decisions, reopened, number)
  }

  prove every decision in kept {
    book.decisions.has(decision) and is_paired_alike(decision, book, next, voids)
  } by {
    survivor_is_paired_alike(book, next, reopened, voids, decision)
  }

  prove every decision in kept { stands(next, amendments, voids, decision) } by {
    survivor_stands(
      book.month.value, next, book.ledger.amendments, amendments, book.ledger.voids, voids,
      decision,
    )
  }
}

spec fn is_paired_alike(decision: Decision, book: Book, next: Month, voids: Voids) -> Bool {
  :pair(it) = decision else return true
  voids.has(it.ticket) == book.ledger.voids.has(it.ticket)
    and next.stray(it.exit) == book.month.stray(it.exit)
}

proof fn survivor_is_paired_alike(
  book: Book,
  next: Month,
  reopened: Set<Text>,
  voids: Voids,
  decision: Decision,
) {
  spec kept = carried(book.month.value, next, book.decisions, reopened)

  require are_voided(voids, next, kept) and kept.has(decision)

  claim book.decisions.has(decision) and is_paired_alike(decision, book, next, voids)

  prove book.decisions.has(decision) and survives(decision, book.month.value, next)
  prove fits(book.month.value, [], decision)
  if decision is :pair(it) {
    prove next.ticket(it.ticket) == book.month.ticket(it.ticket)
      and next.stray(it.exit) == book.month.stray(it.exit)
    prove every made in book.decisions {
      if made is :void(voiding) and voiding.ticket == it.ticket {
        survives(made, book.month.value, next) and kept.has(made)
      }
    }

    prove has_void(kept, it.ticket) == has_void(book.decisions, it.ticket)
  }
}

proof fn survivor_stands(
  month: Month,
  next: Month,
  before: Amendments,
  after: Amendments,
  old_voids: Voids,
  voids: Voids,
  decision: Decision,
) {
  require fits(month, [], decision)
    and survives(decision, month, next)
    and stands(month, before, old_voids, decision)
  require if decision is :pair(it) { voids.has(it.ticket) == old_voids.has(it.ticket) }
  require every number: Text {
    after.get(number)
      == if next.ticket(number) == month.ticket(number) { before.get(number) } else { none }
  }

  claim stands(next, after, voids, decision)
}

// A ticket's amendments are kept or lost together.
proof fn amendments_kept(
  month: Month,
  next: Month,
  decisions: [Decision],
  reopened: Set<Text>,
  number: Text,
) {
  spec kept = carried(month, next, decisions, reopened).filter(it => amends(next, it, number))
  claim if next.ticket(number) == month.ticket(number) {
    kept == decisions.filter(it => amends(month, it, number))
  } else {
    kept.is_empty()
  }
}

proof fn survivors_fit(month: Month, next: Month, decisions: [Decision]) {
  require all_fit(month, decisions)
  claim all_fit(next, decisions.filter(it => survives(it, month, next)))

  if decisions.last() is some(last) {
    earlier = decisions[..decisions.size - 1]
    kept = earlier.filter(it => survives(it, month, next))
    survivors_fit(month, next, earlier)
    if survives(last, month, next) { survivor_fits(month, next, earlier, kept, last) }
  }
}

proof fn survivor_fits(
  month: Month,
  next: Month,
  earlier: [Decision],
  kept: [Decision],
  decision: Decision,
) {
  require fits(month, earlier, decision) and survives(decision, month, next)
  require every it in kept { earlier.has(it) and survives(it, month, next) }
  require all_fit(month, earlier)
  claim fits(next, kept, decision)
}

proof fn the_rest_fit(month: Month, decisions: [Decision], reopened: Set<Text>) {
  require all_fit(month, decisions)
  claim all_fit(month, decisions.filter(it => not accepts_any(it, reopened)))

  if decisions.last() is some(last) {
    earlier = decisions[..decisions.size - 1]
    the_rest_fit(month, earlier, reopened)
    prove fits(month, earlier.filter(it => not accepts_any(it, reopened)), last)
  }
}
