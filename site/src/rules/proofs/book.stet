part of book

proof fn replay_keeps_all(
  month: Month,
  amendments: Amendments,
  voids: Voids,
  decisions: [Decision],
) {
  require all_fit(month, decisions) and all_stand(month, amendments, voids, decisions)
  require none_clash(month, voids, decisions)
  claim replayed(month, amendments, voids, decisions) == decisions

  if decisions.size > 0 {
    replay_keeps_all(month, amendments, voids, decisions[..decisions.size - 1])
  }
}

proof fn others_still_fit(month: Month, decisions: [Decision], index: Size) {
  require all_fit(month, decisions) and index < decisions.size
  claim all_fit(month, decisions[..index] + decisions[index + 1..])
}

proof fn same_decisions_same_bill(a: Book, b: Book, ticket: Ticket) {
  require identical(a.month, b.month)
  require a.decisions.filter(it => may_reprice(it, ticket))
    == b.decisions.filter(it => may_reprice(it, ticket))
  claim a.ledger.bill(ticket) == b.ledger.bill(ticket)

  // A bill reads only the weights that cover its ticket, and that ticket's own decisions.
  weights_that_cover(a.decisions, ticket)
  weights_that_cover(b.decisions, ticket)
  prove a.ledger.pairs.get(ticket.number) == b.ledger.pairs.get(ticket.number)
  own_decisions(a.month.value, a.decisions, ticket)
  own_decisions(b.month.value, b.decisions, ticket)
  prove a.ledger.amendments.get(ticket.number) == b.ledger.amendments.get(ticket.number)
  prove a.ledger.is_void(ticket) == b.ledger.is_void(ticket)
}

proof fn weights_that_cover(decisions: [Decision], ticket: Ticket) {
  claim decisions.filter_map(weight_in).filter(dated => dated.covers(ticket))
    == decisions.filter(it => may_reprice(it, ticket)).filter_map(weight_in)
}

proof fn own_decisions(month: Month, decisions: [Decision], ticket: Ticket) {
  spec own = decisions.filter(it => may_reprice(it, ticket))
  claim decisions.filter(it => amends(month, it, ticket.number))
    == own.filter(it => amends(month, it, ticket.number))
  claim has_void(decisions, ticket.number) == has_void(own, ticket.number)
}

spec fn carried(
  month: Month,
  next: Month,
  decisions: [Decision],
  reopened: Set<Text>,
) -> [Decision] {
  decisions.filter(it => survives(it, month, next)).filter(it => not accepts_any(it, reopened))
}

// A kept pairing's ticket is unchanged, and so keeps its amendments and its void too.
proof fn survivors_stand(
  book: Book,
  next: Month,
  reopened: Set<Text>,
  amendments: Amendments,
  voids: Voids,
) {
  spec kept = carried(book.month.value, next, book.decisions, reopened)

  require are_latest(amendments, next, kept) and are_voided(voids, next, kept)

  claim all_stand(next, amendments, voids, kept) and none_clash(next, voids, kept)

  prove every number: Text {
    amendments.get(number)
      == if next.ticket(number) == book.month.ticket(number) {
        book.ledger.amendments.get(number)
      } else {
        none
      }
  } by {
    amendments_kept(book.month.value, next, book.decisions, reopened, number)
  }

  prove every decision in kept { stands(next, amendments, voids, decision) } by {
    survivor_stands(
      book.month.value, next, book.ledger.amendments, amendments, book.ledger.voids, voids,
      decision,
    )
  }
}

proof fn survivor_stands(
  month: Month,
  next: Month,
  before: Amendments,
  after: Amendments,
  old_voids: Voids,
  voids: Voids,
  decision: Decision,
) {
  require fits(month, [], decision)
    and survives(decision, month, next)
    and stands(month, before, old_voids, decision)
  require if decision is :pair(it) { voids.has(it.ticket) == old_voids.has(it.ticket) }
  require every number: Text {
    after.get(number)
      == if next.ticket(number) == month.ticket(number) { before.get(number) } else { none }
  }

  claim stands(next, after, voids, decision)
}

// A ticket's amendments are kept or lost together.
proof fn amendments_kept(
  month: Month,
  next: Month,
  decisions: [Decision],
  reopened: Set<Text>,
  number: Text,
) {
  spec kept = carried(month, next, decisions, reopened).filter(it => amends(next, it, number))
  claim if next.ticket(number) == month.ticket(number) {
    kept == decisions.filter(it => amends(month, it, number))
  } else {
    kept.is_empty()
  }
}

proof fn survivors_fit(month: Month, next: Month, decisions: [Decision]) {
  require all_fit(month, decisions)
  claim all_fit(next, decisions.filter(it => survives(it, month, next)))

  if decisions.last() is some(last) {
    earlier = decisions[..decisions.size - 1]
    kept = earlier.filter(it => survives(it, month, next))
    survivors_fit(month, next, earlier)
    if survives(last, month, next) { survivor_fits(month, next, earlier, kept, last) }
  }
}

proof fn survivor_fits(
  month: Month,
  next: Month,
  earlier: [Decision],
  kept: [Decision],
  decision: Decision,
) {
  require fits(month, earlier, decision) and survives(decision, month, next)
  require every it in kept { earlier.has(it) and survives(it, month, next) }
  require all_fit(month, earlier)
  claim fits(next, kept, decision)
}

proof fn the_rest_fit(month: Month, decisions: [Decision], reopened: Set<Text>) {
  require all_fit(month, decisions)
  claim all_fit(month, decisions.filter(it => not accepts_any(it, reopened)))

  if decisions.last() is some(last) {
    earlier = decisions[..decisions.size - 1]
    the_rest_fit(month, earlier, reopened)
    prove fits(month, earlier.filter(it => not accepts_any(it, reopened)), last)
  }
}
