part of book

proof fn replay_keeps_all(month: Month, amendments: Amendments, decisions: [Decision]) {
  require all_fit(month, decisions) and all_stand(month, amendments, decisions)
  claim replayed(month, amendments, decisions) == decisions

  if decisions.size > 0 {
    replay_keeps_all(month, amendments, decisions[..decisions.size - 1])
  }
}

proof fn others_still_fit(month: Month, decisions: [Decision], index: Size) {
  require all_fit(month, decisions) and index < decisions.size
  claim all_fit(month, decisions[..index] + decisions[index + 1..])
}

proof fn same_decisions_same_bill(a: Book, b: Book, ticket: Ticket) {
  require a.month.strays == b.month.strays
  require a.decisions.filter(it => may_reprice(it, ticket))
    == b.decisions.filter(it => may_reprice(it, ticket))
  claim a.ledger.bill(ticket) == b.ledger.bill(ticket)

  // A bill reads only the weights that cover its ticket, and that ticket's pairing.
  weights_that_cover(a.decisions, ticket)
  weights_that_cover(b.decisions, ticket)
  prove a.ledger.pairs.get(ticket.number) == b.ledger.pairs.get(ticket.number)
}

proof fn weights_that_cover(decisions: [Decision], ticket: Ticket) {
  claim decisions.filter_map(weight_in).filter(dated => dated.covers(ticket))
    == decisions.filter(it => may_reprice(it, ticket)).filter_map(weight_in)
}

proof fn survivors_fit(month: Month, next: Month, decisions: [Decision]) {
  require all_fit(month, decisions)
  claim all_fit(next, decisions.filter(it => survives(it, month, next)))

  if decisions.last() is some(last) {
    earlier = decisions[..decisions.size - 1]
    kept = earlier.filter(it => survives(it, month, next))
    survivors_fit(month, next, earlier)
    if survives(last, month, next) { survivor_fits(month, next, earlier, kept, last) }
  }
}

proof fn survivor_fits(
  month: Month,
  next: Month,
  earlier: [Decision],
  kept: [Decision],
  decision: Decision,
) {
  require fits(month, earlier, decision) and survives(decision, month, next)
  require every it in kept { earlier.has(it) and survives(it, month, next) }
  require all_fit(month, earlier)
  claim fits(next, kept, decision)
}

proof fn the_rest_fit(month: Month, decisions: [Decision], reopened: Set<Text>) {
  require all_fit(month, decisions)
  claim all_fit(month, decisions.filter(it => not accepts_any(it, reopened)))

  if decisions.size > 0 {
    the_rest_fit(month, decisions[..decisions.size - 1], reopened)
  }
}
