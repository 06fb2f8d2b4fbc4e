// Steps for the proofs in proofs/book.stet and book/taking_back.stet.
part of book

proof fn others_still_fit(month: Month, decisions: [Decision], index: Size) {
  require all_fit(month, decisions) and index < decisions.size
  claim all_fit(month, decisions[..index] + decisions[index + 1..])
}

proof fn others_amend_the_same(month: Month, decisions: [Decision], index: Size, number: Text) {
  require index < decisions.size and decisions[index] is not :amend(_)
  claim latest(month, decisions[..index] + decisions[index + 1..], number)
    == latest(month, decisions, number)
}

proof fn same_decisions_same_bill(a: Book, b: Book, ticket: Ticket) {
  require identical(a.month, b.month)
  require a.decisions.filter(it => may_reprice(it, ticket))
    == b.decisions.filter(it => may_reprice(it, ticket))
  claim a.ledger.bill(ticket) == b.ledger.bill(ticket)

  // A bill reads only the weights that cover its ticket, and that ticket's own decisions.
  weights_that_cover(a.decisions, ticket)
  weights_that_cover(b.decisions, ticket)
  prove a.ledger.pairs.get(ticket.number) == b.ledger.pairs.get(ticket.number)
  own_decisions(a.month.value, a.decisions, ticket)
  own_decisions(b.month.value, b.decisions, ticket)
  prove a.ledger.amendments.get(ticket.number) == b.ledger.amendments.get(ticket.number)
  prove a.ledger.is_void(ticket) == b.ledger.is_void(ticket)
}

proof fn same_decisions_same_pairing(a: Book, b: Book, ticket: Ticket) {
  require identical(a.month, b.month) and a.decisions == b.decisions
  claim a.ledger.pairs.get(ticket.number) == b.ledger.pairs.get(ticket.number)
}

proof fn pairs_in_use_are_kept(a: Book, b: Book) {
  require identical(a.month, b.month)
  require every decision in a.decisions { a.is_set_aside(decision) or b.decisions.has(decision) }
  claim every number, exit in a.ledger.pairs {
    a.ledger.voids.has(number) or b.ledger.pairs.get(number) == exit
  }
}

proof fn only_a_rival_clashes(book: Book, index: Size, voids: Voids) {
  require index < book.decisions.size

  spec rest = book.decisions[..index] + book.decisions[index + 1..]

  require are_voided(voids, book.month.value, rest)

  claim none_clash(book.month.value, voids, rest)
    == not (book.decisions[index] is :void(it) and book.rival_of(it.ticket) is not none)

  if book.decisions[index] is :void(it) {
    if book.rival_of(it.ticket) is none {
      nothing_else_clashes(book, it.ticket, voids)
    } else {
      a_rival_clashes(book, it.ticket, voids, rest)
    }
  } else {
    prove every number: Text { voids.has(number) == book.ledger.voids.has(number) }
  }
}

proof fn nothing_else_clashes(book: Book, number: Text, voids: Voids) {
  require book.rival_of(number) is none
  require every it: Text {
    voids.has(it) == (book.ledger.voids.has(it) and it != number)
  }

  claim none_clash(book.month.value, voids, book.decisions)

  prove every decision in book.decisions {
    if decision is :pair(it) {
      book.month.stray(it.exit) is some(exit) and book.ledger.pairs.get(it.ticket) == exit
    }
  }
}

// Once a ticket is no longer void, its own pairing clashes with the one that took its exit.
proof fn a_rival_clashes(book: Book, number: Text, voids: Voids, rest: [Decision]) {
  require book.ledger.voids.has(number) and book.rival_of(number) is not none
  require every it: Text {
    voids.has(it) == (book.ledger.voids.has(it) and it != number)
  }

  require every decision in book.decisions { decision is :void(_) or rest.has(decision) }
  claim not none_clash(book.month.value, voids, rest)

  if book.ledger.pairs.get(number) is some(exit) and book.rival_of(number) is some(rival) {
    own = Decision.pair(Pairing { ticket: number, exit: exit.number })
    prove rest.has(own) and rest.has(:pair(rival.pairing))
    prove clash(book.month.value, voids, own, :pair(rival.pairing))
  }
}

proof fn weights_that_cover(decisions: [Decision], ticket: Ticket) {
  claim decisions.filter_map(weight_in).filter(dated => dated.covers(ticket))
    == decisions.filter(it => may_reprice(it, ticket)).filter_map(weight_in)
}

proof fn own_decisions(month: Month, decisions: [Decision], ticket: Ticket) {
  spec own = decisions.filter(it => may_reprice(it, ticket))
  claim decisions.filter(it => amends(month, it, ticket.number))
    == own.filter(it => amends(month, it, ticket.number))
  claim has_void(decisions, ticket.number) == has_void(own, ticket.number)
}
