// What's proved of every book, whatever was decided, taken back or loaded.
part of book

// A void ticket is charged nothing. Any other is billed from the weights of its latest amendment,
// or else from the recorded ones, and an exit always comes before an estimate.
pub proof fn bills_go_by_the_weights_in_force(book: Book, ticket: Ticket) {
  require book.month.tickets.has(ticket)

  spec weights =
    latest(book.month.value, book.decisions, ticket.number)?.weights else recorded(ticket)
  spec bill = book.ledger.bill(ticket)
  claim (weights.exit is none) == (ticket.exit is none)
  claim if has_void(book.decisions, ticket.number) {
    bill is none and charge_of(bill) == 0
  } else if weights.exit is some(exit) {
    bill?.weight == weights.loaded - exit and bill?.empty.source == :own_exit
  } else if book.ledger.pairs.get(ticket.number) is some(exit) {
    bill?.weight == weights.loaded - exit.weight and exit.weight < weights.loaded
  } else if weights.estimate is some(estimate) {
    bill?.weight == weights.loaded - estimate and ticket.stored is none
  } else if bill is some(it) {
    it.weight == weights.loaded - it.empty.weight
  }
}

// Whatever was decided, an exit that's paired with one of the month's tickets could be that
// visit's. Unless the ticket is void, it's neither another ticket's own exit nor serves another.
pub proof fn an_exit_serves_one_visit(book: Book) {
  claim every at, ticket in book.month.tickets {
    if book.ledger.pairs.get(ticket.number) is some(exit) {
      could_follow(exit, ticket)
        and exit.weight < book.ledger.loaded(ticket)
        and every other_at, other in book.month.tickets {
          not is_own_exit(exit, other)
            and if not book.ledger.is_void(ticket) {
              not is_own_exit(exit, Ticket { ..other, exit: book.ledger.own_exit(other) })
                and (other_at == at
                  or book.ledger.is_void(other)
                  or book.ledger.pairs.get(other.number)?.number != exit.number)
            }
        }
    }
  }
}

// Stray exits with the same date, time and weight serve one visit between them. Every book is like
// this, whether it was decided, loaded or read back from the browser.
pub proof fn a_weighing_serves_one_visit(book: Book) {
  claim every ticket, exit in book.ledger.pairs {
    every other_ticket, other in book.ledger.pairs {
      ticket == other_ticket
        or has_void(book.decisions, ticket)
        or has_void(book.decisions, other_ticket)
        or (exit.date, exit.time, exit.weight) != (other.date, other.time, other.weight)
    }
  }
}

// A pairing that's set aside makes no difference to what any ticket can be paired with, and so to
// what it's offered.
pub proof fn a_void_ticket_holds_no_exit(book: Book, index: Size, ticket: Ticket, exit: StrayExit) {
  require index < book.decisions.size
  require book.decisions[index] is :pair(it) and has_void(book.decisions, it.ticket)
  claim if book.decisions_without(index) returns saved
      and Book(book.month, saved) returns unpaired {
    unpaired.can_pair(ticket, exit) == book.can_pair(ticket, exit)
  }

  taking_back_leaves_the_rest(book, index, ticket)
  if book.decisions_without(index) returns saved and Book(book.month, saved) returns unpaired {
    prove every number: Text {
      unpaired.ledger.voids.has(number) == book.ledger.voids.has(number)
    }

    prove every number: Text {
      unpaired.ledger.amendments.get(number) == book.ledger.amendments.get(number)
    } by {
      others_amend_the_same(book.month.value, book.decisions, index, number)
    }

    pairs_in_use_are_kept(book, unpaired)
    pairs_in_use_are_kept(unpaired, book)
  }
}

// Replaying a book's decisions loses none and moves no bill.
pub proof fn a_replay_changes_nothing(book: Book, ticket: Ticket) {
  claim if Book(book.month, book.decisions) returns again {
    again.decisions == book.decisions
      and again.ledger.bill(ticket) == book.ledger.bill(ticket)
      and again.is_accepted(ticket) == book.is_accepted(ticket)
      and again.is_load_accepted(ticket) == book.is_load_accepted(ticket)
  }

  if Book(book.month, book.decisions) returns again {
    replay_keeps_all(book.month.value, again.ledger.amendments, again.ledger.voids, book.decisions)
    same_decisions_same_bill(again, book, ticket)
  }
}

// Taking back one decision loses no other, and moves the bill of no ticket that it wasn't about.
pub proof fn taking_back_leaves_the_rest(book: Book, index: Size, ticket: Ticket) {
  require index < book.decisions.size
  claim if book.decisions_without(index) returns saved and Book(book.month, saved) returns after {
    after.decisions == book.decisions[..index] + book.decisions[index + 1..]
      and (may_reprice(book.decisions[index], ticket)
        or after.ledger.bill(ticket) == book.ledger.bill(ticket))
  }

  // The others still fit, and it's refused unless they still stand, so a replay keeps them all.
  others_still_fit(book.month.value, book.decisions, index)
  if book.decisions_without(index) returns saved and Book(book.month, saved) returns after {
    replay_keeps_all(book.month.value, after.ledger.amendments, after.ledger.voids, saved)
    if not may_reprice(book.decisions[index], ticket) {
      same_decisions_same_bill(after, book, ticket)
    }
  }
}

// A void can always be taken straight back, and then every ticket is paired and billed as it was.
pub proof fn a_void_comes_straight_back(
  before: Book,
  after: Book,
  voiding: Voiding,
  ticket: Ticket,
) {
  require identical(before.month, after.month)
    and after.decisions == before.decisions + [:void(voiding)]
  claim not (after.decisions_without(before.decisions.size) fails)
  claim if after.decisions_without(before.decisions.size) returns saved
      and Book(after.month, saved) returns again {
    again.ledger.pairs.get(ticket.number) == before.ledger.pairs.get(ticket.number)
      and again.ledger.bill(ticket) == before.ledger.bill(ticket)
  }

  a_replay_changes_nothing(before, ticket)
  if after.decisions_without(before.decisions.size) returns saved
      and Book(after.month, saved) returns again {
    prove again.decisions == before.decisions
    same_decisions_same_pairing(again, before, ticket)
  }
}
