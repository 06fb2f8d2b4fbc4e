// Nothing that the clerk is told about a truck may rest on an exit that's itself in doubt.
import ./amendment_drafts { AmendmentDraft }
import ./book { Book }
import ./cases { open_cases }
import ./doubts { Doubt }
import ./weight_drafts { WeightDraft }
import ./fixtures { book_of }
import ./histories { amended_book }
import ./matches { Match, Sightings, matches_for }
import ./tickets { Ticket }

// The tickets with an exit that are queued as impossible, or that left no lighter than they came.
fn with_doubted_exits(book: Book) -> List<Ticket> {
  impossible = open_cases(book).filter(case => case.doubt.kind == :impossible)
  book.month.tickets.filter(
    ticket => book.ledger.measured(ticket) is some(exit)
      and (impossible.any(case => case.has(ticket.number))
        or exit.weight >= book.ledger.loaded(ticket))
  )
}

test "every proposed weight and estimate is the exit of a ticket that isn't queued as impossible" {
  book = amended_book(each(0..5000))
  (queue, doubted) = (open_cases(book), with_doubted_exits(book))
  for ticket in book.month.tickets.filter(it => not book.ledger.is_void(it)) {
    exits = book.month.tickets_of(ticket.truck())
      .filter(it => not doubted.has(it) and not book.ledger.is_void(it))
      .filter_map(it => book.ledger.measured(it)?.weight)
    case = queue.first_where(it => it.has(ticket.number))

    // Only a step in the loads gives a weight that no scale showed.
    if case?.doubt is not some(:loads_shifted(_)) {
      weight = WeightDraft(ticket, case, book.history(ticket.truck())).weight
      expect if weight is some(proposed) { exits.has(proposed) } else { exits.is_empty() }
    }

    if book.ledger.bill(ticket) is none {
      estimate = AmendmentDraft(ticket, book).estimate
      expect if exits.is_empty() { estimate == "" } else { exits.any(it => "{it}" == estimate) }
    }
  }
}

// Each ticket's doubt, the new empty weight and the estimate that it opens with, and its offers.
fn advice(book: Book) -> List<(Doubt?, WeightDraft, Text, List<Match>)> {
  queue = open_cases(book)
  book.month.tickets.map(ticket => {
    (case, visits) = (queue.first_where(it => it.has(ticket.number)), book.history(ticket.truck()))
    offers = matches_for(book, ticket, Sightings(visits))
    (case?.doubt, WeightDraft(ticket, case, visits), AmendmentDraft(ticket, book).estimate, offers)
  })
}

test "the same impossible load with quite another exit changes no case, proposal or offer" {
  book = amended_book(each(0..5000))
  doubted = with_doubted_exits(book).filter(it => not book.ledger.amendments.has(it.number))
  if doubted.is_empty() { return }
  more = each(777, 9999)
  tickets = book.month.tickets.map(it => if doubted.has(it) and it.exit is some(exit) {
    Ticket { ..it, loaded: it.loaded + more, exit: exit + more }
  } else {
    it
  })

  expect advice(book_of(tickets, strays: book.month.strays, decisions: book.decisions))
    == advice(book)
}
