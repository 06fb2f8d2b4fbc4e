import ./book { Decision, Pairing }
import ./cases { open_cases }
import ./fixtures { book_of, stray, visit, weight_from }
import ./tickets { Pounds, StrayExit, Ticket }

// A weight agrees with the steps next to it, and with no others.
type Step = Int where 0 <= it <= 5

fn pounds(step: Step) -> Pounds { 30_000 + 600 * step }

type Day = Int where 1 <= it <= 9
type Leaving = unweighed | weighed(Step) | paired(Step)
type Trip { stored: Step, leaving: Leaving }
type Oddity = other_hauler(Day) | other_truck(Day) | no_figure(Day) | dated(Day, Step)

fn book_from(trips: [Trip], oddities: [Oddity]) -> Book {
  var tickets = List<Ticket>(), strays = List<StrayExit>(), decisions = List<Decision>()
  for index, trip in trips {
    day = index + 1
    tickets.push(visit(day, loaded: 60_000, stored: pounds(trip.stored)))
    if trip.leaving is :weighed(step) { tickets[index].exit = pounds(step) }
    if trip.leaving is :paired(step) {
      strays.push(stray(day, pounds(step)))
      decisions.push(:pair(Pairing { ticket: "{day}", exit: "X{day}" }))
    }
  }

  for oddity in oddities {
    match oddity {
      :other_hauler(day) => tickets[day - 1].hauler = "Birch"
      :other_truck(day) => tickets[day - 1].vehicle = "T-11"
      :no_figure(day) => tickets[day - 1].stored = none
      :dated(day, step) => decisions.push(:date_weight(weight_from(day, day, pounds(step))))
    }
  }

  book_of(tickets.reversed(), strays: strays, decisions: decisions)
}

// Whether the ticket is still billed at its stored figure, though every exit is against that from
// one before it to an agreeing one after it, or else the truck's first exit is.
fn is_contradicted(book: Book, ticket: Ticket) -> Bool {
  figure = ticket.stored else return false
  used = book.ledger.bill(ticket)?.empty else return false
  if used.source.is_measured or used.weight != figure { return false }

  own = book.month.tickets.filter(it => it.vehicle == ticket.vehicle and it.hauler == ticket.hauler)
  exits = own.filter_map(it => book.ledger.measured(it)?.weight)
  next = own.count(it => it.date < ticket.date and book.ledger.measured(it) is not none)
  is_against = exits.map(weight => (weight - figure).abs() > 600)
  if next == 0 { return is_against.first() == true }
  for before in 0..next {
    for after in next..exits.size {
      if (exits[before] - exits[after]).abs() <= 600
          and is_against[before..after + 1].all(it => it) {
        return true
      }
    }
  }

  false
}

test "no ticket passes as sound on a stored figure that its truck's exits contradict" (
  trips: [Trip; 9],
  oddities: [Oddity?; 4],
) {
  book = book_from(trips, oddities.filter_map(it => it))
  queue = open_cases(book)
  passed = book.month.tickets.filter(ticket => not queue.any(case => case.has(ticket.number)))
  expect passed.filter(ticket => is_contradicted(book, ticket)).map(it => it.number) == []
}

// These tickets have no impossible loads, and no stray exits that are still free.
test "the clerk is told of a contradicted figure, however often the truck weighs out" (
  trips: [Trip; 9],
  oddities: [Oddity?; 4],
) {
  book = book_from(trips, oddities.filter_map(it => it))
  others = open_cases(book).filter(case => case.doubt.kind != :container)
  hidden = others.filter(case => is_contradicted(book, case.ticket()))
  expect hidden.map(case => case.doubt) == []
}
