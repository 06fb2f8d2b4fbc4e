import ./cases { open_cases }
import ./decisions { Decision, Pairing }
import ./fixtures { book_of, stray, visit, weight_from }
import ./tickets { Pounds, StrayExit, Ticket }

// A weight agrees with the steps next to it, and with no others.
type Step = Int where 0 <= it <= 5

fn pounds(step: Step) -> Pounds { 30_000 + 600 * step }

type Day = Int where 1 <= it <= 9
type Leaving = unweighed | weighed(Step) | paired(Step)
type Trip { stored: Step, leaving: Leaving }
type Oddity = other_hauler(Day) | other_truck(Day) | no_figure(Day) | dated(Day, Step)

fn book_from(trips: [Trip], oddities: [Oddity]) -> Book {
  var tickets = List<Ticket>(), strays = List<StrayExit>(), decisions = List<Decision>()
  for index, trip in trips {
    day = index + 1
    tickets.push(visit(day, loaded: 60_000, stored: pounds(trip.stored)))
    if trip.leaving is :weighed(step) { tickets[index].exit = pounds(step) }
    if trip.leaving is :paired(step) {
      strays.push(stray(day, pounds(step)))
      decisions.push(:pair(Pairing { ticket: "{day}", exit: "X{day}" }))
    }
  }

  for oddity in oddities {
    match oddity {
      :other_hauler(day) => tickets[day - 1].hauler = "Birch"
      :other_truck(day) => tickets[day - 1].vehicle = "T-11"
      :no_figure(day) => tickets[day - 1].stored = none
      :dated(day, step) => decisions.push(:date_weight(weight_from(day, day, pounds(step))))
    }
  }

  book_of(tickets.reversed(), strays: strays, decisions: decisions)
}

// Whether the ticket is still billed at its stored figure, though the truck's first exit is against
// that, or the exits around it are. After the last exit, that one has to be against it, along with
// the exits around any ticket that had it.
fn is_contradicted(book: Book, ticket: Ticket) -> Bool {
  figure = ticket.stored else return false
  used = book.ledger.bill(ticket)?.empty else return false
  if used.source.is_measured or used.weight != figure { return false }

  own = book.month.tickets.filter(it => it.vehicle == ticket.vehicle and it.hauler == ticket.hauler)
  exits = own.map(it => book.ledger.measured(it)?.weight)
  at = own.find(ticket) else panic("a ticket is among its truck's")
  if exits[..at].all(it => it is none) {
    return is_against(exits.filter_map(it => it).first() else return false, figure)
  }

  if exits[at..].any(it => it is not none) { return is_surrounded(exits, at, figure) }
  is_against(exits.filter_map(it => it).last() else return false, figure)
    and List
      .filled_by(at, i => i)
      .any(i => own[i].stored == figure and is_surrounded(exits, i, figure))
}

fn is_against(exit: Int, figure: Int) -> Bool { (exit - figure).abs() > 600 }

// Whether every exit is against the figure, from one before this visit to an agreeing one after it.
fn is_surrounded(exits: [Pounds?], at: Size, figure: Int) -> Bool {
  for before in 0..at {
    for after in at + 1..exits.size {
      (some(earlier), some(later)) = (exits[before], exits[after]) else continue
      if (earlier - later).abs() <= 600
          and exits[before..after + 1].filter_map(it => it).all(it => is_against(it, figure)) {
        return true
      }
    }
  }

  false
}

test "no ticket passes as sound on a stored figure that its truck's exits contradict" (
  trips: [Trip; 9],
  oddities: [Oddity?; 4],
) {
  book = book_from(trips, oddities.filter_map(it => it))
  queue = open_cases(book)
  passed = book.month.tickets.filter(ticket => not queue.any(case => case.has(ticket.number)))
  expect passed.filter(ticket => is_contradicted(book, ticket)).map(it => it.number) == []
}

// These tickets have no impossible loads, and no stray exits that are still free.
test "the clerk is told of a contradicted figure, however often the truck weighs out" (
  trips: [Trip; 9],
  oddities: [Oddity?; 4],
) {
  book = book_from(trips, oddities.filter_map(it => it))
  others = open_cases(book).filter(case => case.doubt.kind != :container)
  hidden = others.filter(case => is_contradicted(book, case.ticket()))
  expect hidden.map(case => case.doubt) == []
}

type Settling = untouched | accepted | redated | paired

test "a figure that was shown wrong is queued after the last exit, however that was settled" (
  figure: Step,
  around: Step,
  last: Step,
  settling: Settling,
) {
  exits: List<Ticket> = [(1, around), (3, around), (4, last)].map(
    ((day, step)) => visit(day, exit: pounds(step), stored: pounds(step))
  )
  (earlier, later) = (visit(2, stored: pounds(figure)), visit(5, stored: pounds(figure)))
  var book = book_of(exits + [earlier, later], strays: [stray(2, pounds(around))])
  match settling {
    :untouched => {}
    :accepted => expect book.decide(:accept(book.acceptances([earlier])))
    :redated => expect book.decide(:date_weight(weight_from(2, 2, pounds(around))))
    :paired => expect book.decide(:pair(Pairing { ticket: "2", exit: "X2" }))
  }

  is_queued = open_cases(book).any(case => case.has("5") and case.doubt.kind == :container)

  // A paired exit also tests its own ticket's figure, for as long as the exits agree with it.
  is_tested = settling == :paired and (around - last).abs() <= 1
  expect is_queued == ((figure - around).abs() > 1 and ((figure - last).abs() > 1 or is_tested))
}
