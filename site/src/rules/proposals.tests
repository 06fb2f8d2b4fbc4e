// What the queue and its proposals must and mustn't do to a hauler, however they're worked out.
import ./amendment_drafts { AmendmentDraft }
import ./book { Book }
import ./cases { open_cases }
import ./corrections { preview }
import ./doubts { Doubt }
import ./fixtures { at, book_of, march, stray, t_10, visit, weight_from }
import ./histories { amended_book, made_up_book }
import ./matches { Match, Sightings, matches_for }
import ./tickets { Pounds, StrayExit, Ticket }
import ./weight_drafts { WeightDraft }

type Mud = Int where 0 <= it <= 600
type UsualLoad = Int where 10_000 <= it < 11_500
type Trip { load: UsualLoad, mud: Mud, weighs_out: Bool }

// Every other visit goes unweighed, so that the truck doesn't usually weigh out.
fn is_weighed(trips: [Trip], index: Size) -> Bool { index % 2 == 0 and trips[index].weighs_out }

test "a truck that keeps its weight and its loads is never queued" (
  trips: [Trip; 16],
  stored: [Mud; 16],
) {
  tickets = List.filled_by(16, i => {
    empty = 30_000 + trips[i].mud
    exit = if is_weighed(trips, i) { some(empty) } else { none }
    visit(i + 1, loaded: 30_000 + stored[i] + trips[i].load, exit: exit, stored: 30_000 + stored[i])
  })

  expect open_cases(book_of(tickets)) == []
}

type Change = Int where 600 < it <= 3000
type DayPairs = Int where 1 <= it <= 3

test "taking the proposal for a container that was swapped bills every load at its true weight" (
  trips: [Trip; 16],
  change: Change,
  is_heavier: Bool,
  before: DayPairs,
  lasting: DayPairs?,
) {
  // The truck weighs out on its first visit, and whenever its container has just been swapped.
  start = 2 * before
  end = if lasting is some(pairs) { start + 2 * pairs } else { 16 }
  swapped = if is_heavier { 30_000 + change } else { 30_000 - change }
  tickets = List.filled_by(16, i => {
    empty = if start <= i < end { swapped } else { 30_000 }
    exit = if i == 0 or i == start or i == end or is_weighed(trips, i) { some(empty) } else { none }
    visit(i + 1, loaded: empty + trips[i].load, exit: exit)
  })

  var book = book_of(tickets)
  queue = open_cases(book)
  expect queue.size == 1
  proposal = queue[0].proposal(book.history(t_10)) else panic("the case has no proposal")
  expect proposal.weight == swapped and proposal.from == march(start + 2)
  expect proposal.through == lasting.map(_ => march(end))

  expect book.decide(:date_weight(proposal))
  for i, ticket in tickets { expect book.ledger.bill(ticket)?.weight == trips[i].load }
  expect open_cases(book) == []
}

type VisitsADay = Int where 2 <= it <= 16

test "the proposal bills true weights when a container is swapped between a day's visits" (
  trips: [Trip; 16],
  change: Change,
  before: DayPairs,
  lasting: DayPairs?,
  visits_a_day: VisitsADay,
) {
  start = 2 * before
  end = if lasting is some(pairs) { start + 2 * pairs } else { 16 }
  tickets = List.filled_by(16, i => {
    empty = if start <= i < end { 30_000 + change } else { 30_000 }
    exit = if i == 0 or i == start or i == end or is_weighed(trips, i) { some(empty) } else { none }

    // Some scale houses record the seconds.
    clock = at(6 + i % visits_a_day).plus(1s * (trips[i].mud % 60))
    day = i / visits_a_day + 1
    Ticket { ..visit(day, loaded: empty + trips[i].load, exit: exit), number: "{i}", time: clock }
  })

  var book = book_of(tickets)
  [case] = open_cases(book) else panic("the swap isn't one case")
  proposal = case.proposal(book.history(t_10)) else panic("the case has no proposal")
  expect book.decide(:date_weight(proposal))
  for i, ticket in tickets { expect book.ledger.bill(ticket)?.weight == trips[i].load }
  expect open_cases(book) == []
}

test "a proposal reprices all of its case, and no ticket from before or after it" {
  book = made_up_book(each(0..3000))
  for case in open_cases(book) {
    history = book.history(case.ticket().truck())
    expect (case.proposal(history) is not none) == (case.doubt.kind == :container)
    proposal = case.proposal(history) else continue
    expect WeightDraft(case.ticket(), case, history).finished() == proposal

    repriced = preview(book.ledger, proposal, book.month.tickets).map(line => line.ticket)
    expect case.visits.all(it => repriced.has(it.ticket))
    expect repriced.all(
      ticket => case.ticket().moment() <= ticket.moment() <= case.last_ticket().moment()
    )

    // Only a step in the loads gives a weight that no scale showed.
    expect case.doubt is :loads_shifted(_) or history.any(it => it.trusted_exit == proposal.weight)
  }
}

test "an exit under a ticket's number is proposed for it alone, whatever its weight and name" {
  other = Ticket {
    ..visit(1, stored: 33_000),
    number: "other",
    vehicle: each("T-10", "T-11"),
    time: each(at(8, minute: 50), at(9, minute: 10)),
  }

  exit = StrayExit {
    ..stray(1, each(30_000, 33_000), vehicle: each("T-10", "T-1", "", "nonsense")),
    number: "1",
    time: each(at(9), at(9, minute: 20), at(13)),
  }

  queue = open_cases(book_of([visit(1), other], strays: [exit]))
  expect queue.map(case => case.ticket().number) == ["1"]
  expect queue[0].doubt is :stray_fits(best) and best.exit == exit
}

test "an estimate from steady loads is the truck's true weight, though some figures were mended" {
  swapped: Pounds = each(26_000, 28_000, 32_000, 34_000)
  (swapped_on, mended_on, is_by_clerk) = (each(6..=12), each(26..=31), each(false, true))
  tickets = List.filled_by(
    30,
    i => visit(
      i + 1,
      loaded: 10_000 + (if i + 1 >= swapped_on { swapped } else { 30_000 }),
      stored: if i + 1 >= mended_on and not is_by_clerk { swapped } else { 30_000 },
    ),
  )

  var book = book_of(tickets)
  if is_by_clerk {
    expect book.decide(:date_weight(weight_from(mended_on, none, swapped)))
  }

  queue = open_cases(book)

  // The mended loads count as scatter, so more of them can hide the step.
  if mended_on >= 29 { expect queue.size > 0 }
  for case in queue {
    expect case.likely_weight() == swapped
    expect case.ticket().date.day == swapped_on and case.last_ticket().date.day == mended_on - 1
  }
}

test "a hauler's cases and drafts are what they'd be if no other hauler had come" {
  tickets = made_up_book(each(0..2000)).month.tickets
  hauler = each("Acme", "Birch")
  (book, alone) = (book_of(tickets), book_of(tickets.filter(it => it.hauler == hauler)))
  queue = open_cases(book).filter(case => case.visits.any(it => it.ticket.hauler == hauler))
  expect queue == open_cases(alone)

  for ticket in alone.month.tickets {
    case = queue.first_where(it => it.has(ticket.number))
    draft = WeightDraft(ticket, case, book.history(ticket.truck()))
    expect draft == WeightDraft(ticket, case, alone.history(ticket.truck()))
    dated = draft.finished() else continue
    expect preview(book.ledger, dated, tickets).all(line => line.ticket.hauler == hauler)
  }
}

// Nothing that the clerk is told about a truck may rest on an exit that's itself in doubt. These
// are the tickets with an exit that are queued as impossible, or left no lighter than they came.
fn with_doubted_exits(book: Book) -> List<Ticket> {
  impossible = open_cases(book).filter(case => case.doubt.kind == :impossible)
  book.month.tickets.filter(
    ticket => book.ledger.measured(ticket) is some(exit)
      and (impossible.any(case => case.has(ticket.number))
        or exit.weight >= book.ledger.loaded(ticket))
  )
}

test "every proposed weight and estimate is the exit of a ticket that isn't queued as impossible" {
  book = amended_book(each(0..5000))
  (queue, doubted) = (open_cases(book), with_doubted_exits(book))
  for ticket in book.month.tickets.filter(it => not book.ledger.is_void(it)) {
    exits = book.month.tickets_of(ticket.truck())
      .filter(it => not doubted.has(it) and not book.ledger.is_void(it))
      .filter_map(it => book.ledger.measured(it)?.weight)
    case = queue.first_where(it => it.has(ticket.number))

    // Only a step in the loads gives a weight that no scale showed.
    if case?.doubt is not some(:loads_shifted(_)) {
      weight = WeightDraft(ticket, case, book.history(ticket.truck())).weight
      expect if weight is some(proposed) { exits.has(proposed) } else { exits.is_empty() }
    }

    if book.ledger.bill(ticket) is none {
      estimate = AmendmentDraft(ticket, book).estimate
      expect if exits.is_empty() { estimate == "" } else { exits.any(it => "{it}" == estimate) }
    }
  }
}

// Each ticket's doubt, the new empty weight and the estimate that it opens with, and its offers.
fn advice(book: Book) -> List<(Doubt?, WeightDraft, Text, List<Match>)> {
  queue = open_cases(book)
  book.month.tickets.map(ticket => {
    (case, visits) = (queue.first_where(it => it.has(ticket.number)), book.history(ticket.truck()))
    offers = matches_for(book, ticket, Sightings(visits))
    (case?.doubt, WeightDraft(ticket, case, visits), AmendmentDraft(ticket, book).estimate, offers)
  })
}

test "giving an impossible load quite another exit changes no case, proposal or offer" {
  book = amended_book(each(0..5000))
  doubted = with_doubted_exits(book).filter(it => not book.ledger.amendments.has(it.number))
  if doubted.is_empty() { return }
  more = each(777, 9999)
  tickets = book.month.tickets.map(it => if doubted.has(it) and it.exit is some(exit) {
    Ticket { ..it, loaded: it.loaded + more, exit: exit + more }
  } else {
    it
  })

  expect advice(book_of(tickets, strays: book.month.strays, decisions: book.decisions))
    == advice(book)
}
