import ./decisions { Pairing }
import ./fixtures { at, book_of, stray, t_10, visit, weight_from }

fn queue(book: Book) -> List<Text> {
  open_cases(book)
    .map(case => "{case.doubt.kind.name} {case.visits.map(it => it.ticket.number).join(",")}")
}

fn only_case(book: Book) -> Case {
  cases = open_cases(book)
  [case] = cases else panic("there are {cases.size} cases")
  case
}

expect queue(book_of([])).is_empty()
expect queue(book_of([visit(1), visit(2, exit: 30_600), visit(3), visit(4)])).is_empty()
expect only_case(book_of([visit(1, stored: none)])).doubt == :no_empty_weight
expect only_case(book_of([visit(1, loaded: each(30_000, 12_000))])).doubt == :no_load
expect only_case(book_of([visit(1, loaded: 110_020)])).doubt == :overload(none)

test "a load is too heavy at twice the vehicle's usual one" {
  usual: List<Ticket> = [visit(1), visit(2), visit(3)]
  expect only_case(book_of(usual + [visit(4, loaded: 50_000)])).doubt == :overload(10_000)
  expect queue(book_of(usual + [visit(4, loaded: 49_980)])).is_empty()
}

test "a heavy load isn't doubted on a truck whose loads always vary" {
  loaded: List<Pounds> = [33_000, 35_000, 38_000, 46_000, 50_000]
  expect queue(book_of(List.filled_by(5, i => visit(i + 1, loaded: loaded[i])))).is_empty()
}

test "an exit is missed only from a truck that usually weighs out" {
  weighed = [1, 2, 3].map(day => visit(day, exit: 30_000))
  expect only_case(book_of(weighed + [visit(4)])).doubt == :skipped_exit(3, 4)
  expect queue(book_of(weighed + [visit(4), visit(5)])).is_empty()
}

test "tickets that follow a different exit are one case, which its proposal settles" {
  var book = book_of([visit(1, exit: 30_000), visit(2), visit(3, exit: 33_000), visit(4), visit(5)])
  expect queue(book) == ["container 4,5"]
  expect only_case(book).at_stake() == -150.00
  expect only_case(book).proposal(book.history(t_10)) == weight_from(4, none, 33_000)
  expect book.decide(:date_weight(weight_from(4, none, 33_000)))
  expect queue(book).is_empty()
}

test "a container that's changed back gets a last day" {
  book = book_of([visit(1, exit: 33_000), visit(2), visit(3), visit(4, exit: 30_000), visit(5)])
  expect only_case(book).proposal(book.history(t_10)) == weight_from(2, 3, 33_000)
}

test "a new weight that stops short, or that the exits contradict, stays in the queue" {
  tickets = [visit(1, exit: 33_000), visit(2), visit(3)]
  expect queue(book_of(tickets, decisions: [:date_weight(weight_from(1, 2, 33_000))]))
    == ["container 3"]
  expect queue(book_of(tickets, decisions: [:date_weight(weight_from(1, none, 38_000))]))
    == ["container 2,3"]
}

test "a lone exit isn't held against a figure that's stored after it, but is against one before" {
  expect queue(book_of([visit(1, exit: 30_000), visit(2), visit(3, stored: 33_000)])).is_empty()
  expect queue(book_of([visit(1), visit(2), visit(3, exit: 33_000, stored: 33_000)]))
    == ["container 1,2"]
}

// A ticket with this stored figure, among tickets that have these exits. The last two visits keep
// the truck from usually weighing out, and have a figure that no exit's ticket shows.
fn among_exits(before: [Pounds], stored: Pounds, after: [Pounds]) -> Book {
  var tickets = List<Ticket>()
  for exit in before {
    tickets.push(visit(tickets.size + 1, exit: exit, stored: exit))
  }

  tickets.push(visit(tickets.size + 1, stored: stored))
  for exit in after {
    tickets.push(visit(tickets.size + 1, exit: exit, stored: exit))
  }

  book_of(tickets + [visit(30, stored: 30_001), visit(31, stored: 30_001)])
}

test "the exits around a ticket contradict its figure, though the others drift or one is odd" {
  expect only_case(among_exits([30_000, 30_500], 36_000, [31_000])).likely_weight() == 30_500
  expect only_case(among_exits([30_000, 30_000, 30_500], 29_500, [30_500])).likely_weight()
    == 30_500
  expect only_case(among_exits([30_000], 36_000, [33_000, 30_000])).likely_weight() == 30_000
  expect only_case(among_exits([30_000, 33_000], 36_000, [30_000])).likely_weight() == 30_000
  expect only_case(among_exits([30_000], 30_900, [30_400])).likely_weight() == 30_000
  expect only_case(among_exits([], 30_000, [30_700, 30_200, 30_200])).likely_weight() == 30_700
}

test "a figure stands between exits that disagree, or where a nearer exit bears it out" {
  expect queue(among_exits([30_000], 36_000, [30_601])).is_empty()
  expect queue(among_exits([30_000], 33_000, [33_100, 30_000])).is_empty()
  expect queue(among_exits([30_000, 33_100], 33_000, [30_000])).is_empty()
  expect queue(among_exits([], 30_000, [30_600, 31_000, 31_000])).is_empty()
}

test "a figure that was contradicted earlier is doubted when it comes back after the last exit" {
  weighed = [1, 3].map(day => visit(day, exit: 30_000))
  wrong = [2, 5].map(day => visit(day, stored: 36_000))
  expect queue(book_of(weighed + wrong + [visit(4), visit(6, stored: 36_020)])) == ["container 2,5"]

  // One case's proposal would reprice the trusted figure in between.
  expect queue(book_of(weighed + wrong + [visit(4, stored: 33_000)]))
    == ["container 2", "container 5"]
}

test "a recurring figure is trusted within 600 lb of the last exit, or against only a first" {
  weighed = [1, 3].map(day => visit(day, exit: 30_000))
  wrong = [2, 5].map(day => visit(day, stored: 36_000))
  expect queue(book_of(weighed + wrong + [visit(4, exit: 35_400)])) == ["container 2"]
  expect queue(book_of(weighed[1..] + wrong)) == ["container 2"]

  book = book_of(weighed + wrong + [visit(4, exit: 35_399)])
  expect open_cases(book).map(case => case.proposal(book.history(t_10)))
    == [weight_from(2, 2, 30_000), weight_from(5, none, 35_399)]
}

test "one wrong figure among several exits is one case, which its proposal settles" {
  var book = book_of([
    visit(1, exit: 29_900),
    visit(2, stored: 36_000),
    visit(3, exit: 30_000),
    visit(4, stored: 36_000),
    visit(5, exit: 30_100),
    visit(6),
  ])
  expect queue(book) == ["container 2,4"]
  expect only_case(book).proposal(book.history(t_10)) == weight_from(2, 4, 30_000)
  expect book.decide(:date_weight(weight_from(2, 4, 30_000)))
  expect queue(book).is_empty()

  // The clerk's own weight is taken on trust, unless it only puts the stored figure back.
  expect book.decide(:date_weight(weight_from(2, 2, 35_000)))
  expect book.decide(:date_weight(weight_from(4, 4, 36_000)))
  expect queue(book) == ["container 4"]
}

test "a ticket from the day of the first exit is kept apart from those of earlier days" {
  dawn = Ticket { ..visit(2), number: "2a", time: at(6) }
  book = book_of([visit(1), dawn, visit(2, exit: 33_000, stored: 33_000)])
  expect queue(book) == ["container 1", "container 2a"]
  expect open_cases(book).map(it => it.doubt) is [:weighed_later(_), :weighs_differently(_)]
}

test "another hauler's exit neither raises a doubt about a figure nor hides one" {
  birch = Ticket { ..visit(3, loaded: 46_000, exit: 36_000, stored: 36_100), hauler: "Birch" }
  expect queue(book_of([visit(2), birch])).is_empty()
  acme: List<Ticket> = [visit(1, exit: 30_000), visit(2, stored: 36_000), visit(4, exit: 30_000)]
  expect queue(book_of(acme + [birch, visit(5)])) == ["container 2"]
  expect only_case(book_of([birch, visit(4, stored: 36_000), visit(5, exit: 30_000)])).doubt
    is :weighed_later(_)
}

test "a contradicted figure takes the place of a skipped exit, and of no other doubt" {
  weighed = [1, 3, 4].map(day => visit(day, exit: 30_000))
  expect queue(book_of(weighed + [visit(2, stored: 36_000)])) == ["container 2"]
  expect only_case(book_of(weighed + [visit(2, stored: 36_000)], strays: [stray(2, 30_000)])).doubt
    is :stray_fits(_)
  expect queue(book_of(weighed + [visit(2, stored: 41_000)])) == ["impossible 2"]

  // Without the first ticket's load, there would be too few before the step.
  var stepped = List.filled_by(10, i => visit(i + 1, loaded: if i < 5 { 40_000 } else { 43_000 }))
  stepped[0] = visit(1, loaded: 46_000, stored: 36_000)
  stepped[1].exit = 30_000
  expect queue(book_of(stepped)) == ["container 1", "container 6,7,8,9,10"]
}

test "loads that all step up are doubted, unless the truck has weighed out since" {
  tickets = List.filled_by(10, i => visit(i + 1, loaded: if i < 5 { 40_000 } else { 43_000 }))
  book = book_of(tickets)
  expect queue(book) == ["container 6,7,8,9,10"]
  expect only_case(book).proposal(book.history(t_10)) == weight_from(6, none, 33_000)
  expect queue(book_of(tickets + [visit(11, loaded: 43_000, exit: 30_000)])).is_empty()
}

test "a step in the loads isn't held against a figure that has since been mended" {
  book = book_of(
    List.filled_by(
      29,
      i => visit(
        i + 1,
        loaded: if i < 10 { 40_000 } else { 43_000 },
        stored: if i < 26 { 30_000 } else { 33_000 },
      ),
    )
  )
  expect open_cases(book).filter_map(case => case.proposal(book.history(t_10)))
    == [weight_from(11, 26, 33_000)]
}

test "an impossible load stays apart from the container case around it" {
  var book = book_of([visit(1, exit: 27_000), visit(2), visit(3, loaded: 29_000), visit(4)])
  expect queue(book) == ["container 2,4", "impossible 3"]
  expect book.decide(:accept(book.acceptances([visit(2), visit(4)])))
  expect queue(book) == ["impossible 3"]
}

test "a paired exit becomes evidence about the tickets after it" {
  var book = book_of([visit(1), visit(2), visit(3)], strays: [stray(1, 33_000)])
  expect queue(book) == ["missing_exit 1"]
  expect only_case(book).at_stake() == -75.00
  expect book.decide(:pair(Pairing { ticket: "1", exit: "X1" }))
  expect queue(book) == ["container 2,3"]
}

test "one late exit doesn't propose repricing the days before it along with those after" {
  book = book_of([visit(1), visit(2), visit(28, exit: 33_000), visit(29)])
  expect queue(book) == ["container 1,2", "container 29"]
  expect open_cases(book)[0].doubt is :weighed_later(_)
  expect open_cases(book)[1].proposal(book.history(t_10)) == weight_from(29, none, 33_000)
}
