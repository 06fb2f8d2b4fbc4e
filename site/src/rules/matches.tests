import ./decisions { Pairing }
import ./fixtures { at, book_of, stray, t_10, visit }

expect is_one_slip(each("T-102", "T120", "T-1200", "T-12", "T-130", "R-120", "T-121"), "T-120")
expect not is_one_slip(each("T-120", "T-201", "T-1", "R-121", ""), "T-120")

fn ranked(book: Book) -> List<Text> {
  matches_for(book, visit(1), Sightings(book.history(t_10)))
    .map(it => "{it.exit.number} {it.likeness.name} {it.is_likely()}")
}

fn exit(number: Str, vehicle: Str, weight: Pounds, hour: Int = 9) -> StrayExit {
  StrayExit { ..stray(1, weight, vehicle: vehicle), number, time: at(hour, minute: 20) }
}

test "exits are ranked by their vehicle, their weight and their time" {
  book = book_of([visit(1), Ticket { ..visit(2), vehicle: "T-11" }], strays: [
    exit("A", "T-11", 30_000),
    exit("B", "", 25_000),
    exit("C", "", 30_100),
    exit("D", "T-01", 30_100),
    exit("E", "T-01", 30_100, hour: 11),
    exit("F", "T-10", 34_000, hour: 12),
    exit("early", "T-10", 30_000, hour: 8),
    exit("late", "T-10", 30_000, hour: 13),
    exit("heavy", "T-10", 41_000),
  ])
  expect ranked(book) == [
    "F same true", "D mistyped true", "C blank true", "E mistyped false", "B blank false",
    "A other false",
  ]
}

test "an exit after the truck's next entry is unlikely, and one that's taken isn't offered" {
  tickets = [visit(1), Ticket { ..visit(1), number: "1b", time: at(11) }]
  var book = book_of(tickets, strays: [exit("A", "T-10", 30_000, hour: 11)])
  expect ranked(book) == ["A same false"]
  expect book.decide(:pair(Pairing { ticket: "1b", exit: "A" }))
  expect ranked(book).is_empty()
}

test "an exit's number is a coincidence if it names another truck, or its ticket is another day's" {
  other_truck = Ticket { ..visit(1), number: "7", vehicle: "T-11" }
  book = book_of([visit(1), visit(2), other_truck], strays: [
    exit("1", "T-11", 30_000),
    exit("2", "T-10", 30_000),
    exit("7", "T-10", 30_000),
  ])
  expect ranked(book) == ["2 same true", "7 same true", "1 other false"]
}

test "a weighing under one ticket's number doesn't fit another ticket when it's repeated" {
  other_truck = Ticket { ..visit(1), number: "7", vehicle: "T-11" }
  book = book_of([visit(1), other_truck], strays: [exit("7", "", 30_000), exit("A", "", 30_000)])
  expect ranked(book) == ["7 other_ticket false", "A other_ticket false"]
}

test "a name that haulers share fits only with the truck's weight, or if it has none" {
  (stored, offered, expected) = each<(Pounds?, StrayExit, Text)>(
    (30_000, exit("A", "T-10", 30_600), "A same true"),
    (30_000, exit("A", "T-10", 30_601), "A same false"),
    (30_000, exit("1", "T-10", 12_000), "1 numbered true"),
    (none, exit("A", "T-10", 12_000), "A same true"),
  )
  book =
    book_of([visit(1, stored: stored), Ticket { ..visit(2), hauler: "Birch" }], strays: [offered])
  expect ranked(book) == [expected]
}
