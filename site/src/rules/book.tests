import time
import ./fixtures { book_of, stray, visit, weight_from }

const pair_first = Decision.pair(Pairing { ticket: "1", exit: "X1" })

test "decisions that don't fit the month are left out" {
  book = book_of(
    [visit(1), Ticket { ..visit(1), number: "1b" }],
    strays: [stray(1, 31_000)],
    decisions: [
      :pair(Pairing { ticket: "1", exit: "X9" }),
      pair_first,
      :pair(Pairing { ticket: "1b", exit: "X1" }),
      :accept([Acceptance { ticket: "9", weight: 1 }]),
      :date_weight(DatedWeight { ..weight_from(1, none, 1), vehicle: "T-99" }),
      :date_weight(DatedWeight { ..weight_from(1, none, 1), hauler: "Birch" }),
    ],
  )
  expect book.decisions == [pair_first]
}

test "a ticket is accepted once, and only until it's repriced" {
  var book = book_of([visit(1), visit(2)])
  accept_both = Decision.accept(book.acceptances([visit(1), visit(2)]))
  expect book.decide(accept_both)
  expect not book.decide(accept_both)
  expect book.decide(:date_weight(weight_from(2, none, 31_000)))
  expect book.is_accepted(visit(1)) and not book.is_accepted(visit(2))
}

test "a decision carries over to another file only if its records are unchanged" {
  accept = Decision.accept([Acceptance { ticket: "2", weight: 10_000 }])
  dated = Decision.date_weight(weight_from(3, none, 31_000))
  tickets = [visit(1), visit(2), visit(3)]
  book = book_of(tickets, strays: [stray(1, 31_000)], decisions: [pair_first, accept, dated])
  expect book.decisions_for(Month(tickets + [visit(4)], [stray(1, 31_000)])) == book.decisions
  expect book.decisions_for(Month(tickets, [stray(1, 32_000)])) == [accept, dated]
  expect book.decisions_for(Month([1, 2, 3].map(day => visit(day, loaded: 45_000)), [
    stray(1, 31_000),
  ])).is_empty()
}

test "a new empty weight is lost if any ticket in its dates has changed or gone" {
  dated = Decision.date_weight(weight_from(2, none, 33_000))
  book = book_of([visit(1), visit(2), visit(3)], decisions: [dated])
  expect book.decisions_for(Month([visit(1, stored: 34_000), visit(2), visit(3)], [])) == [dated]

  // The scale house has mended a figure, which the clerk's older weight mustn't override.
  expect book.decisions_for(Month([visit(1), visit(2), visit(3, stored: 34_000)], [])) == []

  // The next period's file begins with the last ticket of this one.
  expect book.decisions_for(Month([visit(3), visit(4), visit(5)], [])) == []
}

test "a new empty weight doesn't carry into next month, though that file has all of its tickets" {
  book = book_of([visit(30), visit(31)], decisions: [:date_weight(weight_from(31, none, 33_000))])
  april = Ticket { ..visit(1), date: time.Date.of(2026, 4, 1) else panic("not a day") }
  expect book.decisions_for(Month([visit(31), april], [])) == []
}

test "a new empty weight reaches an added ticket only if it has the same figure and hauler" {
  // Older saved work has no hauler, so only that could reach Birch.
  hauler: Text? = each(some("Acme"), none)
  dated = DatedWeight { ..weight_from(1, none, 33_000), hauler }
  book = book_of([visit(1)], decisions: [:date_weight(dated)])
  (added, is_kept) = each(
    (visit(2), true),
    (visit(2, stored: 28_000), false),
    (Ticket { ..visit(2), hauler: "Birch" }, hauler is not none),
    (visit(2, exit: 28_000, stored: 28_000), true),
    (visit(2, stored: none), true),
    (Ticket { ..visit(2, stored: 28_000), vehicle: "T-11" }, true),
  )
  expect (book.decisions_for(Month([visit(1), added], [])) == book.decisions) == is_kept
}

test "losing a weight to another file is like taking it back, so an older one applies again" {
  book = book_of([visit(1), visit(2)], decisions: [
    :date_weight(weight_from(1, 1, 31_000)),
    :date_weight(weight_from(1, 2, 33_000)),
  ])
  next = Month([visit(1), visit(2, loaded: 41_000)], [])
  expect book.decisions_for(next) == book.decisions_without(1)
  expect Book(Frozen.of(next), book.decisions_for(next)).ledger.bill(visit(1))?.weight == 9000
}
