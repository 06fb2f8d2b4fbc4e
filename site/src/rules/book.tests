import ./fixtures { accept, book_of, pair_first, stray, visit, weight_from }
import ./ledger { DatedWeight }

test "decisions that don't fit the month are left out" {
  book = book_of(
    [visit(1), Ticket { ..visit(1), number: "1b" }],
    strays: [stray(1, 31_000)],
    decisions: [
      :pair(Pairing { ticket: "1", exit: "X9" }),
      pair_first,
      :pair(Pairing { ticket: "1b", exit: "X1" }),
      :accept([Acceptance { ticket: "9", weight: 1, settled: :load }]),
      :date_weight(DatedWeight { ..weight_from(1, none, 1), vehicle: "T-99" }),
      :date_weight(DatedWeight { ..weight_from(1, none, 1), hauler: "Birch" }),
    ],
  )
  expect book.decisions == [pair_first]
}

test "a ticket is accepted once, and only until it's repriced" {
  var book = book_of([visit(1), visit(2)])
  accept_both = accept(book, [visit(1), visit(2)])
  expect book.decide(accept_both)
  expect not book.decide(accept_both)
  expect book.decide(:date_weight(weight_from(2, none, 31_000)))
  expect book.is_accepted(visit(1)) and not book.is_accepted(visit(2))
}
