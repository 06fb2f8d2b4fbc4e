import ./fixtures { at, empty_month, stray, visit, weight_from }

test "a new empty weight reaches both of its end days, and no further" {
  var ledger = Ledger()
  ledger.date_weight(weight_from(2, 3, 32_000))
  expect [1, 2, 3, 4].map(day => ledger.bill(visit(day))?.weight else 0)
    == [10_000, 8000, 8000, 10_000]
}

test "a new empty weight's times take in all of their minutes, and limit only their own days" {
  var ledger = Ledger()
  ledger.date_weight(DatedWeight {
    ..weight_from(2, 4, 32_000),
    from_time: at(15),
    through_time: at(7),
  })

  (day, clock, weight) = each(
    (1, at(16), 10_000),
    (2, at(15).plus(-1s), 10_000),
    (2, at(15), 8000),
    (3, at(9), 8000),
    (4, at(7).plus(59s), 8000),
    (4, at(7, minute: 1), 10_000),
    (5, at(6), 10_000),
  )
  expect ledger.bill(Ticket { ..visit(day), time: clock })?.weight == weight
}

test "a new empty weight leaves measured exits, other trucks and tickets with no figure alone" {
  var ledger = Ledger()
  expect ledger.pair(visit(3), stray(3, 31_000), empty_month)
  ledger.date_weight(weight_from(1, none, 32_000))
  expect ledger.bill(visit(2, exit: 29_000))?.weight == 11_000
  expect ledger.bill(visit(3))?.weight == 9000
  expect ledger.bill(Ticket { ..visit(4), vehicle: "T-11" })?.weight == 10_000
  expect ledger.bill(Ticket { ..visit(4), hauler: "Birch" })?.weight == 10_000
  expect ledger.bill(visit(5, stored: none)) is none
  expect ledger.bill(visit(31))?.weight == 8000
}

test "where dates overlap, the newer decision wins" {
  var ledger = Ledger()
  ledger.date_weight(weight_from(5, none, 32_000))
  ledger.date_weight(weight_from(1, 6, 33_000))
  expect [1, 6, 7].map(day => ledger.bill(visit(day))?.weight else 0) == [7000, 7000, 8000]
}

test "an exit closes one visit, and a visit takes one exit" {
  var ledger = Ledger()
  expect ledger.pair(visit(1), stray(1, 31_000), empty_month)
  expect not ledger.pair(Ticket { ..visit(1), number: "1b" }, stray(1, 31_000), empty_month)
  repeat = StrayExit { ..stray(1, 31_000, vehicle: "T-11"), number: "Y" }
  expect not ledger.pair(Ticket { ..visit(1), number: "1b" }, repeat, empty_month)
  expect ledger.pair(
    Ticket { ..visit(1), number: "1b" },
    StrayExit { ..repeat, weight: 31_020 },
    empty_month,
  )
  expect not ledger.pair(visit(1), StrayExit { ..stray(1, 29_000), number: "Z" }, empty_month)
  expect not ledger.pair(visit(2, exit: 30_000), stray(2, 31_000), empty_month)
}

test "an exit has to be lighter than the entry, and within four hours after it" {
  (ledger, exit) = (Ledger(), stray(1, 39_999))
  expect ledger.can_pair(visit(1), exit, empty_month)
  expect not ledger.can_pair(visit(1), stray(1, 40_000), empty_month)
  expect not ledger.can_pair(visit(1), StrayExit { ..exit, time: at(8, minute: 59) }, empty_month)
  expect ledger.can_pair(visit(1), StrayExit { ..exit, time: at(13) }, empty_month)
  expect not ledger.can_pair(visit(1), StrayExit { ..exit, time: at(13, minute: 1) }, empty_month)
  expect not ledger.can_pair(visit(1), stray(2, 31_000), empty_month)
  expect ledger.can_pair(
    Ticket { ..visit(1), time: at(23) },
    StrayExit { ..stray(2, 31_000), time: at(0) },
    empty_month,
  )
}
