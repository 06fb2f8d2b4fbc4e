import ./fixtures { stray, visit }

test "an exit is a ticket's own only if it has both that ticket's number and its weight" {
  tickets = [visit(1, exit: 31_000), visit(2, exit: 31_000), visit(3)]
  repeated = StrayExit { ..stray(1, 31_000), number: "1" }
  others: List<StrayExit> = [
    stray(1, 31_000),
    StrayExit { ..stray(2, 31_020), number: "2" },
    StrayExit { ..stray(3, 31_000), number: "3" },
  ]
  month = Month(tickets, others + [repeated])
  expect month.strays == others and month.stray("1") is none
}
