import ./rules/cases { open_cases }
import ./rules/fixtures { book_of, visit }
import ./rules/tickets { Ticket }

fn first_reasons(tickets: [Ticket]) -> Text { reasons(open_cases(book_of(tickets))[0]) }

test "a doubt about one ticket quotes its figures" {
  usual = [1, 2, 3].map(day => visit(day, exit: 30_000))
  expect first_reasons(usual + [visit(4)]).starts_with("It weighed out on 3 of its 4 visits.")
  expect first_reasons(usual + [visit(4, loaded: 55_000)])
    == "This load is 25,000 lb, where the truck's usual one is 10,000 lb."
  expect first_reasons([visit(1, loaded: 120_000)])
    == "This load is 90,000 lb, and no road truck carries over 80,000 lb."
  expect first_reasons([visit(1, loaded: 28_000)])
    .starts_with("It came in at 28,000 lb, which leaves a load of −2,000 lb.")
}

test "a doubt about a container quotes its evidence" {
  weighed_later: List<Ticket> = [
    visit(1),
    visit(2),
    visit(3, exit: 27_000),
    visit(4, exit: 27_100),
    visit(5, exit: 26_900),
  ]
  expect first_reasons(weighed_later).starts_with(
    "It weighed out 3 times at about 27,000 lb, starting Mar 3. Before that, 2 tickets took it to weigh 30,000 lb,"
  )
  stepped = List.filled_by(10, i => visit(i + 1, loaded: if i < 5 { 40_000 } else { 38_000 }))
  expect first_reasons(stepped).starts_with("From Mar 6 on, its loads average 2,000 lb lighter")
}
