import ./fixtures { stray, visit }
import ./histories { amended_book }
import ./matches { Sightings, matches_for }

test "might_fit allows every exit that seems to fit under some decisions" {
  book = amended_book(each(0..3000))
  for ticket in book.month.tickets {
    offers = matches_for(book, ticket, Sightings(book.history(ticket.truck())))
    expect offers.all(it => might_fit(it.exit, ticket) or not it.is_likely())
  }
}

test "an older acceptance settles only the missing exit if it was alone and a stray might fit" {
  (among, exit, settled) = each<(Size, StrayExit, Settled)>(
    (1, stray(1, 45_000), :missing_exit),
    (2, stray(1, 30_000), :load),
    (1, stray(1, 30_000, vehicle: "Z-9"), :load),
    (1, stray(2, 30_000), :load),
  )
  expect presumed_settled("1", among, Month([visit(1)], [exit]), [exit]) == settled
}
