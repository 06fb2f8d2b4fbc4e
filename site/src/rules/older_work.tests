import ./histories { amended_book }
import ./matches { Sightings, matches_for }

test "might_fit allows every exit that seems to fit under some decisions" {
  book = amended_book(each(0..3000))
  for ticket in book.month.tickets {
    offers = matches_for(book, ticket, Sightings(book.history(ticket.truck())))
    expect offers.all(it => might_fit(it.exit, ticket) or not it.is_likely())
  }
}
