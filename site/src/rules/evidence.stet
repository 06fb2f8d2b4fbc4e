// Finds what another file has against the accepted tickets, that the clerk's own file didn't.
import ./book { Book, Decision }
import ./doubts { contradicted_figures }
import ./matches { Match, Sightings, matches_for }
import ./month { Month }
import ./tickets { Ticket }

// Returns the numbers of the tickets to reopen. `unchanged` are the book's decisions whose records
// are all in `next`.
pub fn reopened_by(next: Month, book: Book, unchanged: [Decision]) -> Set<Text> {
  // A decision that's lost may uncover what the old file's exits said all along, which isn't new.
  (before, after) = (Book(book.month, unchanged), Book(Frozen.of(next), unchanged))
  var reopened = Set<Text>()
  for truck, tickets in accepted_in(after).group_by(ticket => ticket.truck()) {
    visits = after.history(truck)
    (figures, sightings) = (contradicted_figures(visits), Sightings(visits))
    known = [book.history(truck), before.history(truck)].map(it => contradicted_figures(it))
    for ticket in tickets {
      is_contradicted = figures.get(ticket.number) is some(figure)
        and known.all(it => it.get(ticket.number) != figure)
      if is_contradicted or gains_stray(ticket, book.month.value, after, sightings) {
        reopened.add(ticket.number)
      }
    }
  }

  reopened
}

fn accepted_in(book: Book) -> List<Ticket> {
  var tickets = List<Ticket>()
  for decision in book.decisions {
    :accept(acceptances) = decision else continue
    tickets.append(acceptances.filter_map(it => book.month.ticket(it.ticket)))
  }

  tickets
}

// A weighing isn't new under another number, but is if only its new record seems to fit, as when
// its vehicle has been filled in.
fn gains_stray(ticket: Ticket, earlier: Month, after: Book, sightings: Sightings) -> Bool {
  matches_for(after, ticket, sightings).any(
    offer => offer.is_likely()
      and not earlier.records_of(offer.exit.weighing())
        .any(exit => Match(exit, ticket, after, sightings).is_likely())
  )
}
