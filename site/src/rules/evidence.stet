// Finds what another file has against the accepted tickets, that the clerk's own file didn't.
import ./book { Book }
import ./decisions { Acceptance, Decision }
import ./doubts { contradicted_figures }
import ./matches { Match, Sightings, matches_for, open_strays }
import ./month { Month }
import ./tickets { Ticket, Weighing }

// Returns the numbers of the tickets to reopen. `unchanged` are the book's decisions whose records
// are all in `next`.
pub fn reopened_by(next: Month, book: Book, unchanged: [Decision]) -> Set<Text> {
  // A decision that's lost may uncover what the old file's exits said all along, which isn't new.
  (before, after) = (Book(book.month, unchanged), Book(Frozen.of(next), unchanged))
  var reopened = Set<Text>()
  for truck, tickets in accepted_in(after).group_by(ticket => ticket.truck()) {
    visits = after.history(truck)
    (figures, sightings) = (contradicted_figures(visits), Sightings(visits))
    known = [book.history(truck), before.history(truck)].map(it => contradicted_figures(it))
    for ticket in tickets {
      is_contradicted = figures.get(ticket.number) is some(figure)
        and known.all(it => it.get(ticket.number) != figure)
      if is_contradicted or gains_stray(ticket, book.month.value, after, sightings) {
        reopened.add(ticket.number)
      }
    }
  }

  reopened
}

// Returns the `kept` decisions as they're saved with `next`. A stray that the clerk's file had may
// seem to fit only in that one, as when it drops a ticket. That's no new evidence, and none of her
// doing, so it mustn't queue an accepted ticket.
pub fn with_old_strays_passed_over(kept: [Decision], book: Book, next: Month) -> List<Decision> {
  claim result.size == kept.size
  claim every at, decision in kept {
    if decision is :accept(_) { result[at] is :accept(_) } else { result[at] == decision }
  }

  after = Book(Frozen.of(next), kept)
  var passed = Map<Text, List<Weighing>>()
  for truck, tickets in accepted_in(after).group_by(ticket => ticket.truck()) {
    (old_sightings, sightings) = (Sightings(book.history(truck)), Sightings(after.history(truck)))
    for ticket in tickets {
      waiting = open_strays(book, ticket, old_sightings).map(it => it.exit.weighing())
      passed[ticket.number] = open_strays(after, ticket, sightings)
        .map(it => it.exit.weighing())
        .filter(it => not waiting.has(it))
    }
  }

  kept.map(decision => {
    :accept(acceptances) = decision else return decision
    :accept(acceptances.map(it => Acceptance {
      ..it,
      strays: it.strays + (passed.get(it.ticket) else []),
    }))
  })
}

fn accepted_in(book: Book) -> List<Ticket> {
  var tickets = List<Ticket>()
  for decision in book.decisions {
    :accept(acceptances) = decision else continue
    tickets.append(acceptances.filter_map(it => book.month.ticket(it.ticket)))
  }

  tickets
}

// A weighing isn't new under another number, but is if only its new record seems to fit, as when
// its vehicle has been filled in.
fn gains_stray(ticket: Ticket, earlier: Month, after: Book, sightings: Sightings) -> Bool {
  matches_for(after, ticket, sightings).any(
    offer => offer.is_likely()
      and not earlier.records_of(offer.exit.weighing())
        .any(exit => Match(exit, ticket, after, sightings).is_likely())
  )
}
