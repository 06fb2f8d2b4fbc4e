// What becomes of the clerk's decisions when she loads another file, as when the same month is
// exported again. That takes three steps:
//   1. unchanged_in drops each decision whose records have changed or gone.
//   2. reopened_by finds the acceptances that the file has new evidence against, which go too.
//   3. old_strays finds the strays that aren't new evidence, which the other acceptances pass over.
import ./amendments { Amendments, Voids }
import ./book { Book }
import ./decisions { Acceptance, Decision, has_void, is_about }
import ./doubts { contradicted_figures }
import ./fitting {
  all_fit, all_stand, amends, are_latest, are_voided, fits, latest, none_clash, replay_keeps_all,
  stands,
}
import ./ledger { DatedWeight }
import ./matches { Match, Sightings, matches_for, open_strays }
import ./month { Month }
import ./saved_work { as_saved, open_saved, todays_work_is_up_to_date }
import ./tickets { Pounds, StrayExit, Ticket, Weighing }

part proofs/carryover

// The clerk sees what she'd lose before she loads the file, and the last step waits until she does.
// So `kept` isn't ready to save, and only `decisions` gives it out.
pub type Carryover {
  book: Book,
  next: Frozen<Month>,
  kept: List<Decision>,
  pub readonly lost: List<Decision>,
}

pub fn Carryover.new(take book: Book, take next: Frozen<Month>) -> Carryover {
  claim identical(result.book, old book) and identical(result.next, old next)
  claim if kept_in(old next, old book) returns staying { result.kept == staying }

  // She's told of every decision that she'd lose, and of no other.
  claim result.lost == (old book).decisions.filter(it => not result.kept.has(it))

  kept = kept_in(next, book)
  staying = Set.of(kept)
  lost = book.decisions.filter(decision => not staying.has(decision))
  Carryover { book, next, kept, lost }
}

pub fn Carryover.kept_count(self) -> Size { @kept.size }

// The decisions to save with the next file.
pub fn Carryover.decisions(self) -> List<Decision> {
  claim result.size == @kept.size
  claim every at, decision in @kept {
    if decision is :accept(_) { result[at] is :accept(_) } else { result[at] == decision }
  }

  claim if old_strays(@next, @book, @kept) returns passed { all_pass_over(passed, @kept, result) }

  strays = old_strays(@next, @book, @kept)
  @kept.map(decision => passing_over(strays, decision))
}

fn kept_in(next: Frozen<Month>, book: Book) -> List<Decision> {
  spec survivors = book.decisions.filter(it => survives(it, book.month.value, next.value))
  claim if unchanged_in(next.value, book) returns candidates
      and reopened_by(next, book, candidates) returns numbers {
    result == survivors.filter(it => not accepts_any(it, numbers))
  }

  // New evidence loses nothing but acceptances, so it moves no bill.
  claim every decision in survivors { decision is :accept(_) or result.has(decision) }

  // Nothing that was decided about one month touches a file that has none of its tickets.
  claim result.is_empty() or any ticket in book.month.tickets { next.tickets.has(ticket) }

  unchanged = unchanged_in(next.value, book)
  reopened = reopened_by(next, book, unchanged)
  unchanged.filter(decision => not accepts_any(decision, reopened))
}

fn accepts_any(decision: Decision, numbers: Set<Text>) -> Bool {
  decision is :accept(acceptances) and acceptances.any(it => numbers.has(it.ticket))
}

// A decision survives if every record that it's about is in the next file, unchanged. It has to be
// about some ticket, or it would pass into any file.
spec fn survives(decision: Decision, month: Month, next: Month) -> Bool {
  (any ticket in month.tickets { is_about(decision, ticket) })
    and (every ticket in month.tickets {
      if is_about(decision, ticket) { next.tickets.has(ticket) }
    })
    and (every exit in month.strays {
      if decision is :pair(it) and it.exit == exit.number { next.strays.has(exit) }
    })
    and (if decision is :date_weight(dated) { overrules_no_more(dated, month, next) })
}

// Whether the weight would overrule only figures in the next file that it does in this one.
spec fn overrules_no_more(dated: DatedWeight, month: Month, next: Month) -> Bool {
  every ticket in next.tickets {
    if dated.covers(ticket) and figure_used(ticket) is not none {
      any seen in month.tickets {
        dated.covers(seen) and figure_used(seen) == figure_used(ticket)
      }
    }
  }
}

fn unchanged_in(next: Month, book: Book) -> List<Decision> {
  claim result == book.decisions.filter(decision => survives(decision, book.month.value, next))

  prove every decision in book.decisions { fits(book.month.value, [], decision) }
  book.decisions.filter(decision => carries_over(decision, book.month.value, next))
}

fn carries_over(decision: Decision, month: Month, next: Month) -> Bool {
  claim if fits(month, [], decision) { result == survives(decision, month, next) }

  match decision {
    :accept(acceptances) => acceptances.all(it => next.ticket(it.ticket) == month.ticket(it.ticket))
    :pair(it) => next.ticket(it.ticket) == month.ticket(it.ticket)
      and next.stray(it.exit) == month.stray(it.exit)
    :date_weight(dated) => weight_carries_over(dated, month, next)
    :amend(it) => next.ticket(it.ticket) == month.ticket(it.ticket)
    :void(it) => next.ticket(it.ticket) == month.ticket(it.ticket)
  }
}

fn weight_carries_over(dated: DatedWeight, month: Month, next: Month) -> Bool {
  claim result == survives(:date_weight(dated), month, next)

  covered = covered_by(dated, month)
  prove if covered.first() is some(first) { month.tickets.has(first) }
  not covered.is_empty()
    and covered.all(it => next.ticket(it.number) == it)
    and has_no_new_figure(covered_by(dated, next), covered)
}

fn has_no_new_figure(tickets: [Ticket], earlier: [Ticket]) -> Bool {
  claim result == every ticket in tickets {
    figure_used(ticket) is none or any seen in earlier { figure_used(seen) == figure_used(ticket) }
  }

  figures = Set.of(earlier.map(figure_used))
  tickets.all(it => figure_used(it) is none or figures.has(figure_used(it)))
}

fn covered_by(dated: DatedWeight, month: Month) -> List<Ticket> {
  claim every ticket in result { month.tickets.has(ticket) and dated.covers(ticket) }
  claim every ticket in month.tickets {
    if dated.covers(ticket) { result.has(ticket) }
  }

  month.tickets.filter(it => dated.covers(it))
}

// A stored figure as one hauler was billed with it in one month. That's what a new empty weight
// overrules.
data Figure { weight: Pounds, hauler: Text, year: Int, month: Int }

fn figure_used(ticket: Ticket) -> Figure? {
  if ticket.exit is not none { return none }
  Figure {
    weight: try ticket.stored,
    hauler: ticket.hauler,
    year: ticket.date.year,
    month: ticket.date.month,
  }
}

// Returns the numbers of the accepted tickets that `next` has new evidence against. `unchanged` are
// the book's decisions whose records are all in it.
fn reopened_by(next: Frozen<Month>, book: Book, unchanged: [Decision]) -> Set<Text> {
  // A decision that's lost may uncover what the old file's exits said all along, which isn't new.
  (before, after) = (Book(book.month, unchanged), Book(next, unchanged))
  var reopened = Set<Text>()
  for truck, tickets in accepted_in(after).group_by(ticket => ticket.truck()) {
    visits = after.history(truck)
    (figures, sightings) = (contradicted_figures(visits), Sightings(visits))
    known = [book.history(truck), before.history(truck)].map(it => contradicted_figures(it))
    for ticket in tickets {
      is_contradicted = figures.get(ticket.number) is some(figure)
        and known.all(it => it.get(ticket.number) != figure)
      if is_contradicted or gains_stray(ticket, book.month.value, after, sightings) {
        reopened.add(ticket.number)
      }
    }
  }

  reopened
}

// A weighing isn't new under another number, but is if only its new record seems to fit, as when
// its vehicle has been filled in.
fn gains_stray(ticket: Ticket, earlier: Month, after: Book, sightings: Sightings) -> Bool {
  matches_for(after, ticket, sightings).any(
    offer => offer.is_likely()
      and not earlier.records_of(offer.exit.weighing())
        .any(exit => Match(exit, ticket, after, sightings).is_likely())
  )
}

fn accepted_in(book: Book) -> List<Ticket> {
  var tickets = List<Ticket>()
  for decision in book.decisions {
    :accept(acceptances) = decision else continue
    tickets.append(acceptances.filter_map(it => book.month.ticket(it.ticket)))
  }

  tickets
}

// Some weighings for each ticket, by its number.
type StraysByTicket = Map<Text, List<Weighing>>

// A stray that the clerk's file had may seem to fit an accepted ticket only in `next`, as when that
// drops a ticket. That's no new evidence, and none of her doing, so it mustn't queue the ticket.
fn old_strays(next: Frozen<Month>, book: Book, kept: [Decision]) -> StraysByTicket {
  after = Book(next, kept)
  var strays = StraysByTicket()
  for truck, tickets in accepted_in(after).group_by(ticket => ticket.truck()) {
    (old_sightings, sightings) = (Sightings(book.history(truck)), Sightings(after.history(truck)))
    for ticket in tickets {
      waiting = open_strays(book, ticket, old_sightings).map(it => it.exit.weighing())
      strays[ticket.number] = open_strays(after, ticket, sightings)
        .map(it => it.exit.weighing())
        .filter(it => not waiting.has(it))
    }
  }

  strays
}

fn passing_over(strays: StraysByTicket, decision: Decision) -> Decision {
  claim passes_over(strays, decision, result)

  :accept(acceptances) = decision else return decision
  :accept(acceptances.map(it => Acceptance {
    ..it,
    strays: it.strays + (strays.get(it.ticket) else []),
  }))
}
