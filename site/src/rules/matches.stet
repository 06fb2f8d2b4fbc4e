// Ranks the stray exits that a ticket could be paired with.
import ./book { Book }
import ./exits { is_numbered_for, is_too_late }
import ./history { Visit, agree }
import ./tickets { Pounds, StrayExit, Ticket }

// An exit that doesn't name the truck has to come this soon to be a likely match.
internal const usual_stay = 1h

// How an exit's number and vehicle compare with a ticket's, from the best to the worst.
pub table Likeness | label: Str {
  numbered         | "This ticket's number"
  same             | "Same vehicle"
  mistyped         | "One keystroke off"
  blank            | "No vehicle entered"
  other            | "Another vehicle"
  other_ticket     | "Another ticket's number"
}

// `known_weight` is the truck's empty weight that's closest to the exit's. `has_returned` says that
// the truck had already come in again, so the exit can hardly be from this visit.
// `is_name_shared` says that the exit names this truck, and so another hauler's too.
pub data Match {
  exit: StrayExit,
  stay: Duration,
  likeness: Likeness,
  known_weight: Pounds?,
  has_returned: Bool,
  is_name_shared: Bool,
}

pub fn Match.new(exit: StrayExit, ticket: Ticket, book: Book, sightings: Sightings) -> Match {
  Match {
    exit,
    stay: exit.moment() - ticket.moment(),
    likeness: likeness(exit, ticket, book),
    known_weight: sightings.empties.min_by(it => (it - exit.weight).abs()),
    has_returned: sightings.entry_after(ticket.moment()) is some(next) and next <= exit.moment(),
    is_name_shared: exit.vehicle == ticket.vehicle
      and book.month.trucks_named(ticket.vehicle)
        .any(it => it.hauler != ticket.hauler and book.has_visits(it)),
  }
}

pub fn Match.weight_fits(self) -> Bool { agree(@exit.weight, @known_weight else return false) }

pub fn Match.is_likely(self) -> Bool {
  if @has_returned and @likeness != :numbered { return false }
  could_weigh_this = @weight_fits() or @known_weight is none
  match @likeness {
    :numbered => true
    :same => could_weigh_this or not @is_name_shared
    :mistyped => @stay <= usual_stay and could_weigh_this
    :blank => @stay <= usual_stay and @weight_fits()
    :other | :other_ticket => false
  }
}

// What exits are ranked by: when a truck came in, in order, and each empty weight that it had.
pub type Sightings { entries: List<Moment>, empties: List<Pounds> }

pub fn Sightings.new(visits: [Visit]) -> Sightings {
  Sightings {
    entries: visits.map(it => it.ticket.moment()),
    empties: Set.of(visits.filter_map(it => it.known_empty())).keys(),
  }
}

fn Sightings.entry_after(self, moment: Moment) -> Moment? {
  @entries.get(@entries.partition_point(it => it <= moment))
}

// Returns the best first. `sightings` are those of the ticket's truck.
pub fn matches_for(book: Book, ticket: Ticket, sightings: Sightings) -> List<Match> {
  // The clerk is offered every stray exit that she could pair, and nothing else.
  claim every offer in result {
    book.month.strays.has(offer.exit) and book.can_pair(ticket, offer.exit)
  }

  claim every exit in book.month.strays {
    if book.can_pair(ticket, exit) {
      any offer in result { offer.exit == exit }
    }
  }

  var found = List<Match>()
  if ticket.exit is not none { return found }
  entered = ticket.moment()
  first = book.month.strays.partition_point(exit => exit.moment() < entered)
  for at in first..book.month.strays.size {
    invariant every earlier in 0..at {
      if book.can_pair(ticket, book.month.strays[earlier]) {
        any offer in found { offer.exit == book.month.strays[earlier] }
      }
    }

    exit = book.month.strays[at]
    if is_too_late(exit, entered) { break }
    if not book.can_pair(ticket, exit) { continue }
    found.push(Match(exit, ticket, book, sightings))
  }

  found.sorted_by(it => (not it.is_likely(), Int(it.likeness), not it.weight_fits(), it.stay))
}

// The strays that seem to fit the ticket, with the best first.
pub fn fitting_strays(book: Book, ticket: Ticket, sightings: Sightings) -> List<Match> {
  matches_for(book, ticket, sightings).filter(it => it.is_likely())
}

// Those of them that the clerk has yet to turn down.
pub fn open_strays(book: Book, ticket: Ticket, sightings: Sightings) -> List<Match> {
  claim if matches_for(book, ticket, sightings) returns offers {
    every offer in offers {
      result.has(offer)
        == (offer.is_likely() and not book.has_turned_down(ticket, offer.exit.weighing()))
    }
  }

  not_turned_down(fitting_strays(book, ticket, sightings), book, ticket)
}

pub fn not_turned_down(offers: [Match], book: Book, ticket: Ticket) -> List<Match> {
  offers.filter(it => not book.has_turned_down(ticket, it.exit.weighing()))
}

fn likeness(exit: StrayExit, ticket: Ticket, book: Book) -> Likeness {
  if owner_of(exit, book) is some(owner) {
    return if owner == ticket.number { :numbered } else { :other_ticket }
  }

  // A repeat under another number doesn't free a weighing from the ticket that it's numbered for.
  owners = book.month.records_of(exit.weighing()).filter_map(it => owner_of(it, book))
  if not owners.is_empty() and not owners.has(ticket.number) { return :other_ticket }

  (typed, vehicle) = (exit.vehicle, ticket.vehicle)
  if typed == vehicle { return :same }
  if typed.is_empty() { return :blank }

  // Fleets number their trucks in a row, so a real truck's name isn't taken for a typing slip.
  if is_one_slip(typed.bytes, vehicle.bytes) and not is_real_truck(typed, book) {
    :mistyped
  } else {
    :other
  }
}

// The number of the ticket that the exit was written under, unless it names another real truck.
fn owner_of(exit: StrayExit, book: Book) -> Text? {
  owner = try book.month.ticket(exit.number)
  if not is_numbered_for(exit, owner) or book.ledger.is_void(owner) { return none }
  is_own = exit.vehicle == owner.vehicle or not is_real_truck(exit.vehicle, book)
  if is_own { some(owner.number) } else { none }
}

fn is_real_truck(vehicle: Str, book: Book) -> Bool {
  book.month.trucks_named(vehicle).any(truck => book.has_visits(truck))
}

// Whether two different names differ by one key that was wrong, extra, missed or out of turn.
internal fn is_one_slip(a: [u8], b: [u8]) -> Bool {
  var at = 0
  while at < a.size and at < b.size and a[at] == b[at] { at += 1 }
  if a.size > b.size { return a[at + 1..] == b[at..] }
  if a.size < b.size { return a[at..] == b[at + 1..] }
  if at == a.size { return false }
  a[at + 1..] == b[at + 1..]
    or (a[at] == b[at + 1] and a[at + 1] == b[at] and a[at + 2..] == b[at + 2..])
}
