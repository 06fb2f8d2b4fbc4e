// Short ways to write tickets for the tests. Every day is in March 2026.
import time
import ./amendments { Amendment, TicketWeights, Voiding }
import ./book { Book }
import ./carryover { Carryover }
import ./decisions { Decision, Pairing }
import ./ledger { DatedWeight }
import ./month { Month }
import ./tickets { Pounds, StrayExit, Ticket, Truck }

pub fn march(day: Int) -> time.Date { time.Date.of(2026, 3, day) else panic("not a day in March") }

pub fn at(hour: Int, minute: Int = 0) -> time.TimeOfDay {
  time.TimeOfDay.of(hour, minute, 0) else panic("not a time")
}

pub const t_10 = Truck { vehicle: "T-10", hauler: "Acme" }

// A visit by truck T-10 at 09:00, at $50 a ton. Its number is its day.
pub fn visit(
  day: Int,
  loaded: Pounds = 40_000,
  exit: Pounds? = none,
  stored: Pounds? = 30_000,
) -> Ticket {
  Ticket {
    number: "{day}",
    date: march(day),
    time: at(9),
    vehicle: "T-10",
    hauler: "Acme",
    material: "Trash",
    loaded,
    exit,
    stored,
    rate: 50.00,
  }
}

// An exit at 09:20. Its number is its day, after an X.
pub fn stray(day: Int, weight: Pounds, vehicle: Str = "T-10") -> StrayExit {
  StrayExit { number: "X{day}", date: march(day), time: at(9, minute: 20), vehicle, weight }
}

pub fn weight_from(first: Int, last: Int?, weight: Pounds) -> DatedWeight {
  DatedWeight {
    vehicle: "T-10",
    hauler: "Acme",
    weight,
    from: march(first),
    through: last.map(march),
  }
}

pub const pair_first = Decision.pair(Pairing { ticket: "1", exit: "X1" })

pub fn amend(
  number: Str,
  loaded: Pounds = 40_000,
  exit: Pounds? = none,
  estimate: Pounds? = none,
) -> Decision {
  :amend(Amendment {
    ticket: number,
    weights: TicketWeights { loaded, exit, estimate },
    note: "Mistyped",
  })
}

pub fn accept(book: Book, tickets: [Ticket]) -> Decision { :accept(book.acceptances(tickets)) }

pub fn void(number: Str) -> Decision { :void(Voiding { ticket: number, note: "Entered twice" }) }

// A ledger asks its month only about retyped exits, so this does where there are none.
pub const empty_month = Month([], [])

pub fn book_of(tickets: [Ticket], strays: [StrayExit] = [], decisions: [Decision] = []) -> Book {
  Book(Frozen.of(Month(tickets, strays)), decisions)
}

// The decisions that the page saves when `next` is loaded over the book.
pub fn carried_to(book: Book, next: Month) -> List<Decision> {
  Carryover(book, Frozen.of(next)).decisions()
}
