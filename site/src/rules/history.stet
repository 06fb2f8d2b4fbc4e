// What's known about one truck, which is what its tickets are judged against.
import ./bills { Bill, Empty }
import ./book { Book }
import ./doubts { Doubt, impossibility, real_loads }
import ./tickets { Pounds, Ticket }

// Fuel, mud and a passenger move an empty weight by this many pounds from one day to the next.
pub const tolerance = 600

// `ticket` is as it was recorded, and the rest is as it stands. `impossible` says what's wrong with
// its load, even once that's accepted. Any exit bills its own visit, but only a `trusted_exit` says
// what the truck weighs.
pub type Visit {
  pub readonly ticket: Ticket,
  pub readonly loaded: Pounds,
  pub readonly bill: Bill?,
  pub readonly on_file: Empty?,
  pub readonly impossible: Doubt?,
  pub readonly trusted_exit: Pounds?,
}
  claim if @bill is some(it) and it.weight <= 0 { @impossible is not none }

pub fn Visit.has_exit(self) -> Bool { @bill?.empty.source.is_measured else false }
pub fn Visit.is_estimated(self) -> Bool { @bill?.empty.source == :estimate }

// The bill, unless it rests on an estimate, which is no evidence about the truck.
pub fn Visit.evidence(self) -> Bill? {
  if @is_estimated() { none } else { @bill }
}

// What the truck weighed, as far as this visit tells.
pub fn Visit.known_empty(self) -> Pounds? {
  if @has_exit() { @trusted_exit } else { @on_file?.weight }
}

// The scale house's figure, if that's what the visit is billed at. It still is under a new empty
// weight that only repeats it.
pub fn Visit.stored_in_use(self) -> Pounds? {
  if not @has_exit() and @on_file?.weight == @ticket.stored { @ticket.stored } else { none }
}

// Whether a new empty weight would change the visit's bill, if its dates took the visit in.
pub fn Visit.is_repriced_by(self, weight: Pounds) -> Bool {
  not @has_exit() and @on_file is some(figure) and figure.weight != weight
}

// A void ticket is no visit, so it's never judged and no other ticket is judged by it.
pub fn history_of(tickets: [Ticket], book: Book) -> List<Visit> {
  // An exit counts unless it's no lighter than its loaded truck, or its load is impossible and
  // hasn't been accepted.
  claim every visit in result {
    visit.trusted_exit
      == if book.ledger.measured(visit.ticket) is some(exit)
          and exit.weight < book.ledger.loaded(visit.ticket)
          and (visit.impossible is none or book.is_load_accepted(visit.ticket)) {
            some(exit.weight)
          } else {
            none
          }
  }

  bills = tickets.map(ticket => book.ledger.bill(ticket))
  loads = real_loads(bills)
  var visits = List<Visit>()
  for index, ticket in tickets {
    bill = bills[index]
    if bill is none and book.ledger.is_void(ticket) { continue }
    impossible = impossibility(bill, loads)
    is_settled = impossible is none or book.is_load_accepted(ticket)
    visits.push(Visit {
      ticket,
      loaded: bill?.loaded else book.ledger.loaded(ticket),
      bill,
      on_file: book.ledger.on_file(ticket),
      impossible,
      trusted_exit: if is_settled { lighter_exit(bill) } else { none },
    })
  }

  visits
}

// A truck that left no lighter than it came wasn't empty.
fn lighter_exit(bill: Bill?) -> Pounds? {
  Bill { empty, weight, .. } = try bill
  if empty.source.is_measured and weight > 0 { some(empty.weight) } else { none }
}

// The visit with a trusted exit that's nearest to the ticket in time, and the earlier on a tie.
pub fn nearest_weighed(ticket: Ticket, visits: [Visit]) -> Visit? {
  visits
    .filter(visit => visit.trusted_exit is not none)
    .min_by(visit => (visit.ticket.moment() - ticket.moment()).ms().abs())
}

pub fn agree(weight: Int, other: Int) -> Bool { (weight - other).abs() <= tolerance }

expect agree(30_000, 30_600) and not agree(30_601, 30_000)
