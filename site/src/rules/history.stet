// What's known about one truck, which is what its tickets are judged against.
import ./bills { Bill, Empty }
import ./ledger { Ledger }
import ./tickets { Pounds, Ticket }

// Fuel, mud and a passenger move an empty weight by this many pounds from one day to the next.
pub const tolerance = 600

// `ticket` is as it was recorded, and the rest is as it stands.
pub data Visit { ticket: Ticket, loaded: Pounds, bill: Bill?, measured: Pounds?, on_file: Empty? }

pub fn Visit.is_estimated(self) -> Bool { @bill?.empty.source == :estimate }

// The bill, unless it rests on an estimate, which is no evidence about the truck.
pub fn Visit.evidence(self) -> Bill? {
  if @is_estimated() { none } else { @bill }
}

// The scale house's figure, if that's what the visit is billed at. It still is under a new empty
// weight that only repeats it.
pub fn Visit.stored_in_use(self) -> Pounds? {
  if @measured is none and @on_file?.weight == @ticket.stored { @ticket.stored } else { none }
}

// Whether a new empty weight would change the visit's bill, if its dates took the visit in.
pub fn Visit.is_repriced_by(self, weight: Pounds) -> Bool {
  @measured is none and @on_file is some(figure) and figure.weight != weight
}

// A void ticket is no visit, so it's never judged and no other ticket is judged by it.
pub fn history_of(tickets: [Ticket], ledger: Ledger) -> List<Visit> {
  tickets.filter_map(ticket => {
    bill = ledger.bill(ticket)
    if bill is none and ledger.is_void(ticket) { return none }
    Visit {
      ticket,
      loaded: bill?.loaded else ledger.loaded(ticket),
      bill,
      measured: ledger.measured(ticket)?.weight,
      on_file: ledger.on_file(ticket),
    }
  })
}

// The visit with a measured exit that's nearest to the ticket in time, and the earlier on a tie.
pub fn nearest_weighed(ticket: Ticket, visits: [Visit]) -> Visit? {
  visits
    .filter(visit => visit.measured is not none)
    .min_by(visit => (visit.ticket.moment() - ticket.moment()).ms().abs())
}

pub fn agree(weight: Int, other: Int) -> Bool { (weight - other).abs() <= tolerance }

expect agree(30_000, 30_600) and not agree(30_601, 30_000)
