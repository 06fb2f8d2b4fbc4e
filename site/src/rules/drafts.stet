// A new empty weight while the clerk is still entering it.
import time
import ./cases { Case }
import ./history { Visit }
import ./ledger { DatedWeight }
import ./tickets { Pounds, Ticket, Truck }

pub data Draft { truck: Truck, weight: Pounds?, from: time.Date?, through: time.Date? }

// Starts from the case's proposal. Without one, it's for the ticket's own day, at the weight of the
// nearest measured exit.
pub fn Draft.new(ticket: Ticket, case: Case?, visits: [Visit]) -> Draft {
  if case?.proposal(visits) is some(proposal) { return Draft.of(ticket.truck(), proposal) }
  weighed = visits.filter(visit => visit.measured is not none)
  nearest = weighed.min_by(visit => (visit.ticket.moment() - ticket.moment()).ms().abs())
  Draft {
    truck: ticket.truck(),
    weight: nearest?.measured,
    from: ticket.date,
    through: ticket.date,
  }
}

pub fn Draft.of(truck: Truck, dated: DatedWeight) -> Draft {
  Draft { truck, weight: dated.weight, from: dated.from, through: dated.through }
}

// Says what has to be mended before the draft can be used.
pub fn Draft.problem(self) -> Text? {
  if @weight is none { return "Enter the truck's empty weight in whole pounds." }
  from = @from else return "Enter the first day that it weighed this."
  if (@through else from) < from { return "The last day can't come before the first." }
  none
}

pub fn Draft.finished(self) -> DatedWeight? {
  claim (result is none) == (@problem() is not none)
  claim if result is some(dated) {
    every ticket: Ticket { dated.is_for(ticket) == (ticket.truck() == @truck) }
  }

  if @problem() is not none { return none }
  DatedWeight {
    vehicle: @truck.vehicle,
    hauler: @truck.hauler,
    weight: try @weight,
    from: try @from,
    through: @through,
  }
}
