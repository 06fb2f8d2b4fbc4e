// A new empty weight while the clerk is still entering it.
import time
import ./cases { Case }
import ./history { Visit, nearest_weighed }
import ./ledger { DatedWeight }
import ./tickets { Minute, Pounds, Ticket, Truck }

pub data WeightDraft {
  truck: Truck,
  weight: Pounds?,
  from: time.Date?,
  from_time: Minute? = none,
  through: time.Date?,
  through_time: Minute? = none,
}

// Starts from the case's proposal. Without one, it's for the ticket's own day, at the weight of the
// nearest trusted exit.
pub fn WeightDraft.new(ticket: Ticket, case: Case?, visits: [Visit]) -> WeightDraft {
  if case?.proposal(visits) is some(proposal) { return WeightDraft.of(ticket.truck(), proposal) }
  WeightDraft {
    truck: ticket.truck(),
    weight: nearest_weighed(ticket, visits)?.trusted_exit,
    from: ticket.date,
    through: ticket.date,
  }
}

pub fn WeightDraft.of(truck: Truck, dated: DatedWeight) -> WeightDraft {
  WeightDraft {
    truck,
    weight: dated.weight,
    from: dated.from,
    from_time: dated.from_time,
    through: dated.through,
    through_time: dated.through_time,
  }
}

// Says what has to be mended before the draft can be used.
pub fn WeightDraft.problem(self) -> Text? {
  if @weight is none { return "Enter the truck's empty weight in whole pounds." }
  from = @from else return "Enter the first day that it weighed this."
  if (@through else from) < from { return "The last day can't come before the first." }
  end = @through_time else return none
  if @through is none { return "Enter the last day, or clear its time." }
  if @through == from and end < (@from_time else end) {
    return "The end can't come before the start."
  }

  none
}

pub fn WeightDraft.finished(self) -> DatedWeight? {
  claim (result is none) == (@problem() is not none)
  claim if result is some(dated) {
    dated.vehicle == @truck.vehicle and dated.hauler == @truck.hauler
  }

  // It has just what the clerk entered, and never ends before it starts.
  claim if result is some(dated) { WeightDraft.of(@truck, dated) == self }
  claim if result is some(dated) and dated.through is some(last) {
    dated.from < last
      or (dated.from == last
        and if dated.from_time is some(start) and dated.through_time is some(end) { start <= end })
  }

  if @problem() is not none { return none }
  DatedWeight {
    vehicle: @truck.vehicle,
    hauler: @truck.hauler,
    weight: try @weight,
    from: try @from,
    from_time: @from_time,
    through: @through,
    through_time: @through_time,
  }
}
