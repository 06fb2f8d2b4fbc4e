// Chooses the empty weight that each ticket is billed with. Every bill on the page comes from here.
import json { Json }
import time
import ./amendments {
  Amendment, Amendments, Note, TicketWeights, Voiding, Voids, loaded_under, recorded,
}
import ./bills { Bill, Empty, price }
import ./exits { could_follow, is_own_exit, is_retyped_exit }
import ./month { Month }
import ./tickets { Minute, Pounds, StrayExit, Ticket, Weighing }

// An empty weight that the clerk has given a truck, from one day through another. With no last day,
// it holds from then on. A day counts whole unless it has a time. Older saved work has no hauler,
// and is for every truck of that name.
pub data DatedWeight is Json {
  vehicle: Text,
  hauler: Text?,
  weight: Pounds,
  from: time.Date,
  from_time: Minute? = none,
  through: time.Date?,
  through_time: Minute? = none,
}

pub fn DatedWeight.is_for(self, ticket: Ticket) -> Bool {
  @vehicle == ticket.vehicle and (@hauler is none or @hauler == ticket.hauler)
}

pub fn DatedWeight.starts_after(self, ticket: Ticket) -> Bool {
  if ticket.date != @from { return ticket.date < @from }
  @from_time is some(start) and ticket.minute() < start
}

pub fn DatedWeight.ends_before(self, ticket: Ticket) -> Bool {
  last = @through else return false
  if ticket.date != last { return last < ticket.date }
  @through_time is some(end) and end < ticket.minute()
}

// From the start through the end, with all of the last minute.
spec fn is_during(dated: DatedWeight, ticket: Ticket) -> Bool {
  ms = ticket.time.ms_since_midnight()
  dated.from <= ticket.date
    and (if dated.through is some(last) { ticket.date <= last })
    and (if dated.from == ticket.date and dated.from_time is some(start) {
      start.ms_since_midnight() <= ms
    })
    and (if dated.through == ticket.date and dated.through_time is some(end) {
      ms < end.ms_since_midnight() + 60_000
    })
}

pub fn DatedWeight.covers(self, ticket: Ticket) -> Bool {
  claim result == (@is_for(ticket) and is_during(self, ticket))

  @is_for(ticket) and not @starts_after(ticket) and not @ends_before(ticket)
}

// The decisions that bear on a bill, arranged for billing. `weights` is oldest first, and the
// other public fields are keyed by ticket number. An empty ledger bills each ticket as the scale
// house did. A void ticket's pairing is set aside: it's still in `pairs`, but its exit is free.
pub type Ledger {
  pub readonly pairs: Map<Text, StrayExit> = Map(),
  pub readonly weights: List<DatedWeight> = [],
  pub readonly amendments: Amendments = Map(),
  pub readonly voids: Voids = Map(),
  served: Map<Weighing, Text> = Map(),
}
  // A measured exit serves only one visit, under whatever numbers the file has it.
  claim every ticket, exit in @pairs {
    every other_ticket, other in @pairs {
      ticket == other_ticket
        or @voids.has(ticket)
        or @voids.has(other_ticket)
        or exit.weighing() != other.weighing()
    }
  }
  // The index has the ticket of each weighing that's in use, and no others.
  claim every ticket, exit in @pairs {
    @voids.has(ticket) or @served.get(exit.weighing()) == ticket
  }
  claim every weighing, ticket in @served {
    @pairs.get(ticket)?.weighing() == weighing and not @voids.has(ticket)
  }

pub fn Ledger.new(take amendments: Amendments = Map(), take voids: Voids = Map()) -> Ledger {
  Ledger { amendments, voids }
}

// The weights of the ticket's latest amendment, or else the recorded ones.
pub fn Ledger.in_force(self, ticket: Ticket) -> TicketWeights {
  @amendments.get(ticket.number)?.weights else recorded(ticket)
}

pub fn Ledger.loaded(self, ticket: Ticket) -> Pounds { loaded_under(@amendments, ticket) }

// An amendment can retype this, but can't add or remove it.
pub fn Ledger.own_exit(self, ticket: Ticket) -> Pounds? {
  first = try ticket.exit
  @amendments.get(ticket.number)?.weights.exit else first
}

pub fn Ledger.is_void(self, ticket: Ticket) -> Bool { @voids.has(ticket.number) }

// Why the ticket is void, or else why it was last amended.
pub fn Ledger.note(self, ticket: Ticket) -> Note? {
  @voids.get(ticket.number) else (try @amendments.get(ticket.number)).note
}

// The ticket's own exit, or else the stray one that it's paired with.
pub fn Ledger.measured(self, ticket: Ticket) -> Empty? {
  if @own_exit(ticket) is some(weight) { return Empty { weight, source: :own_exit } }
  Empty { weight: (try @pairs.get(ticket.number)).weight, source: :paired_exit }
}

// The figure that the ticket is billed with unless it has an exit. Where dates overlap, the newest
// decision wins.
pub fn Ledger.on_file(self, ticket: Ticket) -> Empty? {
  stored = try ticket.stored
  match @weights.filter(dated => dated.covers(ticket)).last() {
    some(dated) => Empty { weight: dated.weight, source: :dated }
    none => Empty { weight: stored, source: :stored }
  }
}

fn Ledger.estimated(self, ticket: Ticket) -> Empty? {
  Empty { weight: try @in_force(ticket).estimate, source: :estimate }
}

// Returns none for a ticket that's void, or that has no exit, stored figure or estimate.
pub fn Ledger.bill(self, ticket: Ticket) -> Bill? {
  spec amended = @amendments.get(ticket.number)
  spec loaded = if amended is some(it) { it.weights.loaded } else { ticket.loaded }
  spec own_exit = ticket.exit.map(first => amended?.weights.exit else first)
  spec estimate = amended?.weights.estimate
  spec paired = @pairs.get(ticket.number)
  spec is_void = @voids.has(ticket.number)
  spec is_unweighed = not is_void and own_exit is none and paired is none
  claim (result is none)
    == (is_void or (is_unweighed and ticket.stored is none and estimate is none))
  claim if result is some(bill) {
    bill.loaded == loaded and bill.weight == loaded - bill.empty.weight
  }

  claim if result is some(bill) { bill.charge == price(bill.weight, ticket.rate) }

  // A measured exit beats a stored figure, a new empty weight and an estimate.
  claim if not is_void and own_exit is some(weight) { result?.weight == loaded - weight }
  claim if not is_void and own_exit is none and paired is some(exit) {
    result?.weight == loaded - exit.weight
  }

  // With no exit and no new weight, the scale house's figure stands.
  claim if is_unweighed
      and ticket.stored is some(figure)
      and every dated in @weights { not dated.covers(ticket) } {
    result?.weight == loaded - figure
  }

  // Otherwise it's the newest of the weights that cover the ticket.
  claim if is_unweighed and ticket.stored is not none {
    every at, dated in @weights {
      if dated.covers(ticket) and every later in @weights[at + 1..] { not later.covers(ticket) } {
        result?.weight == loaded - dated.weight
      }
    }
  }

  // An estimate stands only where there's nothing else, whatever weights cover the ticket.
  claim (result?.empty.source == :estimate)
    == (is_unweighed and ticket.stored is none and estimate is not none)
  claim if result is some(bill) and bill.empty.source == :estimate { estimate == bill.empty.weight }

  if @is_void(ticket) { return none }
  empty = @measured(ticket) else @on_file(ticket) else try @estimated(ticket)
  Bill(@loaded(ticket), empty, ticket.rate)
}

// The numbers of the ticket and the exit that a weighing is paired as, unless it's free.
pub fn Ledger.paired_as(self, weighing: Weighing) -> (Text, Text)? {
  ticket = try @served.get(weighing)
  (ticket, (try @pairs.get(ticket)).number)
}

// It takes the month to know whether the exit is another ticket's own.
pub fn Ledger.can_pair(self, ticket: Ticket, exit: StrayExit, month: Month) -> Bool {
  spec is_free = every number, taken in @pairs {
    number != ticket.number and (@voids.has(number) or taken.weighing() != exit.weighing())
  }

  spec is_retyped = any other in month.tickets {
    is_own_exit(exit, Ticket { ..other, exit: @amendments.get(other.number)?.weights.exit })
  }

  claim result
    == (is_free
      and not is_retyped
      and could_follow(exit, ticket)
      and exit.weight < @loaded(ticket)
      and not @voids.has(ticket.number))

  @could_take(ticket, exit)
    and not @is_void(ticket)
    and not @served.has(exit.weighing())
    and not is_retyped_exit(exit, month, @amendments)
}

// What every pairing needs, even one that's set aside.
fn Ledger.could_take(self, ticket: Ticket, exit: StrayExit) -> Bool {
  could_follow(exit, ticket) and exit.weight < @loaded(ticket) and not @pairs.has(ticket.number)
}

// Returns false, and changes nothing, if the two can't be paired.
pub fn Ledger.pair(edit self, ticket: Ticket, exit: StrayExit, month: Month) -> Bool {
  claim result == old @can_pair(ticket, exit, month)
  claim if result {
    @bill(ticket)?.weight == @loaded(ticket) - exit.weight
  } else {
    identical(self, old self)
  }

  claim every other: Ticket {
    other.number == ticket.number or @bill(other) == old @bill(other)
  }

  // No pairing has a truck leave before it came, or bills it for less than nothing.
  claim if result {
    ticket.moment() <= exit.moment() and (@bill(ticket)?.weight else 0) > 0
  }

  if not @can_pair(ticket, exit, month) { return false }
  @pairs[ticket.number] = exit
  @served[exit.weighing()] = ticket.number
  true
}

// Records a pairing that was made before its ticket was voided, whoever has the exit now. Returns
// false, and changes nothing, if the ticket couldn't have had it.
pub fn Ledger.set_aside(edit self, ticket: Ticket, exit: StrayExit) -> Bool {
  proved require @is_void(ticket)

  if not @could_take(ticket, exit) { return false }
  @pairs[ticket.number] = exit
  true
}

pub fn Ledger.date_weight(edit self, dated: DatedWeight) {
  // A new empty weight changes only tickets that relied on the stored figure during its dates, and
  // it reaches every one of those.
  claim every ticket: Ticket {
    if ticket.vehicle == dated.vehicle
        and (if dated.hauler is some(hauler) { ticket.hauler == hauler })
        and ticket.exit is none
        and not @pairs.has(ticket.number)
        and not @voids.has(ticket.number)
        and ticket.stored is not none
        and is_during(dated, ticket) {
      @bill(ticket)?.weight == @loaded(ticket) - dated.weight
    } else {
      @bill(ticket) == old @bill(ticket)
    }
  }

  claim identical(@pairs, old @pairs)

  @weights.push(dated)
}

pub fn Ledger.amend(edit self, amendment: Amendment) {
  claim every ticket: Ticket {
    if ticket.number == amendment.ticket {
      @in_force(ticket) == amendment.weights
    } else {
      @bill(ticket) == old @bill(ticket)
    }
  }

  claim identical(@pairs, old @pairs)

  @amendments[amendment.ticket] = amendment
}

// This frees an exit that's paired with the ticket.
pub fn Ledger.void(edit self, voiding: Voiding) {
  claim every ticket: Ticket {
    if ticket.number == voiding.ticket {
      @bill(ticket) is none
    } else {
      @bill(ticket) == old @bill(ticket)
    }
  }

  claim identical(@pairs, old @pairs)

  if @pairs.get(voiding.ticket) is some(exit) and not @voids.has(voiding.ticket) {
    _ = @served.swap_remove(exit.weighing())
  }

  @voids[voiding.ticket] = voiding.note
}
