// What accepting a ticket records, and how long that holds.
part of book

// Each ticket's acceptances, by its number.
type Accepted = Map<Text, List<Acceptance>>

fn includes(accepted: Accepted, acceptance: Acceptance) -> Bool {
  accepted.get(acceptance.ticket) is some(own) and own.has(acceptance)
}

fn add_all(edit accepted: Accepted, added: [Acceptance]) {
  claim every it: Acceptance {
    includes(accepted, it) == (includes(old accepted, it) or added.has(it))
  }

  for acceptance in added {
    accepted.get_or_insert(acceptance.ticket, []).push(acceptance)
  }
}

// What the clerk would settle by accepting these tickets now.
pub fn Book.acceptances(self, tickets: [Ticket]) -> List<Acceptance> {
  trucks = Set.of(tickets.map(it => it.truck())).keys()
  sightings = Map.of(trucks, truck => (truck, Sightings(@history(truck))))
  tickets.map(ticket => {
    seen = sightings.get(ticket.truck()) else panic("each ticket's truck was looked up")
    strays = open_strays(self, ticket, seen).map(it => it.exit.weighing())
    Acceptance {
      ticket: ticket.number,
      weight: @ledger.bill(ticket)?.weight,
      amended: @ledger.amendments.get(ticket.number)?.weights,
      settled: if strays.is_empty() { :load } else { :missing_exit },
      strays,
    }
  })
}

// A ticket is accepted at one weight. If it's repriced or amended later, it's judged afresh.
fn Book.holds(self, acceptance: Acceptance, ticket: Ticket) -> Bool {
  acceptance.ticket == ticket.number
    and acceptance.weight == @ledger.bill(ticket)?.weight
    and acceptance.amended == @ledger.amendments.get(ticket.number)?.weights
}

pub fn Book.is_accepted(self, ticket: Ticket) -> Bool {
  claim result == any it: Acceptance { has_acceptance(@decisions, it) and @holds(it, ticket) }

  @accepted.get(ticket.number) is some(own) and own.any(it => @holds(it, ticket))
}

// Whether she accepted the ticket itself, and didn't just turn down a stray.
pub fn Book.is_load_accepted(self, ticket: Ticket) -> Bool {
  claim result == any it: Acceptance {
    has_acceptance(@decisions, it) and @holds(it, ticket) and it.settled == :load
  }

  @accepted.get(ticket.number) is some(own)
    and own.any(it => @holds(it, ticket) and it.settled == :load)
}

// The most that the ticket's acceptances settle, or none if it isn't accepted.
pub fn Book.settled(self, ticket: Ticket) -> Settled? {
  if not @is_accepted(ticket) { return none }
  if @is_load_accepted(ticket) { :load } else { :missing_exit }
}

// Whether an acceptance that still holds names this stray weighing.
pub fn Book.has_turned_down(self, ticket: Ticket, weighing: Weighing) -> Bool {
  claim result == any it: Acceptance {
    has_acceptance(@decisions, it) and @holds(it, ticket) and it.strays.has(weighing)
  }

  @accepted.get(ticket.number) is some(own)
    and own.any(it => @holds(it, ticket) and it.strays.has(weighing))
}
