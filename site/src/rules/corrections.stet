// Compares two ways of billing the same tickets, and adds up the differences by hauler.
import ./amendments { Note, TicketWeights }
import ./bills { Bill, charge_of }
import ./ledger { DatedWeight, Ledger }
import ./tickets { Ticket, Usd }

// `weights` and `note` are those in force after it. A void ticket has no weights.
pub data Correction {
  ticket: Ticket,
  before: Bill?,
  after: Bill?,
  weights: TicketWeights?,
  note: Note?,
}

// What the hauler owes on top of the earlier bill. A credit is negative.
pub fn Correction.amount(self) -> Usd { charge_of(@after) - charge_of(@before) }

// How much more weight is billed.
pub fn Correction.pounds(self) -> Int { (@after?.weight else 0) - (@before?.weight else 0) }

// Says what was amended, and names the empty weight that the ticket is billed with now.
pub fn Correction.reason(self) -> Text {
  weights = @weights else return "The ticket is void"
  empty = @after?.empty else return "No empty weight"
  var used = "{empty.source.label} of {empty.weight.with_commas()} lb"
  if empty.source != :estimate and weights.estimate is some(estimate) {
    used.add(", in place of an estimate of {estimate.with_commas()} lb")
  }

  retypings = weights.retypings(@ticket)
  if retypings.is_empty() { used } else { "Amended {retypings.join(", and ")}. {used}" }
}

pub fn total(corrections: [Correction]) -> Usd { corrections.sum(it => it.amount()) }

spec fn cents_charged(ledger: Ledger, tickets: [Ticket]) -> Int {
  tickets.sum(ticket => charge_of(ledger.bill(ticket)).units)
}

pub fn between(before: Ledger, after: Ledger, tickets: [Ticket]) -> List<Correction> {
  // There's a line for each ticket whose billed weight differs, with that ticket's own two bills.
  claim result.map(line => line.ticket)
    == tickets.filter(ticket => before.bill(ticket)?.weight != after.bill(ticket)?.weight)
  claim every line in result {
    line.before == before.bill(line.ticket) and line.after == after.bill(line.ticket)
  }

  // The earlier charges and the corrections add up to the later charges, to the cent.
  claim result.sum(it => it.amount().units)
    == cents_charged(after, tickets) - cents_charged(before, tickets)

  tickets.filter_map(ticket => correction_for(before, after, ticket))
}

fn correction_for(before: Ledger, after: Ledger, ticket: Ticket) -> Correction? {
  claim (result is none) == (before.bill(ticket)?.weight == after.bill(ticket)?.weight)
  claim charge_of(before.bill(ticket)) + (result?.amount() else 0) == charge_of(after.bill(ticket))

  (earlier, later) = (before.bill(ticket), after.bill(ticket))
  if earlier?.weight == later?.weight { return none }
  weights = if after.is_void(ticket) { none } else { some(after.in_force(ticket)) }
  Correction { ticket, before: earlier, after: later, weights, note: after.note(ticket) }
}

// What would change if the clerk dated this weight.
pub fn preview(ledger: Ledger, dated: DatedWeight, tickets: [Ticket]) -> List<Correction> {
  var proposed = copy ledger
  proposed.date_weight(dated)
  between(ledger, proposed, tickets)
}

pub data Statement { key hauler: Text, lines: List<Correction> }

// Each correction goes to its own hauler and to nobody else. Haulers are in alphabetical order.
pub fn by_hauler(corrections: [Correction]) -> List<Statement> {
  claim every statement in result {
    statement.lines == corrections.filter(line => line.ticket.hauler == statement.hauler)
  }

  claim every line in corrections {
    any statement in result { statement.hauler == line.ticket.hauler }
  }

  claim every later in 0..result.size {
    every earlier in 0..later { result[earlier].hauler != result[later].hauler }
  }

  haulers_of(corrections).map(hauler => Statement {
    hauler,
    lines: corrections.filter(line => line.ticket.hauler == hauler),
  })
}

fn haulers_of(corrections: [Correction]) -> List<Text> {
  claim every line in corrections { result.has(line.ticket.hauler) }
  claim every later in 0..result.size {
    every earlier in 0..later { result[earlier] != result[later] }
  }

  var haulers = List<Text>()
  for line in corrections {
    if not haulers.has(line.ticket.hauler) { haulers.push(line.ticket.hauler) }
  }

  haulers.sorted_by(hauler => hauler.lower_ascii())
}
