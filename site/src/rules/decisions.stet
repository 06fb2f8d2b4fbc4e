// What the clerk can decide. Each decision names its records by their numbers.
import json { Json }
import ./amendments { Amendment, Note, TicketWeights, Voiding }
import ./ledger { DatedWeight }
import ./tickets { Ticket, Weighing }

// How much an acceptance settles. If the ticket was queued for a stray exit, the clerk only turned
// that down, which settles its `missing_exit`. Otherwise she accepted the `load` itself.
pub type Settled = missing_exit | load

// `weight` is the billed weight that the clerk saw, if the ticket had one, and `amended` are the
// weights that she had given it, if any. Whatever it settles, any stray that seems to fit queues
// the ticket again, apart from `strays`.
pub data Acceptance {
  ticket: Text,
  weight: Int?,
  amended: TicketWeights? = none,
  settled: Settled,
  strays: List<Weighing> = [],
}

pub data Pairing is Json { ticket: Text, exit: Text }

pub type Decision =
  | accept(List<Acceptance>)
  | pair(Pairing)
  | date_weight(DatedWeight)
  | amend(Amendment)
  | void(Voiding)

pub fn Decision.note(self) -> Note? {
  match self {
    :amend(amendment) => amendment.note
    :void(voiding) => voiding.note
    :accept(_) | :pair(_) | :date_weight(_) => none
  }
}

internal spec fn is_about(decision: Decision, ticket: Ticket) -> Bool {
  match decision {
    :accept(acceptances) => any it in acceptances { it.ticket == ticket.number }
    :pair(it) => it.ticket == ticket.number
    :amend(it) => it.ticket == ticket.number
    :void(it) => it.ticket == ticket.number
    :date_weight(dated) => dated.covers(ticket)
  }
}

internal spec fn may_reprice(decision: Decision, ticket: Ticket) -> Bool {
  decision is not :accept(_) and is_about(decision, ticket)
}

internal spec fn has_acceptance(decisions: [Decision], acceptance: Acceptance) -> Bool {
  any decision in decisions {
    decision is :accept(acceptances) and acceptances.has(acceptance)
  }
}

internal spec fn has_void(decisions: [Decision], number: Text) -> Bool {
  any decision in decisions { decision is :void(it) and it.ticket == number }
}

internal spec fn weight_in(decision: Decision) -> DatedWeight? {
  if decision is :date_weight(dated) { dated } else { none }
}
