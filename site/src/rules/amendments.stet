// What the clerk says of a ticket that's wrong in itself. The ticket stays as it was recorded.
import json { Json }
import ./tickets { Pounds, Ticket }

// Says why, and goes on the hauler's statement.
pub type Note = Text where not it.is_blank()

pub data Voiding is Json { ticket: Text, note: Note }

// Why each void ticket is void, by its number.
pub type Voids = Map<Text, Note>

// A ticket's weights, as recorded or as amended. `estimate` is the clerk's, of its empty weight.
pub data TicketWeights is Json { loaded: Pounds, exit: Pounds?, estimate: Pounds? = none }

pub fn recorded(ticket: Ticket) -> TicketWeights {
  TicketWeights { loaded: ticket.loaded, exit: ticket.exit }
}

pub fn lacks_empty_weight(ticket: Ticket) -> Bool { ticket.exit is none and ticket.stored is none }

// An amendment can't add or remove an exit, or put an estimate in place of a figure.
pub fn TicketWeights.suits(self, ticket: Ticket) -> Bool {
  (@exit is none) == (ticket.exit is none) and (@estimate is none or lacks_empty_weight(ticket))
}

// Says how each weight that was retyped differs from the recorded one.
pub fn TicketWeights.retypings(self, ticket: Ticket) -> List<Text> {
  [("loaded weight", some(ticket.loaded), some(@loaded)), ("exit", ticket.exit, @exit)].filter_map(
    ((name, from, to)) => {
      if from == to { return none }
      "{name} from {(try from).with_commas()} to {(try to).with_commas()} lb"
    }
  )
}

// It has all of the ticket's weights, so it owes nothing to an earlier one.
pub data Amendment is Json { ticket: Text, weights: TicketWeights, note: Note }

// Each ticket's latest amendment, by its number.
pub type Amendments = Map<Text, Amendment>

pub fn loaded_under(amendments: Amendments, ticket: Ticket) -> Pounds {
  amendments.get(ticket.number)?.weights.loaded else ticket.loaded
}
