// Sums up in one word what has become of a ticket.
import ./rules/ledger { Ledger }
import ./rules/tickets { Ticket }
import ./work

pub table Standing | label: Str {
  void             | "Void"
  doubtful         | "Doubtful"
  accepted         | "Accepted"
  repriced         | "Repriced"
  sound            | "Sound"
}

pub fn standing_of(ticket: Ticket) -> Standing {
  if work.current.ledger.is_void(ticket) { return :void }
  if work.doubtful.has(ticket.number) { return :doubtful }
  if work.current.is_accepted(ticket) { return :accepted }
  if is_repriced(ticket) { :repriced } else { :sound }
}

pub fn is_repriced(ticket: Ticket) -> Bool {
  work.current.ledger.bill(ticket)?.weight != Ledger().bill(ticket)?.weight
}
