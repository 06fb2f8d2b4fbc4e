// Tells by its time and its number which tickets an exit on a line of its own may belong to.
import ./amendments { Amendments }
import ./ledger { Ledger }
import ./month { Month }
import ./tickets { StrayExit, Ticket }

// No truck stays on the site for longer than this, so a later exit belongs to another visit.
const longest_stay = 4h

// Whether a truck that came in at `entered` must have left before this exit.
pub fn is_too_late(exit: StrayExit, entered: Moment) -> Bool {
  exit.moment() - entered > longest_stay
}

// Whether a truck that came in at `entered` could still have been on the site.
pub fn is_within_stay(exit: StrayExit, entered: Moment) -> Bool {
  entered <= exit.moment() and not is_too_late(exit, entered)
}

// Whether this could be the same truck leaving, if the weights allow it. The vehicles needn't
// match, since a mistyped vehicle is the usual reason that an exit strays.
pub fn could_follow(exit: StrayExit, ticket: Ticket) -> Bool {
  spec days = exit.date.day_number() - ticket.date.day_number()
  spec ms = days * 86_400_000 + exit.time.ms_since_midnight() - ticket.time.ms_since_midnight()
  claim result == (ticket.exit is none and 0 <= ms <= 4 * 3_600_000)

  ticket.exit is none and is_within_stay(exit, ticket.moment())
}

// Whether the scale house wrote the exit under this ticket's number. The time has to fit too, since
// exits may be numbered in a series of their own.
pub fn is_numbered_for(exit: StrayExit, ticket: Ticket) -> Bool {
  exit.number == ticket.number and is_within_stay(exit, ticket.moment())
}

// Some software writes a ticket's own exit again on a line of its own, under the ticket's number.
// One that's over 24 hours from the ticket has that number and weight by chance.
pub spec fn is_own_exit(exit: StrayExit, ticket: Ticket) -> Bool {
  days = exit.date.day_number() - ticket.date.day_number()
  ms = days * 86_400_000 + exit.time.ms_since_midnight() - ticket.time.ms_since_midnight()
  exit.number == ticket.number and ticket.exit == exit.weight and -86_400_000 <= ms <= 86_400_000
}

// Whether the line is close enough in time to be the ticket's own exit.
pub fn is_within_a_day(exit: StrayExit, ticket: Ticket) -> Bool {
  -24h <= exit.moment() - ticket.moment() <= 24h
}

// Whether the line is a ticket's own exit as the scale house recorded that. It's then no stray.
pub fn is_recorded_exit(exit: StrayExit, ticket: Ticket) -> Bool {
  claim result == is_own_exit(exit, ticket)

  exit.number == ticket.number and ticket.exit == exit.weight and is_within_a_day(exit, ticket)
}

// Whether the stray is a ticket's own exit now that the clerk has retyped that as its weight.
pub fn is_retyped_exit(exit: StrayExit, month: Month, amendments: Amendments) -> Bool {
  amendments.get(exit.number)?.weights.exit == exit.weight
    and month.ticket(exit.number) is some(ticket)
    and is_within_a_day(exit, ticket)
}

// The tickets whose own exit this stray may be, under another number. A ticket doesn't say when it
// left, so there's no telling for sure.
pub fn tickets_with_like_exit(exit: StrayExit, month: Month, ledger: Ledger) -> List<Ticket> {
  claim every ticket: Ticket {
    result.has(ticket)
      == (month.tickets.has(ticket)
        and not ledger.is_void(ticket)
        and ledger.own_exit(ticket) == exit.weight
        and 0s <= exit.moment() - ticket.moment() <= 4h)
  }

  month.tickets.filter(
    it => ledger.own_exit(it) == exit.weight
      and is_within_stay(exit, it.moment())
      and not ledger.is_void(it)
  )
}
