// Where the clerk is on the page.
import ./rules/cases { Case }
import ./rules/tickets { Ticket }
import ./work

var picked: Text? = none

// The ticket on the desk is the one that was picked, or else the first in the queue.
pub live ticket: Ticket? = if @picked is some(number)
    and work.records.ticket(number) is some(found) {
  found
} else {
  work.queue.first()?.ticket()
}

pub live case: Case? = work.queue.first_where(it => it.has(@ticket?.number else return false))

pub fn open(number: Str) { @picked = number }
