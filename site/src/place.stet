// Where the clerk is on the page, and where each of her decisions takes her next.
import widgets/toasts
import ./explain
import ./rules/cases { Case }
import ./rules/decisions { Decision }
import ./rules/tickets { Ticket }
import ./work

pub table Screen | label: Str {
  queue          | "Queue"
  vehicles       | "Vehicles"
  tickets        | "Tickets"
  decisions      | "Decisions"
  corrections    | "Corrections"
}

pub var screen = Screen.queue
var picked: Text? = none

// The ticket on the desk is the one that was picked, or else the first in the queue.
pub live ticket: Ticket? = if @picked is some(number)
    and work.records.ticket(number) is some(found) {
  found
} else {
  work.queue.first()?.ticket()
}

pub live case: Case? = work.queue.first_where(it => it.has(@ticket?.number else return false))

// A ticket that was only being looked at doesn't stand in the way of the queue.
pub fn show(next: Screen) {
  if @case is none { @picked = none }
  @screen = next
}

pub fn open(number: Str) {
  @picked = number
  @screen = :queue
}

// Moves through the queue, and wraps around at its ends.
pub fn move_by(steps: Int) {
  if work.queue.is_empty() { return }
  position = work.queue.find_where(it => @case == it).map(at => at + steps) else 0
  open(work.queue[position.floor_mod(work.queue.size)].ticket().number)
}

pub fn return_to_queue() {
  @picked = none
  @screen = :queue
}

// Decides about the ticket on the desk. If that was in the queue, the next case takes its place.
pub fn decide(decision: Decision) {
  decided = copy (@ticket else return)
  before = copy work.queue
  if not work.decide(decision) {
    toasts.show("That no longer fits this ticket, so nothing was changed.", kind: :error)
    return
  }

  toasts.show(explain.decision(decision, work.records.value), kind: :success, duration: 3s)
  @picked = match before.find_where(it => it.has(decided.number)) {
    some(position) => next_case(decided, before, position)?.ticket().number
    none => some(decided.number)
  }

  // The button that had the focus has gone. On a phone, this also scrolls up to the next case.
  Window.focus("finding")
}

// What a decision left open, or brought to light, comes before the rest of the queue.
fn next_case(decided: Ticket, before: [Case], position: Size) -> Case? {
  unfinished = work.queue.find_where(
    it => it.has(decided.number) or (it.ticket().truck() == decided.truck() and not before.has(it))
  )
  work.queue.get(unfinished else min(position, work.queue.size - 1))
}

pub fn take_back(index: Size) {
  work.take_back(index) catch obstacle { toasts.show(explain.obstacle(obstacle), kind: :error) }
}

// A case that this reopens goes back on the desk.
pub fn undo() {
  before = copy work.queue
  work.step_back()
  if work.queue.first_where(it => not before.has(it)) is some(reopened) {
    @picked = reopened.ticket().number
  }
}
