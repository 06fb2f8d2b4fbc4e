// The clerk's work, which is saved in the browser: the file that she loaded, and her decisions.
// Everything else on the page is worked out from those two.
import json { Json }
import storage
import extra/undo { History }
import ./rules/carryover { Carryover }
import ./rules/cases { open_cases }
import ./rules/corrections { between, by_hauler }
import ./rules/decisions { Decision }
import ./rules/ledger { Ledger }
import ./rules/month { Month }
import ./rules/older_work { dropped_pairings }
import ./rules/saved_work { SavedDecision, as_saved, open_saved }
import ./rules/ticket_file { Reading, read_tickets }
import ./sample
import ./words

data Saved is Json { file_name: Text, file_text: Text, decisions: List<SavedDecision> = [] }

live store = storage.slot(
  "scale-tickets",
  Saved { file_name: sample.name, file_text: sample.text() },
  area: :unsent,
  shows_notice: false,
  on.outside_change: hear_other_tab(),
)

var steps = History<Saved>.new(max_steps: 100)

// This counts every change, so that a form can start over when what it was drawn from has gone.
pub var revision = 0

// This is a live value of its own so that a decision doesn't cause the file to be read again.
live file_text = @store.value.file_text
live reading = read_tickets(@file_text) catch _ { Reading { month: Month([], []), skipped: [] } }

pub live file_name = @store.value.file_name
pub live is_sample = @file_text == sample.text()
pub live is_damaged = @store.is_unreadable or @reading.month.tickets.is_empty()
pub live is_unsaved = @store.has_failed
pub live skipped = @reading.skipped
pub live records = Frozen.of(@reading.month)

pub live period =
  @records.days().map(((first, last)) => words.days_with_year(first, last)) else "No dates"

pub live current = open_saved(@store.value.decisions, @records, @reading.orphans)
pub live dropped = dropped_pairings(@store.value.decisions, @current, @reading.orphans)
pub live queue = open_cases(@current)
pub live statements = by_hauler(between(Ledger(), @current.ledger, @records.tickets))
pub live can_undo = @steps.can_undo()
pub live can_redo = @steps.can_redo()

// The numbers of the tickets that are in the queue.
pub live doubtful = Set.of(@queue.flat_map(case => case.visits.map(visit => visit.ticket.number)))

// Returns false if the decision doesn't fit.
pub fn decide(decision: Decision) -> Bool {
  var next = copy @current
  if not next.decide(decision) { return false }
  save(Saved { ..@store.value, decisions: as_saved(next.decisions) })
  true
}

// Fails with an Obstacle if a pairing rests on the decision.
pub fn take_back(index: Size) {
  save(Saved { ..@store.value, decisions: as_saved(@current.decisions_without(index)) })
}

pub fn load(name: Str, text: Str, carryover: Carryover) {
  save(Saved { file_name: name, file_text: text, decisions: as_saved(carryover.decisions()) })
}

pub fn step_back() {
  var saved = copy @store.value
  if @steps.undo(edit saved) { put(saved) }
}

pub fn step_forward() {
  var saved = copy @store.value
  if @steps.redo(edit saved) { put(saved) }
}

fn save(next: Saved) {
  @steps.record(@store.value)
  put(next)
}

fn put(saved: Saved) {
  @store.set(saved)
  @revision += 1
}

// Undo would otherwise erase what the other tab did.
fn hear_other_tab() {
  @steps.clear()
  @revision += 1
}
