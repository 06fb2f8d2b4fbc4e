// The clerk's work, which is saved in the browser: the file that she loaded, and her decisions.
// Everything else on the page is worked out from those two.
import json { Json }
import storage
import ./rules/book { Book, Decision }
import ./rules/cases { open_cases }
import ./rules/month { Month }
import ./rules/ticket_file { Reading, read_tickets }
import ./sample

data Saved is Json { file_name: Text, file_text: Text, decisions: List<Decision> = [] }

live store = storage.slot(
  "scale-tickets",
  Saved { file_name: sample.name, file_text: sample.text() },
  area: :unsent,
)

// This is a live value of its own so that a decision doesn't cause the file to be read again.
live file_text = @store.value.file_text
live reading = read_tickets(@file_text) catch _ { Reading { month: Month([], []), skipped: [] } }

pub live file_name = @store.value.file_name
pub live records = Frozen.of(@reading.month)
pub live current = Book(@records, @store.value.decisions)
pub live queue = open_cases(@current)

// The numbers of the tickets that are in the queue.
pub live doubtful = Set.of(@queue.flat_map(case => case.visits.map(visit => visit.ticket.number)))
