import ./rules/book { Book }
import ./rules/cases { open_cases }
import ./rules/ticket_file { read_tickets }

test "the queue finds what was planted in the sample, and nothing else" {
  reading = read_tickets(text())
  expect reading.skipped.is_empty()
  cases = open_cases(Book(Frozen.of(reading.month), []))
  found = cases.map(it => "{it.doubt.kind.name} {it.ticket().vehicle} {it.ticket().date.day}")
  expect found == [
    "container BD-77 7",
    "container GP-214 15",
    "container TC-590 17",
    "missing_exit OK-3186 8",
    "missing_exit VL-52 8",
    "missing_exit BD-81 15",
    "missing_exit OK-3186 22",
    "missing_exit GP-231 28",
    "impossible AF-15 18",
    "impossible TC-412 29",
  ]
}
