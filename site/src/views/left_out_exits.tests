// What the page does with an exit whose ticket is left out of the month.
import test_tabs { BrowserTab, css, open_tab }
import ../pages { accept_ticket, charges, file_of, line, load, open_month, paired, stray_line }

with test_tabs

fn birch(day: Int) -> Text {
  line(5, day: day, at: "09:10", vehicle: "T-2", hauler: "Birch", loaded: "20000", stored: "12000")
}

fn with_shared_number() -> List<Text> {
  [line(5, day: 1), birch(1), stray_line(5, "12000", at: "09:30", vehicle: "T-2")]
}

test "where two tickets share a number, the exit that follows the left-out one goes with it" {
  tab = open_tab("/")
  expect load(tab, with_shared_number(), tickets: 1).left_out == [
    "Line 3: Ticket 5 is already in the file.",
    "Line 4: It's the exit for ticket 5, which is left out.",
  ]
  expect tab.is_visible("The queue is clear") and charges(tab) == ["5 $300.00 Sound"]
}

test "the kept ticket has its exit if the other is another day's, or an exact copy" {
  tab = open_tab("/")
  second = each(birch(2), line(5, day: 1))
  lines = [line(5, day: 1), second, stray_line(5, "30100", at: "09:30", vehicle: "T-1")]
  expect load(tab, lines, tickets: 1).left_out == ["Line 3: Ticket 5 is already in the file."]
  tab.click("Pair with exit 5")
  expect charges(tab) == ["5 $297.50 Repriced"]
}

test "a ticket with no weight takes its exit with it" {
  tab = open_tab("/")
  unweighed = line(2, day: 1, at: "11:00", loaded: each("0", ""))
  lines = [line(1), unweighed, stray_line(2, "33000", at: "11:20", vehicle: "T-1")]
  expect load(tab, lines, tickets: 1).left_out == [
    "Line 3: It has no weight, in or out.",
    "Line 4: It's the exit for ticket 2, which is left out.",
  ]
  expect tab.is_visible("The queue is clear") and charges(tab) == ["1 $300.00 Sound"]
}

test "a saved pairing with such an exit is dropped, and the page says so until the next change" {
  tab = open_month(text: file_of(with_shared_number() + [line(6, loaded: "420000")]), decisions: [
    paired(5, 5),
  ])
  expect tab.texts(css(".notice")) == [
    "Your saved work paired an exit that's now left out along with its ticket, so that pairing is dropped. Ticket 5 is no longer paired with exit 5.",
  ]
  accept_ticket(tab)
  expect tab.count(css(".notice")) == 0
  expect charges(tab) == ["5 $300.00 Sound", "6 $9,750.00 Accepted"]
}

test "a saved acceptance that only turned such an exit down doesn't settle an impossible load" {
  tab = open_month(
    text: file_of([line(5, day: 1, loaded: "420000")] + with_shared_number()[1..]),
    decisions: [`{"accept":[{"ticket":"5","weight":390000}]}`],
  )
  expect charges(tab) == ["5 $9,750.00 Doubtful"]
}
