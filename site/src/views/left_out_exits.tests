// What the page does with an exit whose ticket is left out of the month.
import test_tabs { open_tab }
import ../pages { birchs_ticket_5, charges, line, load, stray_line, with_shared_number }

with test_tabs

test "where two tickets share a number, the exit that follows the left-out one goes with it" {
  tab = open_tab("/")
  expect load(tab, with_shared_number(1), tickets: 1).left_out == [
    "Line 3: Ticket 5 is already in the file.",
    "Line 4: It's the exit for ticket 5, which is left out.",
  ]
  expect tab.is_visible("The queue is clear") and charges(tab) == ["5 $300.00 Sound"]
}

test "the kept ticket has its exit if the other is another day's, or an exact copy" {
  tab = open_tab("/")
  second = each(birchs_ticket_5(2), line(5, day: 1))
  lines = [line(5, day: 1), second, stray_line(5, "30100", at: "09:30", vehicle: "T-1")]
  expect load(tab, lines, tickets: 1).left_out == ["Line 3: Ticket 5 is already in the file."]
  tab.click("Pair with exit 5")
  expect charges(tab) == ["5 $297.50 Repriced"]
}

test "a ticket with no weight takes its exit with it" {
  tab = open_tab("/")
  unweighed = line(2, day: 1, at: "11:00", loaded: each("0", ""))
  lines = [line(1), unweighed, stray_line(2, "33000", at: "11:20", vehicle: "T-1")]
  expect load(tab, lines, tickets: 1).left_out == [
    "Line 3: It has no weight, in or out.",
    "Line 4: It's the exit for ticket 2, which is left out.",
  ]
  expect tab.is_visible("The queue is clear") and charges(tab) == ["1 $300.00 Sound"]
}
