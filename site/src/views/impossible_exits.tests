// What the page makes of the exit of an impossible load.
import test_tabs { BrowserTab, css }
import ../pages {
  accept_ticket, charges, entries, line, open_lines, open_ticket, stray_line, take_back,
}

with test_tabs

// Only the first two of nine tickets have exits.
fn open_with_second_exit(exit: Str) -> BrowserTab {
  open_lines(List.filled_by(9, i => line(i + 1, exit: ["30000", exit].get(i) else "")))
}

test "a mistyped exit queues only its own ticket, and retyping it clears the queue" {
  tab = open_with_second_exit("3000")
  expect entries(tab) == ["Mar 2 · Acme"]
  tab.click("New empty weight")
  expect tab.value("Empty weight in pounds") == "30000"
  tab.click("Amend")
  tab.type("Exit weight, lb", "30000")
  tab.type("Note of why", "Dropped a zero")
  expect tab.texts(css(".outcome strong")) == ["Credit $675.00"]
  tab.click("Amend ticket 2")
  expect tab.is_visible("The queue is clear")
}

test "it counts for as long as its load is accepted" {
  tab = open_with_second_exit("3000")
  expect entries(tab) == ["Mar 2 · Acme"]
  accept_ticket(tab)
  expect entries(tab) == ["Mar 3–9 · 7 tickets · Acme"]
  expect tab.value("Empty weight in pounds") == "3000"
  take_back(tab, newest: 1)
  tab.click(css(".waiting"))
  expect entries(tab) == ["Mar 2 · Acme"]
}

test "the exit of a truck that left without tipping never counts" {
  tab = open_with_second_exit("42000")
  expect entries(tab) == ["Mar 2 · Acme"]
  accept_ticket(tab)
  expect tab.is_visible("Every ticket stands as the scale house billed it.")
}

test "an impossible load's exit isn't proposed as an estimate" {
  exits = ["30000", "3000", "", "30400", "30000", "30000"]
  tab = open_lines(List.filled_by(6, i => line(i + 1, exit: exits[i], stored: "")))
  expect tab.value("Estimated empty, lb") == "30400"
  expect tab.value("Note of why") == "Estimated from the exit of ticket 4"
  tab.click("Amend ticket 3")
  expect charges(tab)[1..3] == ["2 $975.00 Doubtful", "3 $290.00 Repriced"]
}

test "nor does it make a stray's weight fit" {
  tab = open_lines([line(1), line(2, loaded: "420000", exit: "3000"), stray_line(9, "3000")])
  expect entries(tab) == ["Mar 2 · Acme"]
  open_ticket(tab, 1)
  tab.click("Pair an exit")
  expect tab.texts(css(".clues .badge")) == ["No vehicle entered", "27,000 lb off"]
}
