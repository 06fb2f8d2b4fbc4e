import test_tabs { BrowserTab, css }
import ../pages {
  accept_ticket, charges, entries, line, open_lines, open_ticket, open_with_second_exit, rows, slip,
  stray_line, take_back, verdict,
}

with test_tabs

fn open_between_exits(second: Text) -> BrowserTab {
  open_lines([line(1, exit: "30000"), second, line(3, exit: "30000"), line(4)])
}

fn open_before(third: Text) -> BrowserTab {
  open_lines([line(1), line(2), third, line(4, stored: "33000")])
}

test "a stored figure that the exits on both sides contradict is queued, to be repriced" {
  tab = open_between_exits(line(2, stored: "36000"))
  expect entries(tab) == ["Mar 2 · Acme"]
  expect tab.has_text(css(".queue h2"), "Changed containers")
  expect tab.texts(css("h1")) == ["Weighs 6,000 lb lighter than on file"]
  expect tab.texts(css(".reasons")) == [
    "It weighed out at about 30,000 lb both before and after 1 ticket that took it to weigh 36,000 lb.",
  ]
  expect verdict(tab) == ["New empty weight"] and tab.value("Empty weight in pounds") == "30000"
  expect tab.value("First day") == "2026-03-02" and tab.value("Last day, if any") == "2026-03-02"
  expect slip(tab) == ["42,000 lb", "36,000 lb", "6,000 lb", "$150.00"]
  expect tab.texts(css(".stamp")) == ["Doubtful"]

  tab.click("Reprice 1 ticket")
  expect tab.is_visible("The queue is clear")
  tab.click("See the corrections for 1 hauler")
  expect tab.texts(css(".balance > *")) == ["To invoice", "$150.00"]
  tab.click("Tickets")
  expect rows(tab, ".tickets")[1]
    == "2 | Mar 2, 09:00 | T-1 | Acme | New empty weight | 42,000 | 30,000 | 12,000 | $300.00 | Repriced"
}

test "a stored figure may be 600 lb from the exits on both sides, and no more" {
  (stored, cases) = each(("30600", 0), ("29400", 0), ("30601", 1), ("29399", 1))
  expect entries(open_between_exits(line(2, stored: stored))).size == cases
}

test "tickets before a first exit are queued, though the scale house then stored that exit" {
  tab = open_before(line(3, exit: "33000", stored: "33000"))
  expect entries(tab) == ["Mar 1–2 · 2 tickets · Acme"]
  expect verdict(tab) == ["Accept"]
  tab.click("Accept all 2 tickets")
  expect tab.is_visible("The queue is clear")
  expect tab.is_visible("Every ticket stands as the scale house billed it.")
}

test "tickets before a first exit can be repriced to its weight" {
  tab = open_before(line(3, exit: "33000", stored: "33000"))
  tab.click("New empty weight")
  expect tab.value("Empty weight in pounds") == "33000"
  expect tab.value("First day") == "2026-03-01" and tab.value("Last day, if any") == "2026-03-02"
  tab.click("Reprice 2 tickets")
  expect tab.is_visible("The queue is clear")
  tab.click("See the corrections for 1 hauler")
  expect tab.texts(css(".balance > *")) == ["Credit due", "$150.00"]
}

test "a figure that's stored after the last exit is trusted, as is one that the next bears out" {
  var lines: List<Text> = [line(1, exit: "30000"), line(2), line(3, stored: "33000")]
  if each(false, true) { lines.push(line(4, exit: "33000", stored: "33000")) }
  expect open_lines(lines).is_visible("The queue is clear")
}

test "one hauler's exits don't contradict the figure for another's truck of the same name" {
  tab = open_between_exits("2,2026-03-02,09:00,T-1,Birch,Trash,20000,,12000,50")
  expect tab.is_visible("The queue is clear")
}

test "a first exit that's paired puts the tickets before it in doubt, and reprices none" {
  tab = open_before("{line(3, stored: "33000")}\nX,2026-03-03,09:20,T-1,,,,33000,,")
  expect entries(tab) == ["Mar 3 · Acme"]
  tab.click("Pair with exit X")
  expect entries(tab) == ["Mar 1–2 · 2 tickets · Acme"]
  tab.click("Corrections")
  expect tab.texts(css(".stats dd")) == ["$1,050.00", "$0.00", "$0.00", "$1,050.00"]
}

test "another hauler's truck of the same name has a history of its own" {
  birch = line(1, hauler: "Birch", loaded: "20000", exit: "12000", stored: "")
  tab = open_lines([birch, line(2), line(3)])
  expect tab.is_visible("The queue is clear")
  tab.click("Vehicles")
  expect tab.texts(css(".vehicle > span")) == ["T-1", "Acme", "T-1", "Birch"]
  expect tab.texts(css(".vehicle small")) == ["2 visits", "1 visit"]
  expect tab.count(css(".vehicle:first-child .load")) == 2
  tab.click(css(".vehicle:last-child"))
  expect tab.texts(css(".visits .row-link")) == ["1"] and tab.count(css(".chart .load")) == 1
}

test "a proposal leaves another hauler's truck of the same name alone" {
  tab = open_lines([
    line(1, exit: "30000"),
    line(2, stored: "36000"),
    line(3, exit: "30000"),
    line(4, day: 2, hauler: "Birch", loaded: "20000", stored: "12000"),
  ])
  expect entries(tab) == ["Mar 2 · Acme"]
  expect tab.texts(css(".outcome strong")) == ["Charge $150.00 more"]
  tab.click("Reprice 1 ticket")
  expect tab.is_visible("The queue is clear")
  expect charges(tab)
    == ["1 $300.00 Sound", "2 $300.00 Repriced", "4 $200.00 Sound", "3 $300.00 Sound"]
}

test "a contradicted figure opens on New empty weight, though the truck usually weighs out" {
  tab = open_lines([1, 3, 4].map(day => line(day, exit: "30000")) + [line(2, stored: "36000")])
  expect tab.texts(css("h1")) == ["Weighs 6,000 lb lighter than on file"]
  expect tab.has_text(css(".queue h2"), "Changed containers")
  expect verdict(tab) == ["New empty weight"] and tab.value("Empty weight in pounds") == "30000"
  expect tab.texts(css(".outcome strong")) == ["Charge $150.00 more"]
  tab.click("Reprice 1 ticket")

  // Its figure is no longer in doubt, but it's still missing its exit.
  expect tab.texts(css("h1")) == ["Usually weighs out, but didn't"]
  expect slip(tab) == ["42,000 lb", "30,000 lb", "12,000 lb", "$300.00", "$150.00"]
}

// Ticket 2's figure comes back after the last exit, and then another is stored.
fn open_recurring() -> BrowserTab {
  wrong = [2, 4, 5].map(day => line(day, stored: "36000"))
  open_lines(wrong + [line(1, exit: "30000"), line(3, exit: "30000"), line(6, stored: "33000")])
}

test "a contradicted figure is queued after the last exit too" {
  tab = open_recurring()
  expect entries(tab) == ["Mar 2–5 · 3 tickets · Acme"] and verdict(tab) == ["New empty weight"]
  expect tab.texts(css(".visits .badge"))
    == ["Sound", "Doubtful", "Sound", "Doubtful", "Doubtful", "Sound"]
  expect tab.texts(css(".outcome strong")) == ["Charge $450.00 more"]
  tab.click("Reprice 3 tickets")
  expect tab.is_visible("The queue is clear")
  expect charges(tab)[3..] == ["4 $300.00 Repriced", "5 $300.00 Repriced", "6 $225.00 Sound"]
}

test "tickets after the last exit stay queued when an earlier one with their figure is settled" {
  tab = open_recurring()
  if each(true, false) {
    tab.type("Last day, if any", "2026-03-02")
    tab.click("Reprice 1 ticket")
  } else {
    tab.click("Accept")
    tab.click("Accept only ticket 2")
  }

  expect entries(tab) == ["Mar 4–5 · 2 tickets · Acme"] and verdict(tab) == ["New empty weight"]
  expect tab.texts(css(".reasons")) == [
    "Its exits on both sides of a ticket showed that a stored 36,000 lb was wrong. It last weighed out at about 30,000 lb, and that figure has been used since.",
  ]
  expect tab.texts(css(".outcome strong")) == ["Charge $300.00 more"]
}

test "a mistyped exit queues only its own ticket, and retyping it clears the queue" {
  tab = open_with_second_exit("3000")
  expect entries(tab) == ["Mar 2 · Acme"]
  tab.click("New empty weight")
  expect tab.value("Empty weight in pounds") == "30000"
  tab.click("Amend")
  tab.type("Exit weight, lb", "30000")
  tab.type("Note of why", "Dropped a zero")
  expect tab.texts(css(".outcome strong")) == ["Credit $675.00"]
  tab.click("Amend ticket 2")
  expect tab.is_visible("The queue is clear")
}

test "an impossible load's exit counts as the truck's weight for as long as it's accepted" {
  tab = open_with_second_exit("3000")
  expect entries(tab) == ["Mar 2 · Acme"]
  accept_ticket(tab)
  expect entries(tab) == ["Mar 3–9 · 7 tickets · Acme"]
  expect tab.value("Empty weight in pounds") == "3000"
  take_back(tab, newest: 1)
  tab.click(css(".waiting"))
  expect entries(tab) == ["Mar 2 · Acme"]
}

test "the exit of a truck that left without tipping never counts" {
  tab = open_with_second_exit("42000")
  expect entries(tab) == ["Mar 2 · Acme"]
  accept_ticket(tab)
  expect tab.is_visible("Every ticket stands as the scale house billed it.")
}

test "an impossible load's exit isn't proposed as an estimate" {
  exits = ["30000", "3000", "", "30400", "30000", "30000"]
  tab = open_lines(List.filled_by(6, i => line(i + 1, exit: exits[i], stored: "")))
  expect tab.value("Estimated empty, lb") == "30400"
  expect tab.value("Note of why") == "Estimated from the exit of ticket 4"
  tab.click("Amend ticket 3")
  expect charges(tab)[1..3] == ["2 $975.00 Doubtful", "3 $290.00 Repriced"]
}

test "an impossible load's exit doesn't make a stray's weight fit" {
  tab = open_lines([line(1), line(2, loaded: "420000", exit: "3000"), stray_line(9, "3000")])
  expect entries(tab) == ["Mar 2 · Acme"]
  open_ticket(tab, 1)
  tab.click("Pair an exit")
  expect tab.texts(css(".clues .badge")) == ["No vehicle entered", "27,000 lb off"]
}
