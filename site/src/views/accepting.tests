// What accepting a ticket does on the page, and what it does and doesn't settle.
import test_tabs { css }
import ../pages {
  accept_first_and_void_second, accept_ticket, amend, charges, date_from_the_first, entries,
  file_of, headlines, line, march, open_case, open_lines, open_month, open_ticket,
  open_with_second_exit, outcome, paired, queued, stray_line, take_back,
}

with test_tabs

test "accepting a case moves on to the next, and Undo brings it back" {
  tab = open_month()
  tab.click("Accept")
  expect tab.is_visible("The figure on file stands, and these 2 tickets stay at $775.00 in all.")
  tab.click("Accept all 2 tickets")
  expect queued(tab) == ["P-7", "Z-1"] and tab.texts(css(".plate")) == ["P-7"]
  tab.click("Undo")
  expect queued(tab) == ["T-10", "P-7", "Z-1"] and tab.texts(css(".plate")) == ["T-10"]
  tab.click("Redo")
  tab.reload()
  expect queued(tab) == ["P-7", "Z-1"]
}

test "accepting one ticket of a case leaves the rest, even on a double click" {
  tab = open_month()
  tab.click("Accept")
  tab.double_click("Accept only ticket 4")
  expect tab.texts(css(".case small"))[0] == "Mar 5 · Acme"
}

test "a double click doesn't accept the next ticket too" {
  tab = open_month(text: "{march}\n9,2026-03-10,13:00,Z-2,Acme,Trash,19000,,20000,50")
  open_case(tab, "Z-1")
  tab.click("Accept")
  tab.double_click("Accept the ticket")
  expect queued(tab) == ["T-10", "P-7", "Z-2"]
}

test "an accepted ticket is stamped" {
  tab = open_month()
  open_case(tab, "Z-1")
  for step in ["Accept", "Accept the ticket", "Tickets", "Open ticket 8"] { tab.click(step) }
  expect tab.texts(css(".stamp")) == ["Accepted"] and tab.is_visible("You accepted this ticket")
}

fn with_extra_zero() -> List<Text> {
  [line(1, loaded: "420000"), stray_line(9, "30100", vehicle: "T-1")]
}

test "an impossible load is queued once its stray is turned down, until it's accepted too" {
  tab = open_lines(with_extra_zero())
  accept_ticket(tab)
  expect headlines(tab) == ["More than this truck carries"]
  tab.reload()
  expect headlines(tab) == ["More than this truck carries"]
  accept_ticket(tab)
  expect tab.is_visible("The queue is clear") and charges(tab) == ["1 $9,750.00 Accepted"]
  tab.click("Decisions")
  expect tab.texts(css(".decisions :is(strong, p)"))
    == ["Accepted ticket 1", "Accepted ticket 1", "It settled only the missing exit."]
  take_back(tab, newest: 1)
  expect charges(tab) == ["1 $9,750.00 Doubtful"]
}

test "a figure that exits contradict is queued once its stray is turned down" {
  tab = open_lines([
    line(1, exit: "30000"),
    line(2, stored: "36000"),
    line(3, exit: "30000"),
    stray_line(9, "30100", vehicle: "T-1", day: 2),
  ])
  accept_ticket(tab)
  expect entries(tab) == ["Mar 2 · Acme"] and tab.has_text(css(".queue h2"), "Changed containers")
  expect tab.value("Empty weight in pounds") == "30000"
  expect tab.texts(css(".outcome strong")) == ["Charge $150.00 more"]
}

test "a double click that turns down a stray doesn't also accept a contradicted figure" {
  tab = open_lines([line(1), line(2, exit: "33000"), stray_line(9, "30100", vehicle: "T-1")])
  tab.click("Accept")
  tab.double_click("Accept the ticket")
  expect headlines(tab) == ["May have been 3,000 lb heavier all along"]
}

test "an impossible load stays queued when its turned-down stray goes to another ticket" {
  tab = open_lines(with_extra_zero() + [line(2, day: 1, vehicle: "T-2")])
  accept_ticket(tab)
  open_ticket(tab, 2)
  tab.click("Pair an exit")
  tab.click(css(".offer input"))
  tab.click("Pair with exit 9")
  expect headlines(tab) == ["More than this truck carries"]
}

test "an accepted ticket is queued again once a void makes a stray seem to fit it" {
  set_time_limit(120s)
  tab = accept_first_and_void_second(each(true, false))
  expect headlines(tab) == ["A stray exit seems to fit"]
  tab.reload()
  tab.click("Pair with exit 9")
  expect charges(tab) == ["1 $297.50 Repriced", "2 $0.00 Void"]
}

test "a ticket that a void queued again is settled by accepting it, or taking the void back" {
  set_time_limit(120s)
  tab = accept_first_and_void_second(true)
  expect entries(tab) == ["Mar 1 · Acme"]
  tab.click(css(".case"))
  if each(true, false) { accept_ticket(tab) } else { take_back(tab, newest: 1) }
  tab.reload()
  expect tab.is_visible("The queue is clear") and charges(tab)[0] == "1 $0.00 Accepted"
}

test "taking back a pairing queues an accepted ticket for that stray, and no turned-down one" {
  set_time_limit(120s)
  tab = open_month(
    text: file_of([
      line(1, stored: ""),
      line(2, day: 1, vehicle: "T-2"),
      stray_line(8, "31000", at: "09:15", vehicle: "T-1"),
      stray_line(9, "30100", vehicle: "T-1"),
    ]),
    decisions: [paired(2, 9)],
  )
  accept_ticket(tab)
  take_back(tab, newest: 2)
  expect charges(tab) == ["1 $0.00 Doubtful", "2 $300.00 Sound"]
  for step in ["Open ticket 1", "Pair with exit 9"] { tab.click(step) }
  expect charges(tab)[0] == "1 $297.50 Repriced"
}

test "amending an accepted load queues it afresh, and its exit stops counting until that's undone" {
  set_time_limit(120s)
  tab = open_with_second_exit("3000")
  accept_ticket(tab)
  later = [3, 4, 5, 6, 7, 8, 9].map(number => "{number} $300.00 Doubtful")
  expect charges(tab)[1..] == ["2 $975.00 Accepted"] + later
  amend(tab, 2, "43000")
  expect headlines(tab) == ["More than this truck carries"]
  expect charges(tab).filter(it => not it.ends_with("Sound")) == ["2 $1,000.00 Doubtful"]
  take_back(tab, newest: 1)
  expect charges(tab)[1..] == ["2 $975.00 Accepted"] + later
}

test "repricing a ticket proposes its turned-down stray again, until the weight is taken back" {
  set_time_limit(120s)
  tab = open_lines([line(1), stray_line(9, "30100", vehicle: "T-1")])
  accept_ticket(tab)
  expect tab.is_visible("The queue is clear")
  open_ticket(tab, 1)
  date_from_the_first(tab)
  tab.click("Reprice 1 ticket")
  expect headlines(tab) == ["A stray exit seems to fit"] and charges(tab) == ["1 $225.00 Doubtful"]
  take_back(tab, newest: 1)
  expect charges(tab) == ["1 $300.00 Accepted"]
}

test "a turned-down stray can be paired after all, and counts once its load is accepted" {
  set_time_limit(120s)
  tab = open_lines([line(1, loaded: "420000"), line(2), stray_line(9, "33000", vehicle: "T-1")])
  accept_ticket(tab)
  for step in ["Pair an exit", "Pair with exit 9"] { tab.click(step) }
  expect headlines(tab) == ["More than this truck carries"]
  expect charges(tab) == ["1 $9,675.00 Doubtful", "2 $300.00 Sound"]
  tab.click("Open ticket 1")
  accept_ticket(tab)
  expect entries(tab) == ["Mar 2 · Acme"] and tab.has_text(css(".queue h2"), "Changed containers")
  expect tab.value("Empty weight in pounds") == "33000" and outcome(tab)[1] == "Credit $75.00"
}
