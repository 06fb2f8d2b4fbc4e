// What accepting a ticket does and doesn't settle, where a stray exit seems to fit it.
import test_tabs { css }
import ../pages {
  accept_first_and_void_second, accept_ticket, charges, entries, file_of, headlines, line,
  open_lines, open_month, open_ticket, paired, stray_line, take_back,
}

with test_tabs

fn with_extra_zero() -> List<Text> {
  [line(1, loaded: "420000"), stray_line(9, "30100", vehicle: "T-1")]
}

test "an impossible load is queued once its stray is turned down, until it's accepted too" {
  tab = open_lines(with_extra_zero())
  accept_ticket(tab)
  expect headlines(tab) == ["More than this truck carries"]
  tab.reload()
  expect headlines(tab) == ["More than this truck carries"]
  accept_ticket(tab)
  expect tab.is_visible("The queue is clear") and charges(tab) == ["1 $9,750.00 Accepted"]
  tab.click("Decisions")
  expect tab.texts(css(".decisions :is(strong, p)"))
    == ["Accepted ticket 1", "Accepted ticket 1", "It settled only the missing exit."]
  take_back(tab, newest: 1)
  expect charges(tab) == ["1 $9,750.00 Doubtful"]
}

test "so is a figure that exits contradict" {
  tab = open_lines([
    line(1, exit: "30000"),
    line(2, stored: "36000"),
    line(3, exit: "30000"),
    stray_line(9, "30100", vehicle: "T-1", day: 2),
  ])
  accept_ticket(tab)
  expect entries(tab) == ["Mar 2 · Acme"] and tab.has_text(css(".queue h2"), "Changed containers")
  expect tab.value("Empty weight in pounds") == "30000"
  expect tab.texts(css(".outcome strong")) == ["Charge $150.00 more"]
}

test "a double click doesn't accept that figure too, though its case opens on Accept" {
  tab = open_lines([line(1), line(2, exit: "33000"), stray_line(9, "30100", vehicle: "T-1")])
  tab.click("Accept")
  tab.double_click("Accept the ticket")
  expect headlines(tab) == ["May have been 3,000 lb heavier all along"]
}

test "the load stays queued when the stray goes to another ticket" {
  tab = open_lines(with_extra_zero() + [line(2, day: 1, vehicle: "T-2")])
  accept_ticket(tab)
  open_ticket(tab, 2)
  tab.click("Pair an exit")
  tab.click(css(".offer input"))
  tab.click("Pair with exit 9")
  expect headlines(tab) == ["More than this truck carries"]
}

test "an accepted ticket is queued again once a void makes a stray seem to fit it" {
  set_time_limit(120s)
  tab = accept_first_and_void_second(each(true, false))
  expect headlines(tab) == ["A stray exit seems to fit"]
  tab.reload()
  tab.click("Pair with exit 9")
  expect charges(tab) == ["1 $297.50 Repriced", "2 $0.00 Void"]
}

test "accepting it again settles that, and so does taking the void straight back" {
  set_time_limit(120s)
  tab = accept_first_and_void_second(true)
  expect entries(tab) == ["Mar 1 · Acme"]
  tab.click(css(".case"))
  if each(true, false) { accept_ticket(tab) } else { take_back(tab, newest: 1) }
  tab.reload()
  expect tab.is_visible("The queue is clear") and charges(tab)[0] == "1 $0.00 Accepted"
}

test "taking back a pairing queues it for that stray, and not for one that she turned down" {
  set_time_limit(120s)
  tab = open_month(
    text: file_of([
      line(1, stored: ""),
      line(2, day: 1, vehicle: "T-2"),
      stray_line(8, "31000", at: "09:15", vehicle: "T-1"),
      stray_line(9, "30100", vehicle: "T-1"),
    ]),
    decisions: [paired(2, 9)],
  )
  accept_ticket(tab)
  take_back(tab, newest: 2)
  expect charges(tab) == ["1 $0.00 Doubtful", "2 $300.00 Sound"]
  for step in ["Open ticket 1", "Pair with exit 9"] { tab.click(step) }
  expect charges(tab)[0] == "1 $297.50 Repriced"
}
