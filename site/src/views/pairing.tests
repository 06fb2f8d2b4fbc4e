// Which stray exits the page offers a ticket, and what pairing one does.
import test_tabs { BrowserTab, css, open_tab }
import ../pages {
  amend, charges, headlines, line, load, march, offered, open_case, open_lines, open_month,
  open_ticket, percents, queued, rows, slip, stray_line,
}

with test_tabs

test "a paired exit bills its ticket, and is offered to no other" {
  tab = open_month()
  second_visit = css(`[data-tip^="Mar 2,"]`)
  tab.click(second_visit)
  tab.click("Pair an exit")
  expect tab.texts(css(".clues .badge")) == ["Another vehicle", "18,000 lb off"]
  expect not tab.is_visible("Pair with exit 7")
  tab.click(css(".offer input"))
  expect tab.texts(css(".outcome > *")) == ["Bills 29,000 lb", "Charge $450.00 more"]

  open_case(tab, "P-7")
  expect tab.texts(css(".outcome > *")) == ["Bills 6,000 lb", "Charge $240.00 more"]
  expect percents(tab, ".stray", ["cx", "cy"]) == [15, 88]  // The chart runs from 11,000 to 19,000.
  tab.click("Pair with exit 7")
  expect queued(tab) == ["T-10", "Z-1"] and tab.texts(css(".plate")) == ["Z-1"]

  open_case(tab, "T-10")
  tab.click(second_visit)
  tab.click("Pair an exit")
  expect tab.count(css(".offer")) == 0
  expect slip(tab) == ["41,000 lb", "30,000 lb", "11,000 lb", "$275.00"]
}

test "an exit under a ticket's number is proposed for that ticket, and not for another hauler's" {
  tab = open_month(text: """
    {march.lines()[0]}
    1,2026-03-01,09:50,T-2,Birch,Trash,42000,,33000,50
    2,2026-03-01,10:00,T-1,Acme,Trash,45000,,30000,50
    2,2026-03-01,10:20,,,,,33100,,
    """)
  expect queued(tab) == ["T-1"]
  expect tab.texts(css(".clues .badge")) == ["This ticket's number", "3,100 lb off"]
  for step in ["Tickets", "Open ticket 1", "Pair an exit"] { tab.click(step) }
  expect tab.texts(css(".clues .warning")) == ["Another ticket's number"]
}

test "a stray exit can be paired with either hauler's truck of its name" {
  stray = stray_line(9, "30100", vehicle: "T-1")
  tab = open_lines([line(1), line(2, day: 1, hauler: "Birch"), stray])
  (hauler, paired) = each(("Acme", "1 $297.50 Repriced"), ("Birch", "2 $297.50 Repriced"))
  tab.click(css(".case small", text: "Mar 1 · {hauler}"))
  expect tab.texts(css(".clues .warning")) == ["2 haulers use this name"]
  tab.click("Pair with exit 9")
  expect charges(tab).filter(it => not it.ends_with("$300.00 Sound")) == [paired]
}

// T-2 comes in ten minutes after T-1.
fn open_two_trucks(strays: [Text], first_exit: Str = "") -> BrowserTab {
  open_lines([line(1, exit: first_exit), line(2, day: 1, at: "09:10", vehicle: "T-2")] + strays)
}

test "a weighing that's repeated under another number serves one visit, until that's taken back" {
  tab = open_two_trucks([stray_line(8, "30100"), stray_line(9, "30100")])
  tab.click("Pair with exit 8")
  expect tab.is_visible("The queue is clear")
  expect charges(tab) == ["1 $297.50 Repriced", "2 $300.00 Sound"]
  expect rows(tab, ".strays") == [
    "8 | Mar 1, 2026 | 09:20 |  | 1 | 30,100",
    "9 | Mar 1, 2026 | 09:20 |  | 1, as exit 8 | 30,100",
  ]
  for step in ["Open ticket 2", "Pair an exit"] { tab.click(step) }
  expect tab.count(css(".offer")) == 0

  for step in ["Decisions", "Take back: Paired ticket 1 with exit 8"] { tab.click(step) }
  tab.click(css(".waiting"))
  open_case(tab, "T-2")
  tab.click("Pair with exit 8")
  expect charges(tab) == ["1 $300.00 Sound", "2 $297.50 Repriced"]
}

test "exits of one weight a minute apart are two weighings" {
  tab = open_two_trucks([stray_line(8, "30100"), stray_line(9, "30100", at: "09:21")])
  for step in ["Pair with exit 8", "Pair with exit 9"] { tab.click(step) }
  expect charges(tab) == ["1 $297.50 Repriced", "2 $297.50 Repriced"]
}

test "a stray that may repeat a ticket's own exit is warned of, and can still be paired" {
  (weight, warnings, charge) = each(
    ("30100", "It may be a repeat of ticket 1's exit.", "2 $297.50 Repriced"),
    ("30120", "", "2 $297.00 Repriced"),
  )
  tab = open_two_trucks([stray_line(9, weight)], first_exit: "30100")
  expect tab.texts(css(".offer .danger")).join(" ") == warnings
  tab.click("Pair with exit 9")
  expect charges(tab) == ["1 $297.50 Sound", charge]
}

test "a stray under a shared name queues only the truck whose weight it fits" {
  tab = open_lines([
    line(1),
    line(2, day: 1, at: "09:10", hauler: "Birch", loaded: "20000", stored: "12000"),
    stray_line(9, "12040", at: "09:30", vehicle: "T-1"),
  ])
  expect charges(tab) == ["1 $300.00 Sound", "2 $200.00 Doubtful"]
  for step in ["Open ticket 1", "Pair an exit"] { tab.click(step) }
  expect tab.texts(css(".offer small")) == ["Exit 9, entered as T-1"]
  expect not tab.is_visible("Pair with exit 9")

  open_case(tab, "T-1")
  tab.click("Pair with exit 9")
  expect charges(tab) == ["1 $300.00 Sound", "2 $199.00 Repriced"]
}

// The stray has ticket 5's number, and follows ticket 6.
fn nineteen_days_apart(first_exit: Str) -> List<Text> {
  [
    line(5, day: 1, exit: first_exit),
    line(6, day: 20, vehicle: "T-2", stored: ""),
    stray_line(5, "30000", vehicle: "T-2", day: 20),
  ]
}

fn retype_exit(tab: BrowserTab) {
  open_ticket(tab, 5)
  tab.click("Amend")
  tab.type("Exit weight, lb", "30000")
  tab.type("Note of why", "Dropped a zero")
  tab.click("Amend ticket 5")
}

test "a line with a ticket's number and exit weight, but from weeks later, is a stray" {
  tab = open_tab("/")
  expect load(tab, nineteen_days_apart("30000"), tickets: 2).strays == "1"
  expect tab.texts(css("h1")) == ["A stray exit seems to fit"]
  tab.click("Pair with exit 5")
  expect charges(tab) == ["5 $300.00 Sound", "6 $300.00 Repriced"]
}

test "a stray from weeks later can be paired though its number's exit is retyped as its weight" {
  set_time_limit(120s)
  tab = open_lines(nineteen_days_apart("3000"))
  is_paired_first = each(true, false)
  if is_paired_first { tab.click("Pair with exit 5") }
  retype_exit(tab)
  if not is_paired_first {
    expect charges(tab)[1] == "6 $0.00 Doubtful"
    expect rows(tab, ".strays") == ["5 | Mar 20, 2026 | 09:20 | T-2 | Not paired | 30,000"]
    for step in ["Open ticket 6", "Pair with exit 5"] { tab.click(step) }
  }

  tab.reload()
  expect charges(tab) == ["5 $300.00 Repriced", "6 $300.00 Repriced"]
}

test "a line with a ticket's number and exit weight is its own exit for 24 hours, and no longer" {
  (clock, strays) = each(("09:00", "0"), ("09:01", "1"))
  lines = nineteen_days_apart("30000")[..2] + [stray_line(5, "30000", at: clock, day: 2)]
  expect load(open_tab("/"), lines, tickets: 2).strays == strays
}

fn open_overnight(left_at: Str) -> BrowserTab {
  open_lines([line(1, day: 31, at: "23:50"), "9,2026-04-01,{left_at},T-1,,,,30100,,"])
}

test "a stray can be paired four hours after its ticket, even in the next month" {
  tab = open_overnight("03:50")
  expect headlines(tab) == ["A stray exit seems to fit"]
  tab.click("Pair with exit 9")
  expect charges(tab) == ["1 $297.50 Repriced"]
}

test "a stray isn't offered four hours and a minute after its ticket" {
  tab = open_overnight("03:51")
  expect offered(tab, 1) == [] and charges(tab) == ["1 $300.00 Sound"]
}

test "the warning that a stray may repeat a ticket's own exit stops four hours after that ticket" {
  (left_at, warning) = each(("13:00", "It may be a repeat of ticket 1's exit."), ("13:01", ""))
  tab = open_lines([
    line(1, exit: "30100"),
    line(2, day: 1, at: "12:50", vehicle: "T-2"),
    stray_line(9, "30100", at: left_at, vehicle: "T-2"),
  ])
  expect queued(tab) == ["T-2"] and headlines(tab) == ["A stray exit seems to fit"]
  expect tab.texts(css(".offer .danger")).join(" ") == warning
}

test "an exit under a ticket's number seems to fit once the loaded weight is amended above it" {
  set_time_limit(120s)
  tab = open_lines([line(1), stray_line(1, "42000", vehicle: "T-1")])
  expect charges(tab) == ["1 $300.00 Sound"]
  amend(tab, 1, "52000")
  expect headlines(tab) == ["A stray exit seems to fit"]
  expect tab.texts(css(".clues .badge")) == ["This ticket's number", "12,000 lb off"]
  tab.click("Pair with exit 1")
  expect charges(tab) == ["1 $250.00 Repriced"]
}
