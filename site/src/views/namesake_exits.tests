// What the page does with an exit that has the number and the exit weight of some ticket.
import test_tabs { BrowserTab, css, open_tab }
import ../pages { charges, line, load, open_lines, open_ticket, rows, stray_line }

with test_tabs

fn nineteen_days_apart(first_exit: Str) -> List<Text> {
  [
    line(5, day: 1, exit: first_exit),
    line(6, day: 20, vehicle: "T-2", stored: ""),
    stray_line(5, "30000", vehicle: "T-2", day: 20),
  ]
}

fn retype_exit(tab: BrowserTab) {
  open_ticket(tab, 5)
  tab.click("Amend")
  tab.type("Exit weight, lb", "30000")
  tab.type("Note of why", "Dropped a zero")
  tab.click("Amend ticket 5")
}

test "one from weeks later is a stray like any other" {
  tab = open_tab("/")
  expect load(tab, nineteen_days_apart("30000"), tickets: 2).strays == "1"
  expect tab.texts(css("h1")) == ["A stray exit seems to fit"]
  tab.click("Pair with exit 5")
  expect charges(tab) == ["5 $300.00 Sound", "6 $300.00 Repriced"]
}

test "it still is when that ticket's exit is retyped as its weight, before or after it's paired" {
  set_time_limit(120s)
  tab = open_lines(nineteen_days_apart("3000"))
  is_paired_first = each(true, false)
  if is_paired_first { tab.click("Pair with exit 5") }
  retype_exit(tab)
  if not is_paired_first {
    expect charges(tab)[1] == "6 $0.00 Doubtful"
    expect rows(tab, ".strays") == ["5 | Mar 20, 2026 | 09:20 | T-2 | Not paired | 30,000"]
    for step in ["Open ticket 6", "Pair with exit 5"] { tab.click(step) }
  }

  tab.reload()
  expect charges(tab) == ["5 $300.00 Repriced", "6 $300.00 Repriced"]
}

test "it repeats the ticket's own exit for 24 hours, and no longer" {
  (clock, strays) = each(("09:00", "0"), ("09:01", "1"))
  lines = nineteen_days_apart("30000")[..2] + [stray_line(5, "30000", at: clock, day: 2)]
  expect load(open_tab("/"), lines, tickets: 2).strays == strays
}
