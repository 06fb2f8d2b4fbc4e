// What voiding a ticket does on the page, and what becomes of its exit.
import test_tabs { BrowserTab, css, open_tab }
import ../pages {
  charges, decided, entered_twice, entries, line, offered, open_freed, open_lines, open_ticket,
  outcome, paired, stray_line, take_back, totals, verdict, void,
}

with test_tabs

test "voiding a ticket that was entered twice leaves its exit to the other" {
  tab = open_lines(entered_twice())
  expect charges(tab) == ["1 $300.00 Sound", "2 $300.00 Doubtful"]
  for step in ["Open ticket 2", "Amend", "Void this ticket"] { tab.click(step) }
  expect outcome(tab) == ["Bills nothing", "Credit $300.00"]
  tab.type("Note of why", "Entered twice")
  tab.click("Void ticket 2")
  expect tab.texts(css("h1")) == ["A stray exit seems to fit"] and tab.is_visible("Ticket 1")
  tab.click("Pair with exit 9")
  expect totals(tab) == ["$600.00", "$0.00", "−$302.50", "$297.50"]

  expect charges(tab) == ["1 $297.50 Repriced", "2 $0.00 Void"]
  tab.click("Open ticket 2")
  expect tab.texts(css("h1")) == ["You voided this ticket"] and verdict(tab) == []
  expect tab.texts(css(".visits .badge")) == ["Repriced", "Void"]
}

test "voiding a truck that left without tipping clears its case, and changes no charge" {
  tab = open_lines([line(1, exit: "30000"), line(2, exit: "42000"), line(3), line(4)])
  queue: List<Text> = ["Mar 2 · Acme"]
  expect entries(tab) == queue and totals(tab)[3] == "$900.00"
  void(tab, 2)
  expect tab.is_visible("The queue is clear") and totals(tab)[3] == "$900.00"
  take_back(tab, newest: 1)
  tab.click(css(".waiting"))
  expect entries(tab) == queue
}

fn form_says(tab: BrowserTab) -> List<Text> { tab.texts(css("form :is(.outcome strong, .frees)")) }

test "voiding a paired ticket names its exit, and frees it for the other" {
  set_time_limit(120s)
  tab = open_lines(entered_twice())
  tab.click("Pair with exit 9")
  open_ticket(tab, 2)
  tab.click("Amend")
  tab.type("Loaded weight, lb", "43000")
  expect form_says(tab) == ["Charge $25.00 more"]
  tab.click("Void this ticket")
  expect form_says(tab)
    == ["Credit $297.50", "This frees exit 9, 30,100 lb at 09:20, for other tickets."]
  tab.type("Note of why", "Entered twice")
  tab.click("Void ticket 2")
  expect totals(tab) == ["$600.00", "$0.00", "−$300.00", "$300.00"]
  expect decided(tab) == ["Voided ticket 2", "Paired ticket 2 with exit 9", "Set aside"]
  expect charges(tab) == ["1 $300.00 Doubtful", "2 $0.00 Void"]
  expect tab.has_text(css(".strays"), "Not paired")

  tab.click("Open ticket 1")
  expect tab.texts(css("h1")) == ["A stray exit seems to fit"]
  tab.click("Pair with exit 9")
  expect totals(tab) == ["$600.00", "$0.00", "−$302.50", "$297.50"]
  tab.reload()
  expect totals(tab) == ["$600.00", "$0.00", "−$302.50", "$297.50"]
  expect charges(tab) == ["1 $297.50 Repriced", "2 $0.00 Void"]
}

test "a void that's taken straight back, or undone, leaves the ticket paired as it was" {
  set_time_limit(120s)
  tab = open_lines(entered_twice())
  tab.click("Pair with exit 9")
  void(tab, 2)
  if each(true, false) { take_back(tab, newest: 1) } else { tab.click("Undo") }
  expect decided(tab) == ["Paired ticket 2 with exit 9"]
  expect charges(tab) == ["1 $300.00 Sound", "2 $297.50 Repriced"]
  expect offered(tab, 1) == [] and tab.count(css(".waiting")) == 0
}

test "a void frees the repeats of its ticket's paired exit, and pairing one drops nothing" {
  set_time_limit(120s)
  tab = open_lines(entered_twice() + [stray_line(8, "30100", vehicle: "T-1")])
  tab.click("Pair with exit 9")
  void(tab, 2)
  expect offered(tab, 1) == ["Exit 9, entered as T-1", "Exit 8, entered as T-1"]
  for step in [css(".offer:nth-child(2) input"), css("aside .primary")] { tab.click(step) }
  tab.reload()
  expect charges(tab) == ["1 $297.50 Repriced", "2 $0.00 Void"] and tab.count(css(".notice")) == 0
  expect decided(tab) == [
    "Paired ticket 1 with exit 8",
    "Voided ticket 2",
    "Paired ticket 2 with exit 9",
    "Set aside",
  ]
}

test "a freed exit can go to another hauler's truck" {
  set_time_limit(120s)
  tab = open_lines([
    line(1),
    line(2, day: 1, at: "09:10", vehicle: "T-2", hauler: "Birch", loaded: "41000"),
    stray_line(9, "30100"),
  ])
  open_ticket(tab, 1)
  tab.click("Pair with exit 9")
  void(tab, 1)
  expect charges(tab) == ["1 $0.00 Void", "2 $275.00 Doubtful"]
  for step in ["Open ticket 2", "Pair with exit 9"] { tab.click(step) }
  expect charges(tab) == ["1 $0.00 Void", "2 $272.50 Repriced"]
  tab.click("Corrections")
  expect tab.texts(css(".statement h2, .balance > *"))
    == ["Acme", "Credit due", "$300.00", "Birch", "Credit due", "$2.50"]
}

test "a void ticket's own exit isn't freed" {
  set_time_limit(120s)
  tab = open_lines([line(1), line(2, day: 1, at: "09:05", exit: "30100")])
  open_ticket(tab, 2)
  for step in ["Amend", "Void this ticket"] { tab.click(step) }
  expect form_says(tab) == ["Credit $297.50"]
  tab.type("Note of why", "Entered twice")
  tab.click("Void ticket 2")
  expect offered(tab, 1) == [] and tab.count(css(".waiting")) == 0
}

test "taking a void back is refused while its freed exit serves another ticket" {
  set_time_limit(120s)
  tab = open_freed(later: [paired(1, 9)])
  take_back(tab, newest: 2)
  expect tab.has_text(
    css(".toasts"),
    "That would leave one exit serving two visits. First take back the pairing of ticket 1 with exit 9, or else the one that's set aside.",
  )
  expect tab.count(css(".decisions li")) == 3
  expect charges(tab) == ["1 $297.50 Repriced", "2 $0.00 Void"]
  for step in ["Decisions", "Take back: Paired ticket 1 with exit 9", "Tickets"] { tab.click(step) }
  take_back(tab, newest: 1)
  expect charges(tab) == ["1 $300.00 Sound", "2 $297.50 Repriced"]
}

test "one tab's offer of a freed exit goes when another takes the void back" {
  set_time_limit(120s)
  tab = open_freed()
  expect tab.is_visible("Pair with exit 9")
  take_back(open_tab("/"), newest: 1)
  expect tab.is_visible("The queue is clear")
}
