// What the page keeps of the decisions when the clerk loads another file.
import test_tabs { css }
import ../pages {
  accept_first_and_void_second, accept_ticket, amend, charges, date_from_the_first, decided,
  entered_twice, entries, file_of, headlines, line, load, march, offer, open_freed, open_lines,
  open_month, open_ticket, paired, queued, stray_line, take_back, totals, void,
}

with test_tabs

test "loading a month again keeps the decisions that still fit, and can be undone" {
  tab = open_month()
  tab.click("Reprice 2 tickets")
  tab.click("Pair with exit 7")
  offer(tab, march.replace("12000", "12500"))
  expect tab.has_text(
    css(".replacing"),
    "You keep 1 decision about tickets that are in both. You lose 1 decision,",
  )
  expect tab.texts(css(".lost li")) == ["Paired ticket 6 with exit 7"]
  tab.click("Load 7 tickets")
  expect queued(tab) == ["P-7", "Z-1"]
  tab.click("Undo")
  expect queued(tab) == ["Z-1"]
}

test "a new empty weight doesn't reprice next month, though its file repeats a ticket" {
  tab = open_month()
  tab.click("Reprice 2 tickets")
  offer(tab, """
    {march.lines()[0]}
    {march.lines()[5]}
    9,2026-04-01,12:00,T-10,Acme,Trash,45000,,28000,60
    """)
  expect tab.has_text(css(".replacing"), "You lose 1 decision,")
  tab.click("Load 2 tickets")
  expect tab.is_visible("Every ticket stands as the scale house billed it.")
}

test "an amendment and a void last while their tickets are unchanged in the next file" {
  lines = [line(1, loaded: "420000"), line(2), line(3)]
  tab = open_lines(lines)
  amend(tab, 1, "42000")
  void(tab, 2)
  open_ticket(tab, 3)
  date_from_the_first(tab)
  tab.click("Reprice 2 tickets")
  expect charges(tab) == ["1 $225.00 Repriced", "2 $0.00 Void", "3 $225.00 Repriced"]
  take_back(tab, newest: 2)
  expect charges(tab)[1] == "2 $225.00 Repriced"
  tab.click("Undo")

  offer(tab, file_of(lines))
  expect tab.has_text(css(".replacing"), "You keep 3 decisions") and tab.count(css(".lost")) == 0
  tab.click("Load 3 tickets")
  offer(tab, file_of([line(1), line(2), line(3)]))
  expect tab.texts(css(".lost li")) == [
    "Amended ticket 1: loaded weight from 420,000 to 42,000 lb",
    "Set T-1 to 33,000 lb from Mar 1 on",
  ]
  tab.click("Load 3 tickets")
  expect totals(tab) == ["$900.00", "$0.00", "−$300.00", "$600.00"]
}

test "a set-aside pairing and the one that took its exit outlast a load, and can be taken back" {
  set_time_limit(120s)
  tab = open_freed(later: [paired(1, 9)])
  offer(tab, file_of(entered_twice()))
  expect tab.has_text(css(".replacing"), "You keep 3 decisions") and tab.count(css(".lost")) == 0
  tab.click("Load 2 tickets")
  expect totals(tab)[2] == "−$302.50"
  expect decided(tab) == [
    "Paired ticket 1 with exit 9",
    "Voided ticket 2",
    "Paired ticket 2 with exit 9",
    "Set aside",
  ]
  tab.click("Take back: Paired ticket 2 with exit 9")
  expect charges(tab) == ["1 $297.50 Repriced", "2 $0.00 Void"]
  take_back(tab, newest: 1)
  expect charges(tab) == ["1 $300.00 Doubtful", "2 $0.00 Void"]
}

test "an accepted load is queued again when a file adds its exit" {
  tab = open_lines([line(1, stored: "")])
  accept_ticket(tab)
  offer(tab, file_of([line(1, stored: ""), stray_line(9, "30000", vehicle: "T-1")]))
  expect tab.texts(css(".lost li")) == ["Accepted ticket 1"]
  tab.click("Load 1 ticket")
  expect queued(tab) == ["T-1"]
  tab.click("Pair with exit 9")
  expect charges(tab) == ["1 $300.00 Repriced"]
}

test "an accepted load stays accepted when the old file had its stray exit too" {
  lines = [line(1, stored: ""), stray_line(9, "30000", vehicle: "T-1")]
  tab = open_lines(lines)
  accept_ticket(tab)
  offer(tab, file_of(lines))
  expect tab.has_text(css(".replacing"), "You keep 1 decision") and tab.count(css(".lost")) == 0
  tab.click("Load 1 ticket")
  expect charges(tab) == ["1 $0.00 Accepted"]
}

test "an accepted ticket is queued again when a file's exits newly contradict its figure" {
  lines = [1, 2, 3].map(day => line(day, exit: "30000")) + [line(4, stored: "36000")]
  tab = open_lines(lines)
  tab.click("Accept the ticket")
  offer(tab, file_of(lines + [line(5, exit: "30000")]))
  expect tab.texts(css(".lost li")) == ["Accepted ticket 4"]
  tab.click("Load 5 tickets")
  expect entries(tab) == ["Mar 4 · Acme"]
  expect tab.texts(css(".outcome strong")) == ["Charge $150.00 more"]
}

test "an accepted ticket that a void queued again stays queued when the same file is loaded" {
  set_time_limit(120s)
  tab = accept_first_and_void_second(true)
  offer(tab, file_of(entered_twice(stored: "")))
  expect tab.has_text(css(".replacing"), "You keep 3 decisions")
  tab.click("Load 2 tickets")
  expect headlines(tab) == ["A stray exit seems to fit"]
}

test "a file that only drops the double reopens nothing, since the old file had the stray" {
  set_time_limit(120s)
  tab = open_lines(entered_twice(stored: ""))
  accept_ticket(tab)
  offer(tab, file_of([entered_twice(stored: "")[0], entered_twice(stored: "")[2]]))
  expect tab.has_text(css(".replacing"), "You keep 1 decision") and tab.count(css(".lost")) == 0
  tab.click("Load 1 ticket")
  tab.reload()
  expect charges(tab) == ["1 $0.00 Accepted"]
}

test "an acceptance outlasts two loads without the double, and taking it back brings the stray" {
  set_time_limit(120s)
  lines = entered_twice(stored: "")
  tab = open_lines(lines)
  accept_ticket(tab)
  for _ in 0..2 {
    _ = load(tab, [lines[0], lines[2]], tickets: 1)
    expect charges(tab) == ["1 $0.00 Accepted"]
  }

  take_back(tab, newest: 1)
  open_ticket(tab, 1)
  expect headlines(tab) == ["A stray exit seems to fit"]
  tab.click("Pair with exit 9")
  expect charges(tab) == ["1 $297.50 Repriced"]
}
