import test_tabs { css, open_tab }
import ../pages {
  accept_ticket, charges, entries, file_of, line, march, offer, open_lines, open_month, queued,
  stray_line,
}

with test_tabs

test "a file is described before it's loaded, and its bad lines stay on show" {
  tab = open_tab("/")
  expect tab.count(css(".notice")) == 1
  offer(tab, "{march}\n9,2026-03-11,12:00,Z-1,Acme,Trash,29000,,20000,")
  expect tab.is_visible("new.csv covers Mar 1–10, 2026.")
  expect tab.texts(css("dialog .stats dd")) == ["7", "3", "1"]
  expect tab.is_visible("Line 10: Its rate is blank.")
  tab.click("Load 7 tickets")
  tab.reload()
  expect queued(tab) == ["T-10", "P-7", "Z-1"] and tab.count(css(".notice")) == 0
  tab.click("Corrections")
  expect tab.is_visible("Line 10: Its rate is blank.")
}

test "a file that's no use is refused with a reason, and changes nothing" {
  set_time_limit(120s)
  tab = open_month()
  (contents, reason) = each(
    (concat([""]), "It's empty."),
    (concat([march.lines()[0]]), "It has no tickets that can be read."),
    (List.filled(4_000_001, u8(32)), "It's over 4 MB, which is more than this browser can keep."),
    (List.filled(9, u8(0xc0)), "It isn't UTF-8 text. In a spreadsheet, save it as “CSV UTF-8”."),
  )
  offer(tab, contents)
  expect tab.is_visible("new.csv can't be loaded. {reason}")
  tab.click("Cancel")
  expect queued(tab) == ["T-10", "P-7", "Z-1"]
}

test "loading a month again keeps the decisions that still fit, and can be undone" {
  tab = open_month()
  tab.click("Reprice 2 tickets")
  tab.click("Pair with exit 7")
  offer(tab, march.replace("12000", "12500"))
  expect tab.has_text(
    css(".replacing"),
    "You keep 1 decision about tickets that are in both. You lose 1 decision,",
  )
  expect tab.texts(css(".lost li")) == ["Paired ticket 6 with exit 7"]
  tab.click("Load 7 tickets")
  expect queued(tab) == ["P-7", "Z-1"]
  tab.click("Undo")
  expect queued(tab) == ["Z-1"]
}

test "a new empty weight doesn't reprice next month, though its file repeats a ticket" {
  tab = open_month()
  tab.click("Reprice 2 tickets")
  offer(tab, """
    {march.lines()[0]}
    {march.lines()[5]}
    9,2026-04-01,12:00,T-10,Acme,Trash,45000,,28000,60
    """)
  expect tab.has_text(css(".replacing"), "You lose 1 decision,")
  tab.click("Load 2 tickets")
  expect tab.is_visible("Every ticket stands as the scale house billed it.")
}

test "the sample downloads as a file that loads" {
  tab = open_month()
  tab.click("Load tickets")
  tab.click("Download the sample")
  tab.click("Cancel")
  offer(tab, tab.downloads()[0].body)
  tab.click("Load 396 tickets")
  expect queued(tab).size == 10
}

test "saved work that can't be read is reported" {
  tab = open_tab("/")
  tab.store(:unsent, "scale-tickets", each("nonsense", `{"file_name": "a", "file_text": "b"}`))
  expect tab.has_text(css(".notice"), "can't be read")
}

test "an accepted load is queued again when a file adds its exit" {
  tab = open_lines([line(1, stored: "")])
  accept_ticket(tab)
  offer(tab, file_of([line(1, stored: ""), stray_line(9, "30000", vehicle: "T-1")]))
  expect tab.texts(css(".lost li")) == ["Accepted ticket 1"]
  tab.click("Load 1 ticket")
  expect queued(tab) == ["T-1"]
  tab.click("Pair with exit 9")
  expect charges(tab) == ["1 $300.00 Repriced"]
}

test "it stays accepted if the old file had that exit too" {
  lines = [line(1, stored: ""), stray_line(9, "30000", vehicle: "T-1")]
  tab = open_lines(lines)
  accept_ticket(tab)
  offer(tab, file_of(lines))
  expect tab.has_text(css(".replacing"), "You keep 1 decision") and tab.count(css(".lost")) == 0
  tab.click("Load 1 ticket")
  expect charges(tab) == ["1 $0.00 Accepted"]
}

test "an accepted ticket is queued again when a file's exits newly contradict its figure" {
  lines = [1, 2, 3].map(day => line(day, exit: "30000")) + [line(4, stored: "36000")]
  tab = open_lines(lines)
  tab.click("Accept the ticket")
  offer(tab, file_of(lines + [line(5, exit: "30000")]))
  expect tab.texts(css(".lost li")) == ["Accepted ticket 4"]
  tab.click("Load 5 tickets")
  expect entries(tab) == ["Mar 4 · Acme"]
  expect tab.texts(css(".outcome strong")) == ["Charge $150.00 more"]
}
