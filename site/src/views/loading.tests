import test_tabs { css, open_tab }
import ../pages {
  birchs_ticket_5, charges, line, load, march, offer, open_month, queued, stray_line,
  with_shared_number,
}

with test_tabs

test "a file is described before it's loaded, and its bad lines stay on show" {
  tab = open_tab("/")
  expect tab.count(css(".notice")) == 1
  offer(tab, "{march}\n9,2026-03-11,12:00,Z-1,Acme,Trash,29000,,20000,")
  expect tab.is_visible("new.csv covers Mar 1–10, 2026.")
  expect tab.texts(css("dialog .stats dd")) == ["7", "3", "1"]
  expect tab.is_visible("Line 10: Its rate is blank.")
  tab.click("Load 7 tickets")
  tab.reload()
  expect queued(tab) == ["T-10", "P-7", "Z-1"] and tab.count(css(".notice")) == 0
  tab.click("Corrections")
  expect tab.is_visible("Line 10: Its rate is blank.")
}

test "a file that's no use is refused with a reason, and changes nothing" {
  set_time_limit(120s)
  tab = open_month()
  (contents, reason) = each(
    (concat([""]), "It's empty."),
    (concat([march.lines()[0]]), "It has no tickets that can be read."),
    (List.filled(4_000_001, u8(32)), "It's over 4 MB, which is more than this browser can keep."),
    (List.filled(9, u8(0xc0)), "It isn't UTF-8 text. In a spreadsheet, save it as “CSV UTF-8”."),
  )
  offer(tab, contents)
  expect tab.is_visible("new.csv can't be loaded. {reason}")
  tab.click("Cancel")
  expect queued(tab) == ["T-10", "P-7", "Z-1"]
}

test "the sample downloads as a file that loads" {
  tab = open_month()
  tab.click("Load tickets")
  tab.click("Download the sample")
  tab.click("Cancel")
  offer(tab, tab.downloads()[0].body)
  tab.click("Load 396 tickets")
  expect queued(tab).size == 10
}

test "saved work that can't be read is reported" {
  tab = open_tab("/")
  tab.store(:unsent, "scale-tickets", each("nonsense", `{"file_name": "a", "file_text": "b"}`))
  expect tab.has_text(css(".notice"), "can't be read")
}

test "where two tickets share a number, the exit that follows the left-out one goes with it" {
  tab = open_tab("/")
  expect load(tab, with_shared_number(1), tickets: 1).left_out == [
    "Line 3: Ticket 5 is already in the file.",
    "Line 4: It's the exit for ticket 5, which is left out.",
  ]
  expect tab.is_visible("The queue is clear") and charges(tab) == ["5 $300.00 Sound"]
}

test "a ticket keeps its exit if the left-out one of its number is another day's, or a copy" {
  tab = open_tab("/")
  second = each(birchs_ticket_5(2), line(5, day: 1))
  lines = [line(5, day: 1), second, stray_line(5, "30100", at: "09:30", vehicle: "T-1")]
  expect load(tab, lines, tickets: 1).left_out == ["Line 3: Ticket 5 is already in the file."]
  tab.click("Pair with exit 5")
  expect charges(tab) == ["5 $297.50 Repriced"]
}

test "a ticket with no weight takes its exit with it" {
  tab = open_tab("/")
  unweighed = line(2, day: 1, at: "11:00", loaded: each("0", ""))
  lines = [line(1), unweighed, stray_line(2, "33000", at: "11:20", vehicle: "T-1")]
  expect load(tab, lines, tickets: 1).left_out == [
    "Line 3: It has no weight, in or out.",
    "Line 4: It's the exit for ticket 2, which is left out.",
  ]
  expect tab.is_visible("The queue is clear") and charges(tab) == ["1 $300.00 Sound"]
}
