import test_tabs { css }
import ../pages {
  amended, file_of, line, march, open_case, open_month, rows, slip, stray_line, voided,
}

with test_tabs

test "the vehicle's tickets are listed, with what the draft would do to each" {
  expect rows(open_month(), ".visits") == [
    "1 | Mar 1, 12:00 | Measured exit | 40,000 | 30,000 | 10,000 | $250.00 | Sound",
    "2 | Mar 2, 12:00 | Stored figure | 41,000 | 30,000 | 11,000 | $275.00 | Sound",
    "3 | Mar 3, 12:00 | Measured exit | 44,000 | 33,000 | 11,000 | $275.00 | Sound",
    "4 | Mar 4, 12:00 | Stored figure | 43,000 | 30,000 | 13,000 | −$75.00 $325.00 | Doubtful",
    "5 | Mar 5, 12:00 | Stored figure | 45,000 | 30,000 | 15,000 | −$90.00 $450.00 | Doubtful",
  ]
}

test "every ticket and stray exit is listed as it stands after the decisions" {
  tab = open_month()
  tab.click("Reprice 2 tickets")
  open_case(tab, "P-7")
  tab.click("Pair with exit 7")
  tab.click("Tickets")
  expect rows(tab, ".tickets") == [
    "1 | Mar 1, 12:00 | T-10 | Acme | Measured exit | 40,000 | 30,000 | 10,000 | $250.00 | Sound",
    "2 | Mar 2, 12:00 | T-10 | Acme | Stored figure | 41,000 | 30,000 | 11,000 | $275.00 | Sound",
    "6 | Mar 2, 12:10 | P-7 | Birch | Paired exit | 18,000 | 12,000 | 6,000 | $240.00 | Repriced",
    "3 | Mar 3, 12:00 | T-10 | Acme | Measured exit | 44,000 | 33,000 | 11,000 | $275.00 | Sound",
    "4 | Mar 4, 12:00 | T-10 | Acme | New empty weight | 43,000 | 33,000 | 10,000 | $250.00 | Repriced",
    "5 | Mar 5, 12:00 | T-10 | Acme | New empty weight | 45,000 | 33,000 | 12,000 | $360.00 | Repriced",
    "8 | Mar 10, 12:00 | Z-1 | Acme | Stored figure | 19,000 | 20,000 | −1,000 | $0.00 | Doubtful",
  ]
  expect rows(tab, ".strays") == ["7 | Mar 2, 2026 | 12:30 | P7 | 6 | 12,000"]
}

test "a ticket that's searched for opens on the desk, and the search is kept" {
  tab = open_month()
  tab.click("Tickets")
  tab.type("Search", "birch")
  tab.click("Open ticket 6")
  expect slip(tab) == ["18,000 lb", "unknown", "nothing"]
  tab.click("Tickets")
  expect rows(tab, ".tickets").size == 1
}

test "a long history opens at the page that has the ticket" {
  earlier = List.filled_by(10, i => "E{i},2026-03-09,1{i}:00,Z-1,Acme,Trash,30000,,20000,50")
  tab = open_month(text: "{march}\n{earlier.join("\n")}")
  open_case(tab, "Z-1")
  expect tab.texts(css(".visits .row-link")) == ["8"]
}

test "amended, estimated and void tickets are listed as they stand" {
  lines = [
    line(1, loaded: "420000", exit: "3000"),
    line(2, stored: ""),
    line(3),
    stray_line(1, "30000"),
  ]
  tab = open_month(text: file_of(lines), decisions: [
    amended(1, `"loaded":42000,"exit":30000`),
    amended(2, `"loaded":42000,"estimate":31000`),
    voided(3),
  ])
  tab.click("Tickets")
  expect rows(tab, ".tickets") == [
    "1 | Mar 1, 09:00 | T-1 | Acme | Measured exit | 42,000 | 30,000 | 12,000 | $300.00 | Repriced",
    "2 | Mar 2, 09:00 | T-1 | Acme | Estimate | 42,000 | 31,000 | 11,000 | $275.00 | Repriced",
    "3 | Mar 3, 09:00 | T-1 | Acme | None | 42,000 | – | – | $0.00 | Void",
  ]
  expect rows(tab, ".strays") == ["1 | Mar 1, 2026 | 09:20 |  | 1, as its amended exit | 30,000"]
}
