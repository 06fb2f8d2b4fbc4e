import csv
import test_tabs { BrowserTab, css, open_tab }
import ../pages {
  accept_ticket, amend, amended, file_of, line, march, open_lines, open_month, paired, rows,
  stray_line, voided,
}

with test_tabs

fn correct(text: Str) -> BrowserTab {
  tab = open_month(text: text)
  tab.click("Reprice 2 tickets")
  tab.click("Pair with exit 7")
  tab
}

fn lines_in(file: Str) -> List<Text> { csv.rows(file, ',')[1..].map(row => row.join("|")) }

test "there are no corrections until a bill changes" {
  tab = open_month()
  tab.click("Corrections")
  expect tab.texts(css(".stats dd")) == ["$1,575.00", "$0.00", "$0.00", "$1,575.00"]
  expect tab.is_visible("The queue still has 3 cases, so these figures may change.")
  expect tab.count(css(".statement")) == 0 and not tab.is_visible("Download all")
}

test "each hauler gets its own lines and balance" {
  tab = correct(march)
  tab.click("Corrections")
  expect tab.texts(css(".stats dd")) == ["$1,575.00", "+$240.00", "−$165.00", "$1,650.00"]
  expect tab.texts(css(".statement hgroup > *")) == [
    "Acme",
    "2 tickets corrected for Mar 1–10, 2026, and 1 still in doubt",
    "Birch",
    "1 ticket corrected for Mar 1–10, 2026",
  ]
  expect tab.texts(css(".balance > *")) == ["Credit due", "$165.00", "To invoice", "$240.00"]
  expect rows(tab, ".statement:first-of-type") == [
    "4 | Mar 4 | T-10 | New empty weight of 33,000 lb | 13,000 lb | 10,000 lb | $50.00 | −$75.00",
    "5 | Mar 5 | T-10 | New empty weight of 33,000 lb | 15,000 lb | 12,000 lb | $60.00 | −$90.00",
  ]
  expect rows(tab, ".statement:last-of-type")
    == ["6 | Mar 2 | P-7 | Paired exit of 12,000 lb | nothing | 6,000 lb | $80.00 | +$240.00"]
}

test "the balances are drawn to one scale, with a credit on the left" {
  tab = correct(march)
  tab.click("Corrections")
  expect tab.texts(css(".balances :is(.hauler, strong)"))
    == ["Acme", "−$165.00", "Birch", "+$240.00"]
  [credit, charge] = tab.bounding_boxes(css(".track i")) else panic("there are two haulers")
  expect (credit.width - charge.width * 165.0 / 240.0).abs() < 1.0
  expect (credit.x + credit.width - charge.x).abs() < 1.0
}

test "a long statement shows every line" {
  tab = open_tab("/")
  tab.type("First day", "2026-12-01")
  tab.type("Last day, if any", "")
  tab.click("Reprice 28 tickets")
  tab.click("Corrections")
  expect rows(tab, ".statement").size == 28
}

test "the corrections download for everyone, or for one hauler" {
  tab = correct(march)
  tab.click("Corrections")
  tab.click("Download all")
  tab.click("Download for Birch")
  files = tab.downloads()
  expect files.map(file => file.name)
    == ["Corrections 2026-03, all haulers.csv", "Corrections 2026-03, Birch.csv"]
  birch = "Birch|6|2026-03-02|P-7|18000|80.00|||0.00|12000|6000|240.00|240.00|Paired exit of 12,000 lb|18000|"
  expect lines_in(files[0].text()) == [
    "Acme|4|2026-03-04|T-10|43000|50.00|30000|13000|325.00|33000|10000|250.00|-75.00|New empty weight of 33,000 lb|43000|",
    "Acme|5|2026-03-05|T-10|45000|60.00|30000|15000|450.00|33000|12000|360.00|-90.00|New empty weight of 33,000 lb|45000|",
    birch,
  ]
  expect lines_in(files[1].text()) == [birch]
}

test "a hauler's name can't run as a formula in the download" {
  tab = correct(march.replace("Birch", "=1+1"))
  tab.click("Corrections")
  tab.click("Download all")
  expect tab.downloads()[0].text().contains("'=1+1")
}

test "clearing the queue leads to the corrections" {
  tab = correct(march)
  accept_ticket(tab)
  expect tab.texts(css("h1")) == ["The queue is clear"]
  tab.click("See the corrections for 2 haulers")
  expect tab.count(css(".statement")) == 2 and tab.count(css(".alert")) == 0
}

test "the download keeps the recorded weight, and ends with the new one and the note" {
  tab = open_lines([line(1, loaded: "420000")])
  amend(tab, 1, "42000", note: `Extra zero, per "Sam"`)
  for step in ["Corrections", "Download all"] { tab.click(step) }
  file = tab.downloads()[0].text()
  expect file.lines()[0].trim().ends_with(",Correction,Reason,New loaded lb,Note")
  expect lines_in(file) == [
    `Acme|1|2026-03-01|T-1|420000|50.00|30000|390000|9750.00|30000|12000|300.00|-9450.00|Amended loaded weight from 420,000 to 42,000 lb. Stored figure of 30,000 lb|42000|Extra zero, per "Sam"`,
  ]
}

test "a statement says what was amended or that the ticket is void, with the note that counts" {
  lines = [
    line(1, stored: ""),
    line(2, exit: "3000"),
    line(3, stored: ""),
    line(4),
    stray_line(9, "30100"),
  ]
  tab = open_month(text: file_of(lines), decisions: [
    amended(1, `"loaded":42000,"estimate":30000`, note: "As usual"),
    paired(1, 9),
    amended(2, `"loaded":44000,"exit":3000`, note: "Replaced"),
    amended(2, `"loaded":41000,"exit":30000`),
    amended(3, `"loaded":42000,"estimate":31000`, note: "=1+1"),
    amended(4, `"loaded":43000`),
    voided(4),
  ])
  for step in ["Corrections", "Download all"] { tab.click(step) }
  expect rows(tab, ".statement") == [
    "1 | Mar 1 | T-1 | Paired exit of 30,100 lb, in place of an estimate of 30,000 lb As usual | nothing | 11,900 lb | $50.00 | +$297.50",
    "2 | Mar 2 | T-1 | Amended loaded weight from 42,000 to 41,000 lb, and exit from 3,000 to 30,000 lb. Measured exit of 30,000 lb Mistyped | 39,000 lb | 11,000 lb | $50.00 | −$700.00",
    "3 | Mar 3 | T-1 | Estimate of 31,000 lb =1+1 | nothing | 11,000 lb | $50.00 | +$275.00",
    "4 | Mar 4 | T-1 | The ticket is void Entered twice | 12,000 lb | nothing | $50.00 | −$300.00",
  ]
  expect lines_in(tab.downloads()[0].text())[2..] == [
    "Acme|3|2026-03-03|T-1|42000|50.00|||0.00|31000|11000|275.00|275.00|Estimate of 31,000 lb|42000|'=1+1",
    "Acme|4|2026-03-04|T-1|42000|50.00|30000|12000|300.00|||0.00|-300.00|The ticket is void||Entered twice",
  ]
}

test "an amendment or a void that leaves the billed weight as it was is no correction" {
  tab = open_month(text: file_of([line(1, exit: "30000"), line(2, stored: "")]), decisions: [
    amended(1, `"loaded":43000,"exit":31000`),
    voided(2),
  ])
  expect tab.is_visible("Every ticket stands as the scale house billed it.")
}
