import csv
import test_tabs { BrowserTab, css, open_tab }
import ../pages { march, open_month, rows }

with test_tabs

fn correct(text: Str) -> BrowserTab {
  tab = open_month(text: text)
  tab.click("Reprice 2 tickets")
  tab.click("Pair with exit 7")
  tab
}

fn lines_in(file: Str) -> List<Text> { csv.rows(file, ',')[1..].map(row => row.join("|")) }

test "there are no corrections until a bill changes" {
  tab = open_month()
  tab.click("Corrections")
  expect tab.texts(css(".stats dd")) == ["$1,575.00", "$0.00", "$0.00", "$1,575.00"]
  expect tab.is_visible("The queue still has 3 cases, so these figures may change.")
  expect tab.count(css(".statement")) == 0 and not tab.is_visible("Download all")
}

test "each hauler gets its own lines and balance" {
  tab = correct(march)
  tab.click("Corrections")
  expect tab.texts(css(".stats dd")) == ["$1,575.00", "+$240.00", "−$165.00", "$1,650.00"]
  expect tab.texts(css(".statement hgroup > *")) == [
    "Acme",
    "2 tickets corrected for Mar 1–10, 2026, and 1 still in doubt",
    "Birch",
    "1 ticket corrected for Mar 1–10, 2026",
  ]
  expect tab.texts(css(".balance > *")) == ["Credit due", "$165.00", "To invoice", "$240.00"]
  expect rows(tab, ".statement:first-of-type") == [
    "4 | Mar 4 | T-10 | New empty weight of 33,000 lb | 13,000 lb | 10,000 lb | $50.00 | −$75.00",
    "5 | Mar 5 | T-10 | New empty weight of 33,000 lb | 15,000 lb | 12,000 lb | $60.00 | −$90.00",
  ]
  expect rows(tab, ".statement:last-of-type")
    == ["6 | Mar 2 | P-7 | Paired exit of 12,000 lb | nothing | 6,000 lb | $80.00 | +$240.00"]
}

test "the balances are drawn to one scale, with a credit on the left" {
  tab = correct(march)
  tab.click("Corrections")
  expect tab.texts(css(".balances :is(.hauler, strong)"))
    == ["Acme", "−$165.00", "Birch", "+$240.00"]
  [credit, charge] = tab.bounding_boxes(css(".track i")) else panic("there are two haulers")
  expect (credit.width - charge.width * 165.0 / 240.0).abs() < 1.0
  expect (credit.x + credit.width - charge.x).abs() < 1.0
}

test "a long statement shows every line" {
  tab = open_tab("/")
  tab.type("First day", "2026-12-01")
  tab.type("Last day, if any", "")
  tab.click("Reprice 28 tickets")
  tab.click("Corrections")
  expect rows(tab, ".statement").size == 28
}

test "the corrections download for everyone, or for one hauler" {
  tab = correct(march)
  tab.click("Corrections")
  tab.click("Download all")
  tab.click("Download for Birch")
  files = tab.downloads()
  expect files.map(file => file.name)
    == ["Corrections 2026-03, all haulers.csv", "Corrections 2026-03, Birch.csv"]
  birch =
    "Birch|6|2026-03-02|P-7|18000|80.00|||0.00|12000|6000|240.00|240.00|Paired exit of 12,000 lb"
  expect lines_in(files[0].text()) == [
    "Acme|4|2026-03-04|T-10|43000|50.00|30000|13000|325.00|33000|10000|250.00|-75.00|New empty weight of 33,000 lb",
    "Acme|5|2026-03-05|T-10|45000|60.00|30000|15000|450.00|33000|12000|360.00|-90.00|New empty weight of 33,000 lb",
    birch,
  ]
  expect lines_in(files[1].text()) == [birch]
}

test "a hauler's name can't run as a formula in the download" {
  tab = correct(march.replace("Birch", "=1+1"))
  tab.click("Corrections")
  tab.click("Download all")
  expect tab.downloads()[0].text().contains("'=1+1")
}

test "clearing the queue leads to the corrections" {
  tab = correct(march)
  for step in ["Accept", "Accept the ticket"] { tab.click(step) }
  expect tab.texts(css("h1")) == ["The queue is clear"]
  tab.click("See the corrections for 2 haulers")
  expect tab.count(css(".statement")) == 2 and tab.count(css(".alert")) == 0
}
