import test_tabs { BrowserTab, css }
import ../pages { open_month, queued, slip }

with test_tabs

fn settle_everything() -> BrowserTab {
  tab = open_month()
  for step in [
    "Reprice 2 tickets", "Pair with exit 7", "Accept", "Accept the ticket", "Decisions",
  ] {
    tab.click(step)
  }

  tab
}

test "decisions are listed newest first, and each leads to its ticket" {
  tab = settle_everything()
  expect tab.texts(css(".decisions strong"))
    == ["Accepted ticket 8", "Paired ticket 6 with exit 7", "Set T-10 to 33,000 lb from Mar 4 on"]
  tab.click("P-7 on Mar 2")
  expect slip(tab) == ["18,000 lb", "12,000 lb", "6,000 lb", "$240.00", "$0.00"]
}

test "taking back an early decision reopens its case, and leaves the later ones" {
  tab = settle_everything()
  tab.click("Take back: Set T-10 to 33,000 lb from Mar 4 on")
  tab.click("Corrections")
  expect tab.texts(css(".statement h2")) == ["Birch"]
  tab.click(css(".waiting"))
  expect queued(tab) == ["T-10"]
}

test "a double click takes back only one decision" {
  tab = settle_everything()
  tab.double_click("Take back: Paired ticket 6 with exit 7")
  expect tab.count(css(".decisions li")) == 2
}
