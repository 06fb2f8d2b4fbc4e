import test_tabs { BrowserTab, css }
import ../pages { amended, file_of, line, offer, open_month, queued, slip, voided }

with test_tabs

fn settle_everything() -> BrowserTab {
  tab = open_month()
  for step in [
    "Reprice 2 tickets", "Pair with exit 7", "Accept", "Accept the ticket", "Decisions",
  ] {
    tab.click(step)
  }

  tab
}

test "decisions are listed newest first, and each leads to its ticket" {
  tab = settle_everything()
  expect tab.texts(css(".decisions strong"))
    == ["Accepted ticket 8", "Paired ticket 6 with exit 7", "Set T-10 to 33,000 lb from Mar 4 on"]
  tab.click("P-7 on Mar 2")
  expect slip(tab) == ["18,000 lb", "12,000 lb", "6,000 lb", "$240.00", "$0.00"]
}

test "taking back an early decision reopens its case, and leaves the later ones" {
  tab = settle_everything()
  tab.click("Take back: Set T-10 to 33,000 lb from Mar 4 on")
  tab.click("Corrections")
  expect tab.texts(css(".statement h2")) == ["Birch"]
  tab.click(css(".waiting"))
  expect queued(tab) == ["T-10"]
}

test "a double click takes back only one decision" {
  tab = settle_everything()
  tab.double_click("Take back: Paired ticket 6 with exit 7")
  expect tab.count(css(".decisions li")) == 2
}

test "amendments and voids are listed with their notes" {
  tab = open_month(
    text: file_of([line(1), line(2, exit: "3000"), line(3, stored: "")]),
    decisions: [
      amended(1, `"loaded":43000`, note: "Misread"),
      amended(1, `"loaded":42000`, note: "It was right"),
      amended(2, `"loaded":41000,"exit":30000`),
      amended(3, `"loaded":42000,"estimate":30000`),
      voided(3),
    ],
  )
  tab.click("Decisions")
  expect tab.texts(css(".decisions :is(strong, .why)")) == [
    "Voided ticket 3",
    "Entered twice",
    "Amended ticket 3: an estimate of 30,000 lb",
    "Mistyped",
    "Amended ticket 2: loaded weight from 42,000 to 41,000 lb, and exit from 3,000 to 30,000 lb",
    "Mistyped",
    "Amended ticket 1: back to its recorded weights",
    "It was right",
    "Amended ticket 1: loaded weight from 42,000 to 43,000 lb",
    "Misread",
  ]
}

test "the list follows Undo and Redo to a file that lacks an amended ticket" {
  tab = open_month(decisions: [amended(8, `"loaded":29000`)])
  offer(tab, file_of([line(1)]))
  for step in ["Load 1 ticket", "Decisions", "Undo"] { tab.click(step) }
  expect tab.count(css(".decisions li")) == 1
  tab.click("Redo")
  expect tab.is_visible("Nothing is decided yet. Start with the queue.")
}
