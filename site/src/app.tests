import test_tabs { css, open_tab }
import ./pages { headlines, open_month, queued, rows }

with test_tabs

const readme: Str = embed "../../README.md"

test "the example in README.md runs as it's shown" {
  set_time_limit(120s)
  (file, rest) = (try readme.cut_text("```csv\n").1).cut_text("```")
  tab = open_tab("/")
  tab.click("Load tickets")
  expect tab.is_visible("Choose a CSV file")
  tab.add_file("march.csv", "text/csv", file)
  tab.type(css("input[type=file]"), "march.csv")
  tab.click("Load 4 tickets")
  expect headlines(tab) == ["Weighs 3,000 lb heavier than on file"]
  expect tab.value("Empty weight in pounds") == "33000" and tab.value("First day") == "2026-03-04"
  for step in ["Reprice 2 tickets", "See the corrections for 1 hauler"] { tab.click(step) }
  expect tab.texts(css(".statement h2, .balance > *")) == ["Acme", "Credit due", "$150.00"]

  headings = tab.texts(css(".statement thead th")).join(" | ")
  lines = rows(tab, ".statement")
  expect lines.size == 2
  for row in [headings] + lines { expect (try rest).contains("\n| {row} |\n") }
}

test "the page survives a clerk who presses things at random" {
  set_time_limit(180s)
  open_month().run_random_steps(150)
}

test "a decision that the browser can't save is reported" {
  tab = open_month()
  tab.set_storage_full(true)
  tab.click("Reprice 2 tickets")
  expect queued(tab) == ["P-7", "Z-1"]
  expect tab.has_text(css(".notice"), "couldn't save")
}
