import test_tabs { css }
import ./pages { open_month, queued }

with test_tabs

test "the page survives a clerk who presses things at random" {
  set_time_limit(180s)
  open_month().run_random_steps(150)
}

test "a decision that the browser can't save is reported" {
  tab = open_month()
  tab.set_storage_full(true)
  tab.click("Reprice 2 tickets")
  expect queued(tab) == ["P-7", "Z-1"]
  expect tab.has_text(css(".notice"), "couldn't save")
}
