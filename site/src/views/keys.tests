import test_tabs { css }
import ../pages { open_month, queued }

with test_tabs

test "J and K go round the queue, except in a field" {
  tab = open_month()
  for (key, vehicle) in [("j", "P-7"), ("k", "T-10"), ("k", "Z-1"), ("j", "T-10")] {
    tab.press(key)
    expect tab.texts(css(".plate")) == [vehicle]
  }

  tab.press_in("Empty weight in pounds", "j")
  expect tab.texts(css(".plate")) == ["T-10"]
}

test "a decision leaves the focus on the next case, and the keys undo and redo it" {
  tab = open_month()
  tab.press_in("Empty weight in pounds", "enter")
  expect tab.is_focused(css("h1"))
  tab.press("ctrl+z")
  expect queued(tab).size == 3
  tab.press("ctrl+shift+z")
  expect queued(tab).size == 2
}

test "a question mark lists the shortcuts" {
  tab = open_month()
  tab.press("?")
  expect tab.is_visible("Previous case")
}
