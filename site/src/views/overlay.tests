import test_tabs { BrowserTab, css }
import ../pages { open_month, open_noon_swap, percents }

with test_tabs

// T-10's chart covers March 1 to 10, and runs from 25,000 lb to 50,000.
fn point(tab: BrowserTab, across: F64, down: F64) {
  box = tab.bounding_box(css(".chart svg"))
  tab.point_at(css(".chart svg"), box.width * across, box.height * down)
}

test "the draft is drawn over its days, with what it takes from each bar or adds to it" {
  tab = open_month()
  expect percents(tab, ".proposed", ["x1", "x2", "y1"]) == [30, 100, 68]
  expect tab.count(css(".removed")) == 2 and tab.count(css(".added")) == 0
  tab.type("Last day, if any", "2026-03-04")
  tab.type("Empty weight in pounds", "28000")
  expect percents(tab, ".days", ["x", "width"]) == [30, 10]
  expect percents(tab, ".added", ["x", "y", "height"]) == [34, 80, 8]
}

test "dragging an edge changes the dates, which can't cross" {
  tab = open_month()
  tab.hover(css(".first_day .grip"))
  tab.pointer_down()
  point(tab, 0.11, 0.1)
  tab.pointer_up()
  point(tab, 0.6, 0.1)
  expect tab.value("First day") == "2026-03-02" and tab.is_visible("Reprice 3 tickets")

  tab.hover(css(".last_day .grip"))
  tab.pointer_down()
  point(tab, 0.41, 0.1)
  expect tab.value("Last day, if any") == "2026-03-04"
  point(tab, 0.01, 0.1)
  expect tab.value("Last day, if any") == "2026-03-02"
}

test "dragging the line changes the weight" {
  tab = open_month()
  point(tab, 0.8, 0.68)
  tab.pointer_down()
  point(tab, 0.8, 0.6)
  tab.pointer_up()
  expect tab.value("Empty weight in pounds") == "35000"
}

test "a drag that's interrupted leaves the draft as it was" {
  tab = open_month()
  tab.finger_down(css(".first_day .grip"), 4.0, 10.0)
  tab.finger_move(css(".chart svg"), 1.0, 10.0)
  expect tab.value("First day") == "2026-03-01"
  tab.cancel_touch()
  expect tab.value("First day") == "2026-03-04"
}

// This chart covers two days, and the first has four visits.
test "a time puts an edge between the visits that it parts" {
  tab = open_noon_swap()
  expect percents(tab, ".days", ["x", "width"]) == [38, 63]
  tab.type("Last day, if any", "2026-03-01")
  tab.type("Start time, if any", "07:01")
  tab.type("End time, if any", "12:00")
  expect percents(tab, ".proposed", ["x1", "x2"]) == [13, 38]
}

test "a time lasts until its own edge is dragged away" {
  tab = open_noon_swap()
  tab.type("Last day, if any", "2026-03-01")
  tab.type("Start time, if any", "07:01")
  tab.type("End time, if any", "12:00")
  (grip, nearby, away, times) = each(
    (css(".first_day .grip"), 0.14, 0.02, ("", "12:00")),
    (css(".last_day .grip"), 0.39, 0.48, ("07:01", "")),
  )
  tab.hover(grip)
  tab.pointer_down()
  point(tab, nearby, 0.1)
  expect (tab.value("Start time, if any"), tab.value("End time, if any")) == ("07:01", "12:00")
  point(tab, away, 0.1)
  expect (tab.value("Start time, if any"), tab.value("End time, if any")) == times
}
