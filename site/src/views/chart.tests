import test_tabs { css }
import ../pages { amended, march, open_case, open_month, open_ticket, percents, slip, voided }

with test_tabs

// T-10's chart covers ten days, and runs from 25,000 lb to 50,000, so 1,000 lb is 4%.
test "the chart draws each weight where its axes say" {
  tab = open_month()
  expect tab.texts(css(".weight-label"))
    == ["25,000", "30,000", "35,000", "40,000", "45,000", "50,000"]
  expect tab.texts(css(".day-label")) == ["Mar 1", "Mar 3", "Mar 5", "Mar 7", "Mar 9"]
  expect tab.count(css(".load")) == 5 and tab.count(css(".doubtful .load")) == 2
  expect percents(tab, ".visit:nth-of-type(3) .load", ["y", "height"]) == [24, 44]
  expect percents(tab, ".visit:nth-of-type(4).doubtful .load", ["x", "y", "height"]) == [34, 28, 52]
  expect percents(tab, ".exit:nth-of-type(1)", ["cx", "cy"]) == [5, 80]
  expect percents(tab, ".exit:nth-of-type(2)", ["cx", "cy"]) == [25, 68]
  expect percents(tab, ".level", ["x1", "x2", "y1"]) == [0, 50, 80]
  expect percents(tab, ".pin line", ["x1"]) == [35]
}

test "a click on a bar opens its ticket" {
  tab = open_month()
  tab.click(css(`[data-tip="Mar 3, ticket 3: 44,000 − 33,000 = 11,000 lb"]`))
  expect slip(tab) == ["44,000 lb", "33,000 lb", "11,000 lb", "$275.00"]
  expect tab.texts(css("h1")) == ["Nothing doubtful about this ticket"]
}

test "a ticket with no empty weight has a mark but no bar" {
  tab = open_month()
  open_case(tab, "P-7")
  expect tab.count(css(".cap")) == 1 and tab.count(css(".load")) == 0
}

test "a paired exit is drawn as a measured one" {
  tab = open_month()
  open_case(tab, "P-7")
  for step in ["Pair with exit 7", "Tickets", "Open ticket 6"] { tab.click(step) }
  expect percents(tab, ".exit", ["cx", "cy"]) == [15, 88]
}

// The chart still runs from 25,000 lb to 50,000.
test "the chart draws amended weights and an estimate, and leaves a void ticket out" {
  tab = open_month(
    text: march.replace("44000,33000", "440000,3300").replace("43000,,30000", "43000,,"),
    decisions: [
      amended(3, `"loaded":44000,"exit":33000`),
      amended(4, `"loaded":43000,"estimate":27000`),
      voided(2),
    ],
  )
  open_ticket(tab, 3)
  expect tab.count(css(".load")) == 4 and tab.count(css(".exit")) == 2
  expect percents(tab, ".visit:nth-of-type(2) .load", ["y", "height"]) == [24, 44]
  expect percents(tab, ".pin line", ["y2"]) == [24]
  expect percents(tab, ".exit:nth-of-type(2)", ["cy"]) == [68]
  expect percents(tab, ".estimate", ["cx", "cy"]) == [35, 92]
}
