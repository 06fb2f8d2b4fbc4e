import test_tabs { css }
import ../pages { march, open_month, voided }

with test_tabs

test "each vehicle has a card, which opens its first doubtful ticket" {
  tab = open_month()
  tab.click("Vehicles")
  expect tab.texts(css(".plate")) == ["T-10", "Z-1", "P-7"]
  expect tab.texts(css(".vehicle .badge")) == ["2 in doubt", "1 in doubt", "1 in doubt"]
  expect tab.texts(css(".vehicle small"))
    == ["5 visits, usually with 11,000 lb", "1 visit", "1 visit"]
  expect tab.count(css(".vehicle:first-child .load")) == 5
  tab.click(css(".plate", text: "T-10"))
  expect tab.is_visible("Ticket 4")
}

test "vehicles are found by name or by hauler" {
  tab = open_month()
  tab.click("Vehicles")
  tab.type("Find a vehicle", each("birch", "p-7"))
  expect tab.texts(css(".plate")) == ["P-7"]
  tab.type("Find a vehicle", "nobody")
  expect tab.is_visible("No vehicle matches that.")
}

test "a large fleet is shown a part at a time" {
  others = List.filled_by(22, i => "N{i},2026-03-01,12:00,N-{i},Acme,Trash,40000,,30000,50")
  tab = open_month(text: "{march}\n{others.join("\n")}")
  tab.click("Vehicles")
  expect tab.count(css(".vehicle")) == 24
  tab.click("Show more of the 25 vehicles")
  expect tab.count(css(".vehicle")) == 25
}

test "a vehicle keeps its card though its only ticket is void" {
  tab = open_month(decisions: [voided(8)])
  tab.click("Vehicles")
  expect tab.texts(css(".vehicle small"))[1] == "0 visits, and 1 void"
  tab.click(css(".plate", text: "Z-1"))
  expect tab.texts(css("h1")) == ["You voided this ticket"] and tab.count(css(".chart")) == 0
}
