import test_tabs { BrowserTab, css }
import ../pages {
  accept_ticket, amend, charges, date_from_the_first, entries, file_of, line, offer, open_lines,
  open_ticket, outcome, stray_line, take_back, totals, verdict,
}

with test_tabs

fn notes(tab: BrowserTab) -> List<Text> { tab.texts(css("form .note")) }

test "a weight that isn't whole pounds, no change and a blank note are refused" {
  tab = open_lines([line(1, loaded: "420000")])
  expect verdict(tab) == ["Amend"] and tab.value("Loaded weight, lb") == "420000"
  tab.type("Note of why", "Extra zero")
  for typed in ["0", "1000000", "42000.5", "-42000", "", "heavy"] {
    tab.type("Loaded weight, lb", typed)
    expect notes(tab) == ["Enter whole pounds, from 1 to 999,999."]
    expect tab.is_disabled("Amend ticket 1")
  }

  tab.type("Loaded weight, lb", "420,000")
  expect notes(tab) == ["Nothing is changed yet. Enter a new weight."]
  expect tab.is_disabled("Amend ticket 1")
  tab.type("Loaded weight, lb", "42,000")
  expect tab.is_enabled("Amend ticket 1")
  tab.type("Note of why", "   ")
  expect tab.is_disabled("Amend ticket 1")
  tab.click("Void this ticket")
  expect tab.is_disabled("Void ticket 1")
}

test "an extra zero is amended, amended again, and taken back" {
  tab = open_lines([line(1, loaded: "420000")])
  tab.type("Loaded weight, lb", "42000")
  expect outcome(tab) == ["Bills 12,000 lb", "Credit $9,450.00"]
  amend(tab, 1, "42000")
  expect tab.is_visible("The queue is clear")
  tab.reload()
  expect tab.is_visible("The queue is clear")
  expect totals(tab) == ["$9,750.00", "$0.00", "−$9,450.00", "$300.00"]

  open_ticket(tab, 1)
  tab.click("Amend")
  expect tab.value("Loaded weight, lb") == "42000" and tab.value("Note of why") == ""
  amend(tab, 1, "44000")
  expect charges(tab) == ["1 $350.00 Repriced"]
  take_back(tab, newest: 1)
  expect charges(tab) == ["1 $300.00 Repriced"]
  tab.click("Undo")
  expect charges(tab) == ["1 $350.00 Repriced"]
}

test "a retyped exit clears the doubts that it raised, and stays a measured exit" {
  tab = open_lines(
    List.filled_by(9, i => line(i + 1, loaded: "40000", exit: ["30000", "3000"].get(i) else ""))
  )
  accept_ticket(tab)
  expect entries(tab) == ["Mar 3–9 · 7 tickets · Acme"]
  for step in ["Open ticket 2", "Amend"] { tab.click(step) }
  tab.type("Note of why", "Dropped a zero")
  tab.type("Exit weight, lb", "")
  expect tab.is_disabled("Amend ticket 2")
  tab.type("Exit weight, lb", "30000")
  expect outcome(tab) == ["Bills 10,000 lb", "Credit $675.00"]
  tab.click("Amend ticket 2")
  expect entries(tab) == []
  expect charges(tab).filter(it => not it.ends_with("$250.00 Sound")) == ["2 $250.00 Repriced"]

  open_ticket(tab, 1)
  date_from_the_first(tab)
  tab.click("Reprice 7 tickets")
  expect charges(tab).map(it => it[2..9]).join(" ") == "$250.00 $250.00{" $175.00".repeat(7)}"
}

fn without_figures() -> List<Text> {
  List.filled_by(4, i => line(i + 1, exit: ["30000", "", "30400", "30200"][i], stored: ""))
}

test "a load with no empty weight is estimated, until an exit is paired with it" {
  tab = open_lines(without_figures())
  expect verdict(tab) == ["Amend"] and tab.value("Estimated empty, lb") == "30000"
  expect tab.value("Note of why") == "Estimated from the exit of ticket 1"
  expect outcome(tab) == ["Bills 12,000 lb", "Charge $300.00 more"]
  tab.click("Amend ticket 2")
  expect tab.is_visible("The queue is clear")

  open_ticket(tab, 2)
  expect tab.texts(css(".slip dt")).has("− Estimate")
  date_from_the_first(tab)
  expect notes(tab).has("This would change no ticket.") and tab.is_disabled("Reprice")
  expect notes(tab).has("It can't reach 1 ticket that had no stored figure.")

  offer(tab, file_of(without_figures() + [stray_line(9, "30100", vehicle: "T-1", day: 2)]))
  tab.click("Load 4 tickets")
  expect charges(tab)[1] == "2 $300.00 Doubtful"
  for step in ["Open ticket 2", "Pair with exit 9"] { tab.click(step) }
  expect charges(tab)[1] == "2 $297.50 Repriced"
  take_back(tab, newest: 1)
  expect charges(tab)[1] == "2 $300.00 Doubtful"
}

test "amending a paired ticket keeps its estimate, and makes none up" {
  is_estimated = each(true, false)
  tab = open_lines([line(1, stored: ""), stray_line(9, "30100", vehicle: "T-1")])
  if is_estimated {
    tab.click("Amend")
    tab.type("Estimated empty, lb", "31000")
    tab.type("Note of why", "From last month")
    tab.click("Amend ticket 1")
  }

  tab.click("Pair with exit 9")
  amend(tab, 1, "43000")
  take_back(tab, newest: 2)
  expect charges(tab) == [if is_estimated { "1 $300.00 Doubtful" } else { "1 $0.00 Doubtful" }]
}

test "an estimate is blank if the truck has no measured exit, and its note isn't a void's" {
  tab = open_lines([line(1, stored: ""), line(2), line(3, hauler: "Birch", exit: "30000")])
  expect tab.value("Estimated empty, lb") == "" and tab.value("Note of why") == ""

  offer(tab, file_of(without_figures()))
  for step in ["Load 4 tickets", "Void this ticket"] { tab.click(step) }
  expect tab.value("Note of why") == "" and outcome(tab) == ["Bills nothing", "Same charge"]
  tab.click("Void this ticket")
  expect tab.value("Note of why") == "Estimated from the exit of ticket 1"
}

test "the form is for the ticket on the desk, even among those of one case" {
  tab = open_lines([line(1, exit: "33000"), line(2), line(3, loaded: "43000")])
  tab.click("Amend")
  expect tab.count(css(".weights input")) == 1
  tab.click("Open ticket 3")
  expect tab.value("Loaded weight, lb") == "43000"
}

test "a pairing rests on the loaded weight in force, and is named when it's in the way" {
  tab = open_lines([line(1, loaded: "4200"), stray_line(9, "30100", vehicle: "T-1")])
  tab.click("Pair an exit")
  expect tab.count(css(".offer")) == 0
  amend(tab, 1, "42000")
  expect tab.texts(css(".outcome > *")) == ["Bills 11,900 lb", "Credit $2.50"]
  tab.click("Pair with exit 9")
  expect charges(tab) == ["1 $297.50 Repriced"]

  refusal = "That would leave a paired exit no lighter than the loaded truck. First take back the pairing of ticket 1 with exit 9."
  for step in ["Open ticket 1", "Amend"] { tab.click(step) }
  tab.type("Loaded weight, lb", "30100")
  tab.type("Note of why", "Too light")
  expect notes(tab) == [refusal] and tab.is_disabled("Amend ticket 1")
  take_back(tab, newest: 2)
  expect tab.has_text(css(".toasts"), refusal) and tab.count(css(".decisions li")) == 2

  amend(tab, 1, "43000")
  expect charges(tab) == ["1 $322.50 Repriced"]
  take_back(tab, newest: 3)
  expect tab.count(css(".decisions li")) == 2 and charges(tab) == ["1 $322.50 Repriced"]
  tab.reload()
  expect charges(tab) == ["1 $322.50 Repriced"]
}
