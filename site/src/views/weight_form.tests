import test_tabs { css }
import ../pages {
  charges, entries, march, open_case, open_month, open_noon_swap, percents, queued, slip,
}

with test_tabs

const weight_field = "Empty weight in pounds"

test "the proposed weight reprices the case's tickets, and settles it" {
  tab = open_month()
  expect tab.value(weight_field) == "33000"
  expect tab.value("First day") == "2026-03-04" and tab.value("Last day, if any") == ""
  expect tab.texts(css(".outcome > *")) == ["−6,000 lb billed", "Credit $165.00"]
  tab.click("Reprice 2 tickets")
  expect queued(tab) == ["P-7", "Z-1"]
  expect tab.is_visible("Set T-10 to 33,000 lb from Mar 4 on")
}

test "other dates reprice other tickets, but never a measured one" {
  tab = open_month()
  tab.type(weight_field, "32,600")
  tab.type("First day", "2026-03-01")
  tab.type("Last day, if any", "2026-03-04")
  expect tab.texts(css(".outcome > *")) == ["−5,200 lb billed", "Credit $130.00"]
  expect tab.is_visible("It leaves alone 2 tickets with a measured exit.")
  tab.click("Reprice 2 tickets")

  // The exit on March 1 contradicts the new weight, and the dates stop short of March 5.
  expect tab.texts(css(".case small"))[..2] == ["Mar 2 · Acme", "Mar 5 · Acme"]
  expect slip(tab) == ["41,000 lb", "32,600 lb", "8,400 lb", "$210.00", "$275.00"]
  tab.click(css(`[data-tip^="Mar 5,"]`))
  expect slip(tab) == ["45,000 lb", "30,000 lb", "15,000 lb", "$450.00"]
  expect percents(tab, ".level.dated", ["x1", "x2", "y1"]) == [0, 40, 70]
  tab.click(css(`[data-tip^="Mar 4,"]`))
  expect slip(tab) == ["43,000 lb", "32,600 lb", "10,400 lb", "$260.00", "$325.00"]
  expect tab.texts(css(".stamp")) == ["Repriced"]
}

test "a draft that's unfinished or does nothing says so, and can't be used" {
  set_time_limit(120s)
  tab = open_month()
  (field, text, message) = each(
    (weight_field, "", "Enter the truck's empty weight in whole pounds."),
    (weight_field, "-5", "Enter the truck's empty weight in whole pounds."),
    (weight_field, "30000", "This would change no ticket."),
    ("First day", "", "Enter the first day that it weighed this."),
    ("First day", "2062-03-04", "This would change no ticket."),
    ("Last day, if any", "2026-03-03", "The last day can't come before the first."),
    ("End time, if any", "15:00", "Enter the last day, or clear its time."),
  )
  tab.type(field, text)
  expect tab.is_visible(message) and tab.is_disabled("Reprice")
  tab.press_in(weight_field, "enter")
  expect tab.is_disabled("Undo")
}

test "a weight that leaves no load is warned of, and its ticket comes back as impossible" {
  tab = open_month()
  tab.type(weight_field, "43000")
  expect tab.is_visible("That leaves no load on 1 ticket.")
  tab.click("Reprice 2 tickets")
  expect tab.texts(css("h1")) == ["No heavier loaded than empty"]
    and tab.texts(css(".plate")) == ["T-10"]
}

test "a new weight doesn't reach a ticket that had no stored figure" {
  tab = open_month()
  open_case(tab, "P-7")
  tab.click("New empty weight")
  tab.type(weight_field, "12000")
  expect tab.is_visible("It can't reach 1 ticket that had no stored figure.")
    and tab.is_disabled("Reprice")
}

test "a draft stays with its case, and doesn't follow the clerk to another" {
  tab = open_month()
  tab.type(weight_field, "32000")
  tab.click(css(`[data-tip^="Mar 5,"]`))
  expect tab.value(weight_field) == "32000"
  open_case(tab, "Z-1")
  tab.click("New empty weight")
  expect tab.value(weight_field) == "" and tab.value("First day") == "2026-03-10"
}

test "a weight for a name that two haulers share says whose truck it's for" {
  tab = open_month(text: march.replace("Acme,Trash,45000", "Birch,Trash,45000"))
  tab.click("Reprice 1 ticket")
  tab.click("Decisions")
  expect tab.texts(css(".decisions strong")) == ["Set Acme's T-10 to 33,000 lb from Mar 4 on"]
}

test "the form starts over for whatever a decision leaves of its case" {
  tab = open_month()
  tab.type("First day", "2026-03-05")
  tab.click("Reprice 1 ticket")
  expect tab.value("First day") == "2026-03-04" and tab.value("Last day, if any") == "2026-03-04"
}

test "a proposal spares a sound ticket from the same day, and the whole day is warned of" {
  tab = open_month(text: """
    {march.lines()[0]}
    1,2026-03-01,08:00,T-1,Acme,Trash,42000,30000,30000,50
    2,2026-03-02,07:00,T-1,Acme,Trash,42000,,30000,50
    3,2026-03-02,09:00,T-1,Acme,Trash,42000,30000,30000,50
    4,2026-03-02,12:00,T-1,Acme,Trash,42000,27000,30000,50
    5,2026-03-02,15:00,T-1,Acme,Trash,42000,,30000,50
    """)
  expect tab.count(css(".note.danger")) == 0
  tab.type("Start time, if any", "")
  expect tab.texts(css(".note.danger"))
    == ["It reprices 1 ticket from outside this case, starting with ticket 2."]
}

test "the form warns just when a ticket outside the case is corrected" {
  set_time_limit(240s)
  (when, stored) = each(
    ("01,12:00", 33_000),
    ("02,07:00", 30_000),
    ("03,12:00", 33_200),
    ("03,12:00", 33_000),
    ("04,15:00", 28_000),
    ("05,12:00", 28_000),
  )
  hauler = each("Acme", "Birch")
  tab = open_month(text: """
    {march.lines()[0]}
    1,2026-03-01,08:00,T-1,Acme,Trash,42000,{stored},{stored},50
    2,2026-03-02,09:00,T-1,Acme,Trash,42000,33000,30000,50
    3,2026-03-02,12:00,T-1,Acme,Trash,42000,,30000,50
    4,2026-03-04,12:00,T-1,Acme,Trash,42000,,30000,50
    extra,2026-03-{when},T-1,{hauler},Trash,42000,,{stored},50
    """)
  expect tab.texts(css(".case small")) == ["Mar 2–4 · 2 tickets · Acme"]
  warnings = tab.texts(css(".note.danger")).join(" ")
  if hauler == "Birch" { expect warnings == "" }

  tab.click(css("form .primary"))
  tab.click("Corrections")
  expect warnings.contains("ticket extra") == tab.texts(css(".lines .link")).has("extra")
}

test "the proposal for a swap at noon leaves the morning's load alone, and clears the queue" {
  tab = open_noon_swap()
  expect entries(tab) == ["Mar 1–2 · 2 tickets · Acme"]
  expect [
    "Empty weight in pounds",
    "First day",
    "Start time, if any",
    "Last day, if any",
    "End time, if any",
  ].map(field => tab.value(field)) == ["33000", "2026-03-01", "15:00", "", ""]
  expect tab.texts(css(".outcome strong")) == ["Credit $150.00"]
  tab.click("Reprice 2 tickets")
  expect tab.is_visible("Set T-1 to 33,000 lb from Mar 1 at 15:00 on")
  tab.reload()
  expect tab.is_visible("The queue is clear")
  expect charges(tab) == [
    "1 $300.00 Sound", "2 $300.00 Sound", "3 $225.00 Sound", "4 $225.00 Repriced",
    "5 $225.00 Repriced",
  ]
}

test "a weight's times are included, and its end can't come before its start" {
  tab = open_noon_swap()
  tab.type("Last day, if any", "2026-03-01")
  tab.type("End time, if any", "07:00")
  expect tab.is_visible("The end can't come before the start.") and tab.is_disabled("Reprice")

  tab.type("Start time, if any", "07:01")
  tab.type("End time, if any", "14:59")
  expect tab.is_visible("This would change no ticket.") and tab.is_disabled("Reprice")

  tab.type("Start time, if any", "07:00")
  tab.type("End time, if any", "15:00")
  tab.click("Reprice 2 tickets")
  tab.reload()
  expect charges(tab) == [
    "1 $225.00 Doubtful", "2 $300.00 Sound", "3 $225.00 Sound", "4 $225.00 Repriced",
    "5 $300.00 Doubtful",
  ]
  tab.click("Decisions")
  expect tab.is_visible("Set T-1 to 33,000 lb from Mar 1 at 07:00 through Mar 1 at 15:00")
}
