import test_tabs { css, open_tab }
import ../pages {
  amended, file_of, headlines, line, march, open_case, open_month, open_ticket, queued, slip,
  voided,
}

with test_tabs

test "the first visit opens on the sample's first case" {
  tab = open_tab("/")
  expect queued(tab).size == 10
  expect tab.texts(css("h1")) == ["Weighs 2,320 lb lighter than on file"]
}

test "the queue says what's wrong with each case, and what's at stake" {
  tab = open_month()
  expect tab.texts(css(".period")) == ["Mar 1–10, 2026 · 7 tickets"]
  expect queued(tab) == ["T-10", "P-7", "Z-1"]
  expect headlines(tab) == [
    "Weighs 3,000 lb heavier than on file",
    "A stray exit seems to fit",
    "No heavier loaded than empty",
  ]
  expect tab.texts(css(".case small"))
    == ["Mar 4–5 · 2 tickets · Acme", "Mar 2 · Birch", "Mar 10 · Acme"]
  expect tab.texts(css(".stake")) == ["$165.00 at stake", "$240.00 at stake"]
}

test "a case opens with its reasons and its ticket's arithmetic" {
  tab = open_month()
  expect tab.texts(css(".reasons")) == [
    "It weighed out once at 33,000 lb, on Mar 3, but 2 tickets took it to weigh 30,000 lb. The change came some time after its exit on Mar 1.",
  ]
  expect slip(tab) == ["43,000 lb", "30,000 lb", "13,000 lb", "$325.00"]
  open_case(tab, "P-7")
  expect tab.has_text(css(".reasons"), "20 minutes later, a truck entered as P7 left at 12,000 lb")
  expect slip(tab) == ["18,000 lb", "unknown", "nothing"]
  open_case(tab, "Z-1")
  expect slip(tab) == ["19,000 lb", "20,000 lb", "−1,000 lb", "$0.00"]
}

test "tickets from before a truck's first exit open on Accept" {
  tab = open_month(text: march.replace("40000,30000", "40000,"))
  expect tab.texts(css("h1")) == ["May have been 3,000 lb heavier all along"]
  expect tab.is_visible("Accept all 2 tickets")
}

test "every screen fits a phone" {
  set_time_limit(120s)
  tab = open_tab("/")
  tab.resize(390, 800)
  for position in 1..=5 {
    tab.click(css(".screens [role=tab]:nth-child({position})"))
    expect not tab.overflows_horizontally(css("html"))
  }
}

test "a weight that's inferred from the loads is called an estimate" {
  tab = open_tab("/")
  open_case(tab, "TC-590")
  expect tab.has_text(css(".reasons"), "only an estimate")
}

test "a ticket shows its recorded weights beside the amended ones, or that it's void" {
  tab = open_month(
    text: file_of([line(1, loaded: "420000", exit: "3000"), line(2, vehicle: "T-2")]),
    decisions: [amended(1, `"loaded":29000,"exit":30000`), voided(2)],
  )
  expect tab.has_text(css(".reasons"), "It came in at 29,000 lb")
  expect slip(tab)
    == ["29,000 lb", "420,000 lb", "30,000 lb", "3,000 lb", "−1,000 lb", "$0.00", "$10,425.00"]
  expect tab.texts(css(".slip .why")) == ["Mistyped"]
  open_ticket(tab, 2)
  expect slip(tab) == ["42,000 lb", "nothing", "$300.00"]
  expect tab.texts(css(".stamp, .slip .why")) == ["Void", "Entered twice"]
}
