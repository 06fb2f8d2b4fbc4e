// How the page opens work that an earlier version of it saved.
import test_tabs { css }
import ../pages {
  accept_ticket, charges, decided, entered_twice, file_of, headlines, line, open_freed, open_month,
  paired, queued, stray_line, take_back, totals, voided, with_shared_number,
}

with test_tabs

test "a weight that was saved without a hauler still reaches every truck of its name" {
  tab = open_month(
    text: file_of([line(1), line(2), line(3, hauler: "Birch"), line(4, vehicle: "T-2")]),
    decisions: [`{"date_weight":{"vehicle":"T-1","weight":33000,"from":"2026-03-02"}}`],
  )
  expect charges(tab)
    == ["1 $300.00 Sound", "2 $225.00 Repriced", "3 $225.00 Repriced", "4 $300.00 Sound"]
  tab.click("Decisions")
  expect tab.is_visible("Set every hauler's T-1 to 33,000 lb from Mar 2 on")
}

test "an acceptance that was saved before there were amendments still holds" {
  tab = open_month(decisions: [`{"accept":[{"ticket":"8","weight":-1000}]}`])
  expect queued(tab) == ["T-10", "P-7"]
}

test "older saved work doesn't settle a load that a stray may have hidden" {
  (vehicle, status) = each(("T-1", "Doubtful"), ("Z-9", "Accepted"))
  tab = open_month(
    text: file_of([line(1, loaded: "420000"), stray_line(9, "30100", vehicle: vehicle)]),
    decisions: [`{"accept":[{"ticket":"1","weight":390000}]}`],
  )
  expect charges(tab) == ["1 $9,750.00 {status}"]
}

test "older saved work queues an accepted ticket once more if a stray seems to fit it" {
  tab = open_month(text: file_of(entered_twice(stored: "")), decisions: [
    `{"accept":[{"ticket":"1"}]}`,
    voided(2),
  ])
  expect headlines(tab) == ["A stray exit seems to fit"]
  accept_ticket(tab)
  tab.reload()
  expect charges(tab) == ["1 $0.00 Accepted", "2 $0.00 Void"]
}

test "an older acceptance that may only have turned down a left-out exit settles no load" {
  tab = open_month(
    text: file_of([line(5, day: 1, loaded: "420000")] + with_shared_number(1)[1..]),
    decisions: [`{"accept":[{"ticket":"5","weight":390000}]}`],
  )
  expect charges(tab) == ["5 $9,750.00 Doubtful"]
}

test "saved work that paired one weighing twice keeps the first pairing, and says so" {
  lines = [line(1), line(2, day: 1, vehicle: "T-2"), stray_line(8, "30100"), stray_line(9, "30100")]
  tab = open_month(text: file_of(lines), decisions: [
    paired(2, 9),
    paired(1, 8),
  ])
  expect charges(tab) == ["1 $300.00 Sound", "2 $297.50 Repriced"]
  expect tab.texts(css(".notice")) == [
    "Your saved work paired one weighing twice, so only its first pairing is kept. Ticket 1 is no longer paired with exit 8, which repeats ticket 2's exit 9.",
  ]

  // The dropped pairing doesn't step in for the first.
  for step in ["Decisions", "Take back: Paired ticket 2 with exit 9"] { tab.click(step) }
  expect charges(tab) == ["1 $300.00 Doubtful", "2 $300.00 Doubtful"]
  expect tab.count(css(".notice")) == 0
}

test "a saved pairing with a left-out exit is dropped, with a notice until the next change" {
  tab = open_month(text: file_of(with_shared_number(1) + [line(6, loaded: "420000")]), decisions: [
    paired(5, 5),
  ])
  expect tab.texts(css(".notice")) == [
    "Your saved work paired an exit that's now left out along with its ticket, so that pairing is dropped. Ticket 5 is no longer paired with exit 5.",
  ]
  accept_ticket(tab)
  expect tab.count(css(".notice")) == 0
  expect charges(tab) == ["5 $300.00 Sound", "6 $9,750.00 Accepted"]
}

test "work from when a void freed no exit has the same bills, and a longer queue" {
  tab = open_freed()
  expect decided(tab) == ["Voided ticket 2", "Paired ticket 2 with exit 9", "Set aside"]
  expect totals(tab) == ["$600.00", "$0.00", "−$300.00", "$300.00"]
  expect charges(tab) == ["1 $300.00 Doubtful", "2 $0.00 Void"]
}

test "each dropped pairing is named with its own reason, through a reload and until a change" {
  set_time_limit(120s)
  lines = [line(1), line(2, day: 1, vehicle: "T-2"), stray_line(8, "30100"), stray_line(9, "30100")]
  tab = open_month(text: file_of(lines + with_shared_number(5)), decisions: [
    paired(1, 9), paired(2, 8), paired(5, 5),
  ])
  for _ in 0..2 {
    expect charges(tab) == ["1 $297.50 Repriced", "2 $300.00 Sound", "5 $300.00 Sound"]
    expect tab.texts(css(".notice")) == [
      "Your saved work paired one weighing twice, so only its first pairing is kept. Ticket 2 is no longer paired with exit 8, which repeats ticket 1's exit 9.",
      "Your saved work paired an exit that's now left out along with its ticket, so that pairing is dropped. Ticket 5 is no longer paired with exit 5.",
    ]
    tab.reload()
  }

  take_back(tab, newest: 1)
  expect tab.count(css(".notice")) == 0
  expect charges(tab) == ["1 $300.00 Doubtful", "2 $300.00 Doubtful", "5 $300.00 Sound"]
}
