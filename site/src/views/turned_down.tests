// What accepting a ticket does and doesn't settle, where a stray exit seems to fit it.
import test_tabs { BrowserTab, css }
import ../pages {
  charges, entries, file_of, line, open_lines, open_month, open_ticket, stray_line, take_back,
}

with test_tabs

fn accept(tab: BrowserTab) {
  for step in ["Accept", "Accept the ticket"] { tab.click(step) }
}

fn headlines(tab: BrowserTab) -> List<Text> { tab.texts(css(".case .headline")) }

fn with_extra_zero() -> List<Text> {
  [line(1, loaded: "420000"), stray_line(9, "30100", vehicle: "T-1")]
}

test "an impossible load is queued once its stray is turned down, until it's accepted too" {
  tab = open_lines(with_extra_zero())
  accept(tab)
  expect headlines(tab) == ["More than this truck carries"]
  tab.reload()
  expect headlines(tab) == ["More than this truck carries"]
  accept(tab)
  expect tab.is_visible("The queue is clear") and charges(tab) == ["1 $9,750.00 Accepted"]
  tab.click("Decisions")
  expect tab.texts(css(".decisions :is(strong, p)"))
    == ["Accepted ticket 1", "Accepted ticket 1", "It settled only the missing exit."]
  take_back(tab, newest: 1)
  expect charges(tab) == ["1 $9,750.00 Doubtful"]
}

test "so is a figure that exits contradict" {
  tab = open_lines([
    line(1, exit: "30000"),
    line(2, stored: "36000"),
    line(3, exit: "30000"),
    stray_line(9, "30100", vehicle: "T-1", day: 2),
  ])
  accept(tab)
  expect entries(tab) == ["Mar 2 · Acme"] and tab.has_text(css(".queue h2"), "Changed containers")
  expect tab.value("Empty weight in pounds") == "30000"
  expect tab.texts(css(".outcome strong")) == ["Charge $150.00 more"]
}

test "the load stays queued when the stray goes to another ticket" {
  tab = open_lines(with_extra_zero() + [line(2, day: 1, vehicle: "T-2")])
  accept(tab)
  open_ticket(tab, 2)
  tab.click("Pair an exit")
  tab.click(css(".offer input"))
  tab.click("Pair with exit 9")
  expect headlines(tab) == ["More than this truck carries"]
}

test "older saved work doesn't settle a load that a stray may have hidden" {
  (vehicle, status) = each(("T-1", "Doubtful"), ("Z-9", "Accepted"))
  tab = open_month(
    text: file_of([line(1, loaded: "420000"), stray_line(9, "30100", vehicle: vehicle)]),
    decisions: [`{"accept":[{"ticket":"1","weight":390000}]}`],
  )
  expect charges(tab) == ["1 $9,750.00 {status}"]
}
