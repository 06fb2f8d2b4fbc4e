// What the page tests share: small months, whose figures are easy to work out by hand, and the
// steps for working the page and reading it back.
import json
import test_tabs { BrowserTab, css, open_tab }

// T-10 weighs 3,000 lb more than its stored figure from March 3. P-7's only visit has a stray exit
// with its name mistyped, which T-10's visit that morning could take too. Z-1's load is negative.
pub const march = """
  ticket,date,time,vehicle,hauler,material,loaded_lb,exit_lb,stored_lb,rate
  1,2026-03-01,12:00,T-10,Acme,Trash,40000,30000,30000,50
  2,2026-03-02,12:00,T-10,Acme,Trash,41000,,30000,50
  3,2026-03-03,12:00,T-10,Acme,Trash,44000,33000,30000,50
  4,2026-03-04,12:00,T-10,Acme,Trash,43000,,30000,50
  5,2026-03-05,12:00,T-10,Acme,Trash,45000,,30000,60
  6,2026-03-02,12:10,P-7,Birch,Shingles,18000,,,80
  7,2026-03-02,12:30,P7,,,,12000,,
  8,2026-03-10,12:00,Z-1,Acme,Trash,19000,,20000,50
  """

// `decisions` are in the JSON that they're saved as.
pub fn open_month(text: Str = march, decisions: List<Text> = []) -> BrowserTab {
  tab = open_tab("/")
  file = `"file_name": "march.csv", "file_text": ` + json.encode(text)
  tab.store(:unsent, "scale-tickets", "\{{file}, \"decisions\": [{decisions.join(",")}]}")
  tab
}

// These three are decisions for open_month.
pub fn paired(ticket: Int, exit: Int) -> Text {
  "\{\"pair\":\{\"ticket\":\"{ticket}\",\"exit\":\"{exit}\"}}"
}

pub fn amended(number: Int, weights: Str, note: Str = "Mistyped") -> Text {
  "\{\"amend\":\{\"ticket\":\"{number}\",\"weights\":\{{weights}},\"note\":{json.encode(note)}}}"
}

pub fn voided(number: Int) -> Text {
  "\{\"void\":\{\"ticket\":\"{number}\",\"note\":\"Entered twice\"}}"
}

// A visit by Acme's T-1 at 09:00, loaded at 42,000 lb, at $50 a ton. Unless it's given a day in
// March, that's its number.
pub fn line(
  number: Int,
  day: Int? = none,
  at: Str = "09:00",
  vehicle: Str = "T-1",
  hauler: Str = "Acme",
  loaded: Str = "42000",
  exit: Str = "",
  stored: Str = "30000",
) -> Text {
  date = "2026-03-{(day else number).zero_pad(2)}"
  "{number},{date},{at},{vehicle},{hauler},Trash,{loaded},{exit},{stored},50"
}

// A stray exit in March.
pub fn stray_line(
  number: Int,
  weight: Str,
  at: Str = "09:20",
  vehicle: Str = "",
  day: Int = 1,
) -> Text {
  "{number},2026-03-{day.zero_pad(2)},{at},{vehicle},,,,{weight},,"
}

pub fn file_of(lines: [Text]) -> Text { "{march.lines()[0]}\n{lines.join("\n")}" }
pub fn open_lines(lines: [Text]) -> BrowserTab { open_month(text: file_of(lines)) }

// The container is swapped between tickets 2 and 3.
pub fn open_noon_swap() -> BrowserTab {
  open_lines([
    line(1, at: "07:00"),
    line(2, day: 1, exit: "30000"),
    line(3, day: 1, at: "12:00", exit: "33000"),
    line(4, day: 1, at: "15:00"),
    line(5, day: 2),
  ])
}

// Only the first two of nine tickets have exits.
pub fn open_with_second_exit(exit: Str) -> BrowserTab {
  open_lines(List.filled_by(9, i => line(i + 1, exit: ["30000", exit].get(i) else "")))
}

// One visit has two tickets, and its stray exit seems to fit only the second.
pub fn entered_twice(stored: Str = "30000") -> List<Text> {
  [
    line(1, stored: stored),
    line(2, day: 1, at: "09:05", stored: stored),
    stray_line(9, "30100", vehicle: "T-1"),
  ]
}

// The work as it's saved once ticket 2 is paired with exit 9 and voided, and then `later`.
pub fn open_freed(later: List<Text> = []) -> BrowserTab {
  open_month(text: file_of(entered_twice()), decisions: [paired(2, 9), voided(2)] + later)
}

pub fn birchs_ticket_5(day: Int) -> Text {
  line(5, day: day, at: "09:10", vehicle: "T-2", hauler: "Birch", loaded: "20000", stored: "12000")
}

// Acme and Birch each have a ticket 5, so Birch's is left out, and its exit with it.
pub fn with_shared_number(day: Int) -> List<Text> {
  exit = stray_line(5, "12000", at: "09:30", vehicle: "T-2", day: day)
  [line(5, day: day), birchs_ticket_5(day), exit]
}

// Chooses a file, and stops at the dialog that describes it.
pub fn offer(tab: BrowserTab, contents: [u8]) {
  tab.click("Load tickets")
  tab.add_file("new.csv", "text/csv", contents)
  tab.drop_files(css(".drop-zone"), ["new.csv"])
}

// What the dialog said of a file: how many stray exits it has, and which lines are left out.
pub data Description { strays: Text, left_out: List<Text> }

// `tickets` is how many the dialog should offer to load.
pub fn load(tab: BrowserTab, lines: [Text], tickets: Int) -> Description {
  offer(tab, file_of(lines))
  description = Description {
    strays: tab.texts(css("dialog .stats dd"))[2],
    left_out: tab.texts(css("dialog .skipped li")),
  }

  tab.click("Load {tickets.with_noun("ticket", "tickets")}")
  description
}

// Accepts the ticket that's on the desk.
pub fn accept_ticket(tab: BrowserTab) {
  for step in ["Accept", "Accept the ticket"] { tab.click(step) }
}

pub fn open_ticket(tab: BrowserTab, number: Int) {
  for step in ["Tickets", "Open ticket {number}"] { tab.click(step) }
}

pub fn amend(tab: BrowserTab, number: Int, loaded: Str, note: Str = "Mistyped") {
  open_ticket(tab, number)
  tab.click("Amend")
  tab.type("Loaded weight, lb", loaded)
  tab.type("Note of why", note)
  tab.click("Amend ticket {number}")
}

pub fn void(tab: BrowserTab, number: Int) {
  open_ticket(tab, number)
  for step in ["Amend", "Void this ticket"] { tab.click(step) }
  tab.type("Note of why", "Entered twice")
  tab.click("Void ticket {number}")
}

// Neither ticket has an empty weight. `is_paired` has the second take the exit before it's voided.
pub fn accept_first_and_void_second(is_paired: Bool) -> BrowserTab {
  tab = open_lines(entered_twice(stored: ""))
  accept_ticket(tab)
  if is_paired { tab.click("Pair with exit 9") }
  void(tab, 2)
  tab
}

// Enters a new empty weight of 33,000 lb from March 1 on, and stops short of repricing.
pub fn date_from_the_first(tab: BrowserTab) {
  tab.click("New empty weight")
  tab.type("Empty weight in pounds", "33000")
  tab.type("First day", "2026-03-01")
  tab.type("Last day, if any", "")
}

// Decisions are counted from 1, as they're listed.
pub fn take_back(tab: BrowserTab, newest: Int) {
  tab.click("Decisions")
  tab.click(css(".decisions li:nth-child({newest}) > button"))
}

pub fn open_case(tab: BrowserTab, vehicle: Str) { tab.click(css(".case strong", text: vehicle)) }
pub fn queued(tab: BrowserTab) -> List<Text> { tab.texts(css(".case strong")) }
pub fn slip(tab: BrowserTab) -> List<Text> { tab.texts(css(".slip dd")) }

pub fn entries(tab: BrowserTab) -> List<Text> { tab.texts(css(".case small")) }
pub fn headlines(tab: BrowserTab) -> List<Text> { tab.texts(css(".case .headline")) }
pub fn outcome(tab: BrowserTab) -> List<Text> { tab.texts(css("form .outcome > *")) }
pub fn verdict(tab: BrowserTab) -> List<Text> { tab.texts(css("aside [aria-selected=true]")) }

// Opens the ticket, and reads the exits under Pair an exit.
pub fn offered(tab: BrowserTab, number: Int) -> List<Text> {
  open_ticket(tab, number)
  tab.click("Pair an exit")
  tab.texts(css(".offer small"))
}

// Goes to Decisions, and reads each one and its badge.
pub fn decided(tab: BrowserTab) -> List<Text> {
  tab.click("Decisions")
  tab.texts(css(".decisions :is(strong, .badge)"))
}

// Goes to Tickets, and reads each one's number, charge and status.
pub fn charges(tab: BrowserTab) -> List<Text> {
  tab.click("Tickets")
  rows(tab, ".tickets").map(row => {
    cells = row.split_text(" | ").list()
    "{cells[0]} {cells[8]} {cells[9]}"
  })
}

pub fn totals(tab: BrowserTab) -> List<Text> {
  tab.click("Corrections")
  tab.texts(css(".stats dd"))
}

// Reads where a shape is on a chart, to the nearest percent.
pub fn percents(tab: BrowserTab, selector: Str, attributes: [Str]) -> List<Int> {
  attributes.map(name => {
    text = tab.attribute(css(selector), name) else panic("{selector} has no {name}")
    text.replace("%", "").to_float()?.round().to_int() else panic("{text} isn't a percentage")
  })
}

// The cells of each row of a table, with bars between them.
pub fn rows(tab: BrowserTab, table: Str) -> List<Text> {
  width = tab.count(css("{table} thead th"))
  tab.texts(css("{table} tbody tr:not([aria-hidden]) > *"))
    .chunks(width)
    .map(cells => cells.join(" | "))
}
