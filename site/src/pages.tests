// A small month for the page tests, whose figures are easy to work out by hand.
import json
import test_tabs { BrowserTab, css, open_tab }

// T-10 weighs 3,000 lb more than its stored figure from March 3. P-7's only visit has a stray exit
// with its name mistyped, which T-10's visit that morning could take too. Z-1's load is negative.
pub const march = """
  ticket,date,time,vehicle,hauler,material,loaded_lb,exit_lb,stored_lb,rate
  1,2026-03-01,12:00,T-10,Acme,Trash,40000,30000,30000,50
  2,2026-03-02,12:00,T-10,Acme,Trash,41000,,30000,50
  3,2026-03-03,12:00,T-10,Acme,Trash,44000,33000,30000,50
  4,2026-03-04,12:00,T-10,Acme,Trash,43000,,30000,50
  5,2026-03-05,12:00,T-10,Acme,Trash,45000,,30000,60
  6,2026-03-02,12:10,P-7,Birch,Shingles,18000,,,80
  7,2026-03-02,12:30,P7,,,,12000,,
  8,2026-03-10,12:00,Z-1,Acme,Trash,19000,,20000,50
  """

pub fn open_month(text: Str = march) -> BrowserTab {
  tab = open_tab("/")
  tab.store(:unsent, "scale-tickets", json.fill(`{"file_name": "march.csv", "file_text": ?}`, text))
  tab
}

pub fn open_case(tab: BrowserTab, vehicle: Str) { tab.click(css(".case strong", text: vehicle)) }
pub fn queued(tab: BrowserTab) -> List<Text> { tab.texts(css(".case strong")) }
pub fn slip(tab: BrowserTab) -> List<Text> { tab.texts(css(".slip dd")) }

// Reads where a shape is on a chart, to the nearest percent.
pub fn percents(tab: BrowserTab, selector: Str, attributes: [Str]) -> List<Int> {
  attributes.map(name => {
    text = tab.attribute(css(selector), name) else panic("{selector} has no {name}")
    text.replace("%", "").to_float()?.round().to_int() else panic("{text} isn't a percentage")
  })
}

// The cells of each row of a table, with bars between them.
pub fn rows(tab: BrowserTab, table: Str) -> List<Text> {
  width = tab.count(css("{table} thead th"))
  tab.texts(css("{table} tbody tr:not([aria-hidden]) > *"))
    .chunks(width)
    .map(cells => cells.join(" | "))
}
