// How weights, money and days are written on the page.
import time
import ./rules/ledger { DatedWeight }
import ./rules/tickets { Minute, Usd }

// This has a true minus sign, which is as wide as a digit.
pub fn number(value: Int) -> Text { value.with_commas().replace("-", "−") }

pub fn signed_number(value: Int) -> Text {
  if value > 0 { "+{number(value)}" } else { number(value) }
}

pub fn pounds(weight: Int) -> Text { "{number(weight)} lb" }

pub fn dollars(amount: Usd) -> Text {
  cents = amount.units.abs()
  sign = if amount < 0 { "−" } else { "" }
  "{sign}${(cents / 100).with_commas()}.{(cents % 100).zero_pad(2)}"
}

pub fn signed_dollars(amount: Usd) -> Text {
  if amount > 0 { "+{dollars(amount)}" } else { dollars(amount) }
}

pub fn count(how_many: Int, noun: Str) -> Text { how_many.with_noun(noun, "{noun}s") }

pub fn day(date: time.Date) -> Text {
  "{time.month_names[date.month - 1].first_bytes(3)} {date.day}"
}

pub fn clock(at: time.TimeOfDay) -> Text { "{at.hour.zero_pad(2)}:{at.minute.zero_pad(2)}" }

pub fn days(first: time.Date, last: time.Date) -> Text {
  if first == last { return day(first) }
  if first.year_month() == last.year_month() { return "{day(first)}–{last.day}" }
  if first.year == last.year { return "{day(first)} – {day(last)}" }
  "{day(first)}, {first.year} – {day(last)}, {last.year}"
}

pub fn days_with_year(first: time.Date, last: time.Date) -> Text {
  if first.year == last.year { "{days(first, last)}, {last.year}" } else { days(first, last) }
}

pub fn dates_of(dated: DatedWeight) -> Text {
  (first, start) = (dated.from, at_time(dated.from_time))
  last = dated.through else return "from {day(first)}{start} on"
  end = at_time(dated.through_time)
  if start.is_empty() and end.is_empty() { return "for {days(first, last)}" }
  if first.year == last.year { return "from {day(first)}{start} through {day(last)}{end}" }
  "from {day(first)}, {first.year}{start} through {day(last)}, {last.year}{end}"
}

fn at_time(minute: Minute?) -> Text { " at {clock(minute else return "")}" }

expect dollars(1234.50) == "$1,234.50" and dollars(-0.05) == "−$0.05"
expect signed_dollars(3.00) == "+$3.00" and signed_dollars(0.00) == "$0.00"
expect pounds(-9400) == "−9,400 lb" and count(1200, "ticket") == "1,200 tickets"
