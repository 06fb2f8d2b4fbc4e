// Reads single values, as American scale software and spreadsheets write them.
import time
import ./tickets { Pounds, Rate, Usd }

// Reads 2026-12-01, 12/1/2026 or 12/1/26.
pub fn date(text: Str) -> time.Date? {
  parts = text.split('/').list()
  [month, day, year] = parts else return time.Date.parse(text)
  century = match year.size {
    2 => 2000
    4 => 0
    else => return none
  }

  time.Date.of(
    century + try year.parse_digits(10),
    try month.parse_digits(10),
    try day.parse_digits(10),
  )
}

// Reads 14:05, 7:05:30 or 2:05 PM.
pub fn time_of_day(text: Str) -> time.TimeOfDay? {
  upper = text.upper_ascii()
  if upper.strip_suffix("AM") is some(clock) { return twelve_hour(clock.trim(), 0) }
  if upper.strip_suffix("PM") is some(clock) { return twelve_hour(clock.trim(), 12) }
  twenty_four_hour(text)
}

fn twenty_four_hour(text: Str) -> time.TimeOfDay? {
  if text.find(':') == 1 { time.TimeOfDay.parse("0{text}") } else { time.TimeOfDay.parse(text) }
}

fn twelve_hour(text: Str, first_hour: Int) -> time.TimeOfDay? {
  clock = try twenty_four_hour(text)
  if clock.hour is not 1..=12 { return none }
  time.TimeOfDay.of(first_hour + clock.hour % 12, clock.minute, clock.second)
}

// Reads 41500, 41,500 or 41500.00. A comma anywhere else may be a decimal mark, and is refused.
pub fn whole_number(text: Str) -> Int? {
  (whole, fraction) = text.cut('.')
  if fraction is some(digits) and digits is not "0" | "00" { return none }
  number = try whole.replace(",", "").parse_digits(10)
  if whole.has(',') and whole != number.with_commas() { return none }
  number
}

pub fn pounds(text: Str) -> Pounds? { Pounds.of(try whole_number(text)) }

// Reads 62.5 or $62.50.
pub fn rate(text: Str) -> Rate? { Rate.of(try Usd.read(text.strip_prefix("$") else text)) }

expect date("12/1/26") == date("2026-12-01") and date("12/1/2026") == time.Date.of(2026, 12, 1)
expect date(each("13/1/2026", "2/30/2026", "1/1/026", "")) is none
expect time_of_day(each("2:05 pm", "14:05", "02:05:00PM")) == time.TimeOfDay.of(14, 5, 0)
expect time_of_day(each("12:10 AM", "0:10")) == time.TimeOfDay.of(0, 10, 0)
expect time_of_day("12:10 PM") == time.TimeOfDay.of(12, 10, 0)
expect time_of_day(each("13:00 PM", "25:00", "noon")) is none
expect pounds(each("41500", "41,500", "41500.00")) == 41_500
expect pounds(each("41,5", "41.000", "20.75", "-5", "0", "1000000")) is none
expect rate(each("62.5", "$62.50")) == 62.50
expect rate(each("-1", "62,50", "62.505", "")) is none
