// What the scale house recorded. Nothing that the clerk decides ever changes these.
import json { Json }
import time

pub const max_pounds = 999_999  // A truck scale's display has six digits.

pub type Pounds = Int where 1 <= it <= max_pounds, "Enter whole pounds, from 1 to 999,999."
pub type Usd = Decimal(2)

// Dollars for each short ton.
pub type Rate = Usd where 0 <= it <= 100_000

// One visit by a loaded truck. `exit` is what it weighed on the way out, if it stopped to be
// weighed, and `stored` is the empty weight that the scale house had on file for it that day.
pub data Ticket {
  key number: Text,
  date: time.Date,
  time: time.TimeOfDay,
  vehicle: Text,
  hauler: Text,
  material: Text,
  loaded: Pounds,
  exit: Pounds?,
  stored: Pounds?,
  rate: Rate,
}

// A weighing on the way out that closed no ticket. Its vehicle may be mistyped, or blank.
pub data StrayExit {
  key number: Text,
  date: time.Date,
  time: time.TimeOfDay,
  vehicle: Text,
  weight: Pounds,
}

// A file may repeat one weighing under several numbers, and even under several vehicles.
pub data Weighing is Json { weight: Pounds, date: time.Date, time: time.TimeOfDay }

pub fn StrayExit.weighing(self) -> Weighing {
  Weighing { weight: @weight, date: @date, time: @time }
}

// The clerk gives times to the minute, though a scale house may record the seconds too.
pub type Minute = time.TimeOfDay where it.second == 0 and it.ms == 0, "Enter a time to the minute."

pub fn Ticket.minute(self) -> Minute { time.TimeOfDay { ..@time, second: 0, ms: 0 } }

// Haulers name their own vehicles, so it takes both to know a truck.
pub data Truck { vehicle: Text, hauler: Text }

pub fn Ticket.truck(self) -> Truck { Truck { vehicle: @vehicle, hauler: @hauler } }

// These are on the scale house's own clock, and are only ever compared with each other.
pub fn Ticket.moment(self) -> Moment { @date.at(@time) }
pub fn StrayExit.moment(self) -> Moment { @date.at(@time) }
