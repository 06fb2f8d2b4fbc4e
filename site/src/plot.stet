// The geometry of a vehicle's chart. Positions are percentages, measured from the top left corner.
import time
import ./rules/bills { Empty }
import ./rules/history { Visit }
import ./rules/ledger { DatedWeight }

const most_weight_steps = 6
const most_day_labels = 6
const widest_bar = 2.5

// `low` and `high` are the weights at the bottom and the top, and gridlines are `step` apart.
pub data Frame { first_day: time.Date, days: Int, low: Int, high: Int, step: Int }
  where days > 0 and low < high and step > 0

// Makes a frame with round ends that has room for all of `weights`.
pub fn Frame.new(first_day: time.Date, last_day: time.Date, weights: [Int]) -> Frame {
  (lightest, heaviest) = (weights.min() else 0, weights.max() else 0)
  steps = [500, 1000, 2000, 5000, 10_000, 20_000, 50_000, 100_000]
  step = steps.first_where(it => it * most_weight_steps >= heaviest - lightest) else 200_000
  margin = step / 5
  Frame {
    first_day,
    days: time.days_between(first_day, last_day) + 1,
    low: max(lightest - margin, 0) / step * step,
    high: (heaviest + margin).ceil_div(step) * step,
    step,
  }
}

pub fn Frame.y(self, weight: Int) -> F64 { 100.0 * F64(@high - weight) / F64(@high - @low) }
pub fn Frame.day_width(self) -> F64 { 100.0 / F64(@days) }

// Where a day begins.
pub fn Frame.x(self, day: time.Date) -> F64 {
  F64(time.days_between(@first_day, day)) * @day_width()
}

// The day at a position, or the nearest one if that's off the chart.
pub fn Frame.day_at(self, x: F64) -> time.Date {
  @day((x / @day_width()).floor().to_int_clamped(0, @days - 1))
}

// The left and right edges of a weight's dates, as far as they're on the chart. A time moves an
// edge past the visits that it leaves out of its day.
pub fn Frame.span(self, dated: DatedWeight, slots: [Slot]) -> (F64, F64) {
  early =
    slots.filter(it => it.visit.ticket.date == dated.from and dated.starts_after(it.visit.ticket))
  late =
    slots.filter(it => dated.through == it.visit.ticket.date and dated.ends_before(it.visit.ticket))
  left = (@x(dated.from) + early.sum(it => it.room)).clamp(0.0, 100.0)
  right = if dated.through is some(last) {
    @x(last) + @day_width() - late.sum(it => it.room)
  } else {
    100.0
  }

  (left, right.clamp(left, 100.0))
}

pub fn Frame.gridlines(self) -> List<Int> {
  List.filled_by((@high - @low) / @step + 1, index => @low + index * @step)
}

pub fn Frame.labeled_days(self) -> List<time.Date> {
  apart = if @days <= 2 * most_day_labels {
    @days.ceil_div(most_day_labels)
  } else {
    7 * @days.ceil_div(7 * most_day_labels)
  }

  List.filled_by(@days.ceil_div(apart), index => @day(index * apart))
}

fn Frame.day(self, index: Int) -> time.Date {
  @first_day.plus_days(index) else panic("the frame's days are all real ones")
}

// A visit's place along the chart. `room` is its share of the day, in which its bar is centered.
pub data Slot { visit: Visit, left: F64, room: F64 }

pub fn Slot.center(self) -> F64 { @left + @room / 2.0 }

// A day's visits share its width equally, so that two in one morning don't hide each other.
pub fn Frame.slots(self, visits: [Visit]) -> List<Slot> {
  var days = Map<time.Date, List<Visit>>()
  for visit in visits { days.get_or_insert(visit.ticket.date, []).push(visit) }

  var slots = List<Slot>()
  for day, that_day in days {
    room = @day_width() / F64(that_day.size)
    for index, visit in that_day {
      slots.push(Slot { visit, left: @x(day) + F64(index) * room, room })
    }
  }

  slots
}

pub data Area { x: F64, y: F64, width: F64, height: F64 }

// The bar between two weights, in either order. It's cut off at the frame's edges.
pub fn Frame.bar(self, slot: Slot, weight: Int, other: Int) -> Area {
  width = min(min(slot.room * 0.76, @day_width() * 0.38), widest_bar)
  top = @y(max(weight, other)).clamp(0.0, 100.0)
  bottom = @y(min(weight, other)).clamp(0.0, 100.0)
  Area { x: slot.center() - width / 2.0, y: top, width, height: bottom - top }
}

// A stretch of visits that had the same figure on file.
pub data Level { figure: Empty, left: F64, right: F64 }

pub fn levels(slots: [Slot]) -> List<Level> {
  var found = List<Level>()
  for slot in slots {
    figure = slot.visit.on_file else continue
    right = slot.left + slot.room
    if edit found.last() is some(level) and level.figure == figure {
      level.right = right
    } else {
      found.push(Level { figure, left: slot.left, right })
    }
  }

  found
}
