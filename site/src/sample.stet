// A made-up month for the first visit, with an example of everything that the queue can find. It's
// written as a file and read back like any other, so it also shows what a file should look like.
import csv
import random
import time
import ./rules/containers { to_scale_step }
import ./rules/ticket_file { Column }

pub const name = "sample-december.csv"

table Account | hauler: Str             | material: Str         | rate: Str {
  granite     | "Granite Peak Roll-Off" | "Construction debris" | "68.00"
  bayside     | "Bayside Demolition"    | "Demolition debris"   | "72.00"
  county      | "Tri-County Sanitation" | "Household waste"     | "54.50"
  city        | "City of Alder Falls"   | "Household waste"     | "48.00"
  okafor      | "Okafor Roofing"        | "Shingles"            | "81.00"
  verde       | "Verde Landscaping"     | "Yard waste"          | "36.00"
}

// `load` is a usual one. A truck weighs out on one visit in every `exit_every`, or never for 0.
table Truck | id: Str | account: Account | empty: Int | is_on_file: Bool | load: Int
    | exit_every: Int {
  gp_214  | "GP-214"  | :granite | 33_480 | true  | 11_000 | 6
  gp_220  | "GP-220"  | :granite | 34_120 | true  | 12_000 | 7
  gp_231  | "GP-231"  | :granite | 32_760 | true  | 10_500 | 0
  bd_77   | "BD-77"   | :bayside | 35_900 | true  | 15_000 | 5
  bd_81   | "BD-81"   | :bayside | 29_340 | true  | 17_000 | 1
  tc_408  | "TC-408"  | :county  | 36_220 | true  | 16_000 | 9
  tc_412  | "TC-412"  | :county  | 37_060 | true  | 15_000 | 8
  tc_590  | "TC-590"  | :county  | 34_800 | true  | 9000   | 0
  af_12   | "AF-12"   | :city    | 31_540 | true  | 13_000 | 10
  af_15   | "AF-15"   | :city    | 31_980 | true  | 12_500 | 9
  ok_3186 | "OK-3186" | :okafor  | 12_440 | false | 6500   | 1
  vl_52   | "VL-52"   | :verde   | 9860   | true  | 3400   | 1
}

// How much heavier than usual a truck's container is on a day in December.
table container_change(truck: Truck, day: Int) -> Int {
  :gp_214 | 11..=31 => 2840
  :bd_77  | 5..=17  => -2260
  :tc_590 | 17..=31 => 3300
  :gp_231 | 28..=31 => 1480
  _       | _       => 0
}

// How a truck left. A stray exit has the vehicle as it was typed.
type Leaving = weighed | unweighed | strayed(typed: Text)
type Trip { truck: Truck, day: Int, minute: Int, load: Int, leaving: Leaving }

// These all come after the day's usual trips.
const incidents: List<Trip> = [
  Trip { truck: :ok_3186, day: 8, minute: 921, load: 7120, leaving: :strayed("OK-3168") },
  Trip { truck: :vl_52, day: 8, minute: 948, load: 3660, leaving: :strayed("") },
  Trip { truck: :bd_81, day: 15, minute: 1012, load: 16_480, leaving: :unweighed },
  Trip { truck: :gp_231, day: 28, minute: 934, load: 10_240, leaving: :strayed("GP-231") },
  Trip { truck: :ok_3186, day: 22, minute: 1004, load: 5980, leaving: :unweighed },
  Trip { truck: :af_15, day: 18, minute: 957, load: -9400, leaving: :unweighed },
  Trip { truck: :tc_412, day: 29, minute: 915, load: 33_600, leaving: :unweighed },
]

// A line of the file, apart from its ticket number.
type Line { day: Int, minute: Int, cells: List<Text> }

pub fn text() -> Text {
  var rng = random.new(2026), lines = List<Line>()
  for trip in usual_trips(edit rng) + incidents { lines.append(lines_for(trip, edit rng)) }

  var out = csv.Writer.for_programs(',')
  out.write_row(Column.all.map(column => Text(column.name)))
  for index, line in lines.sorted_by(it => (it.day, it.minute)) {
    clock = "{(line.minute / 60).zero_pad(2)}:{(line.minute % 60).zero_pad(2)}"
    out.write_row(["{48_101 + index}", "{december(line.day)}", clock] + line.cells)
  }

  out.take_text()
}

fn december(day: Int) -> time.Date {
  time.Date.of(2026, 12, day) else panic("not a day in December")
}

fn usual_trips(edit rng: random.Rng) -> List<Trip> {
  var trips = List<Trip>()
  for truck in Truck.all {
    var count = 0
    for day in 1..=31 {
      if december(day).weekday() == 7 or day == 25 { continue }
      for (first_minute, chance) in [(420, 0.85), (720, 0.4)] {
        if not rng.chance(chance) { continue }
        weighs_out = truck.exit_every > 0 and count % truck.exit_every == 0
        trips.push(Trip {
          truck,
          day,
          minute: first_minute + rng.below(150),
          load: to_scale_step(F64(truck.load) * (1.0 + 0.11 * rng.normal())),
          leaving: if weighs_out { :weighed } else { :unweighed },
        })

        count += 1
      }
    }
  }

  trips
}

fn lines_for(trip: Trip, edit rng: random.Rng) -> List<Line> {
  Trip { truck, day, minute, load, leaving } = trip
  empty = truck.empty + container_change(truck, day) + to_scale_step(90.0 * rng.normal())
  exit = if leaving == :weighed { "{empty}" } else { "" }
  stored = if truck.is_on_file { "{truck.empty}" } else { "" }
  account = truck.account
  entry = Line {
    day,
    minute,
    cells: [
      truck.id,
      account.hauler,
      account.material,
      "{empty + load}",
      exit,
      stored,
      account.rate,
    ],
  }

  :strayed(typed) = leaving else return [entry]
  [
    entry,
    Line {
      day,
      minute: minute + 14 + rng.below(10),
      cells: [typed, "", "", "", "{empty}", "", ""],
    },
  ]
}
