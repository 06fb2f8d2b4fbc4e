// Turns a loaded weight and an empty weight into a charge.
import ./tickets { Pounds, Rate, Usd, max_pounds }

const pounds_per_ton = 2000

// A loaded weight minus an empty one, which is negative if either is badly wrong.
pub type Load = Int where -max_pounds <= it <= max_pounds

// Where an empty weight came from.
pub table Source | label: Str         | is_measured: Bool {
  own_exit       | "Measured exit"    | true
  paired_exit    | "Paired exit"      | true
  dated          | "New empty weight" | false
  stored         | "Stored figure"    | false
  estimate       | "Estimate"         | false
}

pub data Empty { weight: Pounds, source: Source }

pub type Bill {
  pub readonly loaded: Pounds,
  pub readonly empty: Empty,
  pub readonly weight: Load,
  pub readonly charge: Usd,
}
  // Billed weight always equals the loaded weight minus the empty weight used.
  claim @weight == @loaded - @empty.weight
  // The landfill never pays for a load, even one that weighs less than nothing.
  claim @charge >= 0

pub fn Bill.new(loaded: Pounds, empty: Empty, rate: Rate) -> Bill {
  claim result.loaded == loaded and result.empty == empty
  claim result.charge == price(result.weight, rate)

  weight = loaded - empty.weight
  Bill { loaded, empty, weight, charge: price(weight, rate) }
}

// Rounds to the nearest cent, and half a cent goes up.
pub fn price(weight: Load, rate: Rate) -> Usd {
  claim if weight <= 0 { result == 0 }
  claim if weight > 0 { -1000 < result.units * 2000 - weight * rate.units <= 1000 }

  if weight <= 0 { return 0 }
  Usd.units((weight * rate.units + pounds_per_ton / 2) / pounds_per_ton)
}

// A ticket that has no bill is charged nothing.
pub fn charge_of(bill: Bill?) -> Usd {
  claim if bill is some(billed) { result == billed.charge } else { result == 0 }

  bill?.charge else 0
}
