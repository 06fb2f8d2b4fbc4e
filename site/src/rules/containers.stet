// Looks for signs that a truck's empty weight has changed, as it does with a new container.
import time
import ./bills { Empty }
import ./history { Visit, agree }
import ./tickets { Pounds }

const fewest_loads_each_side = 5
const smallest_shift = 1500.0

// A shift has to be this many standard errors. That's high since every split of every truck is
// tried, and a few would pass a usual test by chance.
const least_significance = 6.0

// A truck scale reads in steps of this many pounds.
pub const scale_step = 20

// A stretch of a vehicle's visits, `start..end`, in which its exits agree on a weight. It lasts
// until an exit disagrees, and the first one reaches back to the start of the month.
pub data Spell {
  start: Size,
  end: Size,
  weight: Pounds,
  exits: Size,
  first_weighed: time.Date,
  // The day of the last exit before the spell. The change came after that one.
  weighed_before: time.Date?,
}

// What a truck's exits have against a figure that was used during a `spell`. They show that the
// truck weighed `likely_weight`, which is the spell's own unless the nearest exits say otherwise.
pub data Discrepancy { spell: Spell, likely_weight: Pounds }

pub fn spells(visits: [Visit]) -> List<Spell> {
  var found = List<Spell>(), weights = List<Pounds>()
  var last_weighed: time.Date? = none
  for index, visit in visits {
    weight = visit.trusted_exit else continue
    if edit found.last() is some(spell) and agree(weight, spell.weight) {
      // These are kept in order, so that the median needs no sort.
      weights.insert(weights.partition_point(it => it <= weight), weight)
      spell.weight = weights[(weights.size - 1) / 2]
      spell.exits = weights.size
    } else {
      if edit found.last() is some(previous) { previous.end = index }
      weights = [weight]
      found.push(Spell {
        start: if found.is_empty() { 0 } else { index },
        end: visits.size,
        weight,
        exits: 1,
        first_weighed: visit.ticket.date,
        weighed_before: last_weighed,
      })
    }

    last_weighed = visit.ticket.date
  }

  found
}

// The indexes of the spell's visits that were billed with a figure which its exits contradict.
pub fn Spell.contradicted(self, visits: [Visit]) -> List<Size> {
  var found = List<Size>(), tested = Map<Empty, Bool>()
  for index in @start..@end {
    figure = visits[index].on_file else continue
    if visits[index].has_exit() or agree(@weight, figure.weight) { continue }
    is_tested = tested.get(figure) else visits[@start..@end].any(it => tests_figure(it, figure))
    tested[figure] = is_tested
    if is_tested { found.push(index) }
  }

  found
}

// By itself, an exit says nothing about a figure that was only on file at some other time.
fn tests_figure(visit: Visit, figure: Empty) -> Bool {
  if visit.trusted_exit is none { return false }
  if figure.source == :dated { return visit.on_file == figure }
  (visit.ticket.stored else figure.weight) == figure.weight
}

// Where a visit comes among its truck's exits.
pub type Position = before_first | between | after_last

// A stored `figure` that's far from the weight `shown` by the exits around its visit. `near_exit`
// is the next one, or else the last.
pub data Contradiction { figure: Pounds, shown: Pounds, near_exit: Pounds, position: Position }

// The weight to propose. Where the visit's whole spell tells the same story, that's the spell's, so
// that one wrong figure among several exits is one case.
pub fn Contradiction.weight_in(self, spell: Spell) -> Pounds {
  fits = agree(spell.weight, @shown) and agree(spell.weight, @near_exit)
  if fits and not agree(spell.weight, @figure) { spell.weight } else { @shown }
}

// Finds the visits whose stored figure the exits contradict, and keys them by index.
pub fn contradictions(visits: [Visit]) -> Map<Size, Contradiction> {
  exits = visits.filter_map(visit => visit.trusted_exit)
  var found = Map<Size, Contradiction>(), next = 0

  // A search can be long, so the visits between two exits share one for each figure.
  var searched = Map<(Int, Pounds), Pounds?>()
  for index, visit in visits {
    if visit.trusted_exit is not none { next += 1 }
    near_exit = exits.get(next) else break
    figure = visit.stored_in_use() else continue
    answer = searched.get((next, figure)) else weight_against(figure, exits[..next], exits[next..])
    searched[(next, figure)] = answer
    shown = answer else continue
    position: Position = if next > 0 { :between } else { :before_first }
    found[index] = Contradiction { figure, shown, near_exit, position }
  }

  last = visits.find_last_where(visit => visit.trusted_exit is not none) else return found
  shown = exits[exits.size - 1]
  suspects = visits[last..].filter_map(it => it.stored_in_use()).filter(it => not agree(it, shown))
  wrong = shown_wrong(Set.of(suspects), visits[..last], exits)
  for index in last..visits.size {
    figure = visits[index].stored_in_use() else continue
    if not wrong.has(figure) { continue }
    found[index] = Contradiction { figure, shown, near_exit: shown, position: :after_last }
  }

  found
}

// Those of the `figures` that agreeing exits contradict on both sides of a ticket that has one. It
// doesn't matter what that ticket is billed with, so settling it hides nothing.
fn shown_wrong(figures: Set<Pounds>, visits: [Visit], exits: [Pounds]) -> Set<Pounds> {
  var wrong = Set<Pounds>(), searched = Set<(Int, Int, Pounds)>(), next = 0
  for visit in visits {
    passed = copy next
    if visit.trusted_exit is not none { next += 1 }
    figure = visit.ticket.stored else continue
    if passed == 0 or not figures.has(figure) or wrong.has(figure) { continue }
    if visit.trusted_exit is some(exit) and agree(exit, figure) { continue }
    if searched.has((passed, next, figure)) { continue }
    searched.add((passed, next, figure))
    if weight_against(figure, exits[..passed], exits[next..]) is not none { wrong.add(figure) }
  }

  wrong
}

// The weight that a truck's exits show, if that contradicts the figure for a visit between `before`
// and `after`. It comes from the first exit of all, or else from the nearest two that agree, one on
// each side. The search passes over an odd exit, but not over one that bears the figure out, since
// the container may have been changed and then changed back.
fn weight_against(figure: Pounds, before: [Pounds], after: [Pounds]) -> Pounds? {
  claim if before.is_empty() and after.first() is some(first) {
    (result is none) == ((first - figure).abs() <= 600)
  }

  // Agreeing exits on both sides are always heard, unless one as near bears the figure out.
  claim every i in 0..before.size {
    every j in 0..after.size {
      if (before[i] - after[j]).abs() <= 600
          and (every k in i..before.size { (before[k] - figure).abs() > 600 })
          and (every k in 0..=j { (after[k] - figure).abs() > 600 }) {
        result is not none
      }
    }
  }

  // Only a weight that was really measured counts, and none does after the last exit.
  claim if result is some(weight) {
    (weight - figure).abs() > 600 and (before.has(weight) or after.has(weight)) and after.size > 0
  }

  next = try after.first()
  if before.is_empty() {
    return if agree(next, figure) { none } else { some(next) }
  }

  for earlier in reverse before {
    for later in after {
      shown = min(earlier, later)  // That's the median of two, as a spell would have it.
      if agree(earlier, later) and not agree(shown, figure) { return shown }
      if agree(later, figure) { break }
    }

    if agree(earlier, figure) { break }
  }

  none
}

// A truck that never weighs out gives itself away only by its loads, which all step up or down
// together. This finds where the clearest such step starts, unless chance would explain it.
pub fn find_shift(loads: [Int]) -> Size? {
  total = loads.sum(load => F64(load))
  squares = loads.sum(load => F64(load) * F64(load))
  var best: Size? = none
  var best_significance = least_significance, total_before = 0.0
  for start in 1..loads.size {
    total_before += F64(loads[start - 1])
    if min(start, loads.size - start) < fewest_loads_each_side { continue }

    (before, after) = (F64(start), F64(loads.size - start))
    (mean_before, mean_after) = (total_before / before, (total - total_before) / after)
    scatter = squares - before * mean_before * mean_before - after * mean_after * mean_after
    variance = max(scatter / (before + after - 2.0), 1.0)
    step = mean_after - mean_before
    significance = step.abs() / (variance / before + variance / after).sqrt()
    if step.abs() >= smallest_shift and significance > best_significance {
      best = start
      best_significance = significance
    }
  }

  best
}

// How far some of the loads after a shift are from those before it, if that's far enough to count.
pub fn shift_between(before: [Int], after: [Int]) -> Int? {
  step = F64(after.sum()) / F64(after.size) - F64(before.sum()) / F64(before.size)
  if step.abs() >= smallest_shift { to_scale_step(step) } else { none }
}

pub fn to_scale_step(pounds: F64) -> Int {
  steps = (pounds / F64(scale_step)).round().to_int() else panic("a weight is a finite number")
  steps * scale_step
}
