// Judges each ticket against its truck's history. This only raises doubts, and changes no bill.
import ./bills { Bill, Load }
import ./book { Book }
import ./containers { Discrepancy, contradictions, find_shift, shift_between, spells }
import ./history { Visit, agree }
import ./matches { Match, Sightings, matches_for, open_strays }
import ./tickets { Pounds }

// A truck has no habits until it has made this many visits.
const fewest_visits = 4

// No truck that drives on a road carries 40 tons, whatever its history.
pub const greatest_load = 80_000

pub table Kind | label: Str          | plural: Str {
  container    | "Changed container" | "Changed containers"
  missing_exit | "Missing exit"      | "Missing exits"
  impossible   | "Impossible load"   | "Impossible loads"
}

pub table Doubt                         | kind: Kind {
  weighs_differently(Discrepancy)       | :container
  weighed_later(Discrepancy)            | :container
  weighed_around(Discrepancy)           | :container
  figure_recurs(Discrepancy)            | :container
  loads_shifted(pounds: Int)            | :container
  stray_fits(Match)                     | :missing_exit
  no_empty_weight                       | :missing_exit
  skipped_exit(exits: Int, visits: Int) | :missing_exit
  no_load                               | :impossible
  overload(usual: Int?)                 | :impossible
}

// Returns the doubt that's still open about each of a truck's visits, if there is one.
pub fn judge(book: Book, visits: [Visit]) -> List<Doubt?> {
  // Turning down a stray never settles an impossible load or a contradicted figure.
  claim if figure_doubts(visits) returns against {
    every index, visit in visits {
      if book.is_accepted(visit.ticket)
          and not book.is_load_accepted(visit.ticket)
          and (visit.impossible is not none or against[index] is not none) {
        result[index] is not none
      }
    }
  }

  // No acceptance keeps a ticket out of the queue while a stray that it didn't cover seems to fit.
  claim every index, visit in visits {
    if book.is_accepted(visit.ticket)
        and Sightings(visits) returns seen
        and open_strays(book, visit.ticket, seen) returns strays
        and strays.first() is some(best) {
      result[index] == some(:stray_fits(best))
    }
  }

  sightings = Sightings(visits)
  doubts = first_doubts(book, visits, sightings)
  has_turned_down =
    visits.any(it => book.is_accepted(it.ticket) and not book.is_load_accepted(it.ticket))
  against: List<Doubt?> = if has_turned_down { figure_doubts(visits) } else { [] }
  List.filled_by(visits.size, index => {
    visit = visits[index]
    if not book.is_accepted(visit.ticket) { return doubts[index] }
    if open_strays(book, visit.ticket, sightings).first() is some(best) { return :stray_fits(best) }
    if book.is_load_accepted(visit.ticket) { return none }
    visit.impossible else try against[index]
  })
}

// What each visit would show if it weren't accepted. A doubt about a single ticket mostly comes
// before one about a container, so that it can't be accepted unseen among many.
fn first_doubts(book: Book, visits: [Visit], sightings: Sightings) -> List<Doubt?> {
  habits = Habits { exits: visits.count(it => it.has_exit()), sightings }
  var doubts = visits.map(visit => ticket_doubt(book, visit, visits, habits))
  mark_contradicted(visits, edit doubts)
  mark_shifted(visits, edit doubts)

  // This comes last, since a shift is only looked for among the loads that aren't in doubt yet.
  mark_stored(visits, edit doubts)
  doubts
}

// What a truck's exits have against each visit's figure, even where another doubt comes first.
fn figure_doubts(visits: [Visit]) -> List<Doubt?> {
  var doubts = List<Doubt?>.filled(visits.size, none)
  mark_contradicted(visits, edit doubts)
  mark_stored(visits, edit doubts)
  doubts
}

// The figures that a truck's exits contradict, by ticket number.
pub fn contradicted_figures(visits: [Visit]) -> Map<Text, Pounds> {
  doubts = figure_doubts(visits)
  var found = Map<Text, Pounds>()
  for index, visit in visits {
    if doubts[index] is not none and visit.on_file is some(figure) {
      found[visit.ticket.number] = figure.weight
    }
  }

  found
}

type Habits { exits: Size, sightings: Sightings }

// Returns the lightest first. An estimate is no evidence of what a truck carries.
pub fn real_loads(bills: [Bill?]) -> List<Load> {
  bills
    .filter_map(bill => if bill?.empty.source == :estimate { none } else { bill?.weight })
    .filter(load => load > 0)
    .sorted()
}

pub fn usual_load(visits: [Visit]) -> Int? { usual_among(real_loads(visits.map(it => it.bill))) }

fn usual_among(loads: [Load]) -> Int? {
  if loads.size < fewest_visits { none } else { quartile(loads, 2) }
}

// Between two loads this takes the lighter, so that the answer is one that was really seen.
fn quartile(loads: [Load], which: Int) -> Int { loads[(loads.size - 1) * which / 4] }

// A truck that carries brush one day and concrete the next often doubles its usual load. So an
// overload also has to be far outside its spread, which is Tukey's three interquartile ranges.
// `loads` are the truck's, in order, with this one among them.
fn overload_doubt(load: Load, loads: [Load]) -> Doubt? {
  (lower, upper) = (quartile(loads, 1), quartile(loads, 3))
  if usual_among(loads) is some(usual)
      and load >= 2 * usual
      and load > upper + 3 * (upper - lower) {
    return :overload(usual)
  }

  if load > greatest_load { some(:overload(none)) } else { none }
}

// `loads` are the truck's real ones.
pub fn impossibility(bill: Bill?, loads: [Load]) -> Doubt? {
  load = (try bill).weight
  if load <= 0 { return :no_load }

  // An estimated load counts among the truck's only when it's judged itself.
  if bill?.empty.source == :estimate { return overload_doubt(load, (loads + [load]).sorted()) }
  overload_doubt(load, loads)
}

fn ticket_doubt(book: Book, visit: Visit, visits: [Visit], habits: Habits) -> Doubt? {
  // A ticket that can't be billed, or is billed for nothing, never passes as sound.
  claim if (visit.bill?.weight else 0) <= 0 { result is not none }

  if matches_for(book, visit.ticket, habits.sightings).first() is some(best) and best.is_likely() {
    return :stray_fits(best)
  }

  if visit.bill is none { return :no_empty_weight }
  if visit.impossible is some(doubt) { return doubt }

  usually_weighs_out = visits.size >= fewest_visits and habits.exits * 4 >= visits.size * 3
  if usually_weighs_out and not visit.has_exit() and not visit.is_estimated() {
    return :skipped_exit(habits.exits, visits.size)
  }

  none
}

// A skipped exit only says that the figure went unchecked, so exits that contradict it say more.
fn gives_way(doubt: Doubt?) -> Bool { doubt is none or doubt is some(:skipped_exit(_, _)) }

fn mark_contradicted(visits: [Visit], edit doubts: [Doubt?]) {
  for spell in spells(visits) {
    discrepancy = Discrepancy { spell, likely_weight: spell.weight }
    for index in spell.contradicted(visits) {
      if gives_way(doubts[index]) { doubts[index] = spell_doubt(discrepancy, visits[index]) }
    }
  }
}

// An exit is weaker evidence about the days before it, so those are a doubt of their own.
fn spell_doubt(discrepancy: Discrepancy, visit: Visit) -> Doubt {
  if visit.ticket.date < discrepancy.spell.first_weighed { return :weighed_later(discrepancy) }
  :weighs_differently(discrepancy)
}

// Holds the stored figure of each visit against the exits around it, whatever figure the tickets
// with those exits show.
fn mark_stored(visits: [Visit], edit doubts: [Doubt?]) {
  found = contradictions(visits)
  if found.is_empty() { return }
  for spell in spells(visits) {
    for index in spell.start..spell.end {
      if not gives_way(doubts[index]) { continue }
      against = found.get(index) else continue
      discrepancy = Discrepancy { spell, likely_weight: against.weight_in(spell) }
      doubts[index] = match against.position {
        :before_first => spell_doubt(discrepancy, visits[index])
        :between => :weighed_around(discrepancy)
        :after_last => :figure_recurs(discrepancy)
      }
    }
  }
}

fn mark_shifted(visits: [Visit], edit doubts: [Doubt?]) {
  var indexes = List<Size>(), billed = List<Bill>()
  for index, visit in visits {
    if doubts[index] is none and visit.evidence() is some(bill) {
      indexes.push(index)
      billed.push(bill)
    }
  }

  start = find_shift(loads_of(billed)) else return

  // An exit since the step is better evidence than the loads are, and has been heard already.
  if visits[indexes[start]..].any(visit => visit.trusted_exit is not none) { return }

  // The figure may have been mended since, so each one answers only for its own loads.
  (before, after) = (loads_of(billed[..start]), billed[start..])
  var shifts = Map<Int, Int?>()
  for at, bill in after {
    figure = bill.empty.weight
    shift = shifts.get(figure)
      else shift_between(before, loads_of(after.filter(it => agree(it.empty.weight, figure))))
    shifts[figure] = shift
    if shift is some(pounds) { doubts[indexes[start + at]] = :loads_shifted(pounds) }
  }
}

fn loads_of(billed: [Bill]) -> List<Int> { billed.map(bill => Int(bill.weight)) }

expect quartile([1, 5, 9], 2) == 5
expect quartile([1, 5, 7, 9], 2) == 5
