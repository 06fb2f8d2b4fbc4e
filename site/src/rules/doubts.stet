// Judges each ticket against its truck's history. This only raises doubts, and changes no bill.
import ./bills { Bill, Load }
import ./book { Book }
import ./containers { Discrepancy, Spell, contradictions, find_shift, shift_between, spells }
import ./decisions { Settled }
import ./history { Visit, agree }
import ./matches { Match, Sightings, fitting_strays, not_turned_down, open_strays }
import ./tickets { Pounds }

// A truck has no habits until it has made this many visits.
const fewest_visits = 4

// No truck that drives on a road carries 40 tons, whatever its history.
pub const greatest_load = 80_000

pub table Kind | label: Str          | plural: Str {
  container    | "Changed container" | "Changed containers"
  missing_exit | "Missing exit"      | "Missing exits"
  impossible   | "Impossible load"   | "Impossible loads"
}

pub table Doubt                         | kind: Kind {
  weighs_differently(Discrepancy)       | :container
  weighed_later(Discrepancy)            | :container
  weighed_around(Discrepancy)           | :container
  figure_recurs(Discrepancy)            | :container
  loads_shifted(pounds: Int)            | :container
  stray_fits(Match)                     | :missing_exit
  no_empty_weight                       | :missing_exit
  skipped_exit(exits: Int, visits: Int) | :missing_exit
  no_load                               | :impossible
  overload(usual: Int?)                 | :impossible
}

// Returns the doubt that's still open about each of a truck's visits, if there is one.
pub fn judge(book: Book, visits: [Visit]) -> List<Doubt?> {
  // A ticket that can't be billed, or is billed for nothing, never passes as sound.
  claim every index, visit in visits {
    if not book.is_accepted(visit.ticket) and (visit.bill?.weight else 0) <= 0 {
      result[index] is not none
    }
  }

  // Turning down a stray never settles an impossible load or a contradicted figure.
  claim if FigureDoubts(visits) returns against {
    every index, visit in visits {
      if book.is_accepted(visit.ticket)
          and not book.is_load_accepted(visit.ticket)
          and (visit.impossible is not none or against.has(index)) {
        result[index] is not none
      }
    }
  }

  // No acceptance keeps a ticket out of the queue while a stray that it didn't cover seems to fit.
  claim every index, visit in visits {
    if book.is_accepted(visit.ticket)
        and Sightings(visits) returns seen
        and open_strays(book, visit.ticket, seen) returns strays
        and strays.first() is some(best) {
      result[index] == some(:stray_fits(best))
    }
  }

  grounds = grounds_against(visits, book)
  shifts = shift_doubts(visits, grounds)
  List.filled_by(visits.size, index => {
    shown_doubt(grounds[index], shifts[index], book.settled(visits[index].ticket))
  })
}

// A ticket shows the first of its doubts that no acceptance has settled. One about a single ticket
// comes before one about a container, so that it can't be accepted unseen among many. But a skipped
// exit only says that the figure went unchecked, so exits that contradict it say more.
fn shown_doubt(grounds: Grounds, shift: Doubt?, settled: Settled?) -> Doubt? {
  Grounds { stray, unbilled, impossible, by_spell, by_nearest, skipped, .. } = grounds
  match settled {
    none =>
      stray else unbilled else impossible else by_spell else shift else by_nearest else skipped
    some(:missing_exit) => stray else impossible else by_spell else by_nearest
    some(:load) => stray
  }
}

// The doubts that one visit is open to, whether or not they're settled, apart from a shift in the
// loads. `has_stray` says that any stray seems to fit, and `stray` is the doubt about the best of
// those that the clerk hasn't turned down.
type Grounds {
  has_stray: Bool,
  stray: Doubt?,
  unbilled: Doubt?,
  impossible: Doubt?,
  by_spell: Doubt?,
  by_nearest: Doubt?,
  skipped: Doubt?,
}

fn grounds_against(visits: [Visit], book: Book) -> List<Grounds> {
  (sightings, against) = (Sightings(visits), FigureDoubts(visits))
  if_unweighed = skipped_exit_doubt(visits)
  List.filled_by(visits.size, index => {
    visit = visits[index]
    fitting = fitting_strays(book, visit.ticket, sightings)
    Grounds {
      has_stray: not fitting.is_empty(),
      stray: not_turned_down(fitting, book, visit.ticket).first().map(it => Doubt.stray_fits(it)),
      unbilled: if visit.bill is none { some(:no_empty_weight) } else { none },
      impossible: visit.impossible,
      by_spell: against.by_spell[index],
      by_nearest: against.by_nearest[index],
      skipped: if visit.has_exit() or visit.is_estimated() { none } else { if_unweighed },
    }
  })
}

// The doubt about a visit with no exit, if the truck usually weighs out.
fn skipped_exit_doubt(visits: [Visit]) -> Doubt? {
  exits = visits.count(it => it.has_exit())
  if visits.size < fewest_visits or exits * 4 < visits.size * 3 { return none }
  :skipped_exit(exits, visits.size)
}

// What a truck's exits have against the figure of each visit. `by_spell` goes by the exits of that
// time whose tickets have the same figure, and `by_nearest` by the exits around the visit, whatever
// figure their tickets show.
type FigureDoubts { by_spell: List<Doubt?>, by_nearest: List<Doubt?> }

fn FigureDoubts.new(visits: [Visit]) -> FigureDoubts {
  all = spells(visits)
  FigureDoubts { by_spell: spell_doubts(visits, all), by_nearest: nearest_doubts(visits, all) }
}

fn FigureDoubts.has(self, index: Size) -> Bool {
  @by_spell[index] is not none or @by_nearest[index] is not none
}

// The figures that a truck's exits contradict, by ticket number.
pub fn contradicted_figures(visits: [Visit]) -> Map<Text, Pounds> {
  against = FigureDoubts(visits)
  var found = Map<Text, Pounds>()
  for index, visit in visits {
    if against.has(index) and visit.on_file is some(figure) {
      found[visit.ticket.number] = figure.weight
    }
  }

  found
}

fn spell_doubts(visits: [Visit], all: [Spell]) -> List<Doubt?> {
  var doubts = List<Doubt?>.filled(visits.size, none)
  for spell in all {
    discrepancy = Discrepancy { spell, likely_weight: spell.weight }
    for index in spell.contradicted(visits) {
      doubts[index] = doubt_by_day(discrepancy, visits[index])
    }
  }

  doubts
}

fn nearest_doubts(visits: [Visit], all: [Spell]) -> List<Doubt?> {
  var doubts = List<Doubt?>.filled(visits.size, none)
  found = contradictions(visits)
  if found.is_empty() { return doubts }
  for spell in all {
    for index in spell.start..spell.end {
      against = found.get(index) else continue
      discrepancy = Discrepancy { spell, likely_weight: against.weight_in(spell) }
      doubts[index] = match against.position {
        :before_first => doubt_by_day(discrepancy, visits[index])
        :between => :weighed_around(discrepancy)
        :after_last => :figure_recurs(discrepancy)
      }
    }
  }

  doubts
}

// An exit is weaker evidence about the days before it, so those are a doubt of their own.
fn doubt_by_day(discrepancy: Discrepancy, visit: Visit) -> Doubt {
  if visit.ticket.date < discrepancy.spell.first_weighed { return :weighed_later(discrepancy) }
  :weighs_differently(discrepancy)
}

// A shift is only looked for among the loads that have none of these doubts, even a settled one.
fn Grounds.is_clear_for_shift(self) -> Bool {
  not @has_stray and (@unbilled else @impossible else @by_spell else @skipped) is none
}

fn shift_doubts(visits: [Visit], grounds: [Grounds]) -> List<Doubt?> {
  var doubts = List<Doubt?>.filled(visits.size, none)
  var indexes = List<Size>(), billed = List<Bill>()
  for index, visit in visits {
    if grounds[index].is_clear_for_shift() and visit.evidence() is some(bill) {
      indexes.push(index)
      billed.push(bill)
    }
  }

  start = find_shift(loads_of(billed)) else return doubts

  // An exit since the step is better evidence than the loads are, and has been heard already.
  if visits[indexes[start]..].any(visit => visit.trusted_exit is not none) { return doubts }

  // The figure may have been mended since, so each one answers only for its own loads.
  (before, after) = (loads_of(billed[..start]), billed[start..])
  var shifts = Map<Int, Int?>()
  for at, bill in after {
    figure = bill.empty.weight
    shift = shifts.get(figure)
      else shift_between(before, loads_of(after.filter(it => agree(it.empty.weight, figure))))
    shifts[figure] = shift
    if shift is some(pounds) { doubts[indexes[start + at]] = :loads_shifted(pounds) }
  }

  doubts
}

fn loads_of(billed: [Bill]) -> List<Int> { billed.map(bill => Int(bill.weight)) }

// Returns the lightest first. An estimate is no evidence of what a truck carries.
pub fn real_loads(bills: [Bill?]) -> List<Load> {
  bills
    .filter_map(bill => if bill?.empty.source == :estimate { none } else { bill?.weight })
    .filter(load => load > 0)
    .sorted()
}

pub fn usual_load(visits: [Visit]) -> Int? { usual_among(real_loads(visits.map(it => it.bill))) }

fn usual_among(loads: [Load]) -> Int? {
  if loads.size < fewest_visits { none } else { quartile(loads, 2) }
}

// Between two loads this takes the lighter, so that the answer is one that was really seen.
fn quartile(loads: [Load], which: Int) -> Int { loads[(loads.size - 1) * which / 4] }

// A truck that carries brush one day and concrete the next often doubles its usual load. So an
// overload also has to be far outside its spread, which is Tukey's three interquartile ranges.
// `loads` are the truck's, in order, with this one among them.
fn overload_doubt(load: Load, loads: [Load]) -> Doubt? {
  (lower, upper) = (quartile(loads, 1), quartile(loads, 3))
  if usual_among(loads) is some(usual)
      and load >= 2 * usual
      and load > upper + 3 * (upper - lower) {
    return :overload(usual)
  }

  if load > greatest_load { some(:overload(none)) } else { none }
}

// `loads` are the truck's real ones.
pub fn impossibility(bill: Bill?, loads: [Load]) -> Doubt? {
  load = (try bill).weight
  if load <= 0 { return :no_load }

  // An estimated load counts among the truck's only when it's judged itself.
  if bill?.empty.source == :estimate { return overload_doubt(load, (loads + [load]).sorted()) }
  overload_doubt(load, loads)
}

expect quartile([1, 5, 9], 2) == 5
expect quartile([1, 5, 7, 9], 2) == 5
