// A slow model of README.md's "What's doubted", which judges each ticket from scratch. It calls
// none of the code that it checks, and has its own copy of every limit.
import time
import ./amendments { TicketWeights }
import ./book { Book }
import ./decisions { Acceptance }
import ./histories { near_names }
import ./ledger { DatedWeight }
import ./tickets { StrayExit, Ticket, Weighing }

pub table Reason | kind: Int {
  between_exits  | 0
  after_exits    | 0
  before_exit    | 0
  against_exits  | 0
  step_in_loads  | 0
  stray_fits     | 1
  no_empty       | 1
  skipped_exit   | 1
  no_load        | 2
  overload       | 2
}

// `days` are the proposal's first and last, if there is one, and `minutes` are its times.
pub data Entry {
  reason: Reason,
  tickets: List<Text>,
  weight: Int?,
  days: (Int, Int?)?,
  minutes: (Int?, Int?),
}

// `ticket` has its amended weights written over the recorded ones. `exit` bills it, and `shown` is
// the same weight if that counts as what the truck weighs.
type Row {
  ticket: Ticket,
  exit: Int?,
  shown: Int? = none,
  figure: Int?,
  is_dated: Bool,
  estimate: Int?,
}

// `evidence` is the first ticket among the exits that the doubt rests on, and `is_first` says that
// no exit which the doubt counts came before it.
type Finding { reason: Reason, weight: Int? = none, evidence: Text = "", is_first: Bool = false }

fn Row.empty(self) -> Int? { @exit else try @figure }
fn Row.load(self) -> Int? { @ticket.loaded - (@empty() else try @estimate) }

fn is_far(a: Int, b: Int) -> Bool { a > b + 600 or b > a + 600 }
fn quartile(values: [Int], n: Int) -> Int { values.sorted()[(values.size - 1) * n / 4] }

pub fn plain_queue(book: Book, vehicle: Str, hauler: Str) -> List<Entry> {
  rows = rows_of(book, vehicle, hauler)
  var cases = List<(Finding, List<Row>)>()
  for at, row in rows {
    found = open_finding(book, rows, at) else continue
    same = cases.find_last_where(((other, members)) => joins(found, row, other, members, rows))
    if same is some(position) {
      cases[position] = (found, cases[position].1 + [row])
    } else {
      cases.push((found, [row]))
    }
  }

  cases.map(((found, members)) => entry(found, members, rows)).sorted_by(it => it.reason.kind)
}

fn rows_of(book: Book, vehicle: Str, hauler: Str) -> List<Row> {
  rows = tickets_of(book)
    .filter(it => it.vehicle == vehicle and it.hauler == hauler)
    .map(it => row_of(book, it))
  rows.map(row => match impossible(rows, row)?.reason {
    some(:no_load) => row
    some(_) if acceptances_of(book, row).all(it => it.settled == :missing_exit) => row
    else => Row { ..row, shown: row.exit }
  })
}

fn amended(book: Book, number: Str) -> TicketWeights? {
  for decision in reverse book.decisions {
    if decision is :amend(it) and it.ticket == number { return it.weights }
  }

  none
}

// The file as it would be with the amendments written in, and the void tickets struck out.
fn tickets_of(book: Book) -> List<Ticket> {
  book.month.tickets
    .filter(
      ticket => not book.decisions.any(
        it => it is :void(voiding) and voiding.ticket == ticket.number
      )
    )
    .map(ticket => if amended(book, ticket.number) is some(it) {
      Ticket { ..ticket, loaded: it.loaded, exit: it.exit }
    } else {
      ticket
    })
}

fn joins(found: Finding, row: Row, other: Finding, members: [Row], rows: [Row]) -> Bool {
  if (members[0].figure, members[0].is_dated) != (row.figure, row.is_dated) { return false }
  if found.reason != :after_exits { return found.reason.kind == 0 and other == found }
  (some(from), some(to)) = (rows.find(members[members.size - 1]), rows.find(row)) else return false
  (other == found or other == Finding { ..found, reason: :between_exits })
    and rows[from + 1..to].all(
      it => it.exit is not none or it.figure is none or it.figure == found.weight
    )
}

fn row_of(book: Book, ticket: Ticket) -> Row {
  var row = Row {
    ticket,
    exit: ticket.exit.map(it => Int(it)),
    figure: ticket.stored.map(it => Int(it)),
    is_dated: false,
    estimate: amended(book, ticket.number)?.estimate.map(it => Int(it)),
  }

  if book.ledger.pairs.get(ticket.number) is some(exit) { row.exit = exit.weight }
  for dated in book.ledger.weights {
    if ticket.stored is not none and reaches(dated, ticket) {
      row.figure = dated.weight
      row.is_dated = true
    }
  }

  row
}

pub fn minutes_of(clock: time.TimeOfDay) -> Int { Int(clock.hour) * 60 + clock.minute }

fn reaches(dated: DatedWeight, ticket: Ticket) -> Bool {
  start = (dated.from, dated.from_time.map(it => minutes_of(it)) else 0)
  end = (dated.through else ticket.date, dated.through_time.map(it => minutes_of(it)) else 1439)
  entered = (ticket.date, minutes_of(ticket.time))
  (dated.vehicle, dated.hauler else ticket.hauler) == (ticket.vehicle, ticket.hauler)
    and start <= entered
    and entered <= end
}

fn acceptances_of(book: Book, row: Row) -> List<Acceptance> {
  book.decisions
    .flat_map(decision => if decision is :accept(all) { all } else { [] })
    .filter(
      it => it.ticket == row.ticket.number
        and it.weight == row.load()
        and it.amended == amended(book, it.ticket)
    )
}

fn open_finding(book: Book, rows: [Row], at: Size) -> Finding? {
  accepted = acceptances_of(book, rows[at])
  if accepted.is_empty() { return finding(book, rows, at) }
  if fitting_stray(book, rows, rows[at], accepted.flat_map(it => it.strays)) is some(weight) {
    return Finding { reason: :stray_fits, weight }
  }

  if accepted.any(it => it.settled == :load) { return none }
  if impossible(rows, rows[at]) is some(found) { return found }
  if rows[at].exit is not none { return none }
  by_exits_of_that_time(rows, at) else try by_exits_around(rows, at)
}

fn entry(found: Finding, members: [Row], rows: [Row]) -> Entry {
  var days: (Int, Int?)? = none
  var minutes: (Int?, Int?) = (none, none)
  if found.reason.kind == 0 and found.weight is some(weight) {
    last = members[members.size - 1].ticket
    later = rows.filter(row => row.ticket.moment() > last.moment())
    has_end = later.any(row => is_far(row.shown else return true, weight))
    days = (Int(members[0].ticket.date.day), if has_end { some(Int(last.date.day)) } else { none })

    first = members[0].ticket
    for row in rows {
      if members.has(row) or row.exit is not none or (row.figure else weight) == weight { continue }
      if row.ticket.date == first.date and row.ticket.time < first.time {
        minutes.0 = minutes_of(first.time)
      }

      if row.ticket.date == last.date and row.ticket.time > last.time {
        minutes.1 = minutes_of(last.time)
      }
    }
  }

  Entry {
    reason: found.reason,
    tickets: members.map(it => it.ticket.number),
    weight: found.weight,
    days,
    minutes,
  }
}

fn finding(book: Book, rows: [Row], at: Size) -> Finding? {
  if first_finding(book, rows, at) is some(found) {
    return if found.reason == :skipped_exit { by_exits_around(rows, at) else found } else { found }
  }

  if by_step(book, rows, at) is some(found) { return found }
  by_exits_around(rows, at)
}

fn first_finding(book: Book, rows: [Row], at: Size) -> Finding? {
  row = rows[at]
  if fitting_stray(book, rows, row, []) is some(weight) {
    return Finding { reason: :stray_fits, weight }
  }

  if row.load() is none { return Finding { reason: :no_empty } }
  if impossible(rows, row) is some(found) { return found }
  if row.exit is not none or row.estimate is not none { return none }
  if by_exits_of_that_time(rows, at) is some(found) { return found }
  if 4 * rows.count(it => it.exit is none) > rows.size { return none }
  Finding { reason: :skipped_exit }
}

fn impossible(rows: [Row], row: Row) -> Finding? {
  load = try row.load()
  if load <= 0 { return Finding { reason: :no_load } }

  loads = rows
    .filter(it => it == row or it.empty() is not none)
    .filter_map(it => it.load())
    .filter(it => it > 0)
  (low, usual, high) = (quartile(loads, 1), quartile(loads, 2), quartile(loads, 3))
  if load > 80_000 or (loads.size >= 4 and load >= 2 * usual and load - high > 3 * (high - low)) {
    return Finding { reason: :overload }
  }

  none
}

fn by_exits_of_that_time(rows: [Row], at: Size) -> Finding? {
  row = rows[at]
  spell = exits_of_that_time(rows, at)
  has_same_figure = spell.any(it => if row.is_dated {
    it.is_dated and it.figure == row.figure
  } else {
    it.ticket.stored is none or it.ticket.stored == row.ticket.stored
  })

  if not has_same_figure or not is_far(middle_exit(spell), try row.figure) { return none }
  against(rows, spell, row, middle_exit(spell))
}

// The weight of the best stray exit that seems to fit, of those that she hasn't `seen`.
fn fitting_stray(book: Book, rows: [Row], row: Row, seen: [Weighing]) -> Int? {
  if row.exit is not none { return none }
  entered = row.ticket.moment()
  var ranked = List<((Int, Bool, Duration), Int)>()
  for exit in book.month.strays {
    stay = exit.moment() - entered
    if stay < 0s or stay > 4h or exit.weight >= row.ticket.loaded { continue }
    if seen.has(Weighing { weight: exit.weight, date: exit.date, time: exit.time }) { continue }
    if book.month.tickets.any(
      it => it.number == exit.number
        and amended(book, it.number)?.exit == exit.weight
        and it.moment() - 24h <= exit.moment() <= it.moment() + 24h
    ) {
      continue
    }

    same = book.month.strays.filter(it => it.moment() == exit.moment() and it.weight == exit.weight)
    if tickets_of(book).any(it => same.has(book.ledger.pairs.get(it.number) else return false)) {
      continue
    }

    owners = same.filter_map(it => owner_of(book, it))
    if not owners.is_empty() and not owners.has(row.ticket) { continue }
    owner = owner_of(book, exit)
    has_returned = rows.any(it => entered < it.ticket.moment() <= exit.moment())
    if owner != row.ticket and (owner is not none or has_returned) { continue }

    empties = rows.filter_map(it => if it.exit is none { it.figure } else { it.shown })
    fits = empties.any(empty => not is_far(empty, exit.weight))
    is_slip =
      near_names.has(exit.vehicle) and tickets_of(book).all(it => it.vehicle != exit.vehicle)
    is_shared = tickets_of(book)
      .any(it => it.vehicle == row.ticket.vehicle and it.hauler != row.ticket.hauler)
    rank = if owner == row.ticket {
      -1
    } else if exit.vehicle == row.ticket.vehicle and (not is_shared or fits or empties.is_empty()) {
      0
    } else if is_slip and stay <= 1h and (fits or empties.is_empty()) {
      1
    } else if exit.vehicle == "" and stay <= 1h and fits {
      2
    } else {
      continue
    }

    ranked.push(((rank, not fits, stay), exit.weight))
  }

  (try ranked.min_by(it => it.0)).1
}

// The ticket whose number the exit has, unless its time or its vehicle says that's a coincidence.
fn owner_of(book: Book, exit: StrayExit) -> Ticket? {
  named = tickets_of(book).filter(it => it.vehicle == exit.vehicle)
  tickets_of(book).first_where(
    it => it.number == exit.number
      and it.moment() <= exit.moment() <= it.moment() + 4h
      and (named.is_empty() or named.has(it))
  )
}

fn middle_exit(rows: [Row]) -> Int { quartile(rows.filter_map(row => row.shown), 2) }

// The run of agreeing exits that had begun by this visit, or else the first run.
fn exits_of_that_time(rows: [Row], at: Size) -> List<Row> {
  var spell = List<Row>()
  for index, row in rows {
    exit = row.shown else continue
    if not spell.is_empty() and is_far(exit, middle_exit(spell)) {
      if index > at { break }
      spell.clear()
    }

    spell.push(row)
  }

  spell
}

fn against(rows: [Row], spell: [Row], row: Row, weight: Int) -> Finding {
  first = spell[0].ticket
  reason: Reason = if row.ticket.date < first.date { :before_exit } else { :against_exits }
  is_first = rows.first_where(it => it.shown is not none) == spell[0]
  Finding { reason, weight, evidence: first.number, is_first }
}

fn by_exits_around(own: [Row], at: Size) -> Finding? {
  row = own[at]
  figure = try row.figure
  if row.exit is not none or figure != try row.ticket.stored { return none }
  before = own[..at].filter_map(it => it.shown)
  after = own[at..].filter_map(it => it.shown)
  near = after.first() else try before.last()
  if after.is_empty() and not was_shown_wrong(own, figure) { return none }

  shown: List<Int> = if before.is_empty() or after.is_empty() {
    [near]
  } else {
    agreeing_around(own, at, figure)
  }

  nearest = try shown.first_where(weight => is_far(weight, figure))
  spell = exits_of_that_time(own, at)
  middle = middle_exit(spell)
  is_same_story =
    is_far(middle, figure) and not is_far(middle, nearest) and not is_far(middle, near)
  found = against(own, spell, row, if is_same_story { middle } else { nearest })
  if after.is_empty() { return Finding { ..found, reason: :after_exits } }
  if before.is_empty() { found } else { Finding { ..found, reason: :between_exits } }
}

// The weight shown by each two agreeing exits around a visit, with none between that bears the
// figure out.
fn agreeing_around(rows: [Row], at: Size, figure: Int) -> List<Int> {
  before = rows[..at].filter_map(it => it.shown).reversed()
  after = rows[at + 1..].filter_map(it => it.shown)
  var shown = List<Int>()
  for i, earlier in before {
    for j, later in after {
      if not is_far(earlier, later) and (before[..i] + after[..j]).all(it => is_far(it, figure)) {
        shown.push(min(earlier, later))
      }
    }
  }

  shown
}

fn was_shown_wrong(rows: [Row], figure: Int) -> Bool {
  for at, row in rows {
    if row.ticket.stored != figure or (row.shown is some(exit) and not is_far(exit, figure)) {
      continue
    }

    if agreeing_around(rows, at, figure).any(weight => is_far(weight, figure)) { return true }
  }

  false
}

fn by_step(book: Book, rows: [Row], at: Size) -> Finding? {
  clear = List
    .filled_by(rows.size, i => i)
    .filter(i => rows[i].empty() is not none and first_finding(book, rows, i) is none)
  loads = clear.filter_map(i => rows[i].load())
  var steps = List<(F64, Int, F64)>()
  for split in 5..=loads.size - 5 {
    (before, after) = (loads[..split], loads[split..])
    step = mean(after) - mean(before)
    variance = max((scatter(before) + scatter(after)) / F64(loads.size - 2), 1.0)
    errors = step.abs() / (variance / F64(before.size) + variance / F64(after.size)).sqrt()
    if step.abs() >= 1500.0 and errors > 6.0 { steps.push((errors, clear[split], mean(before))) }
  }

  (_, start, usual) = try steps.first_where(it => steps.all(other => other.0 <= it.0))
  if at < start or rows[start..].any(row => row.shown is not none) { return none }
  figure = try rows[at].figure
  alike = clear.filter(i => i >= start and not is_far(rows[i].figure else return false, figure))
  off = mean(alike.filter_map(i => rows[i].load())) - usual
  if off.abs() < 1500.0 { return none }
  Finding { reason: :step_in_loads, weight: figure + 20 * try (off / 20.0).round().to_int() }
}

fn mean(loads: [Int]) -> F64 { F64(loads.sum()) / F64(loads.size) }

fn scatter(loads: [Int]) -> F64 {
  loads.map(load => F64(load) - mean(loads)).sum(off => off * off)
}
