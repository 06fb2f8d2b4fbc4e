// Reads the scale house's CSV file. A line that can't be read is reported, and never guessed at.
import csv
import unicode
import ./cells
import ./exits { is_within_stay }
import ./month { Month }
import ./tickets { Pounds, StrayExit, Ticket }

// `other_names` are headings that mean the same, with only their letters and in lower case.
pub table Column | is_required: Bool | other_names: Str          | holds: Str {
  ticket         | true              | "ticketno ticketnumber"   | "a ticket number"
  date           | true              | "datein"                  | "a date, such as 2026-12-01 or 12/1/2026"
  time           | true              | "timein"                  | "a time, such as 14:05 or 2:05 PM"
  vehicle        | true              | "vehicleid truck truckid" | "the truck's number or plate"
  hauler         | true              | "customer account"        | "the name of who is billed"
  material       | false             | "product"                 | "what was tipped"
  loaded_lb      | true              | "loaded gross grosslb"    | "the weight in, in whole pounds"
  exit_lb        | true              | "exit outlb"              | "the weight out, in whole pounds"
  stored_lb      | true              | "stored storedtare"       | "the empty weight on file, in whole pounds"
  rate           | true              | "rateperton price"        | "dollars a ton, such as 62.50"
}

pub data SkippedLine { key line: Int, reason: Text }

// `orphans` are the exits that were left out along with their tickets, and are among the `skipped`.
pub data Reading { month: Month, skipped: List<SkippedLine>, orphans: List<StrayExit> = [] }
pub data Unreadable { reason: Text }

// A row of the file, and the number of the line that it starts on.
type Line { number: Int, cells: List<Text>, has_stray_quote: Bool = false }

// `width` is how many cells a line should have.
type Row { line: read Line, positions: read Map<Column, Int>, width: Int }

type ExitLine { line: Int, exit: StrayExit }

// When each ticket that's left out came in, if that can be read, under its number.
type LeftOut = Map<Text, List<Moment?>>

pub fn read_tickets(text: Str) -> Reading fails Unreadable {
  read_rows(text) catch csv.ParseError(error) {
    fail Unreadable { reason: "It isn't valid CSV ({error})." }
  }
}

fn read_rows(text: Str) -> Reading {
  lines = lines_of(text)
  headings = lines.first() else fail Unreadable { reason: "It's empty." }
  (positions, width) = (find_columns(headings.cells), headings.cells.size)

  var tickets = Map<Text, Ticket>(), strays = Map<Text, ExitLine>(), skipped = List<SkippedLine>()
  var left_out = LeftOut()
  for line in lines[1..] {
    invariant every number, ticket in tickets { ticket.number == number }
    invariant every number, stray in strays { stray.exit.number == number }

    if line.cells.all(cell => cell.is_blank()) { continue }
    row = Row { line, positions, width }
    add_row(row, edit tickets, edit strays) catch problem {
      skipped.push(SkippedLine { line: line.number, reason: problem.reason })
      if row.is_copy_of_one(tickets) { continue }
      for number in row.possible_tickets() {
        left_out.get_or_insert(number, []).push(row.entered())
      }
    }
  }

  // An exit goes with its ticket, or it would be offered to another visit.
  var orphans = List<StrayExit>()
  for number, stray in strays {
    if not is_orphan(stray.exit, left_out, tickets) { continue }
    orphans.push(stray.exit)
    reason = "It's the exit for ticket {number}, which is left out."
    skipped.push(SkippedLine { line: stray.line, reason })
  }

  exits = strays.values().map(it => it.exit).filter(exit => not is_orphan(exit, left_out, tickets))
  Reading {
    month: Month(with_one_spelling(tickets.values()), exits),
    skipped: skipped.sorted_by(it => it.line),
    orphans,
  }
}

// Where a ticket that's kept has the number too, the times tell whose exit it may be.
fn is_orphan(exit: StrayExit, left_out: LeftOut, tickets: Map<Text, Ticket>) -> Bool {
  entries = left_out.get(exit.number) else return false
  not tickets.has(exit.number)
    or entries.any(entered => is_within_stay(exit, entered else return true))
}

const bare_quotes = csv.Leniency { quotes: :allow_bare }

fn lines_of(text: Str) -> List<Line> {
  file = with_line_feeds(text)
  separator = csv.guess_separator(first_row(file))
  repaired = csv.repair(file, separator, bare_quotes)
  var reader = csv.reader(repaired, separator), lines = List<Line>()
  while reader.next() {
    width = lines.first()?.cells.size else reader.row.size
    parts = broken_lines(reader.row, separator)

    // A stray quote takes everything up to the next quote into its cell, even whole rows.
    if parts.count(part => looks_like_row(part, separator, width)) > 1 {
      for index, part in parts { lines.push(read_alone(part, separator, reader.line + index)) }
    } else {
      lines.push(Line { number: reader.line, cells: reader.row })
    }
  }

  lines
}

// A quoted heading may have a line break.
fn first_row(text: Str) -> Text {
  var row = "", is_quoted = false
  for character in text.trim().chars {
    if character == '"' { is_quoted = not is_quoted }
    if character == '\n' and not is_quoted { break }
    row.push_char(character)
  }

  row
}

// An old Mac ends its lines in a lone CR, which the reader wouldn't count after a stray quote.
fn with_line_feeds(text: Str) -> Text {
  (first_line, _) = text.cut('\n')
  if first_line.trim().has('\r') { text.replace("\r", "\n") } else { text }
}

// A row's lines as they were written, or nothing if it has only one.
fn broken_lines(row: [Text], separator: csv.Separator) -> List<Text> {
  if not row.any(cell => cell.has('\n')) { return [] }
  var out = csv.Writer.for_programs(separator, line_ending: :lf)
  out.write_row(row)
  written = out.take_text()
  written.lines().map(line => Text(line))
}

// Unlike a line of a note, a row has all of its cells, with a date or a time among them.
fn looks_like_row(text: Str, separator: csv.Separator, width: Int) -> Bool {
  pieces = text.split(separator).list()
  pieces.size >= width
    and pieces.any(
      it => cells.date(it.trim()) is not none or cells.time_of_day(it.trim()) is not none
    )
}

fn read_alone(text: Str, separator: csv.Separator, number: Int) -> Line {
  rows = csv.rows(csv.repair(text, separator, bare_quotes), separator) catch _ {
    pieces = text.split(separator).list().map(piece => Text(piece))
    return Line { number, cells: pieces, has_stray_quote: true }
  }

  Line { number, cells: rows.flatten() }
}

// "ACME" and "Acme" are one hauler, which keeps the spelling that comes first.
fn with_one_spelling(take tickets: List<Ticket>) -> List<Ticket> {
  claim result.size == (old tickets).size
  claim every i, ticket in result {
    ticket == Ticket { ..(old tickets)[i], hauler: ticket.hauler }
  }

  var spellings = Map<Text, Text>()
  for edit ticket in tickets {
    ticket.hauler = spellings.get_or_insert(unicode.name_key(ticket.hauler), ticket.hauler)
  }

  tickets
}

fn Column.is_named(self, heading: Str) -> Bool {
  letters = heading.lower_ascii().bytes.filter(byte => byte is 'a'..='z').utf8_lossy()
  letters == @name.replace("_", "") or @other_names.split(' ').any(name => name == letters)
}

fn find_columns(headings: [Text]) -> Map<Column, Int> {
  var positions = Map<Column, Int>(), missing = List<Text>()
  for column in Column.all {
    if headings.count(heading => column.is_named(heading)) > 1 {
      fail Unreadable { reason: "It has more than one column for {column.name}." }
    }

    match headings.find_where(heading => column.is_named(heading)) {
      some(position) => positions[column] = position
      none => if column.is_required { missing.push(column.name) }
    }
  }

  if missing.is_empty() { return positions }
  fail Unreadable { reason: "Its first line has no column for {missing.join(", ")}." }
}

// A row with a weight out and none in is a stray exit.
fn add_row(row: Row, edit tickets: Map<Text, Ticket>, edit strays: Map<Text, ExitLine>) {
  if row.line.has_stray_quote { fail Unreadable { reason: "It has a stray quotation mark." } }

  // An unquoted "41,500" would otherwise shift every weight after it.
  size = row.line.cells.size
  if size != row.width {
    fail Unreadable { reason: "It has {size} cells, and the first line has {row.width}." }
  }

  number = row.required(:ticket)
  if row.weight(:loaded_lb) is some(loaded) {
    if tickets.has(number) {
      fail Unreadable { reason: "Ticket {number} is already in the file." }
    }

    tickets[number] = row.ticket(loaded)
  } else if row.weight(:exit_lb) is some(weight) {
    if strays.has(number) {
      fail Unreadable { reason: "Exit {number} is already in the file." }
    }

    strays[number] = ExitLine { line: row.line.number, exit: row.stray_exit(weight) }
  } else {
    fail Unreadable { reason: "It has no weight, in or out." }
  }
}

fn Row.is_copy_of_one(self, tickets: Map<Text, Ticket>) -> Bool {
  if @line.has_stray_quote or @line.cells.size != @width { return false }
  ticket = @ticket(@value(:loaded_lb, cells.pounds)) catch _ { return false }
  tickets.get(ticket.number) == ticket
}

// The ticket that a row which is left out was for, unless it was an exit's.
fn Row.possible_tickets(self) -> List<Text> {
  is_exit = @line.cells.size == @width and @is_unweighed(:loaded_lb) and not @is_unweighed(:exit_lb)
  if is_exit { [] } else { @shifts().filter_map(shift => @shifted_cell(:ticket, shift)) }
}

fn Row.entered(self) -> Moment? {
  @shifts()
    .filter_map(shift => {
      date = try cells.date(try @shifted_cell(:date, shift))
      date.at(try cells.time_of_day(try @shifted_cell(:time, shift)))
    })
    .first()
}

// If a row has too many cells or too few, each may be in place as counted from either end.
fn Row.shifts(self) -> List<Int> { [0, @line.cells.size - @width] }

fn Row.shifted_cell(self, column: Column, shift: Int) -> Text? {
  unicode.trim(try @line.cells.get(try @positions.get(column) + shift))
}

fn Row.ticket(self, loaded: Pounds) -> Ticket {
  Ticket {
    number: @required(:ticket),
    date: @value(:date, cells.date),
    time: @value(:time, cells.time_of_day),
    vehicle: @required(:vehicle).upper_ascii(),
    hauler: @required(:hauler),
    material: @cell(:material),
    loaded,
    exit: @weight(:exit_lb),
    stored: @weight(:stored_lb),
    rate: @value(:rate, cells.rate),
  }
}

fn Row.stray_exit(self, weight: Pounds) -> StrayExit {
  StrayExit {
    number: @required(:ticket),
    date: @value(:date, cells.date),
    time: @value(:time, cells.time_of_day),
    vehicle: @cell(:vehicle).upper_ascii(),
    weight,
  }
}

fn Row.cell(self, column: Column) -> Text {
  unicode.trim(@line.cells[@positions.get(column) else return ""])
}

fn Row.required(self, column: Column) -> Text {
  text = @cell(column)
  if text.is_empty() { fail Unreadable { reason: "Its {column.name} is blank." } }
  text
}

fn Row.value<T: Owned>(self, column: Column, parse: fn(Str) -> T?) -> T fails Unreadable {
  text = @required(column)
  parse(text)
    else fail Unreadable { reason: "Its {column.name} is “{text}”, and should be {column.holds}." }
}

// Scale software writes either a blank or a zero for a weighing that never happened.
fn Row.is_unweighed(self, column: Column) -> Bool {
  text = @cell(column)
  text.is_empty() or cells.whole_number(text) == 0
}

fn Row.weight(self, column: Column) -> Pounds? {
  if @is_unweighed(column) { return none }
  @value(column, cells.pounds)
}
