import ./fixtures { at, march, stray, visit }

const header = "ticket,date,time,vehicle,hauler,material,loaded_lb,exit_lb,stored_lb,rate"

test "tickets and stray exits are read, and put in order of time" {
  reading = read_tickets("""
    {header}
    2,2026-03-02,09:00,T-10,Acme,Trash,40000,31000,,50
    X1,2026-03-01,09:20,t-10,,,,29000,,
    ,,,,,,,,,
    1,3/1/2026,9:00 AM, t-10 ,ACME,Trash,"40,000",0,30000,$50.00
    """)
  expect reading.month.tickets == [visit(1), visit(2, exit: 31_000, stored: none)]
  expect reading.month.strays == [stray(1, 29_000)]
  expect reading.skipped.is_empty()
}

test "columns are found by their usual names, in any order" {
  reading = read_tickets(
    "\u{feff}Gross;Stored Tare;Exit;Ticket #;Truck;Customer;Date;Time In;Price\r\n40000;30000;;1;T-10;Acme;2026-03-01;09:00;50\r\n"
  )
  expect reading.month.tickets == [Ticket { ..visit(1), material: "" }]
}

test "each line that's left out is reported with its number" {
  reading = read_tickets("""
    {header}
    1,2026-03-01,09:00,T-10,Acme,Trash,40000,,30000,50
    1,2026-03-02,09:00,T-10,Acme,Trash,41000,,30000,50
    2,2026-03-02,09:00,T-10,Acme,Trash,41,000,,30000,50
    3,2026-03-02,09:00,T-10,,Trash,41000,,30000,50

    4,2026-03-02,09:00,T-10,Acme,Trash,41000,n/a,30000,50
    5,2026-03-02,09:00,T-10,Acme,Trash,,,30000,50
    X,2026-03-02,09:00,,,,,30000,,
    X,2026-03-02,09:00,,,,,30000,,
    """)
  expect reading.month.tickets == [visit(1)]
  expect reading.skipped.map(it => "{it.line}: {it.reason}") == [
    "3: Ticket 1 is already in the file.",
    "4: It has 11 cells, and the first line has 10.",
    "5: Its hauler is blank.",
    "7: Its exit_lb is “n/a”, and should be the weight out, in whole pounds.",
    "8: It has no weight, in or out.",
    "10: Exit X is already in the file.",
  ]
}

test "a ticket's own exit isn't a stray, even if it's repeated on a line of its own" {
  reading = read_tickets("""
    {header}
    1,2026-03-01,09:20,T-10,,,,31000,,
    1,2026-03-01,09:00,T-10,Acme,Trash,40000,31000,30000,50
    2,2026-03-02,09:00,T-10,Acme,Trash,40000,,30000,50
    2,2026-03-02,09:20,T-10,,,,31000,,
    """)
  expect reading.month.strays.map(exit => exit.number) == ["2"]
}

expect read_tickets("") fails Unreadable { reason: "It's empty." }

expect read_tickets("ticket,date,time,vehicle,hauler,gross,tare,rate") fails Unreadable {
  reason: "Its first line has no column for exit_lb, stored_lb.",
}

expect read_tickets("{header},Gross") fails Unreadable {
  reason: "It has more than one column for loaded_lb.",
}

expect read_tickets("{header}\n\"1,2") fails Unreadable { .. }

test "no row is lost without a word" (changes: List<(u8, Text)>) {
  var out = csv.Writer.for_programs(',')
  out.write_row(Column.all.map(column => Text(column.name)))
  for number, (position, text) in changes {
    var row: List<Text> = [
      "{number}",
      "2026-03-01",
      "09:00",
      "T-10",
      "Acme",
      "",
      "40000",
      "{30_000 + number}",
      "",
      "50",
    ]
    row[position % 10] = text
    out.write_row(row)
  }

  reading = read_tickets(out.take_text())
  expect reading.month.tickets.size + reading.month.strays.size + reading.skipped.size
    == changes.size
}

test "a quotation mark that isn't closed costs only its own line" {
  reading = read_tickets("""
    {header}
    1,2026-03-01,09:00,T-10,Birch,"Trash,41000,,30000,50
    2,2026-03-02,09:00,T-10,Acme,Trash,40000,,30000,50
    3,2026-03-03,09:00,T-10,Acme,Pipe 6",40000,,30000,50
    """)
  expect reading.month.tickets == [visit(2), Ticket { ..visit(3), material: `Pipe 6"` }]
  expect reading.skipped == [SkippedLine { line: 2, reason: "It has a stray quotation mark." }]
}

test "a quoted cell may have a line break" {
  reading = read_tickets("""
    {header},notes
    1,2026-03-01,09:00,T-10,Acme,Trash,40000,,30000,50,"Wet, and
    not covered"
    """)
  expect reading.month.tickets == [visit(1)] and reading.skipped.is_empty()
}

test "a quoted cell with a line break may have any number of commas" {
  (number, material) = each(("\n,,,,,,,,,", "Trash"), ("1", "Mixed:\n{"wood, ".repeat(20)}tile"))
  reading =
    read_tickets("{header}\n\"{number}\",2026-03-01,09:00,T-10,Acme,\"{material}\",40000,,30000,50")
  expect reading.month.tickets.size == 1 and reading.skipped.is_empty()
}

test "the headings decide the separator, whatever the cells hold" {
  (separator, other) = (each(",", ";", "\t", "|"), each(",", ";", "\t", "|"))
  material = "a{other}\n{other}\n{other}b"
  headings = header.replace("ticket", each("ticket", "\"Ticket\nnumber\""))
  text = "{headings}\n1,2026-03-01,09:00,T-10,Acme,\"?\",40000,,30000,50"
  reading = read_tickets(text.replace(",", separator).replace("?", material))
  expect reading.month.tickets == [Ticket { ..visit(1), material }]
}

table Material | typed: Str        | meant: Str? {
  plain        | "Trash"           | "Trash"
  inches       | `Pipe 6"`         | `Pipe 6"`
  two_lines    | "\"Wet,\nloose\"" | "Wet,\nloose"
  unclosed     | `"Trash`          | none
  ditto        | `"`               | none
}

test "however its quotes fall, each line of a file that loads is its own ticket or is listed" {
  materials = [each(Material.all), each(Material.all), each(Material.all), each(Material.all)]
  (ending, line_break) = each(("\n", "\n"), ("\r\n", "\r\n"), ("\r", "\n"))
  var lines: List<Text> = [header], tickets = List<Ticket>(), listed = List<Int>()
  for index, material in materials {
    ticket = visit(index + 1, loaded: 40_000 + index)
    match material.meant {
      some(meant) => tickets.push(Ticket { ..ticket, material: meant.replace("\n", line_break) })
      none => listed.push(lines.size + 1)
    }

    row = "{ticket.number},{ticket.date},09:00,T-10,Acme,{material.typed},{ticket.loaded},,30000,50"
    for line in row.lines() { lines.push(line) }
  }

  reading = read_tickets(lines.join(ending)) catch _ {
    expect not listed.is_empty()
    return
  }

  expect reading.month.tickets.map(it => it.loaded) == tickets.map(it => it.loaded)
  expect reading.month.tickets == tickets and reading.skipped.map(it => it.line) == listed
}

test "the exit of a ticket that's left out is left out with it" {
  reading = read_tickets("""
    {header}
    1,2026-03-01,09:00,T-10,Acme,Trash,40000,,30000,50
    2,2026-03-01,11:00,T-10,Acme,Trash,45000,33000,30000,
    2,2026-03-01,11:20,T-10,,,,33000,,
    """)
  expect reading.month.strays.map(exit => exit.number) == []
  expect reading.skipped.map(it => "{it.line}: {it.reason}")
    == ["3: Its rate is blank.", "4: It's the exit for ticket 2, which is left out."]
}

test "whatever is wrong with a ticket's line, no other visit can take its exit" {
  first: List<Text> = ["1", "3/1/26", "9:00", "T-10", "Acme", "", "40000", "", "30000", "50"]
  var second: List<Text> = ["2", "3/1/26", "11:00", "T-10", "Acme", "", "45000", "33000", "", "50"]
  exit: List<Text> = ["2", "3/1/26", "11:20", "T-10", "", "", "", "33000", "", ""]
  unrelated: List<Text> = ["X", "3/1/26", "9:20", "T-10", "", "", "", "30000", "", ""]
  var rows: List<List<Text>> = [first, unrelated]
  if each(true, false) {
    second[each(1, 2, 3, 4, 6, 7, 8, 9)] = each("1,2", "n/a")
  } else {
    rows.push(["2", "2/27/26"] + first[2..])  // An earlier ticket has used its number.
  }

  rows += if each(true, false) { [second, exit] } else { [exit, second] }
  rows.insert(0, Column.all.map(column => Text(column.name)))

  // The ticket's number is in the first column or the last.
  turn = each(0, 1)
  reading = read_tickets(rows.map(row => (row[turn..] + row[..turn]).join(",")).join("\n"))
  expect reading.month.strays.map(it => it.number) == ["X"]
}

test "a ticket whose line is repeated keeps its exit" {
  line = "1,2026-03-01,09:00,T-10,Acme,Trash,40000,,30000,50"
  reading = read_tickets("{header}\n{line}\n{line}\n1,2026-03-01,09:20,T-10,,,,31000,,")
  expect reading.month.strays.size == 1 and reading.skipped.map(it => it.line) == [3]
}

// What may be wrong with a ticket's line. `cells` are those from its time through its rate.
table Flaw    | cells: Str                            | is_read: Bool | has_time: Bool {
  nothing     | "?,T-1,Acme,Trash,42000,,30000,50"    | true          | true
  other_truck | "?,T-2,Birch,Trash,20000,,12000,50"   | true          | true
  zero        | "?,T-1,Acme,Trash,0,0,30000,50"       | false         | true
  blank       | "?,T-1,Acme,Trash,,,30000,50"         | false         | true
  no_rate     | "?,T-1,Acme,Trash,42000,,30000,"      | false         | true
  shifted     | "?,T-1,Acme,Trash,42,000,,30000,50"   | false         | true
  no_time     | "soon,T-1,Acme,Trash,42000,,30000,50" | false         | false
  no_anything | ",T-1,Acme,Trash,,,30000,50"          | false         | false
}

// When a ticket came in, and whether that's in the four hours before an exit at 13:00.
table Arrival | clock: Str | is_near: Bool {
  too_early   | "08:59"    | false
  earliest    | "09:00"    | true
  latest      | "13:00"    | true
  too_late    | "13:01"    | false
}

test "an exit is left out and listed just when it may be a left-out ticket's" {
  tickets = List.filled_by(each(1..=3), _ => (each(Flaw.all), each(Arrival.all)))
  var lines = tickets.map(((flaw, arrival)) => "5,3/1/26,{flaw.cells.replace("?", arrival.clock)}")
  position = lines.size % 2 * lines.size
  lines.insert(position, "5,3/1/26,13:00,T-1,,,,30100,,")
  reading = read_tickets("{header}\n{lines.join("\n")}")

  is_left_out = match tickets.first_where(((flaw, _)) => flaw.is_read) {
    some(kept) => tickets.any(it => it != kept and (it.1.is_near or not it.0.has_time))
    none => true
  }

  expect reading.month.strays.is_empty() == is_left_out
  expect reading.skipped.any(it => it.line == position + 2) == is_left_out
}

// A line of a crowded file, in which numbers, weights and times often coincide.
type Crowded { is_exit: Bool, is_first_number: Bool, is_heavy: Bool, hours: Hours, flaw: Flaw? }
type Hours = Int where 0 <= it < 72

fn Crowded.number(self) -> Text {
  if @is_first_number { "1" } else { "2" }
}

fn Crowded.weight(self) -> Pounds {
  if @is_heavy { 33_000 } else { 30_000 }
}

test "every exit is loaded, is listed, or repeats a ticket's own within 24 hours" (
  crowd: [Crowded; 6],
) {
  lines = crowd.map(it => {
    (start, clock) = ("{it.number()},3/{it.hours / 24 + 1}/26", "{it.hours % 24}:00")
    if it.is_exit { return "{start},{clock},T-1,,,,{it.weight()},," }
    flaw = it.flaw else return "{start},{clock},T-1,Acme,Trash,42000,{it.weight()},30000,50"
    "{start},{flaw.cells.replace("?", clock)}"
  })

  reading = read_tickets("{header}\n{lines.join("\n")}")
  for index, line in crowd {
    if not line.is_exit { continue }
    moment = march(line.hours / 24 + 1).at(at(line.hours % 24))
    is_loaded = reading.month.stray(line.number()) is some(exit)
      and (exit.moment(), exit.weight) == (moment, line.weight())
    is_repeat = reading.month.ticket(line.number()) is some(ticket)
      and ticket.exit == line.weight()
      and -24h <= moment - ticket.moment() <= 24h
    expect is_loaded or is_repeat or reading.skipped.any(it => it.line == index + 2)
  }
}
