// Writes corrections as a CSV file for the billing office.
import csv
import ./rules/bills { Bill, charge_of }
import ./rules/corrections { Statement }

const headings: List<Text> = [
  "Hauler", "Ticket", "Date", "Vehicle", "Loaded lb", "Rate per ton",
  "Old empty lb", "Old billed lb", "Old charge",
  "New empty lb", "New billed lb", "New charge",
  "Correction", "Reason", "New loaded lb", "Note",
]

pub fn text(statements: [Statement]) -> Text {
  var out = csv.Writer.for_people(',')
  out.write_row(headings)
  for statement in statements {
    for line in statement.lines {
      ticket = line.ticket
      var row: List<Text> = [ticket.hauler, ticket.number, "{ticket.date}", ticket.vehicle]
      row += ["{ticket.loaded}", "{ticket.rate}"]
      row += cells_for(line.before) + cells_for(line.after)
      row += ["{line.amount()}", line.reason()]
      row += [line.weights.map(it => "{it.loaded}") else "", line.note else ""]
      out.write_row(row)
    }
  }

  // Without this mark, Excel misreads any accents in the names.
  "\u{feff}{out.take_text()}"
}

fn cells_for(bill: Bill?) -> List<Text> {
  billed = bill else return ["", "", "{charge_of(bill)}"]
  ["{billed.empty.weight}", "{billed.weight}", "{billed.charge}"]
}
