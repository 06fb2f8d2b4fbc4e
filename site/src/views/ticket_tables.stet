// Tables of tickets: one vehicle's under its chart, and the whole month's on a screen of their own.
import fields
import time
import extra/data_table { Column, DataTable, column }
import ../place
import ../rules/bills { charge_of }
import ../rules/corrections { Correction }
import ../rules/exits { is_retyped_exit }
import ../rules/tickets { Ticket, Usd }
import ../standing { standing_of }
import ../words
import ../work

const visits_per_page = 10

// `change` is what the draft of a new empty weight would add to the charge.
pub data TicketRow {
  number: Text,
  date: time.Date,
  time: Text,
  vehicle: Text,
  hauler: Text,
  loaded: Int,
  empty: Int?,
  source: Text,
  billed: Int?,
  charge: Usd,
  change: Usd?,
  status: Text,
}

pub TicketRow is fields.Fields

fn row_for(ticket: Ticket, change: Usd? = none) -> TicketRow {
  bill = work.current.ledger.bill(ticket)
  TicketRow {
    number: ticket.number,
    date: ticket.date,
    time: words.clock(ticket.time),
    vehicle: ticket.vehicle,
    hauler: ticket.hauler,
    loaded: work.current.ledger.loaded(ticket),
    empty: bill?.empty.weight,
    source: bill?.empty.source.label else "None",
    billed: bill?.weight,
    charge: charge_of(bill),
    change,
    status: standing_of(ticket).label,
  }
}

fn columns(shows_truck: Bool = true) -> List<Column> {
  [
    column("number", "Ticket"),
    column("date", "In", cell_class: "card-top", also_shows: ["time"]),
    column("vehicle", "Vehicle", hidden: not shows_truck),
    column("hauler", "Hauler", filter: true, hidden: not shows_truck),
    column("source", "Empty weight from", filter: true),
    column("loaded", "Loaded"),
    column("empty", "Empty"),
    column("billed", "Billed"),
    column("charge", "Charge"),
    column("status", "Status", filter: true),
  ]
}

// This opens at the page that has ticket `number`.
pub view Visits(tickets: List<Ticket>, number: Text, changes: List<Correction>) {
  var paging = data_table.Query {
    page: (tickets.find_where(it => it.number == number) else 0) / visits_per_page + 1,
    page_size: visits_per_page,
  }

  live amounts = Map.of(changes, change => (change.ticket.number, change.amount()))
  live rows = tickets.map(ticket => row_for(ticket, change: @amounts.get(ticket.number)))
  live shown = columns(shows_truck: false)
  live table =
    data_table.table(@rows, row => row.number, @shown, @paging, on.query: @paging = value)

  <section class="visits">
    <data_table.Table table={@table} label="This vehicle's tickets" cell={TicketCell}/>
    if tickets.size > visits_per_page { <data_table.Footer table={@table}/> }
  </section>
}

pub view AllTickets() {
  live rows = work.records.tickets.map(ticket => row_for(ticket))
  live table =
    data_table.table(@rows, row => row.number, columns(), @query, on.query: @query = value)

  <div class="screen">
    <hgroup>
      <h1>"Every ticket"</h1>
      <p>
        "Weights are in pounds, as they're billed now. Open a ticket to see it in its vehicle's history."
      </p>
    </hgroup>
    <div class="tickets"><DataTable table={@table} label="Tickets" cell={TicketCell}/></div>
    <h2>"Stray exits"</h2>
    <Strays/>
  </div>
}

// The search is kept here so that it's still there after a look at one of its tickets.
var query = data_table.Query {}

view TicketCell(row: TicketRow, field: Text) {
  match field {
    "number" => <button
      class="link row-link"
      aria-label="Open ticket {row.number}"
      aria-current={if place.ticket?.number == row.number { "true" }}
      on.click={place.open(row.number)}
    >
      {row.number}
    </button>
    "date" => "{words.day(row.date)}, {row.time}"
    "vehicle" => "{row.vehicle}"
    "hauler" => "{row.hauler}"
    "source" => "{row.source}"
    "loaded" => "{words.number(row.loaded)}"
    "empty" => "{row.empty.map(words.number) else "–"}"
    "billed" => "{row.billed.map(words.number) else "–"}"
    "charge" => {
      if row.change is some(amount) {
        <span class="change">"{words.signed_dollars(amount)} "</span>
      }
      {words.dollars(row.charge)}
    }
    else => <span class="badge" class.warning={work.doubtful.has(row.number)}>{row.status}</span>
  }
}

pub data StrayRow {
  number: Text,
  date: time.Date,
  time: Text,
  vehicle: Text,
  weight: Int,
  ticket: Text,
}

pub StrayRow is fields.Fields

view Strays() {
  live rows = work.records.strays.map(exit => StrayRow {
    number: exit.number,
    date: exit.date,
    time: words.clock(exit.time),
    vehicle: exit.vehicle,
    weight: exit.weight,
    ticket: match work.current.ledger.paired_as(exit.weighing()) {
      some((ticket, number)) if number == exit.number => ticket
      some((ticket, number)) => "{ticket}, as exit {number}"
      none if is_retyped_exit(exit, work.records.value, work.current.ledger.amendments) =>
        "{exit.number}, as its amended exit"
      none => "Not paired"
    },
  })

  live stray_columns = [
    column("number", "Exit"),
    column("date", "Day"),
    column("time", "Time"),
    column("vehicle", "Entered as"),
    column("ticket", "Ticket"),
    column("weight", "Weight"),
  ]
  live table = data_table.table(@rows, row => row.number, @stray_columns, is_paged: false)

  <data_table.Table
    table={@table}
    label="Stray exits"
    class="strays"
    empty="Every exit closed a ticket."
  >
    view cell(row, field) {
      match field {
        "date" => "{words.day(row.date)}, {row.date.year}"
        "weight" => "{words.number(row.weight)}"
        else => "{@table.cell_text(row, field)}"
      }
    }
  </data_table.Table>
}
