// The billing corrections, with a statement for each hauler.
import fields
import icons { Icon }
import time
import extra/data_table { column }
import ../corrections_file
import ../place
import ../rules/bills { charge_of }
import ../rules/corrections { Correction, Statement, total }
import ../rules/ledger { Ledger }
import ../rules/tickets { Usd }
import ../words
import ../work
import ./loading { SkippedLines }

pub view Statements() {
  <div class="screen">
    <header class="row">
      <hgroup>
        <h1>"Billing corrections"</h1>
        <p>"What each hauler owes, or is owed, on top of the scale house's own bills."</p>
      </hgroup>
      if not work.statements.is_empty() {
        <button class="end" on.click={Window.print()}><Icon name={icons.printer}/>"Print"</button>
        <button class="primary" on.click={download(work.statements, "all haulers")}>
          <Icon name={icons.download}/>"Download all"
        </button>
      }
    </header>
    <Totals/>
    <SkippedLines skipped={work.skipped}/>
    if not work.queue.is_empty() {
      <p class="alert warning">
        "The queue still has {words.count(work.queue.size, "case")}, so these figures may change."
      </p>
    }
    if work.statements.is_empty() {
      <p class="empty">
        "No bill has changed. Corrections appear here when you pair an exit, date a new empty weight, or amend or void a ticket."
      </p>
    }
    if work.statements.size > 1 { <Balances/> }
    for statement in work.statements { <HaulerStatement statement={statement}/> }
  </div>
}

pub view Totals() {
  live lines = work.statements.flat_map(statement => statement.lines)

  <dl class="stats">
    <div><dt>"First billed"</dt><dd>{words.dollars(billed_under(Ledger()))}</dd></div>
    <div>
      <dt>"Extra charges"</dt>
      <dd>{words.signed_dollars(total(@lines.filter(it => it.amount() > 0)))}</dd>
    </div>
    <div>
      <dt>"Credits"</dt><dd>{words.signed_dollars(total(@lines.filter(it => it.amount() < 0)))}</dd>
    </div>
    <div><dt>"Billed now"</dt><dd>{words.dollars(billed_under(work.current.ledger))}</dd></div>
  </dl>
}

// Each hauler's balance as a bar, with credits to the left and charges to the right.
view Balances() {
  live largest = work.statements.map(it => total(it.lines).units.abs()).max() else 0

  <ul class="balances" aria-label="Balances">
    for statement in work.statements {
      amount = total(statement.lines)
      <li>
        <span class="hauler">{statement.hauler}</span>
        <span class="track">
          <i
            class.credit={amount < 0}
            style.width="{50.0 * F64(amount.units.abs()) / F64(max(@largest, 1))}%"
          ></i>
        </span>
        <strong>{words.signed_dollars(amount)}</strong>
      </li>
    }
  </ul>
}

fn billed_under(chosen: Ledger) -> Usd {
  work.records.tickets.sum(ticket => charge_of(chosen.bill(ticket)))
}

fn download(statements: [Statement], whose: Str) {
  (first_day, _) = work.records.days() else return
  name = "Corrections {first_day.year_month()}, {whose}.csv"
  Files.download(Files.from_bytes(name, "text/csv", corrections_file.text(statements)))
}

view HaulerStatement(statement: Statement) {
  live amount = total(statement.lines)
  live waiting =
    work.records.tickets.count(it => it.hauler == statement.hauler and work.doubtful.has(it.number))

  <section class="statement">
    <header>
      <hgroup>
        <h2>{statement.hauler}</h2>
        <p>
          "{words.count(statement.lines.size, "ticket")} corrected for {work.period}"
          if @waiting > 0 { ", and {@waiting} still in doubt" }
        </p>
      </hgroup>
      <p class="balance">
        <small>
          if @amount < 0 { "Credit due" } else { "To invoice" }
        </small>
        <strong>{words.dollars(@amount.abs())}</strong>
      </p>
      <button
        class="icon"
        aria-label="Download for {statement.hauler}"
        data-tip="Download"
        on.click={download([statement], statement.hauler)}
      >
        <Icon name={icons.download}/>
      </button>
    </header>
    <Lines statement={statement}/>
  </section>
}

pub data LineRow {
  number: Text,
  date: time.Date,
  vehicle: Text,
  reason: Text,
  note: Text?,
  before: Int?,
  after: Int?,
  rate: Usd,
  amount: Usd,
}

pub LineRow is fields.Fields

fn row_for(line: Correction) -> LineRow {
  LineRow {
    number: line.ticket.number,
    date: line.ticket.date,
    vehicle: line.ticket.vehicle,
    reason: line.reason(),
    note: line.note,
    before: line.before?.weight,
    after: line.after?.weight,
    rate: line.ticket.rate,
    amount: line.amount(),
  }
}

view Lines(statement: Statement) {
  live columns = [
    column("number", "Ticket", width: 100),
    column("date", "Day", width: 80),
    column("vehicle", "Vehicle"),
    column("reason", "Reason", width: 240),
    column("before", "First billed"),
    column("after", "Billed now"),
    column("rate", "Per ton"),
    column("amount", "Correction"),
  ]
  live table =
    data_table.table(statement.lines.map(row_for), row => row.number, @columns, is_paged: false)

  <data_table.Table table={@table} label="Corrections for {statement.hauler}" class="lines">
    view cell(row, field) {
      match field {
        "number" => <button
          class="link"
          aria-label="Open ticket {row.number}"
          on.click={place.open(row.number)}
        >
          {row.number}
        </button>
        "date" => "{words.day(row.date)}"
        "reason" => <span class="reason">
          {row.reason}
          if row.note is some(note) { " " <q>{note}</q> }
        </span>
        "before" => "{row.before.map(words.pounds) else "nothing"}"
        "after" => "{row.after.map(words.pounds) else "nothing"}"
        "rate" => "{words.dollars(row.rate)}"
        "amount" => "{words.signed_dollars(row.amount)}"
        else => "{@table.cell_text(row, field)}"
      }
    }
  </data_table.Table>
}
