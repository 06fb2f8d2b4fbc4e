// A ticket as the scale house's printer would have it, with the bill as it stands now.
import ../rules/bills { charge_of }
import ../rules/ledger { Ledger }
import ../rules/tickets { Pounds, Ticket }
import ../standing { is_repriced, standing_of }
import ../words
import ../work

pub view Slip(ticket: Ticket) {
  live bill = work.current.ledger.bill(ticket)
  live weights = work.current.ledger.in_force(ticket)
  live first_bill = Ledger().bill(ticket)
  live stamp = standing_of(ticket)

  <section class="slip" aria-label="Scale ticket">
    <header>
      <div>
        <h2>"Ticket {ticket.number}"</h2>
        <p>"{words.day(ticket.date)}, {words.clock(ticket.time)}"</p>
        <p>{ticket.material}</p>
      </div>
      if @stamp != :sound { <span class="stamp {@stamp.name}">{@stamp.label}</span> }
    </header>
    <dl>
      <div><dt>"Loaded"</dt><dd>{words.pounds(@weights.loaded)}</dd></div>
      if @weights.loaded != ticket.loaded { <Recorded weight={ticket.loaded}/> }
      if @bill is some(bill) {
        <div><dt>"− {bill.empty.source.label}"</dt><dd>{words.pounds(bill.empty.weight)}</dd></div>
        if ticket.exit is some(exit) and @weights.exit != exit { <Recorded weight={exit}/> }
        <div class="sum"><dt>"= Billed"</dt><dd>{words.pounds(bill.weight)}</dd></div>
        <div>
          <dt>"At {words.dollars(ticket.rate)} a ton"</dt><dd>{words.dollars(bill.charge)}</dd>
        </div>
      } else {
        if @stamp != :void { <div><dt>"− Empty"</dt><dd>"unknown"</dd></div> }
        <div class="sum"><dt>"= Billed"</dt><dd>"nothing"</dd></div>
      }
      if is_repriced(ticket) {
        <div>
          <dt>"First billed"</dt><dd><del>{words.dollars(charge_of(@first_bill))}</del></dd>
        </div>
      }
    </dl>
    if work.current.ledger.note(ticket) is some(note) { <p class="why">{note}</p> }
  </section>
}

view Recorded(weight: Pounds) {
  <div class="recorded"><dt>"Recorded as"</dt><dd><del>{words.pounds(weight)}</del></dd></div>
}
