// The main screen, which has the queue and the ticket that's being judged.
import ../explain
import ../place
import ../rules/cases { Case }
import ../rules/tickets { Ticket }
import ../work
import ./chart { Chart }
import ./queue { Queue }
import ./slip { Slip }

pub view Desk() {
  <div class="desk">
    if not work.queue.is_empty() { <Queue/> }
    if place.ticket is some(ticket) {
      <Review key={ticket.number} ticket={ticket} case={place.case}/>
    }
  </div>
}

view Review(ticket: Ticket, case: Case?) {
  live visits = work.current.history(ticket.vehicle)

  <article class="review">
    <Finding ticket={ticket} case={case}/>
    <Chart visits={@visits} ticket={ticket}/>
    <aside>
      <Slip ticket={ticket} is_doubtful={case is not none}/>
    </aside>
  </article>
}

view Finding(ticket: Ticket, case: Case?) {
  <header class="finding">
    <p class="who"><span class="plate">{ticket.vehicle}</span> <span>{ticket.hauler}</span></p>
    if case is some(open) {
      <h1>{explain.headline(open)}</h1>
      <p class="reasons">{explain.reasons(open)}</p>
    } else if work.current.is_accepted(ticket) {
      <h1>"You accepted this ticket"</h1>
    } else {
      <h1>"Nothing doubtful about this ticket"</h1>
    }
  </header>
}
