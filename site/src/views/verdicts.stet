// The forms for accepting a ticket and for pairing it, and the parts that every decision shares.
import ../place
import ../rules/bills { charge_of, price }
import ../rules/cases { Case }
import ../rules/decisions { Pairing }
import ../rules/exits { tickets_with_like_exit }
import ../rules/matches { Match }
import ../rules/tickets { Ticket, Usd }
import ../words
import ../work

pub view AcceptForm(ticket: Ticket, case: Case) {
  <div class="stack">
    if case.visits.size > 1 {
      charged = case.visits.sum(visit => charge_of(visit.bill))
      <p>
        "The figure on file stands, and these {case.visits.size} tickets stay at {words.dollars(charged)} in all."
      </p>
      <button class="primary" on.click={accept(case.visits.map(visit => visit.ticket))}>
        "Accept all {case.visits.size} tickets"
      </button>
      <button on.click={accept([ticket])}>"Accept only ticket {ticket.number}"</button>
    } else {
      charged = words.dollars(charge_of(case.visits[0].bill))
      <p>
        if case.doubt is :stray_fits(_) {
          "This turns down the stray exit, and the charge stays at {charged}. If the load is impossible, or exits contradict its figure, the ticket is then queued for that."
        } else {
          "The ticket leaves the queue, and its charge stays at {charged}."
        }
      </p>
      <button class="primary" on.click={accept([ticket])}>"Accept the ticket"</button>
    }
  </div>
}

fn accept(accepted: [Ticket]) { place.decide(:accept(work.current.acceptances(accepted))) }

pub view PairForm(ticket: Ticket, offered: List<Match>, chosen: Match?, on.choose: Text) {
  <div class="stack">
    if work.current.ledger.measured(ticket) is not none {
      <p class="muted">"This ticket already has a measured exit."</p>
    } else if offered.is_empty() {
      <p class="muted">
        "No stray exit could be this truck's. One has to be unused, lighter than the loaded truck, and within four hours after it came in."
      </p>
    } else {
      <div class="offers" role="radiogroup" aria-label="Stray exits">
        for offer in offered key offer.exit.number {
          <Offer
            offer={offer}
            is_chosen={chosen == offer}
            on.choose={on.choose(offer.exit.number)}
          />
        }
      </div>
      if chosen is some(offer) {
        weight = work.current.ledger.loaded(ticket) - offer.exit.weight
        <Outcome amount={price(weight, ticket.rate) - charge_of(work.current.ledger.bill(ticket))}>
          "Bills {words.pounds(weight)}"
        </Outcome>
        <button
          class="primary"
          on.click={place.decide(:pair(Pairing { ticket: ticket.number, exit: offer.exit.number }))}
        >
          "Pair with exit {offer.exit.number}"
        </button>
      } else {
        <p class="muted">
          "Nothing here looks like this truck. Choose an exit only if you know better."
        </p>
      }
    }
  </div>
}

view Offer(offer: Match, is_chosen: Bool, on.choose) {
  live namesakes =
    work.records.trucks_named(offer.exit.vehicle).count(it => work.current.has_visits(it))
  live repeated = tickets_with_like_exit(offer.exit, work.records.value, work.current.ledger)
    .map(it => "ticket {it.number}'s")

  <label class="offer">
    <input type="radio" name="exit" checked={is_chosen} on.change={on.choose()}/>
    <span>
      <strong>"{words.pounds(offer.exit.weight)} at {words.clock(offer.exit.time)}"</strong>
      <small>
        "Exit {offer.exit.number}"
        if not offer.exit.vehicle.is_empty() { ", entered as {offer.exit.vehicle}" }
      </small>
      <span class="clues">
        <span
          class="badge"
          class.success={offer.likeness is :numbered | :same | :mistyped}
          class.warning={offer.likeness is :other | :other_ticket}
        >
          {offer.likeness.label}
        </span>
        if offer.weight_fits() {
          <span class="badge success">"Weight fits"</span>
        } else if offer.known_weight is some(known) {
          <span class="badge warning">"{words.pounds((offer.exit.weight - known).abs())} off"</span>
        }
        if offer.has_returned {
          <span class="badge warning">"After its next visit began"</span>
        }
        if offer.likeness == :same and @namesakes > 1 {
          <span class="badge warning">"{@namesakes} haulers use this name"</span>
        }
      </span>
      if not @repeated.is_empty() {
        <small class="danger">"It may be a repeat of {@repeated.join(" or ")} exit."</small>
      }
    </span>
  </label>
}

// What a decision would do to the hauler's bill.
pub view Outcome(amount: Usd, children: view()) {
  <p class="outcome" role="status">
    <span>children()</span>
    <strong>
      if amount == 0 {
        "Same charge"
      } else if amount > 0 {
        "Charge {words.dollars(amount)} more"
      } else {
        "Credit {words.dollars(amount.abs())}"
      }
    </strong>
  </p>
}
