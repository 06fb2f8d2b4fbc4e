// The main screen, which has the queue and the ticket that's being judged.
import widgets/tabs
import ../explain
import ../place
import ../rules/cases { Case }
import ../rules/corrections { preview }
import ../rules/weight_drafts { WeightDraft }
import ../rules/ledger { DatedWeight }
import ../rules/matches { Match, Sightings, matches_for }
import ../rules/tickets { Ticket }
import ../words
import ../work
import ./amend_form { AmendForm }
import ./chart { Chart, Pending }
import ./queue { Queue }
import ./slip { Slip }
import ./statements { Totals }
import ./ticket_tables { Visits }
import ./verdicts { AcceptForm, PairForm }
import ./weight_form { WeightForm }

pub view Desk() {
  <div class="desk">
    if not work.queue.is_empty() { <Queue/> }
    if place.ticket is some(ticket) {
      // The key lets the clerk look through a case's tickets without losing what she has entered.
      subject = place.case?.ticket().number else ticket.number
      <Review key="{work.revision} {subject}" ticket={ticket} case={place.case}/>
    } else {
      <AllClear/>
    }
  </div>
}

view AllClear() {
  <div class="all-clear">
    <p class="readout" aria-hidden="true">"0"<small>"in doubt"</small></p>
    <h1 id="finding" tabindex="-1">"The queue is clear"</h1>
    if work.statements.is_empty() {
      <p class="muted">"Every ticket stands as the scale house billed it."</p>
    } else {
      <Totals/>
      <button class="primary" on.click={place.show(:corrections)}>
        "See the corrections for {words.count(work.statements.size, "hauler")}"
      </button>
    }
  </div>
}

table Verdict | label: Str {
  accept      | "Accept"
  pair        | "Pair an exit"
  reweigh     | "New empty weight"
  amend       | "Amend"
}

// The page leads with a change to the bill only where the evidence points to one.
fn likely_verdict(case: Case?) -> Verdict {
  match case?.doubt else return :accept {
    :stray_fits(_) => :pair
    :weighs_differently(_) | :weighed_around(_) | :figure_recurs(_) | :loads_shifted(_) => :reweigh
    :no_empty_weight | :no_load | :overload(_) => :amend
    :weighed_later(_) | :skipped_exit(_, _) => :accept
  }
}

view Review(ticket: Ticket, case: Case?) {
  live visits = work.current.history(ticket.truck())
  live tickets: List<Ticket> = work.records.tickets_of(ticket.truck())
  live offered = matches_for(work.current, ticket, Sightings(@visits))
  var verdict = likely_verdict(case)
  var exit_number: Text? = if case?.doubt is some(:stray_fits(best)) {
    some(best.exit.number)
  } else {
    none
  }

  var draft = WeightDraft(ticket, case, @visits)
  live dated: DatedWeight? = if @verdict == :reweigh { @draft.finished() } else { none }
  live changes = @dated.map(it => preview(work.current.ledger, it, @tickets)) else []

  // Only a likely match is chosen for the clerk.
  live chosen: Match? = @offered.first_where(it => if @exit_number is some(number) {
    it.exit.number == number
  } else {
    it.is_likely()
  })

  live pending: Pending = match (@verdict, @chosen, @dated) {
    (:pair, some(offer), _) => :pairing(offer.exit)
    (:reweigh, _, some(finished)) => :dating(finished, @changes)
    else => :nothing
  }

  <article class="review">
    <Finding ticket={ticket} case={case}/>
    if not @visits.is_empty() {
      <Chart
        visits={@visits}
        ticket={ticket}
        pending={@pending}
        on.adjust={@draft = WeightDraft.of(ticket.truck(), value)}
      />
    }
    <aside>
      <Slip ticket={ticket}/>
      if work.current.ledger.is_void(ticket) {
        <p class="muted">
          "Nothing can be decided about it until you take the void back, under Decisions."
        </p>
      } else {
        <section>
          <tabs.Tabs
            id="verdict"
            aria-label="Decision"
            items={Verdict.all}
            selected={@verdict}
            on.select={@verdict = value}
          >
            view label(choice) { {choice.label} }
          </tabs.Tabs>
          <tabs.Panel id="verdict">
            match @verdict {
              :accept => if case is some(open) {
                <AcceptForm ticket={ticket} case={open}/>
              } else {
                <p class="muted">"This ticket isn't in the queue, so it stands as it is."</p>
              }
              :pair => <PairForm
                ticket={ticket}
                offered={@offered}
                chosen={@chosen}
                on.choose={@exit_number = value}
              />
              :reweigh => <WeightForm
                draft={edit @draft}
                changes={@changes}
                visits={@visits}
                case={case}
              />
              :amend => <AmendForm key={ticket.number} ticket={ticket}/>
            }
          </tabs.Panel>
        </section>
      }
    </aside>
    <Visits tickets={@tickets} number={ticket.number} changes={@changes}/>
  </article>
}

view Finding(ticket: Ticket, case: Case?) {
  <header class="finding">
    <p class="who"><span class="plate">{ticket.vehicle}</span> <span>{ticket.hauler}</span></p>
    <h1 id="finding" tabindex="-1">
      if case is some(open) {
        {explain.headline(open)}
      } else if work.current.ledger.is_void(ticket) {
        "You voided this ticket"
      } else if work.current.is_accepted(ticket) {
        "You accepted this ticket"
      } else {
        "Nothing doubtful about this ticket"
      }
    </h1>
    if case is some(open) { <p class="reasons">{explain.reasons(open)}</p> }
  </header>
}
