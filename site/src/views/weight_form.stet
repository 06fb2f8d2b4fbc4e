// The form for dating a new empty weight, which shows what that would do before it's done.
import ../place
import ../rules/cases { Case }
import ../rules/corrections { Correction, total }
import ../rules/weight_drafts { WeightDraft }
import ../rules/history { Visit }
import ../words
import ./verdicts { Outcome }

// `changes` are the ones that the draft would make.
pub view WeightForm(
  edit draft: WeightDraft,
  changes: List<Correction>,
  visits: List<Visit>,
  case: Case?,
) {
  <form on.submit={if @draft.finished() is some(dated) { place.decide(:date_weight(dated)) }}>
    <label>
      "Empty weight in pounds"
      <input inputmode="numeric" autocomplete="off" value={edit @draft.weight}/>
    </label>
    <div class="dates">
      <label>"First day" <input type="date" value={edit @draft.from}/></label>
      <label>"Start time, if any" <input type="time" value={edit @draft.from_time}/></label>
      <label>"Last day, if any" <input type="date" value={edit @draft.through}/></label>
      <label>"End time, if any" <input type="time" value={edit @draft.through_time}/></label>
    </div>
    if @draft.problem() is some(problem) { <p class="note" role="status">{problem}</p> }
    if @draft.finished() is some(dated) {
      <Effects changes={changes} covered={visits.filter(visit => dated.covers(visit.ticket))}/>
      <Overreach changes={changes} case={case}/>
    }
    <button class="primary" disabled={changes.is_empty()}>
      if changes.is_empty() { "Reprice" } else { "Reprice {words.count(changes.size, "ticket")}" }
    </button>
    <p class="note">"You can also drag the blue line and its edges on the chart."</p>
  </form>
}

// `covered` are the vehicle's visits during the dates.
view Effects(changes: List<Correction>, covered: List<Visit>) {
  live measured = covered.count(visit => visit.has_exit())
  live bare = covered.count(visit => not visit.has_exit() and visit.on_file is none)
  live emptied = changes.count(change => (change.after?.weight else 0) <= 0)

  if changes.is_empty() {
    <p class="note" role="status">"This would change no ticket."</p>
  } else {
    <Outcome amount={total(changes)}>
      "{words.signed_number(changes.sum(change => change.pounds()))} lb billed"
    </Outcome>
  }
  if @emptied > 0 {
    <p class="note danger">"That leaves no load on {words.count(@emptied, "ticket")}."</p>
  }
  if @measured > 0 {
    <p class="note">"It leaves alone {words.count(@measured, "ticket")} with a measured exit."</p>
  }
  if @bare > 0 {
    <p class="note">"It can't reach {words.count(@bare, "ticket")} that had no stored figure."</p>
  }
}

// A weight reaches every ticket from its start to its end, which can be more than the clerk means.
view Overreach(changes: List<Correction>, case: Case?) {
  live in_case = Set.of((case?.visits else []).map(visit => visit.ticket.number))
  live outside = changes.filter(change => not @in_case.has(change.ticket.number))

  if case is not none and @outside.first() is some(first) {
    <p class="note danger">
      "It reprices {words.count(@outside.size, "ticket")} from outside this case, starting with ticket {first.ticket.number}."
    </p>
  }
}
