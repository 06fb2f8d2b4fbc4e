// The form for amending or voiding a ticket, which shows what that would do before it's done.
import ../explain
import ../place
import ../rules/amendment_drafts { AmendmentDraft, can_estimate }
import ../rules/tickets { Ticket }
import ../words
import ../work
import ./verdicts { Outcome }

pub view AmendForm(ticket: Ticket) {
  live start = AmendmentDraft(ticket, work.current)
  var draft = @start
  live finished = @draft.finished(ticket, work.current)

  // A proposed note is about the estimate, so it mustn't be given as the reason for a void.
  fn set_void(is_void: Bool) {
    @draft.is_void = is_void
    if is_void and @draft.note == @start.note { @draft.note = "" }
    if not is_void and @draft.note.is_empty() { @draft.note = @start.note }
  }

  <form on.submit={if @finished is some(decision) { place.decide(decision) }}>
    <label>
      <input type="checkbox" checked={@draft.is_void} on.change={set_void(checked)}/>
      "Void this ticket"
    </label>
    if not @draft.is_void {
      <div class="weights">
        <PoundsField label="Loaded weight" typed={edit @draft.loaded}/>
        if ticket.exit is not none {
          <PoundsField label="Exit weight" typed={edit @draft.exit}/>
        } else if can_estimate(ticket, work.current) {
          <PoundsField label="Estimated empty" typed={edit @draft.estimate}/>
        }
      </div>
    }
    <label>"Note of why" <input class="why" autocomplete="off" value={edit @draft.note}/></label>
    match @draft.prospect(ticket, work.current) {
      :refused(problem) => <p class="note" class.danger={problem != :no_change} role="status">
        {explain.problem(problem)}
      </p>
      :would_bill(after, amount) => {
        <Outcome amount={amount}>
          "Bills {after.map(it => words.pounds(it.weight)) else "nothing"}"
        </Outcome>
        if @draft.is_void and work.current.ledger.pairs.get(ticket.number) is some(exit) {
          <p class="frees">
            "This frees exit {exit.number}, {words.pounds(exit.weight)} at {words.clock(exit.time)}, for other tickets."
          </p>
        }
        if @finished is none {
          <p class="note">"Write a note, which goes on the hauler's statement."</p>
        }
      }
    }
    <button class="primary" disabled={@finished is none}>
      if @draft.is_void { "Void ticket {ticket.number}" } else { "Amend ticket {ticket.number}" }
    </button>
  </form>
}

view PoundsField(label: Str, edit typed: Text) {
  <label>"{label}, lb" <input inputmode="numeric" autocomplete="off" value={edit @typed}/></label>
}
