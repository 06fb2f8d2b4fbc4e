// Everything that the clerk has decided, any of which she can take back.
import icons { Icon }
import ../explain
import ../place
import ../rules/decisions { Decision }
import ../words
import ../work

pub view Decisions() {
  <div class="screen">
    <hgroup>
      <h1>"Your decisions"</h1>
      <p>
        "The newest is first. Take any of them back, and the month is billed as if you'd never made it."
      </p>
    </hgroup>
    if work.current.decisions.is_empty() {
      <p class="empty">"Nothing is decided yet. Start with the queue."</p>
    }
    <ul class="list decisions" tabindex="-1">
      for index, decision in reverse work.current.decisions key index {
        <Entry index={index} decision={decision}/>
      }
    </ul>
  </div>
}

view Entry(index: Size, decision: Decision) {
  live summary = explain.decision(decision, work.records.value)

  <li>
    match decision {
      :accept(_) => <Icon name={icons.check}/>
      :pair(_) => <Icon name={icons.link}/>
      :date_weight(_) => <Icon name={icons.weight}/>
      :amend(_) => <Icon name={icons.pencil}/>
      :void(_) => <Icon name={icons.ban}/>
    }
    <div>
      <strong>{@summary}</strong>
      if work.current.is_set_aside(decision) { " " <span class="badge warning">"Set aside"</span> }
      if decision is :accept([only]) and only.settled == :missing_exit {
        <p class="muted">"It settled only the missing exit."</p>
      }
      if decision.note() is some(note) { <p class="why">{note}</p> }
      if work.current.first_ticket_of(decision) is some(ticket) {
        <small>
          <button class="link" on.click={place.open(ticket.number)}>
            "{ticket.vehicle} on {words.day(ticket.date)}"
          </button>
          " · {ticket.hauler}"
        </small>
      }
    </div>
    <button class="small" aria-label="Take back: {@summary}" on.click={place.take_back(index)}>
      "Take back"
    </button>
  </li>
}
