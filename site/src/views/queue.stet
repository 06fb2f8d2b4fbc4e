// The list of open cases.
import ../explain
import ../place
import ../rules/cases { Case }
import ../rules/doubts { Kind }
import ../words
import ../work

pub view Queue() {
  live open_number = place.case?.ticket().number

  task keep_in_sight {
    restart on @open_number

    Window.scroll_into_view("open-case")
  }

  <nav class="queue" aria-label="Doubtful tickets">
    for kind in Kind.all {
      waiting = work.queue.filter(case => case.doubt.kind == kind)
      if waiting.is_empty() { continue }
      <section>
        <h2>{kind.plural} <span>{waiting.size}</span></h2>
        for case in waiting key case.ticket().number { <Entry case={case}/> }
      </section>
    }
  </nav>
}

view Entry(case: Case) {
  live ticket = case.ticket()
  live is_open = place.case?.ticket().number == @ticket.number

  <button
    class="plain case"
    id={if @is_open { "open-case" }}
    aria-current={if @is_open { "true" }}
    on.click={place.open(@ticket.number)}
  >
    <strong>{@ticket.vehicle}</strong>
    if case.at_stake() is some(amount) {
      <span class="stake">"{words.dollars(amount.abs())} at stake"</span>
    }
    <span class="headline">{explain.headline(case)}</span>
    <small>
      {words.days(@ticket.date, case.last_ticket().date)}
      if case.visits.size > 1 { " · {case.visits.size} tickets" }
      " · {@ticket.hauler}"
    </small>
  </button>
}
