// Every vehicle's month at a glance, so that the clerk can spot what the queue didn't.
import text_search
import ../place
import ../rules/doubts { usual_load }
import ../words
import ../work
import ./chart { Legend, Weights, frame_for }

const cards_at_a_time = 24

pub view Fleet() {
  var search = ""
  var limit = cards_at_a_time
  live found = work.records.visits
    .map((_, tickets) => (tickets[0].hauler, tickets[0].vehicle))
    .filter(((hauler, vehicle)) => text_search.contains("{vehicle} {hauler}", @search))
    .sorted()

  <div class="screen">
    <header class="row">
      <hgroup>
        <h1>"Every vehicle"</h1>
        <p>
          "Each bar runs from a truck's empty weight up to its loaded weight. Look for exits that leave the line."
        </p>
      </hgroup>
      <input
        class="end"
        type="search"
        aria-label="Find a vehicle"
        placeholder="Vehicle or hauler"
        value={edit @search}
      />
    </header>
    <Legend/>
    if @found.is_empty() { <p class="empty">"No vehicle matches that."</p> }
    <div class="fleet">
      for (_, vehicle) in @found[..min(@limit, @found.size)] key vehicle {
        <Card vehicle={vehicle}/>
      }
    </div>
    if @found.size > @limit {
      <button on.click={@limit += cards_at_a_time}>
        "Show more of the {@found.size} vehicles"
      </button>
    }
  </div>
}

view Card(vehicle: Text) {
  live visits = work.current.history(vehicle)
  live doubted = @visits.filter(visit => work.doubtful.has(visit.ticket.number))
  live frame = frame_for(@visits, [])

  first = @doubted.first() else @visits.first() else return

  <button class="plain vehicle" on.click={place.open(first.ticket.number)}>
    <span class="title">
      <span class="plate">{vehicle}</span>
      if not @doubted.is_empty() {
        <span class="badge warning">"{@doubted.size} in doubt"</span>
      }
    </span>
    <span>{first.ticket.hauler}</span>
    <svg aria-hidden="true"><Weights frame={@frame} slots={@frame.slots(@visits)}/></svg>
    <small class="muted">
      {words.count(@visits.size, "visit")}
      if usual_load(@visits) is some(load) { ", usually with {words.pounds(load)}" }
    </small>
  </button>
}
