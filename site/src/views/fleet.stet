// Every vehicle's month at a glance, so that the clerk can spot what the queue didn't.
import text_search
import ../place
import ../rules/doubts { usual_load }
import ../rules/tickets { Truck }
import ../words
import ../work
import ./chart { Legend, Weights, frame_for }

const cards_at_a_time = 24

pub view Fleet() {
  var search = ""
  var limit = cards_at_a_time
  live found = work.records.visits.keys()
    .filter(truck => text_search.contains("{truck.vehicle} {truck.hauler}", @search))
    .sorted_by(truck => (truck.hauler, truck.vehicle))

  <div class="screen">
    <header class="row">
      <hgroup>
        <h1>"Every vehicle"</h1>
        <p>
          "Each bar runs from a truck's empty weight up to its loaded weight. Look for exits that leave the line."
        </p>
      </hgroup>
      <input
        class="end"
        type="search"
        aria-label="Find a vehicle"
        placeholder="Vehicle or hauler"
        value={edit @search}
      />
    </header>
    <Legend/>
    if @found.is_empty() { <p class="empty">"No vehicle matches that."</p> }
    <div class="fleet">
      for truck in @found[..min(@limit, @found.size)] key truck {
        <Card truck={truck}/>
      }
    </div>
    if @found.size > @limit {
      <button on.click={@limit += cards_at_a_time}>
        "Show more of the {@found.size} vehicles"
      </button>
    }
  </div>
}

view Card(truck: Truck) {
  live visits = work.current.history(truck)
  live doubted = @visits.filter(visit => work.doubtful.has(visit.ticket.number))
  live frame = frame_for(@visits, [])
  live voids = work.records.tickets_of(truck).size - @visits.size

  first = @doubted.first()?.ticket else work.records.tickets_of(truck).first() else return

  <button class="plain vehicle" on.click={place.open(first.number)}>
    <span class="title">
      <span class="plate">{truck.vehicle}</span>
      if not @doubted.is_empty() {
        <span class="badge warning">"{@doubted.size} in doubt"</span>
      }
    </span>
    <span>{truck.hauler}</span>
    <svg aria-hidden="true"><Weights frame={@frame} slots={@frame.slots(@visits)}/></svg>
    <small class="muted">
      {words.count(@visits.size, "visit")}
      if usual_load(@visits) is some(load) { ", usually with {words.pounds(load)}" }
      if @voids > 0 { ", and {@voids} void" }
    </small>
  </button>
}
