// A vehicle's weight history. Each bar runs from the empty weight that was used up to the loaded
// weight, so its length is the weight that's billed.
import ../place
import ../plot { Area, Frame, Slot, levels }
import ../rules/corrections { Correction }
import ../rules/history { Visit }
import ../rules/ledger { DatedWeight }
import ../rules/tickets { StrayExit, Ticket }
import ../words
import ../work
import ./overlay { Drag, Handles, Shading }

// Every vehicle's chart covers the whole month. It has room for its visits and for `others`.
pub fn frame_for(visits: [Visit], others: [Int]) -> Frame {
  var weights: List<Int> = copy others
  for visit in visits {
    weights.push(visit.loaded)
    if visit.bill is some(bill) { weights.push(bill.empty.weight) }
    if visit.on_file is some(figure) { weights.push(figure.weight) }
  }

  (first, last) = work.records.days() else panic("a month with a vehicle has days")
  Frame(first, last, weights)
}

// The decision that the clerk is thinking of making.
pub type Pending = nothing | pairing(StrayExit) | dating(DatedWeight, List<Correction>)

pub view Chart(visits: List<Visit>, ticket: Ticket, pending: Pending, on.adjust: DatedWeight) {
  var drag: Drag? = none

  // The axes hold still during a drag, or the line would run away from the pointer.
  live frame = match pending {
    :nothing => frame_for(visits, [])
    :pairing(exit) => frame_for(visits, [exit.weight])
    :dating(dated, _) => frame_for(visits, [@drag?.before.weight else dated.weight])
  }

  live slots = @frame.slots(visits)

  <figure class="chart">
    <svg
      role="img"
      aria-label="The weights of {ticket.hauler}'s {ticket.vehicle}, which the table below also lists"
      class.draggable={pending is :dating(_, _)}
      on.pointermove={if @drag is some(held) { on.adjust(held.follow(@frame, @slots, event)) }}
      on.pointerup={@drag = none}
      on.pointercancel={if @drag.take() is some(held) { on.adjust(held.before) }}
    >
      <Axes frame={@frame}/>
      <Weights frame={@frame} slots={@slots}/>
      if pending is :dating(dated, changes) {
        <Shading frame={@frame} slots={@slots} dated={dated} changes={changes}/>
      }
      for slot in @slots key slot.visit.ticket.number {
        if slot.visit.ticket.number == ticket.number {
          <Pin frame={@frame} slot={slot} pending={pending}/>
        }
        <rect
          class="target"
          role="presentation"
          x="{slot.left}%"
          width="{slot.room}%"
          height="100%"
          data-tip={summary(slot.visit)}
          on.click={place.open(slot.visit.ticket.number)}
        />
      }
      if pending is :dating(dated, _) {
        <Handles frame={@frame} slots={@slots} dated={dated} on.grab={@drag = value}/>
      }
    </svg>
    <Legend>
      if pending is :pairing(_) { <li><i class="key-stray"></i>"Stray exit"</li> }
    </Legend>
  </figure>
}

fn summary(visit: Visit) -> Text {
  start = "{words.day(visit.ticket.date)}, ticket {visit.ticket.number}"
  bill = visit.bill else return "{start}: {words.pounds(visit.loaded)} in, not billed"
  "{start}: {words.number(bill.loaded)} − {words.number(bill.empty.weight)} = {words.pounds(bill.weight)}"
}

view Axes(frame: Frame) {
  for weight in frame.gridlines() {
    y = frame.y(weight)
    <line class="gridline" x2="100%" y1="{y}%" y2="{y}%"/>
    <text class="weight-label" x="-8" y="{y}%" dy="4">{words.number(weight)}</text>
  }
  for day in frame.labeled_days() key day {
    x = frame.x(day) + frame.day_width() / 2.0
    <line class="tick" x1="{x}%" x2="{x}%" y1="100%" y2="101.5%"/>
    <text class="day-label" x="{x}%" y="100%" dy="19">{words.day(day)}</text>
  }
}

pub view Weights(frame: Frame, slots: List<Slot>) {
  for slot in slots key slot.visit.ticket.number {
    Visit { ticket, loaded, bill, .. } = slot.visit
    <g class="visit" class.doubtful={work.doubtful.has(ticket.number)}>
      if bill is some(billed) {
        <Bar class="load" area={frame.bar(slot, loaded, billed.empty.weight)}/>
      } else {
        <text class="unknown" x="{slot.center()}%" y="{frame.y(loaded)}%" dy="16">"?"</text>
      }
      cap = frame.bar(slot, loaded, loaded)
      <line class="cap" x1="{cap.x}%" x2="{cap.x + cap.width}%" y1="{cap.y}%" y2="{cap.y}%"/>
    </g>
  }
  for index, level in levels(slots) key index {
    y = frame.y(level.figure.weight)
    <line
      class="level"
      class.dated={level.figure.source == :dated}
      x1="{level.left}%"
      x2="{level.right}%"
      y1="{y}%"
      y2="{y}%"
    />
  }
  for slot in slots key slot.visit.ticket.number {
    empty = slot.visit.bill?.empty else continue
    if not empty.source.is_measured and empty.source != :estimate { continue }
    <circle
      class={if empty.source.is_measured { "exit" } else { "estimate" }}
      cx="{slot.center()}%"
      cy="{frame.y(empty.weight)}%"
      r="5"
    />
  }
}

pub view Bar(area: Area, ...rect) {
  <rect x="{area.x}%" y="{area.y}%" width="{area.width}%" height="{area.height}%" .../>
}

// Points out the ticket that's on the desk.
view Pin(frame: Frame, slot: Slot, pending: Pending) {
  <g class="pin">
    <line x1="{slot.center()}%" x2="{slot.center()}%" y1="-6" y2="{frame.y(slot.visit.loaded)}%"/>
    <text x="{slot.center()}%" y="-11">{slot.visit.ticket.number}</text>
  </g>
  if pending is :pairing(exit) {
    <circle class="stray" cx="{slot.center()}%" cy="{frame.y(exit.weight)}%" r="7"/>
  }
}

pub view Legend(children: view()) {
  <ul class="legend">
    <li><i class="key-load"></i>"Billed pounds"</li>
    <li><i class="key-doubtful"></i>"Doubtful"</li>
    <li><i class="key-exit"></i>"Measured exit"</li>
    <li><i class="key-stored"></i>"Stored figure"</li>
    <li><i class="key-dated"></i>"New empty weight"</li>
    <li><i class="key-estimate"></i>"Estimate"</li>
    children()
  </ul>
}
