// The draft of a new empty weight, drawn over the chart with handles to drag it by.
import ../plot { Frame, Slot }
import ../rules/containers { to_scale_step }
import ../rules/corrections { Correction }
import ../rules/ledger { DatedWeight }
import ../rules/tickets { max_pounds }
import ../words
import ./chart { Bar }

pub type Handle = first_day | last_day | weight

// `before` is the draft as it was when the handle was grabbed, at `client_y`.
pub data Drag { handle: Handle, before: DatedWeight, client_y: F64 }

// Where the draft is once the pointer has moved. The event is one on the whole chart. An edge
// moves by whole days, and keeps its time until the pointer is nearer to another place.
pub fn Drag.follow(self, frame: Frame, slots: [Slot], pointer: PointerEvent) -> DatedWeight {
  x = 100.0 * pointer.x / pointer.width
  (left, right) = frame.span(@before, slots)
  var dated = @before
  match @handle {
    :first_day => {
      day = frame.day_at(x + frame.day_width() / 2.0)
      if dated.from_time is not none and is_nearer(x, left, frame.x(day)) { return dated }
      dated.from = min(day, dated.through else day)
      dated.from_time = none
    }
    :last_day => {
      day = frame.day_at(x - frame.day_width() / 2.0)
      if dated.through_time is not none and is_nearer(x, right, frame.x(day) + frame.day_width()) {
        return dated
      }

      dated.through = max(day, dated.from)
      dated.through_time = none
    }
    :weight => {
      rise = (@client_y - pointer.client_y) / pointer.height * F64(frame.high - frame.low)
      dated.weight =
        (dated.weight + to_scale_step(rise)).clamp(max(frame.low, 1), min(frame.high, max_pounds))
    }
  }

  dated
}

fn is_nearer(x: F64, edge: F64, other: F64) -> Bool { (x - edge).abs() < (x - other).abs() }

// Shades the draft's days, and marks the part of each bar that it would add or take away.
pub view Shading(frame: Frame, slots: List<Slot>, dated: DatedWeight, changes: List<Correction>) {
  live by_number = Map.of(changes, change => (change.ticket.number, change))

  (left, right) = frame.span(dated, slots)

  <rect class="days" x="{left}%" width="{right - left}%" height="100%"/>
  for slot in slots key slot.visit.ticket.number {
    change = @by_number.get(slot.visit.ticket.number) else continue
    earlier = change.before else continue
    <Bar
      class={if change.pounds() > 0 { "added" } else { "removed" }}
      area={frame.bar(slot, earlier.empty.weight, dated.weight)}
    />
  }
}

pub view Handles(frame: Frame, slots: List<Slot>, dated: DatedWeight, on.grab: Drag) {
  (left, right) = frame.span(dated, slots)
  y = frame.y(dated.weight)

  for handle in [Handle.weight, :first_day, :last_day] {
    // The empty handler keeps the pointer captured when it leaves the chart.
    <g
      class="handle {handle.name}"
      on.pointerdown={
        if event.button == 0 {
          on.grab(Drag { handle, before: dated, client_y: event.client_y })
        }
      }
      on.pointermove={}
    >
      if handle == :weight {
        <line class="reach" x1="{left}%" x2="{right}%" y1="{y}%" y2="{y}%"/>
        <line class="proposed" x1="{left}%" x2="{right}%" y1="{y}%" y2="{y}%"/>
        <rect class="tag" x="{(left + right) / 2.0}%" y="{y}%" width="84" height="20" rx="10"/>
        <text x="{(left + right) / 2.0}%" y="{y}%" dy="22">"↕ {words.pounds(dated.weight)}"</text>
      } else {
        x = if handle == :first_day { left } else { right }
        <line class="reach" x1="{x}%" x2="{x}%" y2="100%"/>
        <line class="edge" x1="{x}%" x2="{x}%" y2="100%"/>
        <rect class="grip" x="{x}%" width="9" height="26" rx="3"/>
      }
    </g>
  }
}
