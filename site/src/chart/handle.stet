// Something in a chart to drag, or to move with the arrow keys.
import ../rules/line { Point }
import ./axis { Axis }
import ./frame { Frame }
import ./geometry { Spot, width }

// Remembers where the handle was taken hold of, so that it doesn't jump to the pointer.
data Grip { pointer: Int, offset: Spot }

// The handle is a button, on a layer that covers the chart. Its pointer events bubble to the layer,
// and so are measured from the chart's corner.
pub view Handle(frame: Frame, at: Point, on.move: Point, ...button) {
  var grip: Grip? = none

  fn grab(event: PointerEvent) {
    if event.button != 0 or @grip is not none { return }
    @grip = Grip { pointer: event.id, offset: frame.spot(at) - spot_under(frame, event) }
  }

  fn drag(event: PointerEvent) {
    if @grip is some(grip) and grip.pointer == event.id {
      on.move(frame.pulled(at, frame.point_at(spot_under(frame, event) + grip.offset)))
    }
  }

  fn let_go(event: PointerEvent) {
    if @grip?.pointer == event.id { @grip = none }
  }

  fn nudge(event: KeyEvent) {
    if event.alt or event.ctrl or event.meta { return }
    (right, up) = direction(event.key) else return
    event.prevent_default()
    steps = if event.shift { 10 } else { 1 }
    x = stepped(frame.across, at.x, right * steps)
    on.move(frame.pulled(at, Point { x, y: stepped(frame.up, at.y, up * steps) }))
  }

  spot = frame.spot(at)
  ways = if frame.across.period is none { "" } else { " up or down" }
  <div
    class="layer"
    on.pointerdown={grab(event)}
    on.pointermove={drag(event)}
    on.pointerup={let_go(event)}
    on.pointercancel={let_go(event)}
    on.lostpointercapture={if event.target_is_self { let_go(event) }}
  >
    <button
      type="button"
      class="plain handle"
      class.held={@grip is not none}
      aria-description="Drag it{ways}, or use the arrow keys."
      style.left="{spot.x / width * 100.0}%"
      style.top="{spot.y / frame.height * 100.0}%"
      on.keydown={nudge(event)}
      ...
    ></button>
  </div>
}

// The event has to come from an element that covers the chart exactly.
pub fn spot_under(frame: Frame, event: PointerEvent) -> Spot {
  Spot { x: event.x / event.width * width, y: event.y / event.height * frame.height }
}

table direction(key: Str) -> (Int, Int)? {
  "ArrowLeft"  => (-1, 0)
  "ArrowRight" => (1, 0)
  "ArrowUp"    => (0, 1)
  "ArrowDown"  => (0, -1)
  else         => none
}

fn stepped(axis: Axis, from: Int, steps: Int) -> Int {
  stride = max((axis.high - axis.low) / 200, 1)
  (from + steps * stride).clamp(axis.low, axis.high)
}
