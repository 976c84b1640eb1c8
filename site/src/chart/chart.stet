// A chart's grid and axes. Its words are HTML and not SVG, so they stay readable when it shrinks.
import ./axis_labels { thinned_labels, tick_labels }
import ./frame { Frame }
import ./geometry { Spot, width }

// The children are drawn in the frame's drawing units, and are cut off at its edge. `marks` go over
// them, and show whole even on the edge. `overlay` is for handles and tags.
pub view Chart(
  frame: Frame,
  label: Str,
  children: view(),
  marks: view() = view() {},
  overlay: view() = view() {},
) {
  live labels = thinned_labels(frame.across)

  <div
    class="chart"
    style.--first-label="{@labels[0]?.char_count() else 0}ch"
    style.--last-label="{@labels[@labels.size - 1]?.char_count() else 0}ch"
  >
    <div class="title up">"↑ {frame.up.title}"</div>
    <div class="ticks up" aria-hidden="true">
      for shown in tick_labels(frame.up) { <div><span>{shown}</span></div> }
    </div>
    <div class="plot">
      <svg viewBox="0 0 {width} {frame.height}" role="img" aria-label={label}>
        <svg width={width} height={frame.height}>
          <Grid frame={frame}/>
          children()
        </svg>
        marks()
      </svg>
      overlay()
    </div>
    <div class="ticks across" aria-hidden="true">
      for at, thinned in @labels key at {
        <div>
          if thinned is some(shown) { <span>{shown}</span> }
        </div>
      }
    </div>
    <div class="title across">"{frame.across.title} →"</div>
  </div>
}

view Grid(frame: Frame) {
  <g class="grid">
    for tick in frame.across.ticks() {
      x = frame.x_of(F64(tick))
      <line x1={x} x2={x} y1="0" y2={frame.height}/>
    }
    for tick in frame.up.ticks() {
      y = frame.y_of(F64(tick))
      <line x1="0" x2={width} y1={y} y2={y}/>
    }
  </g>
}

// A few words above or below a spot. They slide inward as it nears a side, to stay over the chart.
// With `keeps_left`, they end at any spot in the chart's right half, and so cover nothing after it.
pub view Tag(
  frame: Frame,
  spot: Spot,
  children: view(),
  is_below: Bool = false,
  keeps_left: Bool = false,
) {
  across = spot.x / width * 100.0
  room = if keeps_left { max(across, 50.0) } else { 100.0 }

  <span
    class="tag"
    class.below={is_below}
    style.left="{across}%"
    style.top="{spot.y / frame.height * 100.0}%"
    style.max-width="{room}%"
    style.translate="{-across / room * 100.0}% -100%"
  >
    children()
  </span>
}

// A name in orange beside a spot, on the side that has more room.
pub view Name(frame: Frame, spot: Spot, children: view()) {
  <span
    class="name yours"
    class.leftward={spot.x > width / 2.0}
    style.left="{spot.x / width * 100.0}%"
    style.top="{spot.y / frame.height * 100.0}%"
  >
    children()
  </span>
}
