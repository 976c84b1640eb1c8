// The second passage, which shows why there's just one best line.
import ../chart/chart { Chart }
import ../chart/geometry { Spot, width }
import ../chart/handle { Handle }
import ../rules/ends { Ends }
import ../rules/line { Point }
import ../story { close_frame }
import ./attempt
import ./hand_chart { Drawing }
import ./passage { Passage, Reading, Readings }
import ./valley_map { beside_best, map_frame, on_ring, ring }

const ring_areas = [800, 600, 450, 325, 225, 150, 100, 75]

// The rings are numbered along this angle, on which most of them are in sight.
const label_angle = -1.75

pub view Valley() {
  <Passage id="valley" title="Why you can’t beat it">
    <p>
      "Your line comes down to two numbers: the heights of its two ends. So every line that you "
      "could draw is one spot on this map, and your tries so far have left a "
      <b class="yours">"trail"</b> "."
    </p>
    <p>
      "Think of the squares’ area as the height of the land. It makes one smooth bowl, with one "
      <b class="best">"lowest point"</b> ". You felt your way down. A spreadsheet has a formula "
      "that goes straight there."
    </p>
    view picture() { <ValleyChart/> }
    view panel() {
      <div class="here">
        <svg
          viewBox="0 0 {width} {close_frame.height}"
          role="img"
          aria-label="The line at your spot"
        >
          <Drawing/>
        </svg>
        <Readings>
          <Reading label="Area at your spot" value={attempt.area.to_fixed(2)} tone={:yours}/>
        </Readings>
      </div>
      <div tabindex="-1">
        if attempt.is_revealed {
          <p class="muted">"Drag your spot round a ring. The line swings, but the area holds."</p>
        } else {
          <button class="primary" on.click={attempt.reveal_best()}>"Reveal the bowl"</button>
        }
      </div>
    }
  </Passage>
}

view ValleyChart() {
  <Chart frame={map_frame} label="A map of all lines, with the trail of those that you’ve tried">
    if attempt.is_revealed { <g opacity={attempt.reveal_progress}><Bowl/></g> }
    <polyline
      class="trail yours"
      points={path(attempt.trail.map(tried => map_frame.spot(place(tried))))}
    />
    view overlay() {
      <Handle
        class="knob yours"
        aria-label="Your spot on the map"
        frame={map_frame}
        at={place(attempt.held)}
        on.move={attempt.move_to(Ends { left: value.x, right: value.y })}
      />
    }
  </Chart>
}

view Bowl() {
  <g class="best">
    for area in ring_areas { <polygon points={path(ring(area))}/> }
    for area in ring_areas {
      spot = on_ring(area, label_angle)
      <text x={spot.x} y={spot.y}>"{area}"</text>
    }
    lowest = beside_best(0.0, 0.0)
    <circle class="lowest" cx={lowest.x} cy={lowest.y} r="6"/>
    <text x={lowest.x} y={lowest.y - 22.0}>{attempt.best_area.to_fixed(2)}</text>
  </g>
}

fn place(drawn: Ends) -> Point { Point { x: drawn.left, y: drawn.right } }

fn path(spots: [Spot]) -> Text {
  spots.map(spot => "{spot.x.to_fixed(1)},{spot.y.to_fixed(1)}").join(" ")
}
