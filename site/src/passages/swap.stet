// The fourth passage, in which swapping the axes gives a different line.
import ../chart/axis { Axis }
import ../chart/chart { Chart }
import ../chart/frame { Frame }
import ../chart/geometry { width }
import ../chart/marks { Dots, Squares, Tone, Trend }
import ../chart/motion { animate }
import ../rules/fraction { ratio }
import ../rules/least_squares { best_line }
import ../rules/line { Line, Point }
import ../story { close_frame, dollars, months, months_line }
import ./passage { Passage, Reading, Readings, Verdict }

// Both axes have the same scale, so swapping them is just turning the picture over.
const ads_axis = Axis { ..close_frame.across, high: 180 }
const sales_axis = Axis { ..close_frame.up, high: 180 }
const usual_frame = Frame { across: ads_axis, up: sales_axis, height: width }
const swapped_frame = Frame { across: sales_axis, up: ads_axis, height: width }

var is_swapped = false
var has_swapped = false
var turn = 0.0
var shows_ad_misses = false
var scatter_percent = 100

live points = months.map(month => tightened(month, @scatter_percent))
live swapped_points = @points.map(point => Point { x: point.y, y: point.x })
live sales_line = best_line(@points) else panic("the months differ in their spending")
live ads_line = best_line(@swapped_points) else panic("the months differ in their sales")

// The swapped line's slope, turned back into sales for each dollar of ads. These months always
// trend upward, so it has one.
live ads_line_slope = ratio(@ads_line.run, @ads_line.rise)

// Moves a month toward the line, so that it keeps this percentage of its miss.
fn tightened(month: Point, percent: Int) -> Point {
  on_line = months_line.height_at(month.x).to_float()
  y = on_line + (F64(month.y) - on_line) * F64(percent) / 100.0
  Point { ..month, y: y.round().to_int_clamped(sales_axis.low, sales_axis.high) }
}

action swap_axes() {
  restart if running

  @is_swapped = not @is_swapped
  @has_swapped = true
  if @is_swapped { @shows_ad_misses = true }
  (from, to) = (@turn, if @is_swapped { 1.0 } else { 0.0 })
  await animate(1100ms, progress => @turn = from * (1.0 - progress) + to * progress)
}

pub view Swap() {
  <Passage id="swap" title="Turn it on its side">
    <p>
      "Forget December for a moment. Why is " <b class="best">"this line"</b> " judged only by its "
      "misses up and down? Because of which column you put first."
    </p>
    <p>
      "Swap the axes, and the same recipe on the same dots draws "
      <b class="swapped">"a different line"</b>
      ". Swap them back to see why: its misses run sideways."
    </p>
    view picture() { <SwapChart/> }
    view panel() {
      <div><button class="primary" on.click={swap_axes()}>"Swap the axes"</button></div>
      <Readings>
        <Reading
          label="Sales per extra $1 of ads, by the usual line"
          value={dollars(@sales_line.slope())}
          tone={:best}
        />
        <Reading
          label="Sales per extra $1 of ads, by the swapped line"
          value={if @has_swapped { dollars(@ads_line_slope) } else { "?" }}
          tone={:swapped}
        />
      </Readings>
      if @has_swapped { <Comparison/> }
    }
  </Passage>
}

view Comparison() {
  <Verdict>
    if ratio(1, 1).is_below(@ads_line_slope) {
      "One line says that a dollar of ads brings back less than a dollar, and the other says more. "
    } else {
      "The tighter the dots, the more the two lines close up, like scissors. "
    }
    "Neither is wrong. " <b class="best">"One"</b> " predicts sales from spending, and "
    <b class="swapped">"the other"</b> " guesses spending from sales."
  </Verdict>
  <div class="row choices" role="group" aria-label="Which squares to draw">
    <button aria-pressed={not @shows_ad_misses} on.click={@shows_ad_misses = false}>
      "Misses in sales"
    </button>
    <button aria-pressed={@shows_ad_misses} on.click={@shows_ad_misses = true}>
      "Misses in spending"
    </button>
  </div>
  <label>
    "How scattered the dots are"
    <input type="range" min="0" max="100" value={edit @scatter_percent}/>
  </label>
}

view SwapChart() {
  <Chart
    frame={if @turn < 0.5 { usual_frame } else { swapped_frame }}
    label="The months, with a best line for each way round"
  >
    <TurnedOver share={@turn}>
      <Fit points={@points} line={@sales_line} tone={:best} has_squares={not @shows_ad_misses}/>
      if @has_swapped {
        <TurnedOver share={1.0}>
          <Fit
            points={@swapped_points}
            line={@ads_line}
            tone={:swapped}
            has_squares={@shows_ad_misses}
          />
        </TurnedOver>
      }
      <Dots frame={usual_frame} points={@points}/>
    </TurnedOver>
  </Chart>
}

view Fit(points: [Point], line: Line, tone: Tone, has_squares: Bool) {
  stroke = usual_frame.stroke(line)

  if has_squares {
    <Squares frame={usual_frame} points={points} stroke={stroke} tone={tone}/>
  }
  <Trend stroke={stroke} tone={tone}/>
}

// Turns a drawing about the chart's rising diagonal, like a page. At a share of 1, it's mirrored.
view TurnedOver(share: F64, children: view()) {
  (stay, shift) = (1.0 - share, share * width)

  <g transform="matrix({stay} {-share} {-share} {stay} {shift} {shift})">children()</g>
}
