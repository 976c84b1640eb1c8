// The seventh passage, which squeezes the months into a column that has no slope.
import ../chart/chart { Chart }
import ../chart/marks { Dots, Squares, Tone, Trend }
import ../chart/motion { animate }
import ../rules/least_squares { best_line, through_average }
import ../rules/line { Point }
import ../story { close_frame, months, slope_in_dollars }
import ./no_slope { NoSlope }
import ./passage { Passage, Reading, Readings }

const fixed_budget = 100

// Slopes are in hundredths here. These few are drawn faintly, to stand for all those that tie.
const sample_tilts = [-240, -100, -40, 0, 40, 100, 240]

var squeeze_percent = 0
var tilt = 62

live points = months.map(month => squeezed(month, @squeeze_percent))
live best = best_line(@points)
live tilted = through_average(@points, @tilt, 100)

fn squeezed(month: Point, percent: Int) -> Point {
  distance = F64((month.x - fixed_budget) * (100 - percent)) / 100.0
  Point { ..month, x: fixed_budget + distance.round().to_int_clamped(-fixed_budget, fixed_budget) }
}

action squeeze_to(percent: Int) {
  restart if running

  from = F64(@squeeze_percent)
  await animate(1600ms, progress => {
    @squeeze_percent = (from + (F64(percent) - from) * progress).round().to_int_clamped(0, 100)
  })
}

pub view Column() {
  <Passage id="column" title="When there is no line">
    <p>
      "A slope says what happens to sales when spending changes. Now suppose that finance fixes "
      "the budget at $10,000, every month."
    </p>
    <p>
      "As the months close ranks, " <b class="best">"the line"</b> " has to explain the same sales "
      "with less and less, and its slope runs wild. What happens when they meet?"
    </p>
    view picture() { <ColumnChart/> }
    view panel() {
      <div>
        <button class="primary" on.click={squeeze_to(if @best is none { 0 } else { 100 })}>
          if @best is none { "Let the budget vary" } else { "Fix the budget" }
        </button>
      </div>
      <label>
        "How alike the budgets are"
        <input
          type="range"
          min="0"
          max="100"
          value={edit @squeeze_percent}
          on.input={squeeze_to.stop()}
        />
      </label>
      <Readings>
        <Reading label="Best slope" value={slope_in_dollars(@best)} tone={:best}/>
        if @best is none {
          <Reading label="Your slope" value={slope_in_dollars(@tilted)} tone={:yours}/>
          <Reading
            label="Your squares"
            value={close_frame.area(@tilted, @points).to_fixed(2)}
            tone={:yours}
          />
        }
      </Readings>
      if @best is none {
        <label>
          "Try any tilt"
          <input type="range" min="-400" max="400" value={edit @tilt}/>
        </label>
        <NoSlope frame={close_frame} points={@points}/>
      }
    }
  </Passage>
}

view ColumnChart() {
  <Chart frame={close_frame} label="The months, squeezed toward one column">
    if @best is none {
      for sample in sample_tilts {
        <Trend stroke={close_frame.stroke(through_average(@points, sample, 100))} tone={:ghost}/>
      }
    }
    stroke = close_frame.stroke(@best else @tilted)
    tone = if @best is none { Tone.yours } else { Tone.best }
    <Squares frame={close_frame} points={@points} stroke={stroke} tone={tone}/>
    <Trend stroke={stroke} tone={tone}/>
    <Dots frame={close_frame} points={@points}/>
  </Chart>
}
