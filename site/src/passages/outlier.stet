// The third passage, in which one distant point takes control of the line.
import ../chart/chart { Chart, Tag }
import ../chart/cloud { cloud }
import ../chart/handle { Handle }
import ../chart/marks { Dots, Squares, Trend }
import ../rules/fraction { Fraction, ratio }
import ../rules/influence { swing }
import ../rules/least_squares { best_line }
import ../rules/line { Line, Point }
import ../story { dollars, flop, hit, months, months_line, wide_frame }
import ./passage { Passage, Reading, Readings, Verdict }

table December | label: Str             | point: Point {
  hit          | "A big campaign works" | hit
  miss         | "A big campaign flops" | flop
  windfall     | "A windfall"           | Point { x: 100, y: 290 }
  ordinary     | "An ordinary month"    | Point { x: 115, y: 110 }
}

fn line_with(december: Point) -> Line {
  best_line(months + [december]) else panic("the other months differ in their spending")
}

// How many dollars the line rises at December, if December's sales rise by a thousand.
fn pull_of(december: Point) -> Fraction {
  raised = line_with(Point { ..december, y: december.y + 1 })
  rise = raised.height_at(december.x).minus(line_with(december).height_at(december.x))
  rise.times(ratio(1000, 1))
}

fn effect_on_slope(line: Line) -> Str {
  change = swing(months_line, line)
  if line.rise < 0 {
    return "One month has overruled eleven: more ads now go with lower sales."
  }

  if change.abs().is_below(ratio(1, 20)) { return "From here, December hardly turns the line." }
  if change.sign() < 0 {
    "December makes the ads look worse."
  } else {
    "December flatters the ads."
  }
}

pub view Outlier() {
  live year = cloud(months + [hit])
  live december = @year.points[months.size]
  live line = line_with(@december)

  <Passage id="outlier" title="One point takes over">
    <p>
      "The line’s slope is your conclusion: each extra $1 of ads goes with "
      "{dollars(months_line.slope())} of extra sales. Then December comes in, far from the rest."
    </p>
    <p>
      "Drag December around. Twice the miss makes four times the square, so "
      <b class="best">"the line"</b>
      " will let down eleven months to get nearer to one. And like a "
      "child on a seesaw, a point has more pull the further out it sits."
    </p>
    view picture() {
      <Chart frame={wide_frame} label="The best line with December, and without it">
        stroke = wide_frame.stroke(@line)
        <Squares frame={wide_frame} points={@year.points} stroke={stroke} tone={:best}/>
        <Trend stroke={wide_frame.stroke(months_line)} tone={:ghost}/>
        <Trend stroke={stroke} tone={:best}/>
        <Dots frame={wide_frame} points={months}/>
        view overlay() {
          <Tag frame={wide_frame} spot={wide_frame.spot(@december)}>"December"</Tag>
          <Handle
            class="knob yours"
            class.beckoning={@december == hit}
            aria-label="Move December"
            frame={wide_frame}
            at={@december}
            on.move={@year.move(months.size, value)}
          />
        }
      </Chart>
    }
    view panel() {
      <div class="row choices" role="group" aria-label="What happens in December">
        for choice in December.all {
          <button
            aria-pressed={@december == choice.point}
            on.click={@year.glide(months + [choice.point])}
          >
            {choice.label}
          </button>
        }
      </div>
      <Readings>
        <Reading label="Slope with December" value={dollars(@line.slope())} tone={:best}/>
        <Reading label="Slope without it" value={dollars(months_line.slope())} tone={:ghost}/>
      </Readings>
      <Verdict>
        "{effect_on_slope(@line)} If it sold $1,000 more, the line there would rise by "
        <b>"${pull_of(@december).to_fixed(0)}"</b> "."
      </Verdict>
    }
  </Passage>
}
