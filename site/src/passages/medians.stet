// The fifth passage, which compares least squares with a line built from median slopes.
import ../chart/chart { Chart }
import ../chart/cloud { cloud }
import ../chart/marks { Dots, Trend }
import ../chart/point_handles { PointHandles }
import ../rules/fraction { ratio }
import ../rules/least_squares { best_line }
import ../rules/line { Coordinate, Point }
import ../rules/median_slopes { Pair, median_line, middle_of, pairs_by_slope }
import ../story { month_names, slope_in_dollars, wide_frame }
import ./no_slope { NoSlope }
import ./passage { Passage, Reading, Readings }

const steady_year: List<Point> = [
  Point { x: 30, y: 52 },
  Point { x: 55, y: 46 },
  Point { x: 85, y: 90 },
  Point { x: 110, y: 83 },
  Point { x: 140, y: 124 },
  Point { x: 165, y: 117 },
  Point { x: 195, y: 158 },
  Point { x: 225, y: 152 },
  Point { x: 250, y: 190 },
  Point { x: 300, y: 203 },
  Point { x: 335, y: 246 },
  Point { x: 370, y: 258 },
]

// What the last months sell if they flop, starting from December.
const flop_sales: List<Coordinate> = [12, 30, 18, 34, 22]

fn year_with(flop_count: Int) -> List<Point> {
  var year = steady_year
  for i in 0..flop_count { year[year.size - 1 - i].y = flop_sales[i] }

  year
}

pub view Medians() {
  live year = cloud(year_with(1))
  live pairs = pairs_by_slope(@year.points)
  live median = median_line(@year.points)
  live best = best_line(@year.points)

  <Passage id="medians" title="Put it to a vote">
    <p>
      "Here’s a steadier year, and another way to choose. Join every pair of months, line up the "
      "slopes in order, and take the middle one. That gives the "
      <b class="median">"median line"</b>
      ", named for Theil and Sen."
    </p>
    <p>
      "However far December strays, it’s in just 11 of the 66 pairs, so it can nudge this line but "
      "can’t steer it as it does " <b class="best">"least squares"</b> ". A vote can still be "
      "swung, though. Drag any dot, or send in more flops."
    </p>
    view picture() {
      <Chart frame={wide_frame} label="A thread between every two months, and the two fitted lines">
        <Threads pairs={@pairs}/>
        if @best is some(best) { <Trend stroke={wide_frame.stroke(best)} tone={:best}/> }
        if @median is some(median) {
          <Trend stroke={wide_frame.stroke(median)} tone={:median}/>
        }
        <Dots frame={wide_frame} points={@year.points}/>
        view overlay() {
          <PointHandles
            frame={wide_frame}
            points={@year.points}
            names={month_names}
            on.move={@year.move(value.at, value.to)}
          />
        }
      </Chart>
    }
    view panel() {
      <div class="row choices" role="group" aria-label="How many campaigns flop">
        for count in 0..=flop_sales.size {
          <button
            aria-pressed={@year.points == year_with(count)}
            on.click={@year.glide(year_with(count))}
          >
            {count.with_noun("flop", "flops")}
          </button>
        }
      </div>
      <Readings>
        <Reading label="Median slope" value={slope_in_dollars(@median)} tone={:median}/>
        <Reading label="Least-squares slope" value={slope_in_dollars(@best)} tone={:best}/>
      </Readings>
      if @best is none {
        <NoSlope frame={wide_frame} points={@year.points}/>
      } else {
        <Ballot pairs={@pairs}/>
      }
    }
  </Passage>
}

view Threads(pairs: [Pair]) {
  (lower, upper) = middle_of(pairs.size)

  <g class="threads median">
    for i, pair in pairs key i {
      (from, to) = (wide_frame.spot(pair.left), wide_frame.spot(pair.right))
      <line class.middle={lower <= i <= upper} x1={from.x} y1={from.y} x2={to.x} y2={to.y}/>
    }
  </g>
}

// A bar for each pair. Its length follows the angle, since a slope can be as large as you like.
view Ballot(pairs: [Pair]) {
  (lower, upper) = middle_of(pairs.size)
  pitch = 400.0 / F64(pairs.size)

  <figure class="ballot median">
    <svg viewBox="0 -50 400 100" role="img" aria-label="The slopes of {pairs.size} pairs, in order">
      for i, pair in pairs key i {
        length = ratio(pair.rise(), pair.run()).to_float().atan() * 31.0
        <rect
          class.middle={lower <= i <= upper}
          x={F64(i) * pitch}
          y={min(-length, 0.0)}
          width={pitch * 0.75}
          height={max(length.abs(), 1.0)}
        />
      }
    </svg>
    <figcaption>
      <span>"Steepest fall"</span>
      <b>"The middle of {pairs.size} votes"</b>
      <span>"Steepest climb"</span>
    </figcaption>
  </figure>
}
