// Where things go in a chart. Floats begin here, and only ever decide what's drawn.
import ../rules/calendar { Period }
import ../rules/fraction { Fraction, is_less, ratio }
import ../rules/line { Coordinate, Line, Point, beats, scaled_error }

// Every chart is this wide in its own drawing units, whatever its size on the screen.
pub const width = 600.0

// Ten to any higher power wouldn't fit an Int.
const max_places = 18

// About this many characters fit across a chart on a phone.
const characters_across = 35

// An axis has a tick at every `step`, and its coordinates have this many decimal `places`. On an
// axis of times, they count a `period`.
pub data Axis {
  title: Text,
  low: Coordinate = 0,
  high: Coordinate,
  step: Int,
  places: Size = 1,
  period: Period? = none,
} where low < high and step > 0 and places <= max_places

pub data Frame { across: Axis, up: Axis, height: F64 = 480.0 }

// A place in the drawing, measured from its top left corner.
pub data Spot { x: F64, y: F64 }
pub Spot is vector

// A line in the drawing, given by its y at the left and right edges.
pub data Stroke { left: F64, right: F64 }
pub Stroke is vector

// A browser misplaces a line whose ends are very far outside the chart.
const reach = 10_000.0

// The part of a stroke that the browser is given.
pub data Span { from: Spot, to: Spot } where from.y.abs() <= reach and to.y.abs() <= reach

pub data Square { x: F64, y: F64, side: F64 }

// An axis that has round ticks, and room for all these coordinates.
pub fn Axis.around(
  coordinates: [Coordinate],
  title: Str,
  places: Size,
  period: Period? = none,
) -> Axis {
  claim every coordinate in coordinates { result.low <= coordinate <= result.high }
  claim if coordinates.all(coordinate => coordinate >= 0) { result.low >= 0 }

  (least, most) = (coordinates.min() else 0, coordinates.max() else 0)
  span = if most > least or period is not none { most - least } else { most.abs() }
  step = step_in_cycle(span.ceil_div(5), period?.cycle else 1)
  margin = step.ceil_div(4)
  start = if least >= 0 { max(least - margin, 0) } else { least - margin }
  low = start.floor_div(step) * step
  var axis = Axis {
    title,
    low,
    high: low + (most + margin - low).ceil_div(step) * step,
    step,
    places,
    period,
  }

  // Too few labels means an odd number of steps. One more puts a tick in the middle, for a third.
  if axis.thinned_labels().count(label => label is not none) < 3 { axis.high += step }
  axis
}

// A step that divides the cycle, or is a round number of cycles, so that ticks keep to the same
// months each year.
fn step_in_cycle(at_least: Int, cycle: Int) -> Int {
  for step in max(at_least, 1)..cycle {
    if cycle % step == 0 { return step }
  }

  cycle * round_step(at_least.ceil_div(cycle))
}

// The first of 1, 2, 5, 10, 20, 50 and so on that's large enough.
fn round_step(at_least: Int) -> Int {
  var power = 1
  loop {
    for factor in [1, 2, 5] {
      if factor * power >= at_least { return factor * power }
    }

    power *= 10
  }
}

// What one step of a coordinate stands for, such as a tenth.
pub fn Axis.unit(self) -> Fraction { ratio(1, 10.pow(@places)) }

// The time that a coordinate stands for, or the number with no needless zeros.
pub fn Axis.label_at(self, coordinate: Int) -> Text {
  @written(coordinate, @needs_commas(coordinate))
}

// Four digits may well be a year, which takes no comma.
fn Axis.needs_commas(self, coordinate: Int) -> Bool { coordinate.abs() >= 10_000 * 10.pow(@places) }

fn Axis.written(self, coordinate: Int, has_commas: Bool) -> Text {
  if @period is some(period) { return period.written(coordinate) }

  var places = @places
  while places > 0 and coordinate % 10.pow(@places - places + 1) == 0 { places -= 1 }

  text = ratio(coordinate, 1).times(@unit()).to_fixed(places)
  if has_commas { text } else { text.replace(",", "") }
}

pub fn Axis.ticks(self) -> List<Int> {
  List.filled_by((@high - @low) / @step + 1, i => @low + i * @step)
}

// The label at each tick. If one of them marks its thousands, they all do.
pub fn Axis.tick_labels(self) -> List<Text> {
  has_commas = @needs_commas(@low) or @needs_commas(@high)
  @ticks().map(tick => @written(tick, has_commas))
}

// The same, but only at every second or third tick or so, if they're too long to go side by side.
pub fn Axis.thinned_labels(self) -> List<Text?> {
  labels = @tick_labels()
  longest = labels.map(label => label.char_count()).max() else panic("an axis has ticks")
  stride = ((labels.size - 1) * (longest + 1)).ceil_div(characters_across)
  List.filled_by(labels.size, at => if at % stride == 0 { some(labels[at]) } else { none })
}

// How far along the axis a coordinate is, from 0 to 1.
pub fn Axis.share(self, coordinate: F64) -> F64 { (coordinate - F64(@low)) / F64(@high - @low) }

fn Axis.nearest(self, share: F64) -> Coordinate {
  (F64(@low) + share * F64(@high - @low)).round().to_int_clamped(@low, @high)
}

pub fn Frame.x_of(self, x: F64) -> F64 { @across.share(x) * width }
pub fn Frame.y_of(self, y: F64) -> F64 { (1.0 - @up.share(y)) * @height }

pub fn Frame.spot(self, point: Point) -> Spot {
  Spot { x: @x_of(F64(point.x)), y: @y_of(F64(point.y)) }
}

// The nearest point that's inside the frame.
pub fn Frame.point_at(self, spot: Spot) -> Point {
  Point { x: @across.nearest(spot.x / width), y: @up.nearest(1.0 - spot.y / @height) }
}

// Where a point goes when it's pulled toward another place. A time can't be changed.
pub fn Frame.pulled(self, point: Point, toward: Point) -> Point {
  if @across.period is none { toward } else { Point { ..point, y: toward.y } }
}

pub fn Frame.stroke(self, line: Line) -> Stroke {
  Stroke {
    left: @y_of(line.height_at(@across.low).to_float()),
    right: @y_of(line.height_at(@across.high).to_float()),
  }
}

pub fn Stroke.y_at(self, x: F64) -> F64 { @left + (@right - @left) * x / width }

pub fn Stroke.span(self) -> Span { Span { from: @within_reach(0.0), to: @within_reach(width) } }

// The stroke's spot at this x, or the nearest one along it that's within reach.
fn Stroke.within_reach(self, x: F64) -> Spot {
  y = @y_at(x).clamp(-reach, reach)
  Spot { x: if y == @y_at(x) { x } else { (y - @left) / (@right - @left) * width }, y }
}

// The square that has the miss as one of its sides. It goes on the side that a rising line leaves
// clear, unless it would then leave the chart and the other side has more room.
pub fn Stroke.square_to(self, spot: Spot) -> Square {
  line_y = @y_at(spot.x)
  side = (line_y - spot.y).abs()
  goes_left = if spot.y < line_y {
    spot.x >= min(side, width / 2.0)
  } else {
    spot.x > max(width - side, width / 2.0)
  }

  Square { x: if goes_left { spot.x - side } else { spot.x }, y: min(line_y, spot.y), side }
}

// A line's total squared error, in the units that the axis shows.
pub fn Frame.area(self, line: Line, points: [Point]) -> Fraction {
  spec scale = line.run * 10.power(@up.places)
  claim result.top() == scaled_error(line, points) and result.bottom() == scale * scale

  line.total_error(points).times(@up.unit()).times(@up.unit())
}

// In any chart's units, a line has the smaller area exactly when it beats the other.
pub proof fn areas_keep_order(frame: Frame, line: Line, rival: Line, points: [Point]) {
  claim is_less(frame.area(line, points), frame.area(rival, points)) == beats(line, rival, points)

  unit = 10.power(frame.up.places)
  scaling_keeps_order(
    scaled_error(line, points) * (rival.run * rival.run),
    scaled_error(rival, points) * (line.run * line.run),
    unit * unit,
  )
}
