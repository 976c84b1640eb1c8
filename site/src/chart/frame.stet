// A chart's two axes, which carry exact points and lines into its drawing, and a drag back out.
import ../rules/fraction { Fraction, is_less }
import ../rules/line { Line, Point, beats, scaled_error }
import ./axis { Axis }
import ./geometry { Spot, Stroke, width }

pub data Frame { across: Axis, up: Axis, height: F64 = 480.0 }

pub fn Frame.x_of(self, x: F64) -> F64 { @across.share(x) * width }
pub fn Frame.y_of(self, y: F64) -> F64 { (1.0 - @up.share(y)) * @height }

pub fn Frame.spot(self, point: Point) -> Spot {
  Spot { x: @x_of(F64(point.x)), y: @y_of(F64(point.y)) }
}

// The nearest point that's inside the frame.
pub fn Frame.point_at(self, spot: Spot) -> Point {
  Point { x: @across.nearest(spot.x / width), y: @up.nearest(1.0 - spot.y / @height) }
}

// Where a point goes when it's pulled toward another place. A time can't be changed.
pub fn Frame.pulled(self, point: Point, toward: Point) -> Point {
  if @across.period is none { toward } else { Point { ..point, y: toward.y } }
}

pub fn Frame.stroke(self, line: Line) -> Stroke {
  Stroke {
    left: @y_of(line.height_at(@across.low).to_float()),
    right: @y_of(line.height_at(@across.high).to_float()),
  }
}

// A line's total squared error, in the units that the axis shows.
pub fn Frame.area(self, line: Line, points: [Point]) -> Fraction {
  spec scale = line.run * 10.power(@up.places)
  claim result.top() == scaled_error(line, points) and result.bottom() == scale * scale

  line.total_error(points).times(@up.unit()).times(@up.unit())
}

// In any chart's units, a line has the smaller area exactly when it beats the other.
pub proof fn areas_keep_order(frame: Frame, line: Line, rival: Line, points: [Point]) {
  claim is_less(frame.area(line, points), frame.area(rival, points)) == beats(line, rival, points)

  unit = 10.power(frame.up.places)
  scaling_keeps_order(
    scaled_error(line, points) * (rival.run * rival.run),
    scaled_error(rival, points) * (line.run * line.run),
    unit * unit,
  )
}
