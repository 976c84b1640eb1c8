// Points and straight lines. All are made of whole numbers, so that no rule depends on rounding.
import big { Integer }
import ./fraction { Fraction, ratio }

// A coordinate counts its axis's smallest steps, so on an axis of tenths, 125 stands for 12.5. The
// limit leaves room in an i128 for the products that a fit needs.
pub type Coordinate = Int where -10_000_000_000 <= it <= 10_000_000_000

pub data Point { x: Coordinate, y: Coordinate }

// The line y = (rise × x + base) / run. It can be as steep as you like, but not vertical.
pub data Line { rise: i128, base: i128, run: i128 } where run > 0

// The fits are proved not to overflow with up to this many points, wherever they are.
pub const max_points = 100

// Whether the line can be followed to any coordinate without overflowing an i128.
pub spec fn has_room(line: Line) -> Bool {
  -(1 << 90) <= line.rise <= 1 << 90
    and line.run <= 1 << 90
    and -(1 << 124) <= line.base <= 1 << 124
}

// How far the point is above the line, multiplied by the line's run to keep it whole.
pub spec fn scaled_miss(line: Line, point: Point) -> Int {
  point.y * line.run - line.rise * point.x - line.base
}

// The total squared error, multiplied by the square of the line's run.
pub spec fn scaled_error(line: Line, points: [Point]) -> Int {
  points.sum(point => scaled_miss(line, point) * scaled_miss(line, point))
}

// Whether `line` has a smaller total squared error than `rival`.
pub spec fn beats(line: Line, rival: Line, points: [Point]) -> Bool {
  scaled_error(line, points) * (rival.run * rival.run)
    < scaled_error(rival, points) * (line.run * line.run)
}

pub fn Line.through(left: Point, right: Point) -> Line {
  require left.x < right.x
  claim scaled_miss(result, left) == 0 and scaled_miss(result, right) == 0

  (rise, run) = (i128(right.y - left.y), i128(right.x - left.x))
  Line { rise, base: run * left.y - rise * left.x, run }
}

pub fn Line.slope(self) -> Fraction { ratio(@rise, @run) }

pub fn Line.height_at(self, x: Coordinate) -> Fraction {
  claim result.top() == @rise * x + @base and result.bottom() == @run

  ratio(@rise * x + @base, @run)
}

// The total area of the squares that are drawn on the line's misses.
pub fn Line.total_error(self, points: [Point]) -> Fraction {
  claim result.top() == scaled_error(self, points) and result.bottom() == @run * @run

  var total = Integer.from_int(0)
  for at, point in points {
    invariant total.value() == scaled_error(self, points[..at])

    miss = Integer.from_i128(@run * point.y - @rise * point.x - @base)
    total = total.add(miss.mul(miss))
  }

  run = Integer.from_i128(@run)
  Fraction(total, run.mul(run))
}
