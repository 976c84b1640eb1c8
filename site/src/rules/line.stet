// Points and straight lines. All are made of whole numbers, so that no rule depends on rounding.

// A coordinate counts its axis's smallest steps, so on an axis of tenths, 125 stands for 12.5. The
// limit leaves room in an i128 for the products that a fit needs.
pub type Coordinate = Int where -10_000_000_000 <= it <= 10_000_000_000

pub data Point { x: Coordinate, y: Coordinate }

// The line y = (rise × x + base) / run. It can be as steep as you like, but not vertical.
pub data Line { rise: i128, base: i128, run: i128 } where run > 0

// How far the point is above the line, multiplied by the line's run to keep it whole.
pub spec fn scaled_miss(line: Line, point: Point) -> Int {
  point.y * line.run - line.rise * point.x - line.base
}

// The total squared error, multiplied by the square of the line's run.
pub spec fn scaled_error(line: Line, points: [Point]) -> Int {
  points.sum(point => scaled_miss(line, point) * scaled_miss(line, point))
}

// Whether `line` has a smaller total squared error than `rival`.
pub spec fn beats(line: Line, rival: Line, points: [Point]) -> Bool {
  scaled_error(line, points) * (rival.run * rival.run)
    < scaled_error(rival, points) * (line.run * line.run)
}
