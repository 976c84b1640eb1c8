// A forecast, which is a line's height at a time after all the points.
import ./line { Coordinate, Point }

pub const max_ahead = 100

pub type Ahead = Int where 1 <= it <= max_ahead

// The time that's this many periods after the latest point, wherever that is among the rows.
pub fn time_ahead(points: [Point], ahead: Ahead) -> Coordinate {
  require points.size > 0
  claim any point in points { result == point.x + ahead }
  claim every point in points { result >= point.x + ahead }

  (points.map(point => point.x).max() else panic("there's a point")) + ahead
}
