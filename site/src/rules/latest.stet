// The latest time, which is often only partly over, and so is the first thing to test.
import ./least_squares { best_line, share_one_x }
import ./line { Coordinate, Point }

// The point to leave out, or why there isn't one. An influence test leaves out exactly one point,
// so it can't take away a time that several share.
pub type Latest = alone(at: Size) | shared(time: Coordinate, count: Size) | no_slope

pub fn find_latest(points: [Point]) -> Latest {
  claim (result is :no_slope) == share_one_x(points)
  claim if result is :alone(at) {
    at < points.size and every other, point in points { other == at or point.x < points[at].x }
  }

  claim if result is :shared(time, count) {
    count >= 2
      and count == points.count(point => point.x == time)
      and every point in points { point.x <= time }
  }

  if best_line(points) is none { return :no_slope }

  time = points.map(point => point.x).max() else panic("there's a point")
  count = points.count(point => point.x == time)
  if count > 1 { return :shared(time, count) }
  :alone(points.find_where(point => point.x == time) else panic("a point has that time"))
}

pub fn Latest.is_left_out(self, left_out: Size?) -> Bool { self is :alone(at) and left_out == at }

// The reader is told that the latest time is left out exactly when no point that's kept has it.
pub proof fn is_left_out_when_gone(points: [Point], left_out: Size?, time: Coordinate) {
  require not share_one_x(points) and if left_out is some(at) { at < points.size }
  require points.any(point => point.x == time) and points.all(point => point.x <= time)
  claim find_latest(points).is_left_out(left_out)
    == every at, point in points { left_out == at or point.x != time }
}
