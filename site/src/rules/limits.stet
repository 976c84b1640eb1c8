// How many points the fits have room for. The page never calls the functions here. They make the
// same calls as it does, so that those can be proved not to overflow.
import ./influence { leave_each_out, most_influential }
import ./least_squares { best_line }
import ./line { Coordinate, Point, max_points }
import ./median_slopes { median_line }

pub fn fit_by_squares(points: [Point], x: Coordinate) {
  require points.size <= max_points
  claim never panics

  _ = best_line(points)?.height_at(x)
}

pub fn fit_by_medians(points: [Point], x: Coordinate) {
  require points.size <= max_points
  claim never panics

  _ = median_line(points)?.height_at(x)
}

pub fn refit_each(points: [Point], x: Coordinate) {
  require points.size <= max_points
  claim never panics

  for refit in leave_each_out(points) { _ = refit.line?.height_at(x) }
}

// The exception is for the multiplying of big integers, which recurses on very long ones.
pub fn rank_the_refits(points: [Point]) {
  require points.size <= max_points
  claim never panics except ["deep recursion"]

  best = best_line(points) else return
  _ = most_influential(best, leave_each_out(points))
}
