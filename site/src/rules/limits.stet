// The page never calls the functions here. They make the same calls as it does, on no more points
// than it takes, so that those calls can be proved not to overflow.
import ./fraction { Fraction }
import ./influence { Refit, leave_each_out, most_influential }
import ./least_squares { best_line }
import ./line { Coordinate, Line, Point, has_room, max_points }
import ./median_slopes { median_line }

// Each of the fits below gives a line that meets this `require`.
pub fn follow(line: Line, x: Coordinate) -> Fraction {
  proved require has_room(line)
  claim never panics

  line.height_at(x)
}

pub fn fit_by_squares(points: [Point]) -> Line? {
  require points.size <= max_points
  claim never panics
  claim if result is some(line) { has_room(line) }

  best_line(points)
}

pub fn fit_by_medians(points: [Point]) -> Line? {
  require points.size <= max_points
  claim never panics
  claim if result is some(line) { has_room(line) }

  median_line(points)
}

pub fn refit_each(points: [Point]) -> List<Refit> {
  require points.size <= max_points
  claim never panics
  claim result.size == points.size
  claim every refit in result {
    if refit.line is some(line) { has_room(line) }
  }

  leave_each_out(points)
}

// The exception is for the multiplying of big integers, which recurses on very long ones.
pub fn rank_the_refits(line: Line, refits: [Refit]) -> List<Size> {
  claim never panics except ["deep recursion"]

  most_influential(line, refits)
}
