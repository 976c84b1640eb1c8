// The line that a spreadsheet draws when it's asked for a trend line.
import ./line { Line, Point, beats, has_room, max_points, scaled_error, scaled_miss }

part proofs/least_squares

pub spec fn share_one_x(points: [Point]) -> Bool {
  every point in points { point.x == points[0].x }
}

// Returns the line with the least total squared error. If the points all have the same x, every
// slope does equally well, and so there's no such line.
pub fn best_line(points: [Point]) -> Line? {
  claim (result is none) == share_one_x(points)
  claim if result is some(best) {
    every other: Line { not beats(other, best, points) }
  }

  claim if points.size <= max_points and result is some(best) { has_room(best) }

  count = i128(points.size)
  sum_x = points.sum(point => i128(point.x))
  sum_y = points.sum(point => i128(point.y))
  sum_xx = points.sum(point => i128(point.x) * point.x)
  sum_xy = points.sum(point => i128(point.x) * point.y)
  proof products_have_room(points)

  run = count * sum_xx - sum_x * sum_x
  proof spread_is_zero_only_in_a_column(points)
  if run == 0 { return none }

  best = Line { rise: count * sum_xy - sum_x * sum_y, base: sum_y * sum_xx - sum_x * sum_xy, run }
  proof formula_balances(best, points)
  prove every other: Line { not beats(other, best, points) } by {
    balanced_is_unbeaten(best, other, points)
  }

  best
}

// The line with this slope that passes through the points' average. The claim is the page's reason
// why a column has no slope: whichever one you ask for, it can't be beaten.
pub fn through_average(points: [Point], rise: Int, run: Int) -> Line {
  require points.size > 0 and run > 0
  claim result.rise * run == rise * result.run
  claim if share_one_x(points) {
    every other: Line { not beats(other, result, points) }
  }

  count = i128(points.size)
  sum_x = points.sum(point => i128(point.x))
  sum_y = points.sum(point => i128(point.y))
  tilted = Line { rise: count * rise, base: sum_y * run - sum_x * rise, run: count * run }
  prove sum_x == total_x(points) and sum_y == total_y(points)
  proof forces_from_totals(tilted, points)
  proof column_cannot_turn(tilted, points[0].x, points)
  prove every other: Line {
    if share_one_x(points) { not beats(other, tilted, points) }
  } by {
    if share_one_x(points) { balanced_is_unbeaten(tilted, other, points) }
  }

  tilted
}
