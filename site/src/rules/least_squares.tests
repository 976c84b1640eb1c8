import ./helpers { points_at }

test "three points give the line that was worked out by hand" {
  // That's y = 1.5x + 0.5, which misses them by 0.5, -1 and 0.5.
  expect best_line(points_at([(0, 1), (1, 1), (2, 4)])) == Line { rise: 9, base: 3, run: 6 }
}

test "no points, one point and a column of points have no best line" {
  expect best_line([]) is none
  expect best_line(points_at([(3, 4)])) is none
  expect best_line(points_at([(3, 4), (3, 4)])) is none
  expect best_line(points_at([(3, 4), (3, 9), (3, -2)])) is none
}

test "one step out of a column is enough, however far it is from zero" {
  far = 9_999_999_999
  best = best_line(points_at([(far, 0), (far, 2), (far + 1, 8)])) else panic("there's a slope")
  expect best.rise == 7 * best.run
}
