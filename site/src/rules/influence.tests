import ./helpers { points_at }

fn leaders(points: [Point]) -> List<Size> {
  most_influential(best_line(points) else panic("there's a slope"), leave_each_out(points))
}

test "leaving out a point keeps its twin" {
  refits = leave_each_out(points_at([(1, 1), (1, 1), (2, 5)]))
  expect refits[0].kept == points_at([(1, 1), (2, 5)])
  expect refits[2] == Refit { kept: points_at([(1, 1), (1, 1)]), line: none }
}

test "a distant point matters more than a larger miss in the middle" {
  expect leaders(points_at([(0, 0), (2, 2), (4, 4), (2, 14), (30, 0)])) == [4]
}

test "a point that the slope can't do without matters most" {
  expect leaders(points_at([(8, 0), (8, 900), (19, 5), (8, 3)])) == [2]
  expect leaders(points_at([(0, 0), (1, 1)])) == [0, 1]
}

test "points that swing the slope equally far in opposite directions tie" {
  expect leaders(points_at([(0, 0), (1, 5), (2, 0)])) == [0, 2]
}

test "twins that tie are each named once" {
  expect leaders(points_at([(0, 0), (0, 0), (1, 6), (2, 0), (2, 0)])) == [0, 1, 3, 4]
}

test "no point is blamed when they all lie on the line" {
  expect leaders(points_at([(0, 1), (1, 3), (5, 11)])).is_empty()
}
