import ./helpers { points_at }

test "misses above and below the line both add their squares" {
  line = Line.through(Point { x: 2, y: 2 }, Point { x: 6, y: 4 })
  expect line.slope().to_float() == 0.5
  expect line.height_at(3).to_float() == 2.5

  // The misses are 2, -1.5 and 0.
  expect line.total_error(points_at([(0, 3), (3, 1), (4, 3)])).to_float() == 6.25
  expect line.total_error([]).to_float() == 0.0
}
