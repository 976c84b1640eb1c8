// Why the formula in `best_line` can't be beaten. Its line is balanced, like a seesaw on which each
// point pushes as hard as it's missed, and any move away from a balanced line adds to the error.
part of least_squares

spec fn total_x(points: [Point]) -> Int { points.sum(point => point.x) }
spec fn total_y(points: [Point]) -> Int { points.sum(point => point.y) }
spec fn total_xx(points: [Point]) -> Int { points.sum(point => point.x * point.x) }
spec fn total_xy(points: [Point]) -> Int { points.sum(point => point.x * point.y) }

// How hard the misses lift the line, and how hard they turn it.
spec fn lift(line: Line, points: [Point]) -> Int { points.sum(point => scaled_miss(line, point)) }

spec fn turn(line: Line, points: [Point]) -> Int {
  points.sum(point => scaled_miss(line, point) * point.x)
}

proof fn forces_from_totals(line: Line, points: [Point]) {
  claim lift(line, points)
    == line.run * total_y(points) - line.rise * total_x(points) - line.base * points.size
  claim turn(line, points)
    == line.run * total_xy(points) - line.rise * total_xx(points) - line.base * total_x(points)

  if points.size > 0 { forces_from_totals(line, points[..points.size - 1]) }
}

proof fn formula_balances(line: Line, points: [Point]) {
  require line.run == spread(points)
  require line.rise == points.size * total_xy(points) - total_x(points) * total_y(points)
  require line.base == total_y(points) * total_xx(points) - total_x(points) * total_xy(points)
  claim lift(line, points) == 0 and turn(line, points) == 0

  forces_from_totals(line, points)
}

proof fn square_is_nonnegative(n: Int) { claim n * n >= 0 }

// Moving to another line can save no more error than the first line's lift and turn allow.
proof fn saving_is_limited(line: Line, other: Line, points: [Point]) {
  spec tilt = line.rise * other.run - other.rise * line.run
  spec shift = line.base * other.run - other.base * line.run
  claim scaled_error(other, points) * (line.run * line.run)
    >= scaled_error(line, points) * (other.run * other.run)
      + 2 * other.run * (tilt * turn(line, points) + shift * lift(line, points))

  if points.last() is some(last) {
    saving_is_limited(line, other, points[..points.size - 1])
    square_is_nonnegative(tilt * last.x + shift)
  }
}

proof fn balanced_is_unbeaten(line: Line, other: Line, points: [Point]) {
  require lift(line, points) == 0 and turn(line, points) == 0
  claim not beats(other, line, points)

  saving_is_limited(line, other, points)
}

// The sum of the squared horizontal distances between every two points.
spec fn spread(points: [Point]) -> Int {
  points.size * total_xx(points) - total_x(points) * total_x(points)
}

spec fn spread_around(x: Int, points: [Point]) -> Int {
  total_xx(points) - 2 * x * total_x(points) + points.size * x * x
}

proof fn spread_around_is_zero_only_there(x: Int, points: [Point]) {
  claim spread_around(x, points) >= 0
  claim (spread_around(x, points) == 0) == every point in points { point.x == x }

  if points.last() is some(last) {
    rest = points[..points.size - 1]
    spread_around_is_zero_only_there(x, rest)
    prove spread_around(x, points) == spread_around(x, rest) + (last.x - x) * (last.x - x)
  }
}

proof fn spread_is_zero_only_in_a_column(points: [Point]) {
  claim spread(points) >= 0
  claim (spread(points) == 0) == share_one_x(points)

  if points.last() is some(last) {
    rest = points[..points.size - 1]
    spread_is_zero_only_in_a_column(rest)
    spread_around_is_zero_only_there(last.x, rest)

    // A new point adds its squared distance from each of the others.
    prove spread(points) == spread(rest) + spread_around(last.x, rest)
  }
}

proof fn column_cannot_turn(line: Line, x: Int, points: [Point]) {
  claim if every point in points { point.x == x } { turn(line, points) == x * lift(line, points) }

  if points.size > 0 { column_cannot_turn(line, x, points[..points.size - 1]) }
}

// The rest shows that the formula doesn't overflow.
spec fn fits_bits(n: Int, bits: Size) -> Bool { -(1 << bits) <= n <= 1 << bits }

proof fn totals_are_limited(points: [Point]) {
  spec reach = points.size * 10_000_000_000
  claim -reach <= total_x(points) <= reach and -reach <= total_y(points) <= reach
  claim 0 <= total_xx(points) <= reach * 10_000_000_000
  claim -reach * 10_000_000_000 <= total_xy(points) <= reach * 10_000_000_000

  if points.size > 0 { totals_are_limited(points[..points.size - 1]) }
}

proof fn product_is_limited(a: Int, most_a: Int, b: Int, most_b: Int) {
  require -most_a <= a <= most_a and -most_b <= b <= most_b
  claim -most_a * most_b <= a * b <= most_a * most_b
}

proof fn products_have_room(points: [Point]) {
  claim if points.size <= max_points {
    fits_bits(points.size * total_xx(points), 81)
      and fits_bits(points.size * total_xy(points), 81)
      and fits_bits(total_x(points) * total_x(points), 80)
      and fits_bits(total_x(points) * total_y(points), 80)
      and fits_bits(total_y(points) * total_xx(points), 114)
      and fits_bits(total_x(points) * total_xy(points), 114)
  }

  if points.size <= max_points {
    totals_are_limited(points)
    product_is_limited(points.size, 1 << 7, total_xx(points), 1 << 74)
    product_is_limited(points.size, 1 << 7, total_xy(points), 1 << 74)
    product_is_limited(total_x(points), 1 << 40, total_y(points), 1 << 40)
  }
}
