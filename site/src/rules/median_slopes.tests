import ./fraction { Fraction, ratio }
import ./helpers { points_at }

// On so small a grid, drawn points are often twins, share a column or tie in their slopes.
type Nearby = Int where -2 <= it <= 2

// The votes, worked out from the points alone and not by the code that they check.
fn plain_slopes(points: [Point]) -> List<Fraction> {
  points.flat_map(from => {
    points.filter(to => to.x > from.x).map(to => ratio(to.y - from.y, to.x - from.x))
  })
}

fn plain_median(take numbers: List<Fraction>) -> Fraction {
  numbers.sort_with((a, b) => a.is_below(b))
  var rest = numbers[..]
  while rest.size > 2 { rest = rest[1..rest.size - 1] }

  (low, high) = (rest[0], rest[rest.size - 1])
  high.minus(high.minus(low).times(ratio(1, 2)))
}

fn expect_plain_medians(points: [Point]) {
  slopes = plain_slopes(points)
  expect pairs_by_slope(points).size == slopes.size
  expect (median_line(points) is none) == slopes.is_empty()

  line = median_line(points) else return
  slope = plain_median(slopes)
  heights = points.map(point => ratio(point.y, 1).minus(slope.times(ratio(point.x, 1))))
  expect line.slope().minus(slope).sign() == 0
  expect line.height_at(0).minus(plain_median(heights)).sign() == 0
}

test "it has the plain medians of any points" (points: List<Point>) { expect_plain_medians(points) }

test "it has the plain medians of crowded points" (places: List<(Nearby, Nearby)>) {
  expect_plain_medians(places.map(((x, y)) => Point { x, y }))
}

test "an even number of pairs gives the mean of the middle two slopes" {
  points = points_at([(0, 0), (1, 2), (2, 1), (4, 11)])
  slopes = pairs_by_slope(points).map(pair => ratio(pair.rise(), pair.run()).to_float())
  expect slopes == [-1.0, 0.5, 2.0, 2.75, 3.0, 5.0]

  // With that slope, the lines through the points start at 0, -0.375, -3.75 and 1.5.
  line = median_line(points) else panic("there's a slope")
  expect line.slope().to_float() == 2.375
  expect line.height_at(0).to_float() == -0.1875
}

test "two points in one column get no vote" {
  expect pairs_by_slope(points_at([(0, 0), (0, 5), (1, 1)])).size == 2
}

test "one stray point can't move the line off five that agree" (stray: Point) {
  points = points_at([(0, 1), (1, 3), (2, 5), (3, 7), (4, 9)]) + [stray]
  line = median_line(points) else panic("there's a slope")
  expect line.slope().to_float() == 2.0 and line.height_at(0).to_float() == 1.0
}

test "no more than half the pairs or the points are on either side of it" (points: List<Point>) {
  line = median_line(points) else return
  slopes = plain_slopes(points)
  expect 2 * slopes.count(slope => slope.is_below(line.slope())) <= slopes.size
  expect 2 * slopes.count(slope => line.slope().is_below(slope)) <= slopes.size

  sides = points.map(point => ratio(point.y, 1).minus(line.height_at(point.x)).sign())
  expect 2 * sides.count(side => side > 0) <= points.size
  expect 2 * sides.count(side => side < 0) <= points.size
}
