// The Theil–Sen line, in which every pair of points gets one vote on the slope.
import ./fraction { order_has_no_gap }
import ./least_squares { share_one_x }
import ./line { Line, Point, has_room, scaled_miss }

part proofs/median_slopes

// Two points that have a slope between them, which two in one column don't.
pub data Pair { left: Point, right: Point } where left.x < right.x

pub fn Pair.rise(self) -> i128 { @right.y - @left.y }
pub fn Pair.run(self) -> i128 { @right.x - @left.x }

spec fn climbs_slower(a: Pair, b: Pair) -> Bool {
  (a.right.y - a.left.y) * (b.right.x - b.left.x) < (b.right.y - b.left.y) * (a.right.x - a.left.x)
}

// This is positive if the pair votes for a greater slope than the line's, and negative for a
// lesser.
spec fn lean(pair: Pair, line: Line) -> Int {
  (pair.right.y - pair.left.y) * line.run - line.rise * (pair.right.x - pair.left.x)
}

// Every pair, from the one that falls fastest to the one that climbs fastest.
pub fn pairs_by_slope(points: [Point]) -> List<Pair> {
  claim result.is_empty() == share_one_x(points)

  // Each two points that have a slope get exactly one vote. A point's twin has votes of its own.
  claim every pair: Pair {
    result.count_of(pair) == points.count_of(pair.left) * points.count_of(pair.right)
  }

  claim result.sorted(climbs_slower)

  var pairs = List<Pair>()
  for at, point in points {
    // The points so far have all their votes, since each is paired with those before it.
    invariant every pair: Pair {
      pairs.count_of(pair) == points[..at].count_of(pair.left) * points[..at].count_of(pair.right)
    }

    pairs.append(pairs_with(point, points[..at]))
  }

  pairs.sort_with((a, b) => a.rise() * b.run() < b.rise() * a.run())
  pairs
}

// How many of the others make this pair with the point.
spec fn partners(pair: Pair, point: Point, others: [Point]) -> Int {
  if point == pair.left { return others.count_of(pair.right) }
  if point == pair.right { others.count_of(pair.left) } else { 0 }
}

fn pairs_with(point: Point, others: [Point]) -> List<Pair> {
  claim result.is_empty() == every other in others { other.x == point.x }
  claim every pair: Pair { result.count_of(pair) == partners(pair, point, others) }

  var pairs = List<Pair>()
  for other in others {
    if other.x < point.x { pairs.push(Pair { left: other, right: point }) }
    if other.x > point.x { pairs.push(Pair { left: point, right: other }) }
  }

  pairs
}

// The positions of the two middle items, which are the same if the count is odd.
pub fn middle_of(count: Size) -> (Int, Int) { ((count - 1) / 2, count / 2) }

// Whether no more than half the points are above the line, and no more than half are below it.
spec fn halves(line: Line, points: [Point]) -> Bool {
  2 * points.count(point => scaled_miss(line, point) > 0) <= points.size
    and 2 * points.count(point => scaled_miss(line, point) < 0) <= points.size
}

// The line that has the median of the pairs' slopes, and passes through the middle of the points.
pub fn median_line(points: [Point]) -> Line? {
  claim (result is none) == share_one_x(points)

  // No more than half the votes are for a greater slope, or for a lesser one.
  claim if result is some(line) {
    votes = pairs_by_slope(points)
    2 * votes.count(pair => lean(pair, line) > 0) <= votes.size
      and 2 * votes.count(pair => lean(pair, line) < 0) <= votes.size
  }

  // Its slope is as far above one of the middle two votes as it is below the other.
  claim if result is some(line) {
    votes = pairs_by_slope(points)
    (low, high) = (votes[(votes.size - 1) / 2], votes[votes.size / 2])
    lean(low, line) * (high.right.x - high.left.x) == -lean(high, line) * (low.right.x - low.left.x)
  }

  claim if result is some(line) { halves(line, points) }
  claim if result is some(line) { has_room(line) }

  pairs = pairs_by_slope(points)
  if pairs.is_empty() { return none }
  (lower, upper) = middle_of(pairs.size)
  (a, b) = (pairs[lower], pairs[upper])
  line = through_the_middle(points, a.rise() * b.run() + b.rise() * a.run(), 2 * a.run() * b.run())
  proof middle_splits_the_votes(pairs, line)
  line
}

// Of the lines with this slope through each point, returns the median one.
fn through_the_middle(points: [Point], rise: i128, run: i128) -> Line {
  proved require -(1 << 70) <= rise <= 1 << 70 and 0 < run <= 1 << 70
  claim result.rise == 2 * rise and result.run == 2 * run
  claim halves(result, points)
  claim has_room(result)

  bases = points.map(point => run * point.y - rise * point.x).sorted()
  prove every base in bases { -(1 << 110) <= base <= 1 << 110 }
  (lower, upper) = middle_of(bases.size)
  line = Line { rise: 2 * rise, base: bases[lower] + bases[upper], run: 2 * run }
  proof at_most_half(bases, base => 2 * base > line.base)
  proof at_most_half(bases, base => 2 * base < line.base)
  line
}
