// The influence test, which refits the line without each point in turn.
import ./fraction { Fraction, order_has_no_gap }
import ./least_squares { best_line }
import ./line { Line, Point }

part proofs/influence

// The points that were kept, and their best line if they have one.
pub data Refit { kept: List<Point>, line: Line? }

// The refit at each position is the one that leaves out the point at that position. Points are left
// out by position and not by value, so that a point's twin stays in.
pub fn leave_each_out(points: [Point]) -> List<Refit> {
  claim result.size == points.size
  claim every at, refit in result {
    refit.kept == points[..at] + points[at + 1..] and refit.line == best_line(refit.kept)
  }

  // Putting the one point back restores the data, with nothing lost or counted twice.
  claim every at, refit in result { is_permutation(refit.kept + [points[at]], points) }

  var found = List<Refit>()
  for at in 0..points.size {
    var kept: List<Point> = points
    _ = kept.remove(at)
    found.push(Refit { line: best_line(kept), kept })
  }

  found
}

// How far apart two slopes are, multiplied by both runs.
spec fn scaled_swing(line: Line, refit: Line) -> Int {
  difference = refit.rise * line.run - line.rise * refit.run
  max(difference, -difference)
}

// Whether the first refit changes the slope more than the second does. Losing the slope altogether
// is the largest change there is.
spec fn changes_more(line: Line, first: Line?, second: Line?) -> Bool {
  b = second else return false
  a = first else return true
  scaled_swing(line, b) * (a.run * line.run) < scaled_swing(line, a) * (b.run * line.run)
}

spec fn keeps_slope(line: Line, refit: Line?) -> Bool {
  refit is some(without) and without.rise * line.run == line.rise * without.run
}

// How much steeper the refit is than the line.
pub fn swing(line: Line, refit: Line) -> Fraction {
  claim result.top() == refit.rise * line.run - line.rise * refit.run
  claim result.bottom() == refit.run * line.run

  refit.slope().minus(line.slope())
}

fn swing_size(line: Line, refit: Line) -> Fraction {
  claim result.top() == scaled_swing(line, refit) and result.bottom() == refit.run * line.run

  swing(line, refit).abs()
}

fn outweighs(line: Line, first: Line?, second: Line?) -> Bool {
  claim result == changes_more(line, first, second)

  match (first, second) {
    (_, none) => false
    (none, _) => true
    (some(a), some(b)) => swing_size(line, b).is_below(swing_size(line, a))
  }
}

// The positions of the points that the slope depends on most. There are several if they tie, and
// none if no refit changes the slope.
pub fn most_influential(line: Line, refits: [Refit]) -> List<Size> {
  claim every at in result { at < refits.size }
  claim every at, refit in refits {
    result.has(at)
      == (changes_more(line, refit.line, line)
        and every other in refits { not changes_more(line, other.line, refit.line) })
  }

  // No point is named twice, which would read as a tie.
  claim every later in 0..result.size {
    every earlier in 0..later { result[earlier] < result[later] }
  }

  // The reader is never told that no point matters when one does.
  claim result.is_empty() == every refit in refits { keeps_slope(line, refit.line) }

  var found = List<Size>()
  for at, refit in refits {
    if is_a_leader(line, refit, refits) { found.push(at) }
  }

  proof any_change_has_a_leader(line, refits)
  found
}

fn is_a_leader(line: Line, refit: Refit, refits: [Refit]) -> Bool {
  claim result
    == (changes_more(line, refit.line, line)
      and every other in refits { not changes_more(line, other.line, refit.line) })

  for other in refits {
    if outweighs(line, other.line, refit.line) { return false }
  }

  outweighs(line, refit.line, line)
}
