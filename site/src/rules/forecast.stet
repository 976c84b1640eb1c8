// A forecast, which is a line's height at a time after all the points.
import ./fraction { Fraction, is_less }
import ./influence { Refit }
import ./line { Coordinate, Line, Point }

pub const max_ahead = 100

pub type Ahead = Int where 1 <= it <= max_ahead

// The time that's this many periods after the latest point, wherever that is among the rows.
pub fn time_ahead(points: [Point], ahead: Ahead) -> Coordinate {
  require points.size > 0
  claim any point in points { result == point.x + ahead }
  claim every point in points { result >= point.x + ahead }

  (points.map(point => point.x).max() else panic("there's a point")) + ahead
}

// How far the refits' forecasts differ. Each position is that of the point that was left out.
pub type Spread = lost(List<Size>) | agreed | between(lowest: Size, highest: Size)

// Whether both lines exist, and the first is below the second at this time.
spec fn is_lower(first: Line?, second: Line?, time: Coordinate) -> Bool {
  first is some(a)
    and second is some(b)
    and (a.rise * time + a.base) * b.run < (b.rise * time + b.base) * a.run
}

pub fn spread_at(refits: [Refit], time: Coordinate) -> Spread {
  require refits.size > 0

  // There's no range exactly when a refit has no slope, and then just those are named, once each.
  claim (result is :lost(_)) == any refit in refits { refit.line is none }
  claim if result is :lost(needed) {
    needed.size == refits.count(refit => refit.line is none)
      and every at, refit in refits { needed.has(at) == (refit.line is none) }
  }

  claim if result is :agreed {
    every a in refits {
      every b in refits { not is_lower(a.line, b.line, time) }
    }
  }

  // A range holds every refit's forecast, and its ends are two of them that differ.
  claim if result is :between(lowest, highest) {
    lowest < refits.size
      and highest < refits.size
      and is_lower(refits[lowest].line, refits[highest].line, time)
      and every refit in refits {
        not is_lower(refit.line, refits[lowest].line, time)
          and not is_lower(refits[highest].line, refit.line, time)
      }
  }

  // In a tie, the earliest row is named.
  claim if result is :between(lowest, highest) {
    (every at in 0..lowest { is_lower(refits[lowest].line, refits[at].line, time) })
      and every at in 0..highest { is_lower(refits[at].line, refits[highest].line, time) }
  }

  var needed = List<Size>()
  for at, refit in refits {
    if refit.line is none { needed.push(at) }
  }

  if not needed.is_empty() { return :lost(needed) }

  (lowest, highest) = extremes(heights_at(refits, time))
  if lowest == highest { :agreed } else { :between(lowest, highest) }
}

fn heights_at(refits: [Refit], time: Coordinate) -> List<Fraction> {
  claim result.size == refits.size
  claim every a in 0..refits.size {
    every b in 0..refits.size {
      is_lower(refits[a].line, refits[b].line, time) == is_less(result[a], result[b])
    }
  }

  refits.map(refit => refit.line?.height_at(time) else panic("each has a slope"))
}

// Whether none of the first `count` heights is below this one, and all before it are above it.
spec fn is_first_lowest(heights: [Fraction], at: Size, count: Size) -> Bool {
  at < heights.size
    and (every i in 0..count { not is_less(heights[i], heights[at]) })
    and every i in 0..at { is_less(heights[at], heights[i]) }
}

spec fn is_first_highest(heights: [Fraction], at: Size, count: Size) -> Bool {
  at < heights.size
    and (every i in 0..count { not is_less(heights[at], heights[i]) })
    and every i in 0..at { is_less(heights[i], heights[at]) }
}

// The positions of the first of the lowest, and the first of the highest.
fn extremes(heights: [Fraction]) -> (Size, Size) {
  require heights.size > 0
  claim is_first_lowest(heights, result.0, heights.size)
  claim is_first_highest(heights, result.1, heights.size)

  var lowest: Size = 0, highest: Size = 0
  for at, height in heights {
    invariant is_first_lowest(heights, lowest, at) and is_first_highest(heights, highest, at)

    if height.is_below(heights[lowest]) { lowest = at }
    if heights[highest].is_below(height) { highest = at }
  }

  (lowest, highest)
}
