// The order of the points' names, when there's time across. A point's rank in an order is how many
// points come before it, so those that tie have the same rank.
import ./line { Point }
import ./point_name { PointName, key_of }

// Points sort by the rank that they share with their namesakes, then by time, and then by the rank
// of their own full name.
type SortKey = (Int, Int, Int)

// This is below every alphabetical rank, so names that are times come first, and go by time alone.
const rank_of_times = -1

// Any one value would do. Two other names that tie in the alphabet mustn't be parted by their
// times.
const ignored_time = 0

spec fn share_a_name(names: [PointName], a: Int, b: Int) -> Bool {
  0 <= a < names.size and 0 <= b < names.size and key_of(names[a].given) == key_of(names[b].given)
}

spec fn is_other_name(names: [PointName], at: Int) -> Bool {
  0 <= at < names.size
    and not names[at].is_time
    and every other in 0..names.size { other == at or not share_a_name(names, at, other) }
}

// Each point's rank in the table. `alphabetical` has the ranks of their full names as plain text.
// Times come first, and points that share a name are kept together, where the first would be.
pub fn calendar_ranks(names: [PointName], points: [Point], alphabetical: [Int]) -> List<Int> {
  require points.size == names.size and alphabetical.size == names.size
  require alphabetical.all(rank => rank >= 0)
  claim result.size == names.size

  // Points that are named by their times go by the calendar, and so do those that share a name.
  claim every a, first in names {
    every b, second in names {
      if ((first.is_time and second.is_time) or share_a_name(names, a, b))
          and points[a].x < points[b].x {
        result[a] < result[b]
      }
    }
  }

  // The rest keep their order.
  claim every a in 0..names.size {
    every b in 0..names.size {
      if is_other_name(names, a) and is_other_name(names, b) {
        (result[a] < result[b]) == (alphabetical[a] < alphabetical[b])
      }
    }
  }

  name_keys = names.map(name => key_of(name.given))
  name_ranks = List.filled_by(names.size, at => if names[at].is_time {
    rank_of_times
  } else {
    alphabetical[at]
  })

  ranks_of(List.filled_by(names.size, at => {
    (shared_rank, is_shared) = lowest_rank(at, name_keys, name_ranks)
    time: Int = if is_shared or names[at].is_time { points[at].x } else { ignored_time }
    (shared_rank, time, alphabetical[at])
  }))
}

// The lowest rank that any point of this one's name has, and whether there's another such point.
fn lowest_rank(at: Size, name_keys: [Text], name_ranks: [Int]) -> (Int, Bool) {
  proved require at < name_keys.size and name_ranks.size == name_keys.size
  claim every other, key in name_keys { key != name_keys[at] or result.0 <= name_ranks[other] }
  claim any other, key in name_keys { key == name_keys[at] and result.0 == name_ranks[other] }
  claim result.1 == any other, key in name_keys { other != at and key == name_keys[at] }

  var lowest = at, is_shared = false
  for other, key in name_keys {
    if key != name_keys[at] { continue }
    if other != at { is_shared = true }
    if name_ranks[other] < name_ranks[lowest] { lowest = other }
  }

  (name_ranks[lowest], is_shared)
}

fn ranks_of(keys: [SortKey]) -> List<Int> {
  claim result.size == keys.size
  claim every a, first in keys {
    every b, second in keys { (result[a] < result[b]) == (first < second) }
  }

  keys.map(key => keys.count(other => other < key))
}
