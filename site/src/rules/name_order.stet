// The order of the points' names, when there's time across.
import ./line { Point }
import ./point_name { PointName, key_of }

// Points sort by their name's place, then by time, and then by their full name.
type SortKey = (Int, Int, Int)

spec fn share_a_name(names: [PointName], a: Int, b: Int) -> Bool {
  0 <= a < names.size and 0 <= b < names.size and key_of(names[a].given) == key_of(names[b].given)
}

spec fn is_other_name(names: [PointName], at: Int) -> Bool {
  0 <= at < names.size
    and not names[at].is_time
    and every other in 0..names.size { other == at or not share_a_name(names, at, other) }
}

// How many points come before each. `alphabetical` has the same for their full names as plain text.
// Times come first, and points that share a name are kept together, where the first would be.
pub fn calendar_ranks(names: [PointName], points: [Point], alphabetical: [Int]) -> List<Int> {
  require points.size == names.size and alphabetical.size == names.size
  require alphabetical.all(rank => rank >= 0)
  claim result.size == names.size

  // Points that are named by their times go by the calendar, and so do those that share a name.
  claim every a, first in names {
    every b, second in names {
      if ((first.is_time and second.is_time) or share_a_name(names, a, b))
          and points[a].x < points[b].x {
        result[a] < result[b]
      }
    }
  }

  // The rest keep their order.
  claim every a in 0..names.size {
    every b in 0..names.size {
      if is_other_name(names, a) and is_other_name(names, b) {
        (result[a] < result[b]) == (alphabetical[a] < alphabetical[b])
      }
    }
  }

  name_keys = names.map(name => key_of(name.given))
  places = List.filled_by(names.size, at => if names[at].is_time { -1 } else { alphabetical[at] })
  ranks_of(List.filled_by(names.size, at => {
    (place, is_shared) = first_place(at, name_keys, places)
    time: Int = if is_shared or names[at].is_time { points[at].x } else { 0 }
    (place, time, alphabetical[at])
  }))
}

// The first place that any point of this one's name has, and whether there's another such point.
fn first_place(at: Size, name_keys: [Text], places: [Int]) -> (Int, Bool) {
  proved require at < name_keys.size and places.size == name_keys.size
  claim every other, key in name_keys { key != name_keys[at] or result.0 <= places[other] }
  claim any other, key in name_keys { key == name_keys[at] and result.0 == places[other] }
  claim result.1 == any other, key in name_keys { other != at and key == name_keys[at] }

  var first = at, is_shared = false
  for other, key in name_keys {
    if key != name_keys[at] { continue }
    if other != at { is_shared = true }
    if places[other] < places[first] { first = other }
  }

  (places[first], is_shared)
}

fn ranks_of(keys: [SortKey]) -> List<Int> {
  claim result.size == keys.size
  claim every a, first in keys {
    every b, second in keys { (result[a] < result[b]) == (first < second) }
  }

  keys.map(key => keys.count(other => other < key))
}
