// What each point is called, so that those pasted under one name can be told apart.
import unicode

// `added` is the point's time or its place, if it shares its given name. `is_time` says that the
// given name is the point's own time.
pub data PointName { given: Text, added: Text? = none, is_time: Bool = false }

pub fn PointName.full(self) -> Text {
  if @added is some(added) { "{@given}, {added}" } else { @given }
}

// Under one name, whatever differs in its added part reads differently in full.
pub proof fn additions_show(first: PointName, second: PointName) {
  require first.given == second.given and first.added != second.added
  claim if first.full() returns one {
    if second.full() returns other { one != other }
  }
}

// Names are the same whatever their capitals or spacing.
pub fn key_of(name: Str) -> Text { unicode.name_key(unicode.words(name).list().join(" ")) }

spec fn are_namesakes(given: [Text], a: Int, b: Int) -> Bool {
  0 <= a < given.size and 0 <= b < given.size and a != b and key_of(given[a]) == key_of(given[b])
}

// Whether a point has a time that no namesake has, and that doesn't make it another's name.
spec fn time_helps(given: [Text], times: [Text?], at: Int) -> Bool {
  0 <= at < given.size
    and times.size == given.size
    and times[at] is some(time)
    and every other, name in given {
      not (are_namesakes(given, at, other) and times[other] == time)
        and key_of(name) != key_of(PointName { given: given[at], added: time }.full())
    }
}

spec fn is_right_addition(given: [Text], times: [Text?], at: Int, added: Text?) -> Bool {
  if not any other in 0..given.size { are_namesakes(given, at, other) } { return added is none }
  if time_helps(given, times, at) { added == times[at] } else { added == "point {at + 1}" }
}

// `times` has each point's time as the page writes it, if it has one. None may read as a place.
pub fn tell_apart(given: [Text], times: [Text?]) -> List<PointName> {
  require times.size == given.size
  require not times.any(time => time is some(written) and written.starts_with("point "))
  claim result.size == given.size
  claim every at, name in result {
    name.given == given[at] and is_right_addition(given, times, at, name.added)
  }

  // Points that share a name differ in the part that's never shortened.
  claim every a, first in result {
    every b, second in result {
      if are_namesakes(given, a, b) { first.added != second.added }
    }
  }

  keys = given.map(name => key_of(name))
  List.filled_by(given.size, at => PointName {
    given: given[at],
    added: addition(at, given, keys, times),
  })
}

fn addition(at: Size, given: [Text], keys: [Text], times: [Text?]) -> Text? {
  proved require at < given.size and keys.size == given.size and times.size == given.size
  proved require every other, name in given { keys[other] == key_of(name) }
  claim is_right_addition(given, times, at, result)

  var is_name_shared = false, is_time_shared = false
  for other, key in keys {
    invariant is_name_shared == any i in 0..other { i != at and keys[i] == keys[at] }
    invariant is_time_shared
      == any i in 0..other { i != at and keys[i] == keys[at] and times[i] == times[at] }

    if other == at or key != keys[at] { continue }
    is_name_shared = true
    if times[other] == times[at] { is_time_shared = true }
  }

  if not is_name_shared { return none }
  if times[at] is some(time)
      and not is_time_shared
      and not keys.has(key_of(PointName { given: given[at], added: time }.full())) {
    return time
  }

  "point {at + 1}"
}
