// What each point is called, so that those pasted under one name can be told apart.
import unicode

// If a point shares its given name, `added` is its time, or else its place among the points, as in
// "point 3". `is_time` says that the given name is the point's own time.
pub data PointName { given: Text, added: Text? = none, is_time: Bool = false }

pub fn PointName.full(self) -> Text {
  if @added is some(added) { "{@given}, {added}" } else { @given }
}

// Under one name, whatever differs in its added part reads differently in full.
pub proof fn additions_show(first: PointName, second: PointName) {
  require first.given == second.given and first.added != second.added
  claim if first.full() returns one {
    if second.full() returns other { one != other }
  }
}

// Names are the same whatever their capitals or spacing.
pub fn key_of(name: Str) -> Text { unicode.name_key(unicode.words(name).list().join(" ")) }

spec fn are_namesakes(names: [PointName], a: Int, b: Int) -> Bool {
  0 <= a < names.size
    and 0 <= b < names.size
    and a != b
    and key_of(names[a].given) == key_of(names[b].given)
}

// Whether a point has a time that no namesake has, and that doesn't make it another's name.
spec fn time_helps(names: [PointName], times: [Text?], at: Int) -> Bool {
  0 <= at < names.size
    and times.size == names.size
    and times[at] is some(time)
    and every other, name in names {
      not (are_namesakes(names, at, other) and times[other] == time)
        and key_of(name.given) != key_of(PointName { given: names[at].given, added: time }.full())
    }
}

spec fn is_right_addition(names: [PointName], times: [Text?], at: Int, added: Text?) -> Bool {
  if not any other in 0..names.size { are_namesakes(names, at, other) } { return added is none }
  if time_helps(names, times, at) { added == times[at] } else { added == "point {at + 1}" }
}

// Gives each name its added part, and changes nothing else. `times` has each point's time as the
// page writes it, if it has one. None may read as a place.
pub fn tell_apart(names: [PointName], times: [Text?]) -> List<PointName> {
  require times.size == names.size
  require not times.any(time => time is some(written) and written.starts_with("point "))
  claim result.size == names.size
  claim every at, name in result {
    name.given == names[at].given
      and name.is_time == names[at].is_time
      and is_right_addition(names, times, at, name.added)
  }

  // Points that share a name differ in the part that's never shortened.
  claim every a, first in result {
    every b, second in result {
      if are_namesakes(names, a, b) { first.added != second.added }
    }
  }

  keys = names.map(name => key_of(name.given))
  List.filled_by(names.size, at => PointName {
    ..names[at],
    added: addition(at, names, keys, times),
  })
}

fn addition(at: Size, names: [PointName], keys: [Text], times: [Text?]) -> Text? {
  proved require at < names.size and keys.size == names.size and times.size == names.size
  proved require every other, name in names { keys[other] == key_of(name.given) }
  claim is_right_addition(names, times, at, result)

  var is_name_shared = false, is_time_shared = false
  for other, key in keys {
    invariant is_name_shared == any i in 0..other { i != at and keys[i] == keys[at] }
    invariant is_time_shared
      == any i in 0..other { i != at and keys[i] == keys[at] and times[i] == times[at] }

    if other == at or key != keys[at] { continue }
    is_name_shared = true
    if times[other] == times[at] { is_time_shared = true }
  }

  if not is_name_shared { return none }
  if times[at] is some(time)
      and not is_time_shared
      and not keys.has(key_of(PointName { given: names[at].given, added: time }.full())) {
    return time
  }

  "point {at + 1}"
}
