// What each point is called, so that those pasted under one name can be told apart.
import unicode

// `added` is the point's time or its place, if it shares its given name.
pub data PointName { given: Text, added: Text? = none }

pub fn PointName.full(self) -> Text {
  if @added is some(added) { "{@given}, {added}" } else { @given }
}

// Names are the same whatever their capitals or spacing.
fn key_of(name: Str) -> Text { unicode.name_key(unicode.words(name).list().join(" ")) }

// `times` has each point's time as the page writes it, if it has one.
pub fn tell_apart(given: [Text], times: [Text?]) -> List<PointName> {
  require times.size == given.size

  keys = given.map(name => key_of(name))
  List.filled_by(given.size, at => PointName {
    given: given[at],
    added: addition(at, given[at], keys, times),
  })
}

fn addition(at: Size, given: Str, keys: [Text], times: [Text?]) -> Text? {
  var is_name_shared = false, is_time_shared = false
  for other, key in keys {
    if other == at or key != keys[at] { continue }
    is_name_shared = true
    if times[other] == times[at] { is_time_shared = true }
  }

  if not is_name_shared { return none }
  if times[at] is some(time)
      and not is_time_shared
      and not keys.has(key_of(PointName { given, added: time }.full())) {
    return time
  }

  "point {at + 1}"
}
