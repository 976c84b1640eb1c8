// Names the points of a pasted sheet.
import ../rules/point_name { PointName, tell_apart }
import ./columns { AxisColumn }
import ./entry { Entry }

pub fn name_points(entries: [Entry], across: AxisColumn) -> List<PointName> {
  period = across.axis.period
  given = List.filled_by(entries.size, at => given_name(entries[at], at, period is not none))
  tell_apart(given, across.coordinates.map(x => period?.written(x)))
}

// A point is named by its time if it has no name, or if its name only repeats that cell.
fn given_name(entry: Entry, at: Size, has_time: Bool) -> PointName {
  if has_time and (entry.name.is_empty() or entry.name == entry.across) {
    PointName { given: entry.across, is_time: true }
  } else if entry.name.is_empty() {
    PointName { given: "Point {at + 1}" }
  } else {
    PointName { given: entry.name }
  }
}
