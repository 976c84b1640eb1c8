// Turns cells that were copied from a spreadsheet into a dataset. No row is ever dropped, and the
// dataset lists any column that had to be rounded.
import unicode
import ../chart/frame { Axis, Frame }
import ../dataset { Dataset }
import ../rules/line { Point, max_points }
import ../rules/point_name { tell_apart }
import ./columns { read_across, read_up }
import ./cut_cell { refuse_cut_cells }
import ./entry { entries_of }
import ./grid { split_cells }
import ./headings { FirstRow, Unsure, has_digit, take_titles }
import ./refusal { Unreadable }
import ./time_cell { DateOrder, is_time }
import ./time_column { UnsureOfOrder }

// The median line weighs every pair at each move of a point, which gets slow with more than this.
pub const max_rows = 100

pub fn read_sheet(text: Str, answer: FirstRow? = none, order: DateOrder? = none) -> Dataset
    fails Unreadable | Unsure | UnsureOfOrder {
  claim if succeeds {
    1 <= result.points.size <= max_points and result.names.size == result.points.size
  }

  // Only the first row can fail to be a point. That takes the reader's word if it has digits in
  // both columns, or if it couldn't tell the two axes apart.
  claim if succeeds {
    rows = entries_of(split_cells(text))
    has_digits = has_digit(rows[0].across) and has_digit(rows[0].up)
    are_alike = unicode.name_key(rows[0].across) == unicode.name_key(rows[0].up)
    may_be_a_point = (has_digits or are_alike) and answer != :headings
    result.points.size == rows.size or (result.points.size == rows.size - 1 and not may_be_a_point)
  }

  // Above a column of times, a first row with a time across is a point, whatever the reader said.
  claim if succeeds {
    rows = entries_of(split_cells(text))
    if rows.all(row => is_time(row.across)) { result.points.size == rows.size }
  }

  grid = split_cells(text)
  refuse_cut_cells(grid, answer)
  var entries = entries_of(grid)
  titles = take_titles(edit entries, answer)
  if entries.is_empty() { fail Unreadable { reason: "There are no numbers here yet." } }
  if entries.size > max_rows {
    fail Unreadable { reason: "That’s {entries.size} rows, and the chart takes up to {max_rows}." }
  }

  xs = read_across(titles.across, entries.map(entry => entry.across), order)
  ys = read_up(titles.up, entries.map(entry => entry.up))
  (across, up) = (xs.axis, ys.axis)

  given = List.filled_by(entries.size, i => if not entries[i].name.is_empty() {
    entries[i].name
  } else if across.period is none {
    "Point {i + 1}"
  } else {
    entries[i].across
  })

  var names = tell_apart(given, xs.coordinates.map(x => across.period?.written(x)))
  for at, edit name in names {
    name.is_time = across.period is not none and name.given == entries[at].across
  }

  var rounded = List<Axis>()
  if xs.is_rounded { rounded.push(across) }
  if ys.is_rounded { rounded.push(up) }
  Dataset {
    frame: Frame { across, up },
    is_pasted: true,
    rounded,
    points: List.filled_by(entries.size, i => Point { x: xs.coordinates[i], y: ys.coordinates[i] }),
    names,
  }
}
