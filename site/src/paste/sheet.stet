// Turns cells that were copied from a spreadsheet into a dataset. No row is ever dropped, and the
// dataset lists any column that had to be rounded.
import unicode
import ../chart/frame { Frame }
import ../dataset { Dataset }
import ../rules/line { Point, max_points }
import ./columns { AxisColumn, read_across, read_up }
import ./cut_cell { refuse_cut_cells }
import ./entry { Entry, entries_of }
import ./grid { split_cells }
import ./headings { FirstRow, Unsure, has_digit, take_titles }
import ./names { name_points }
import ./refusal { Unreadable }
import ./time_cell { DateOrder, is_time }
import ./time_column { UnsureOfOrder }

// The median line weighs every pair at each move of a point, which gets slow with more than this.
pub const max_rows = 100

pub fn read_sheet(text: Str, answer: FirstRow? = none, order: DateOrder? = none) -> Dataset
    fails Unreadable | Unsure | UnsureOfOrder {
  claim if succeeds {
    1 <= result.points.size <= max_points and result.names.size == result.points.size
  }

  // Only the first row can fail to be a point. That takes the reader's word if it has digits in
  // both columns, or if it couldn't tell the two axes apart.
  claim if succeeds {
    rows = entries_of(split_cells(text))
    has_digits = has_digit(rows[0].across) and has_digit(rows[0].up)
    are_alike = unicode.name_key(rows[0].across) == unicode.name_key(rows[0].up)
    may_be_a_point = (has_digits or are_alike) and answer != :headings
    result.points.size == rows.size or (result.points.size == rows.size - 1 and not may_be_a_point)
  }

  // Above a column of times, a first row with a time across is a point, whatever the reader said.
  claim if succeeds {
    rows = entries_of(split_cells(text))
    if rows.all(row => is_time(row.across)) { result.points.size == rows.size }
  }

  // Each step may refuse the sheet or ask about it, and the first to do so is the one that's heard.
  grid = split_cells(text)
  refuse_cut_cells(grid, answer)
  var entries = entries_of(grid)
  titles = take_titles(edit entries, answer)
  refuse_row_count(entries.size)
  across = read_across(titles.across, entries.map(entry => entry.across), order)
  up = read_up(titles.up, entries.map(entry => entry.up))
  dataset_of(entries, across, up)
}

fn refuse_row_count(count: Size) fails Unreadable {
  if count == 0 { fail Unreadable { reason: "There are no numbers here yet." } }
  if count > max_rows {
    fail Unreadable { reason: "That’s {count} rows, and the chart takes up to {max_rows}." }
  }
}

fn dataset_of(entries: [Entry], across: AxisColumn, up: AxisColumn) -> Dataset {
  (xs, ys) = (across.coordinates, up.coordinates)
  Dataset {
    frame: Frame { across: across.axis, up: up.axis },
    points: List.filled_by(entries.size, at => Point { x: xs[at], y: ys[at] }),
    names: name_points(entries, across),
    is_pasted: true,
    rounded: [across, up].filter(column => column.is_rounded).map(column => column.axis),
  }
}
