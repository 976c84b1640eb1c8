// Reads the cells of the two columns, and gives each column an axis.
import ../chart/axis { Axis }
import ../chart/axis_choice { axis_around }
import ../rules/line { Coordinate }
import ./number { read_number }
import ./refusal { Unreadable, empty_cell }
import ./rounding { fit_column, max_digits }
import ./time_cell { DateOrder }
import ./time_column { UnsureOfOrder, read_times }
import ./unit { find_clash }

// A column's cells as coordinates on its axis. `is_rounded` says that some had to be changed.
pub data AxisColumn { axis: Axis, coordinates: List<Coordinate>, is_rounded: Bool = false }

// Only the column across may hold times.
pub fn read_across(title: Str, cells: [Text], order: DateOrder?) -> AxisColumn
    fails Unreadable | UnsureOfOrder {
  times = read_times(title, cells, order)
    else return read_numbers(title, cells, "1234.5, or as a time like Jan 2026 or 31 Jan 2026")

  axis = axis_around(times.coordinates, title, 0, times.period)
  AxisColumn { axis, coordinates: times.coordinates }
}

pub fn read_up(title: Str, cells: [Text]) -> AxisColumn fails Unreadable {
  read_numbers(title, cells, "1234.5")
}

fn read_numbers(title: Str, cells: [Text], example: Str) -> AxisColumn fails Unreadable {
  numbers = cells.map(cell => read_number(cell) else fail not_a_number(cell, example))
  if find_clash(numbers.map(number => number.unit)) is some((first, second)) {
    fail Unreadable {
      reason: "The column “{title}” mixes units, as in “{cells[first]}” and “{cells[second]}”. Put all its numbers in one unit.",
    }
  }

  column = fit_column(numbers.map(number => number.value)) catch misfit {
    fail Unreadable {
      reason: match misfit {
        :too_large => "The column “{title}” needs more than {max_digits} digits, even as whole numbers. Change its unit."
        :too_close => "The numbers in the column “{title}” differ, but would all be the same once rounded to {max_digits} digits. Subtract what they share, or change their unit."
      },
    }
  }

  AxisColumn {
    axis: axis_around(column.coordinates, title, column.places),
    coordinates: column.coordinates,
    is_rounded: column.is_rounded,
  }
}

fn not_a_number(cell: Str, example: Str) -> Unreadable {
  if cell.is_empty() { return empty_cell }
  Unreadable { reason: "“{cell}” isn’t a number that this page can read. Write it like {example}." }
}
