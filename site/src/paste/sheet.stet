// Turns cells that were copied from a spreadsheet into a dataset. No row is ever dropped, and the
// dataset lists any column that had to be rounded.
import csv
import unicode
import ../chart/frame { Axis, Frame }
import ../dataset { Dataset }
import ../rules/line { Point, max_points }
import ../rules/point_name { tell_apart }
import ./cut_amount { CutAmount, find_cut_amounts }
import ./grid { Cell, split_cells }
import ./number { read_number }
import ./refusal { Unreadable, empty_cell }
import ./rounding { Column, fit_column, max_digits }
import ./time_cell { DateOrder, is_time }
import ./time_column { UnsureOfOrder, has_times, read_times }
import ./unit { find_clash }

// The median line weighs every pair at each move of a point, which gets slow with more than this.
pub const max_rows = 100

// What the reader says that the first row is, once they've been asked.
pub type FirstRow = headings | point

// The first row could be either, and a wrong guess would change the line.
pub data Unsure { question: Text }

// `cut_date` is a date that the row may have had, before its comma was taken to divide the cells.
data Entry { name: Text, across: Text, up: Text, cut_date: Text? = none }

pub fn read_sheet(text: Str, answer: FirstRow? = none, order: DateOrder? = none) -> Dataset
    fails Unreadable | Unsure | UnsureOfOrder {
  claim if succeeds {
    1 <= result.points.size <= max_points and result.names.size == result.points.size
  }

  // Only the first row can fail to be a point. That takes the reader's word if it has digits in
  // both columns, or if it couldn't tell the two axes apart.
  claim if succeeds {
    rows = entries_of(text)
    has_digits = has_digit(rows[0].across) and has_digit(rows[0].up)
    are_alike = unicode.name_key(rows[0].across) == unicode.name_key(rows[0].up)
    may_be_a_point = (has_digits or are_alike) and answer != :headings
    result.points.size == rows.size or (result.points.size == rows.size - 1 and not may_be_a_point)
  }

  // Above a column of times, a first row with a time across is a point, whatever the reader said.
  claim if succeeds {
    rows = entries_of(text)
    if rows.all(row => is_time(row.across)) { result.points.size == rows.size }
  }

  var entries = entries_of(text)
  var headings = Entry { name: "", across: "Across", up: "Up" }
  if entries.first() is some(first) and is_heading(first, entries[1..], answer) {
    top = entries.remove(0)
    if not top.across.is_empty() { headings.across = top.across }
    if not top.up.is_empty() { headings.up = top.up }
  } else if entries.filter_map(entry => entry.cut_date).first() is some(date) {
    fail date_cut_in_two(date)
  }

  if entries.is_empty() { fail Unreadable { reason: "There are no numbers here yet." } }
  if entries.size > max_rows {
    fail Unreadable { reason: "That’s {entries.size} rows, and the chart takes up to {max_rows}." }
  }

  across_cells = entries.map(entry => entry.across)
  times = read_times(headings.across, across_cells, order)
  xs = if times is some(found) {
    Column { coordinates: found.coordinates, places: 0, is_rounded: false }
  } else {
    read_column(
      headings.across,
      across_cells,
      example: "1234.5, or as a time like Jan 2026 or 31 Jan 2026",
    )
  }

  ys = read_column(headings.up, entries.map(entry => entry.up))
  across = Axis.around(xs.coordinates, headings.across, xs.places, times?.period)
  up = Axis.around(ys.coordinates, headings.up, ys.places)

  given = List.filled_by(entries.size, i => if not entries[i].name.is_empty() {
    entries[i].name
  } else if times is none {
    "Point {i + 1}"
  } else {
    entries[i].across
  })

  var names = tell_apart(given, xs.coordinates.map(x => across.period?.written(x)))
  for at, edit name in names {
    name.is_time = times is not none and name.given == entries[at].across
  }

  var rounded = List<Axis>()
  if xs.is_rounded { rounded.push(across) }
  if ys.is_rounded { rounded.push(up) }
  Dataset {
    frame: Frame { across, up },
    is_pasted: true,
    rounded,
    points: List.filled_by(entries.size, i => Point { x: xs.coordinates[i], y: ys.coordinates[i] }),
    names,
  }
}

fn is_heading(entry: Entry, below: [Entry], answer: FirstRow?) -> Bool fails Unsure {
  claim if is_time(entry.across) and below.size > 0 and is_time(below[0].across) {
    succeeds and not result
  }

  if entry.cut_date is not none { return false }

  is_above_times = has_times(entry.across, below.map(row => row.across))
  if is_above_times and is_time(entry.across) { return false }

  are_words =
    [entry.across, entry.up].all(cell => is_word(cell) or (is_above_times and cell.is_empty()))
  are_years = is_year(entry.across) and is_year(entry.up)

  // One heading may look like a value, as "%" does. If both do, or they're the same word, such as
  // "TBD", they may be a row of data.
  are_values = not entry.across.is_empty()
    and looks_like_a_value(entry.across)
    and looks_like_a_value(entry.up)
  are_alike = unicode.name_key(entry.across) == unicode.name_key(entry.up)
  if not (are_years or (are_words and (are_values or are_alike))) { return are_words }

  given = answer else fail Unsure {
    question: if entry.up.is_empty() {
      "Are “{"{entry.name} {entry.across}".trim()}” and the rest of its row headings, or your first point?"
    } else {
      "Are “{entry.across}” and “{entry.up}” headings, or your first point?"
    },
  }

  given == :headings
}

// What a spreadsheet may have in place of a plain number, such as "$ -", "#DIV/0!" or "12 kg".
fn looks_like_a_value(cell: Str) -> Bool {
  is_error = cell.lower_ascii().ends_with("n/a")
    or (cell.starts_with("#") and (cell.ends_with("!") or cell.ends_with("?")))
  is_error or has_digit(cell) or not cell.chars.any(unicode.is_letter)
}

fn is_year(text: Str) -> Bool { text.to_int() is some(1900..=2099) }

// A mistyped number such as "1,5" or "1e3" isn't a word, or its row would be lost as a heading.
fn is_word(cell: Str) -> Bool {
  chars = cell.chars.list()
  first = chars.first() else return false
  unicode.is_letter(first) or chars.count(unicode.is_letter) >= 2 or not has_digit(cell)
}

fn has_digit(cell: Str) -> Bool { cell.chars.any(unicode.is_digit) }

fn entries_of(text: Str) -> List<Entry> fails Unreadable {
  grid = split_cells(text)
  if grid.separator == ',' and find_cut_amounts(grid.rows) is some(amounts) {
    fail amounts_cut_in_two(amounts)
  }

  grid.rows.map(row => entry_of(row, grid.rows[0].size, grid.separator))
}

// Two cells like "Jan 31" and "2026", which would put just the year across.
fn cut_date_in(cells: [Text]) -> Text? {
  for at in 1..cells.size {
    date = "{cells[at - 1]}, {cells[at]}"
    if is_year(cells[at]) and is_time(date) { return date }
  }

  none
}

fn date_cut_in_two(date: Str) -> Unreadable {
  Unreadable {
    reason: "The comma in “{date}” also divides the cells. Put quotation marks round each date, or tabs between the cells.",
  }
}

// A time and an amount make a whole row, which spaces would turn into a name and a pair.
fn amounts_cut_in_two(amounts: [CutAmount]) -> Unreadable {
  reason = if amounts.first_where(amount => amount.follows_time) is some(amount) {
    "The comma in “{amount.written}” also divides the cells. Take out the commas that mark thousands, or put tabs between the cells."
  } else {
    "Each row seems to have one number, and needs two. If these are pairs, put a space after each comma."
  }

  Unreadable { reason }
}

fn entry_of(row: [Cell], width: Size, separator: csv.Separator) -> Entry fails Unreadable {
  cells = row.map(cell => "{cell.text()}")
  quoted = "“{cells.join(" | ")}”"
  cut_date = if separator == ',' { cut_date_in(cells) } else { none }
  match cells[..] {
    [across, up] if width == 2 => Entry { name: "", across, up }
    [name, across, up] if width == 3 => {
      if separator == ',' and read_number(name) is not none {
        fail Unreadable {
          reason: "{quoted} has three numbers. Take out any commas that mark thousands.",
        }
      }

      Entry { name, across, up, cut_date }
    }
    else => {
      if cut_date is some(date) { fail date_cut_in_two(date) }
      fail Unreadable {
        reason: "{quoted} doesn’t fit. Give every row two numbers, or every row a name and two numbers, with tabs or commas between them.",
      }
    }
  }
}

fn read_column(label: Str, cells: [Text], example: Str = "1234.5") -> Column fails Unreadable {
  numbers = cells.map(cell => read_number(cell) else fail not_a_number(cell, example))
  if find_clash(numbers.map(number => number.unit)) is some((first, second)) {
    fail Unreadable {
      reason: "The column “{label}” mixes units, as in “{cells[first]}” and “{cells[second]}”. Put all its numbers in one unit.",
    }
  }

  fit_column(numbers.map(number => number.value)) catch misfit {
    fail Unreadable {
      reason: match misfit {
        :too_large => "The column “{label}” needs more than {max_digits} digits, even as whole numbers. Change its unit."
        :too_close => "The numbers in the column “{label}” differ, but would all be the same once rounded to {max_digits} digits. Subtract what they share, or change their unit."
      },
    }
  }
}

fn not_a_number(cell: Str, example: Str) -> Unreadable {
  if cell.is_empty() { return empty_cell }
  Unreadable { reason: "“{cell}” isn’t a number that this page can read. Write it like {example}." }
}
