// Takes each row of cells for a point's name, across and up.
import csv
import ./cut_amount { CutAmount, find_cut_amounts }
import ./grid { Cell, split_cells }
import ./number { read_number }
import ./refusal { Unreadable }
import ./time_cell { is_time, read_year }

// `cut_date` is a date that the row may have had, before its comma was taken to divide the cells.
pub data Entry { name: Text, across: Text, up: Text, cut_date: Text? = none }

pub fn entries_of(text: Str) -> List<Entry> fails Unreadable {
  grid = split_cells(text)
  if grid.separator == ',' and find_cut_amounts(grid.rows) is some(amounts) {
    fail amounts_cut_in_two(amounts)
  }

  grid.rows.map(row => entry_of(row, grid.rows[0].size, grid.separator))
}

fn entry_of(row: [Cell], width: Size, separator: csv.Separator) -> Entry fails Unreadable {
  cells = row.map(cell => "{cell.text()}")
  quoted = "“{cells.join(" | ")}”"
  cut_date = if separator == ',' { cut_date_in(cells) } else { none }
  match cells[..] {
    [across, up] if width == 2 => Entry { name: "", across, up }
    [name, across, up] if width == 3 => {
      if separator == ',' and read_number(name) is not none {
        fail Unreadable {
          reason: "{quoted} has three numbers. Take out any commas that mark thousands.",
        }
      }

      Entry { name, across, up, cut_date }
    }
    else => {
      if cut_date is some(date) { fail date_cut_in_two(date) }
      fail Unreadable {
        reason: "{quoted} doesn’t fit. Give every row two numbers, or every row a name and two numbers, with tabs or commas between them.",
      }
    }
  }
}

// Two cells like "Jan 31" and "2026", which would put just the year across.
fn cut_date_in(cells: [Text]) -> Text? {
  for at in 1..cells.size {
    date = "{cells[at - 1]}, {cells[at]}"
    if read_year(cells[at]) is not none and is_time(date) { return date }
  }

  none
}

pub fn date_cut_in_two(date: Str) -> Unreadable {
  Unreadable {
    reason: "The comma in “{date}” also divides the cells. Put quotation marks round each date, or tabs between the cells.",
  }
}

// A time and an amount make a whole row, which spaces would turn into a name and a pair.
fn amounts_cut_in_two(amounts: [CutAmount]) -> Unreadable {
  reason = if amounts.first_where(amount => amount.follows_time) is some(amount) {
    "The comma in “{amount.written}” also divides the cells. Take out the commas that mark thousands, or put tabs between the cells."
  } else {
    "Each row seems to have one number, and needs two. If these are pairs, put a space after each comma."
  }

  Unreadable { reason }
}
