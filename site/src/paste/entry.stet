// Takes each row of cells for a point's name, across and up.
import ./grid { Cell, Grid }
import ./number { read_number }
import ./refusal { Unreadable }

// The name is empty if the row has none.
pub data Entry { name: Text, across: Text, up: Text }

// Why a row can't be an entry.
pub type Flaw = misfit | three_numbers

pub fn entries_of(grid: Grid) -> List<Entry> fails Unreadable {
  grid.rows.map(row => {
    if flaw_of(row, grid) is some(flaw) { fail refusal_for(flaw, row) }
    Entry {
      name: if row.size == 3 { row[0].text() } else { "" },
      across: row[row.size - 2].text(),
      up: row[row.size - 1].text(),
    }
  })
}

pub fn flaw_of(row: [Cell], grid: Grid) -> Flaw? {
  if row.size != grid.rows[0].size or row.size is not 2..=3 { return :misfit }

  // Between commas, a name that's a number could be the thousands of the next cell.
  if row.size == 3 and grid.separator == ',' and read_number(row[0].text()) is not none {
    return :three_numbers
  }

  none
}

fn refusal_for(flaw: Flaw, row: [Cell]) -> Unreadable {
  quoted = "“{row.map(cell => cell.text()).join(" | ")}”"
  Unreadable {
    reason: match flaw {
      :misfit => "{quoted} doesn’t fit. Give every row two numbers, or every row a name and two numbers, with tabs or commas between them."
      :three_numbers => "{quoted} has three numbers. Take out any commas that mark thousands."
    },
  }
}
