// Finds amounts with thousands, which would be cut in two where commas also divide the cells.
import unicode
import ./grid { Cell }
import ./number { read_number }
import ./time_cell { is_time, read_year }

pub data CutAmount { written: Text, follows_time: Bool }

// The amount in each row, if every row could be just one, alone or after a name or a time.
pub fn find_cut_amounts(all_rows: [List<Cell>]) -> List<CutAmount>? {
  var rows = all_rows.filter(row => row.any(cell => not unquoted(cell).is_empty()))

  // Headings only settle it if there are enough of them for the pieces.
  if rows[..] is [top, next, ..] and top.size < next.size and amount_in(top) is none {
    _ = rows.remove(0)
  }

  amounts = rows.filter_map(row => amount_in(row))
  if 0 < amounts.size == rows.size { amounts } else { none }
}

// A name takes up one cell before the amount. A date may take two, if its own comma has cut it.
fn amount_in(row: [Cell]) -> CutAmount? {
  for start in 0..min(3, row.size - 1) {
    if row[start..].any(cell => cell.is_quoted) { continue }
    written = unicode.trim(row[start..].map(cell => cell.untrimmed).join(","))
    if read_number(written) is none { continue }

    lead = row[..start].map(cell => unquoted(cell)).join(", ")
    follows_time = is_time(lead) or read_year(lead) is not none
    follows_name = start == 1 and (row[0].is_quoted or read_number(row[0].text()) is none)
    if start == 0 or follows_name or follows_time { return CutAmount { written, follows_time } }
  }

  none
}

fn unquoted(cell: Cell) -> Text { unicode.trim(cell.untrimmed.replace(`"`, "")) }
