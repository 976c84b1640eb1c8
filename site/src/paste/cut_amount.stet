// Finds amounts with thousands, which would be cut in two where commas also divide the cells.
import csv
import unicode
import ./number { read_number }
import ./time_cell { is_time, read_year }

pub data CutAmount { written: Text, follows_time: Bool }

// The amount in each row, if every row could be just one, alone or after a name or a time. The
// text's quotation marks have to be in order.
pub fn find_cut_amounts(text: Str) -> List<CutAmount>? {
  // A tripled quotation mark stays in its cell, which then can't be taken for a piece of an amount.
  var rows = csv.rows(text.replace(`"`, `"""`), ',') catch _ {
    panic("the quotation marks are in order")
  }

  rows.retain(row => row.any(cell => not unquoted(cell).is_empty()))

  // Headings only settle it if there are enough of them for the pieces.
  if rows[..] is [top, next, ..] and top.size < next.size and amount_in(top) is none {
    _ = rows.remove(0)
  }

  amounts = rows.filter_map(row => amount_in(row))
  if 0 < amounts.size == rows.size { amounts } else { none }
}

// A name takes up one cell before the amount. A date may take two, if its own comma has cut it.
fn amount_in(row: [Text]) -> CutAmount? {
  for start in 0..min(3, row.size - 1) {
    written = unicode.trim(row[start..].join(","))
    if read_number(written) is none { continue }

    lead = row[..start].map(cell => unquoted(cell)).join(", ")
    follows_time = is_time(lead) or read_year(lead) is not none
    follows_name = start == 1 and read_number(row[0]) is none
    if start == 0 or follows_name or follows_time { return CutAmount { written, follows_time } }
  }

  none
}

fn unquoted(cell: Str) -> Text { unicode.trim(cell.replace(`"`, "")) }
