// Where commas divide the cells, the comma in an amount or a date cuts it in two. A sheet in which
// that may have happened is refused, and never plotted from the pieces.
import unicode
import ./entry { entries_of, flaw_of }
import ./grid { Cell, Grid }
import ./headings { FirstRow, Unsure, has_headings }
import ./number { read_number }
import ./refusal { Unreadable }
import ./time_cell { is_time, read_year }

data CutAmount { written: Text, follows_time: Bool }

pub fn refuse_cut_cells(grid: Grid, answer: FirstRow?) fails Unreadable | Unsure {
  if grid.separator != ',' { return }

  if find_cut_amounts(grid) is some(amounts) {
    // A time and an amount make a whole row, which spaces would turn into a name and a pair.
    amount = amounts.first_where(amount => amount.follows_time) else fail Unreadable {
      reason: "Each row seems to have one number, and needs two. If these are pairs, put a space after each comma.",
    }

    fail cut_in_two(amount.written, "Take out the commas that mark thousands, or put tabs")
  }

  if find_cut_date(grid, answer) is some(date) {
    fail cut_in_two(date, "Put quotation marks round each date, or tabs")
  }
}

fn cut_in_two(cell: Str, advice: Str) -> Unreadable {
  Unreadable { reason: "The comma in “{cell}” also divides the cells. {advice} between the cells." }
}

// The rule for amounts: every row could be just one, alone or after a name or a time, and there
// aren't headings for all the pieces.
fn find_cut_amounts(grid: Grid) -> List<CutAmount>? {
  var rows = grid.rows.filter(row => row.any(cell => not without_quotes(cell).is_empty()))
  has_too_few_headings =
    rows[..] is [top, next, ..] and top.size < next.size and amount_in(top) is none
  if has_too_few_headings { _ = rows.remove(0) }

  if rows.is_empty() { return none }
  var amounts = List<CutAmount>()
  for row in rows { amounts.push(try amount_in(row)) }
  amounts
}

// The rule for dates: even one row has one, and there aren't three headings.
fn find_cut_date(grid: Grid, answer: FirstRow?) -> Text? fails Unreadable | Unsure {
  first_dated = try grid.rows.find_where(row => date_in(row) is not none)

  // A row with a flaw is quoted before any other. If it doesn't fit, its own date may be why.
  for row in grid.rows {
    flaw = flaw_of(row, grid) else continue
    return if flaw == :misfit { date_in(row) } else { none }
  }

  // Rows of two cells have no name for half a date to pass as.
  if grid.rows[0].size == 2 { return none }

  // A row that has a date is never the headings.
  if first_dated > 0 and has_headings(entries_of(grid), answer) { return none }
  date_in(grid.rows[first_dated])
}

// A name takes up one cell before the amount. A date may take two, if its own comma has cut it.
fn amount_in(row: [Cell]) -> CutAmount? {
  for start in 0..min(3, row.size - 1) {
    if row[start..].any(cell => cell.is_quoted) { continue }
    written = unicode.trim(row[start..].map(cell => cell.untrimmed).join(","))
    if read_number(written) is none { continue }

    lead = row[..start].map(cell => without_quotes(cell))
    follows_time = time_from(lead) is not none or (start == 1 and read_year(lead[0]) is not none)
    follows_name = start == 1 and (row[0].is_quoted or read_number(row[0].text()) is none)
    if start == 0 or follows_name or follows_time { return CutAmount { written, follows_time } }
  }

  none
}

// Two cells like "Jan 31" and "2026", which would put just the year across.
fn date_in(row: [Cell]) -> Text? {
  for at in 1..row.size {
    if read_year(row[at].text()) is none { continue }
    if time_from([row[at - 1].text(), row[at].text()]) is some(date) { return date }
  }

  none
}

// The time that these pieces make, with their comma put back.
fn time_from(pieces: [Text]) -> Text? {
  whole = pieces.join(", ")
  if is_time(whole) { whole } else { none }
}

fn without_quotes(cell: Cell) -> Text { unicode.trim(cell.untrimmed.replace(`"`, "")) }
