// Splits pasted text into cells, and refuses it if a stray mark would divide it wrongly.
import csv
import unicode
import ./number { read_number }
import ./refusal { Unreadable }

// Its spaces and quotation marks aren't part of its text, but they tell "1, 200" from "1,200".
pub data Cell { untrimmed: Text, is_quoted: Bool }

pub fn Cell.text(self) -> Str { unicode.trim(@untrimmed) }

// The rows that aren't blank. They may differ in their numbers of cells.
pub data Grid { separator: csv.Separator, rows: List<List<Cell>> }

pub fn split_cells(text: Str) -> Grid fails Unreadable {
  separator: csv.Separator = if text.has('\t') { '\t' } else if text.has(';') { ';' } else { ',' }
  if separator == ';' and row_with_stray_semicolon(text) is some(stray) {
    fail Unreadable {
      reason: "“{stray}” has a semicolon, so semicolons were taken to divide the cells. But some rows have none. Take them all out, or divide every row with them.",
    }
  }

  var rows = parse(text, separator)
  refuse_stray_quotes(rows, separator)
  rows.retain(row => row.any(cell => not cell.text().is_empty()))
  Grid { separator, rows }
}

// `csv` doesn't say which cells were quoted. So each quotation mark is tripled, which leaves one at
// each end of such a cell, and three for each mark that it holds.
fn parse(text: Str, separator: csv.Separator) -> List<List<Cell>> fails Unreadable {
  rows = csv.rows(text.replace(`"`, `"""`), separator) catch e {
    fail Unreadable { reason: "Line {e.line} can’t be read. Check its quotation marks." }
  }

  rows.map(row => row.map(cell => if cell.strip_prefix(`"`)?.strip_suffix(`"`) is some(inside) {
    Cell { untrimmed: inside.replace(`"""`, `"`), is_quoted: true }
  } else {
    Cell { untrimmed: cell, is_quoted: false }
  }))
}

fn refuse_stray_quotes(rows: [List<Cell>], separator: csv.Separator) fails Unreadable {
  if rows.any(
    row => row.any(cell => cell.is_quoted and is_between_dittos(cell.untrimmed, separator))
  ) {
    fail Unreadable {
      reason: "Some quotation marks seem to be dittos. Write out the cells that they stand for.",
    }
  }

  if rows.any(row => row.any(cell => cell.is_quoted and hides_a_row(cell.untrimmed, separator))) {
    fail Unreadable {
      reason: "Two quotation marks have a row of numbers between them. Take them out.",
    }
  }
}

// Two dittos read as the quotation marks round one cell, which has a break at each end.
fn is_between_dittos(cell: Str, separator: csv.Separator) -> Bool {
  marks = unicode.trim_where(cell, mark => mark.is_space() and mark is not '\t' | '\r' | '\n').bytes
  [marks.first(), marks.last()].all(end => end == separator or end == '\r' or end == '\n')
}

// Stray quotation marks make one cell of all the rows between them.
fn hides_a_row(cell: Str, separator: csv.Separator) -> Bool {
  cell.has('\n')
    and cell.lines()
      .any(line => line.split(separator).list()[1..].any(part => read_number(part) is not none))
}

// The first row that has a semicolon, if only some rows do.
fn row_with_stray_semicolon(text: Str) -> Text? {
  // Quoted cells can only be read with the separator that they were written for.
  separators: List<csv.Separator> = [';', ',']
  for separator in separators {
    rows = csv.rows(text, separator) catch _ { continue }
    lines = rows.map(row => "{unicode.trim(row.join("{Char(separator)}"))}")
    if lines.all(line => line.is_empty() or line.has(';')) { return none }
    return lines.first_where(line => line.has(';'))
  }

  none
}
