import ../rules/helpers { points_at }
import ./drawn_sheet { DrawnRows, Layout }
import ./paste_helpers { refusal }
import ./sheet { read_sheet }

test "a cell keeps its spaces, and knows whether it was quoted" {
  expect split_cells(" a ,\"12\"\" pizza \",\"\"\n,,\n").rows == [
    [
      Cell { untrimmed: " a ", is_quoted: false },
      Cell { untrimmed: `12" pizza `, is_quoted: true },
      Cell { untrimmed: "", is_quoted: true },
    ],
  ]
}

expect refusal("1, 2\n\"3, 4").contains("quotation marks")

test "a no-break space is a space" {
  text = "~Leeds~\t~12~€\t30~%~\n~\t~\t~\nYork\t€~7\t5~%".replace("~", each("\u{a0}", "\u{202f}"))
  found = read_sheet(text)
  expect found.names.map(name => name.full()) == ["Leeds", "York"]
    and found.points == points_at([(12, 30), (7, 5)])
}

test "a semicolon in one name isn't blamed on the headings" {
  reason = refusal("Shop,Ads,Sales\nLeeds; north,1,2\nYork,2,5\nHull,4,4")
  expect reason.starts_with("“Leeds; north,1,2”")
  expect reason.contains("semicolons were taken to divide the cells")
}

test "two ditto marks don't swallow the row between them" {
  expect refusal("Leeds\t0\t0\n\"\t1\t2\n\"\t3\t4\nYork\t5\t7").contains("quotation marks")
  expect refusal("\"Leeds, 1, 2\nYork\", 3, 4").contains("quotation marks")
  expect read_sheet("\"1 High St,\nLeeds\", 3, 4").names.map(name => name.full())
    == ["1 High St,\nLeeds"]
}

test "dittos in place of numbers don't lose a row or make up a point" {
  text = each("1\t5\n2\t\"\n3\t\"\n4\t7", "1\t5\n\"\t\"\n4\t7")
  expect refusal(text).contains("quotation marks")
}

test "wherever dittos are typed, a sheet is refused or keeps all its rows" (layout: Layout) {
  rows = [["Leeds", "1", "5"], ["York", "2", "6"], ["Hull", "3", "7"]]

  // Each bit of `dittos` stands for a cell. A "^" holds its place, so that the mark isn't quoted.
  for dittos in 0..512 {
    var text = layout.top()
    for at, row in rows {
      cells = List.filled_by(3, i => if (dittos >> (3 * at + i)) % 2 == 1 { "^" } else { row[i] })
      text.add(layout.row(cells[0], cells[1], cells[2]).replace("^", "\""))
    }

    if dittos == 0 or refusal(text, layout.answer()) == "" {
      expect (text, read_sheet(text, layout.answer()).points.size) == (text, rows.size)
    }
  }
}

test "wherever stray semicolons are, the first row that has one is quoted" (
  drawn: Layout,
  rows: DrawnRows,
  place: u8,
) {
  layout = Layout { ..drawn, divider: :comma, has_names: true }
  at = Int(place) % rows.size
  (above, below) = (layout.body(rows[..at], 0, 2), layout.body(rows[at..], 0, 2))
  name = each("Hull; north", "\"Hull; north\"")
  reason = refusal("{layout.top()}{above}{name},1,2\n{below}Bath; south,3,4")
  expect reason.starts_with("“Hull; north,1,2”") and reason.contains("semicolons")
}
