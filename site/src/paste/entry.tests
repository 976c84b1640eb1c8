import ../rules/helpers { points_at }
import ./drawn_sheet { DrawnRows, Layout }
import ./paste_helpers { refusal }
import ./sheet { read_sheet }

expect refusal("1, 2\n3").starts_with("“3” doesn’t fit")
expect refusal("1, 2\n3, 4,000").starts_with("“3 | 4 | 000” doesn’t fit")
expect refusal("1,200, 30").contains("has three numbers")

test "the first of three columns names the points, even if it holds numbers" {
  found = read_sheet("2025\t2\t9\n2026\t4\t3")
  expect found.names.map(name => name.full()) == ["2025", "2026"]
    and found.points == points_at([(2, 9), (4, 3)])
}

test "a row with a cell too many is the one that's quoted, whatever divides the cells" (
  layout: Layout,
  rows: DrawnRows,
) {
  long_row = ["Hull", "1", "2", "3"].join(layout.divider.text)
  reason = refusal(layout.top() + layout.body(rows, 0, 2) + long_row)
  expect reason.starts_with("“Hull | 1 | 2 | 3” doesn’t fit")
}
