import ../chart/axis { Axis }
import ../rules/helpers { points_at }
import ./drawn_sheet { DrawnRow, DrawnRows, Figure, Layout, Style, is_exactly }
import ./number { read_number }
import ./paste_helpers { refusal }

test "cells from a spreadsheet keep their headings, names and decimals" {
  found = read_sheet("Shop\tStaff\tProfit\r\nLeeds\t12\t$1,200.5\r\n\t\t\r\nYork\t7\t-$30.25\r\n")
  expect found.names.map(name => name.full()) == ["Leeds", "York"]
  expect found.points == points_at([(12, 120_050), (7, -3025)])
  expect found.frame.across == Axis { title: "Staff", low: 6, high: 13, step: 1, places: 0 }
  expect found.frame.up.title == "Profit" and found.frame.up.places == 2
}

test "typed pairs need no headings or names" {
  found = read_sheet("1, 2\n\n3, 4.5")
  expect found.names.map(name => name.full()) == ["Point 1", "Point 2"]
    and found.points == points_at([(1, 20), (3, 45)])
}

expect refusal(" \n").contains("no numbers")
expect refusal("x, y").contains("no numbers")
expect refusal("1, 2\n".repeat(100)) == ""
expect refusal("1, 2\n".repeat(101)).starts_with("That’s 101 rows")
expect refusal("2026, 2027\n" + "1, 2\n".repeat(100), :point).starts_with("That’s 101 rows")

test "every row becomes its own point, inside a chart of a few ticks" (rows: List<(i32, i16)>) {
  points = rows.map(((x, y)) => Point { x: Int(x) % 1_000_000_000, y: Int(y) })
  text = points.map(point => "{point.x}\t{point.y}").join("\n")
  if points.size is not 1..=100 {
    expect refusal(text) != ""
    return
  }

  found = read_sheet(text, :point)
  (across, up) = (found.frame.across, found.frame.up)
  expect found.points == points
  for (axis, values) in [
    (across, points.map(point => point.x)),
    (up, points.map(point => point.y)),
  ] {
    expect values.all(value => axis.low < value < axis.high or (value == 0 and axis.low == 0))
    expect (axis.low < 0) == values.any(value => value < 0)
  }

  expect across.ticks().size <= 9 and across.ticks().last() == Int(across.high)
}

test "no text makes the reader panic" (text: Text) { _ = refusal(text) }

type UpToNine = Int where 0 <= it <= 9

fn expect_read_back(layout: Layout, rows: [DrawnRow], x_places: Size, y_places: Size) {
  text = layout.top() + layout.body(rows, x_places, y_places)

  // Pairs such as "5,123" are the very text of one amount, unless a heading says otherwise.
  pairs = rows.map(row => {
    line = Layout { ..layout, has_names: false }.body([row], x_places, y_places)
    "{line.lines().last()?.trim() else ""}"
  })

  if layout.headings is none and pairs.all(pair => read_number(pair) is not none) {
    if layout.has_names and rows.find_where(row => row.name == :date) is some(at) {
      expect refusal(text).starts_with("The comma in “{pairs[at]}”")
    } else {
      expect refusal(text).contains("one number")
    }

    return
  }

  found = read_sheet(text, layout.answer())
  (across, up) = (found.frame.across, found.frame.up)
  expect across.title == (layout.headings?.across else "Across")
  expect up.title == (layout.headings?.up else "Up")
  expect found.points.size == rows.size and found.names.size == rows.size
  expect found.rounded.is_empty()
  for at, row in rows {
    expect is_exactly(found.points[at].x, across, row.x.digits, x_places)
    expect is_exactly(found.points[at].y, up, row.y.digits, y_places)
    is_named = layout.has_names and row.name != :blank
    place = if rows.count(other => other.name == row.name) > 1 { ", point {at + 1}" } else { "" }
    expect found.names[at].full()
      == if is_named { "{row.name.text}{place}" } else { "Point {at + 1}" }
  }
}

test "no row is dropped or rounded, however the sheet is written" (
  layout: Layout,
  rows: DrawnRows,
  x_places: UpToNine,
  y_places: UpToNine,
) {
  expect_read_back(layout, rows, x_places, y_places)
}

// A freely drawn sheet hardly ever has a pair like "5,123" in every row.
test "no row is dropped or rounded when each pair has the digits of one amount" (
  drawn: Layout,
  drawn_rows: DrawnRows,
) {
  layout = Layout { ..drawn, divider: :comma, x_unit: :bare, y_unit: :bare }
  plain = Style {
    unit: :bare,
    has_commas: false,
    is_typeset: false,
    is_padded: false,
    keeps_zeros: false,
  }

  rows = drawn_rows.map(row => DrawnRow {
    ..row,
    x: Figure { digits: 1 + row.x.digits.abs() % 999, style: plain },
    y: Figure { digits: 100 + row.y.digits.abs() % 900, style: plain },
  })

  expect_read_back(layout, rows, 0, 0)
}

test "headings and blank rows don't count toward the hundred" (layout: Layout, row: DrawnRow) {
  full = layout.top() + layout.body(List.filled(100, row), 0, 9)
  expect read_sheet(full, layout.answer()).points.size == 100
  expect refusal(full + layout.body([row], 0, 9), layout.answer()).contains("101 rows")
}
