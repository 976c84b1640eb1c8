import ../rules/helpers { points_at }

fn refusal(text: Str) -> Text {
  _ = read_sheet(text) catch e { return e.reason }
  ""
}

test "cells from a spreadsheet keep their headings, names and decimals" {
  found = read_sheet("Shop\tStaff\tProfit\r\nLeeds\t12\t$1,200.5\r\n\t\t\r\nYork\t7\t-$30.25\r\n")
  expect found.names == ["Leeds", "York"]
  expect found.points == points_at([(12, 120_050), (7, -3025)])
  expect found.frame.across == Axis { label: "Staff", low: 6, high: 13, step: 1, places: 0 }
  expect found.frame.up.label == "Profit" and found.frame.up.places == 2
}

test "typed pairs need no headings or names" {
  found = read_sheet("1, 2\n\n3, 4.5")
  expect found.names == ["Point 1", "Point 2"] and found.points == points_at([(1, 20), (3, 45)])
}

expect refusal(" \n").contains("no numbers")
expect refusal("x, y").contains("no numbers")
expect refusal("1, 2\n3").starts_with("“3” doesn’t fit")
expect refusal("1, 2\n3, 4,000").starts_with("“3 | 4 | 000” doesn’t fit")
expect refusal("1,200, 30").contains("has three numbers")
expect refusal("1\t2\n3\t").starts_with("A cell is empty")
expect refusal("May\t\t\nJune\t1\t2").starts_with("A cell is empty")
expect refusal("Q1, Q2\n3, 4") == ""
expect refusal("1, oops\n3, 4").starts_with("“oops” isn’t a number")
expect refusal("1,5;2,5\n3;4").starts_with("“1,5” isn’t a number")
expect refusal("1, 2\n\"3, 4").contains("quotation marks")
expect refusal("1, 0.000001\n2, 1000").starts_with("The column “Up” needs more than 9 digits")
expect refusal("1, 2\n".repeat(100)) == ""
expect refusal("1, 2\n".repeat(101)).starts_with("That’s 101 rows")

test "every row becomes its own point, inside a chart of a few ticks" (rows: List<(i32, i16)>) {
  points = rows.map(((x, y)) => Point { x: Int(x) % 1_000_000_000, y: Int(y) })
  text = points.map(point => "{point.x}\t{point.y}").join("\n")
  if points.size is not 1..=100 {
    expect refusal(text) != ""
    return
  }

  found = read_sheet(text)
  (across, up) = (found.frame.across, found.frame.up)
  expect found.points == points
  expect points.all(point => across.low < point.x < across.high and up.low < point.y < up.high)
  expect across.ticks().size <= 9 and across.ticks().last() == Int(across.high)
}

test "no text makes the reader panic" (text: Text) { _ = refusal(text) }
