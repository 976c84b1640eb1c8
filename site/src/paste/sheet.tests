import ../rules/helpers { points_at }
import ./drawn_sheet {
  DrawnRow, DrawnRows, Figure, Layout, Mistake, Style, is_exactly, places_needed, written,
}
import ./paste_helpers { refusal }

test "cells from a spreadsheet keep their headings, names and decimals" {
  found = read_sheet("Shop\tStaff\tProfit\r\nLeeds\t12\t$1,200.5\r\n\t\t\r\nYork\t7\t-$30.25\r\n")
  expect found.names.map(name => name.full()) == ["Leeds", "York"]
  expect found.points == points_at([(12, 120_050), (7, -3025)])
  expect found.frame.across == Axis { label: "Staff", low: 6, high: 13, step: 1, places: 0 }
  expect found.frame.up.label == "Profit" and found.frame.up.places == 2
}

test "typed pairs need no headings or names" {
  found = read_sheet("1, 2\n\n3, 4.5")
  expect found.names.map(name => name.full()) == ["Point 1", "Point 2"]
    and found.points == points_at([(1, 20), (3, 45)])
}

expect refusal(" \n").contains("no numbers")
expect refusal("x, y").contains("no numbers")
expect refusal("1\t2\n3\t").starts_with("A cell is empty")
expect refusal("1, oops\n3, 4").starts_with("“oops” isn’t a number")
expect refusal("1,5;2,5\n3;4").starts_with("“1,5” isn’t a number")
expect refusal("1, 1000000000").starts_with("The column “Up” needs more than 9 digits")
expect refusal("99999999999999999999999, 1").starts_with("The column “Across” needs more than 9")
expect refusal("1, 2\n".repeat(100)) == ""
expect refusal("1, 2\n".repeat(101)).starts_with("That’s 101 rows")
expect refusal("2026, 2027\n" + "1, 2\n".repeat(100), :point).starts_with("That’s 101 rows")

test "a column that mixes units is refused, with two cells that disagree" {
  expect refusal("1\t50%\n2\t0.6\n3\t70%").contains("“50%” and “0.6”")
  expect refusal("1\t$10\n2\t€20\n3\t$30").contains("“$10” and “€20”")
  expect refusal("5\t1\n£6\t2\n7\t3\n-$8\t4")
    == "The column “Across” mixes units, as in “£6” and “-$8”. Put all its numbers in one unit."
}

test "the signs in headings and names aren't units of a column" {
  expect read_sheet("Deal\tAds in €\t%\n5%\t$1\t2\n£5\t3\t4").points == points_at([(1, 2), (3, 4)])
}

// The coordinates and places of an upward column, and whether it's said to be rounded.
fn plotted(cells: [Str]) -> (List<Int>, Int, Bool) {
  found = read_sheet(cells.map(cell => "1\t{cell}").join("\n"))
  expect found.rounded.all(axis => axis == found.frame.up)
  (found.points.map(point => Int(point.y)), found.frame.up.places, not found.rounded.is_empty())
}

test plotted {
  ["1.333333333333", "2.666666666667", "3"] => ([133_333_333, 266_666_667, 300_000_000], 8, true)
  ["0.3333333333333", "-0.0000000005"]      => ([333_333_333, -1], 9, true)
  ["1.000000005", "-1.000000005"]           => ([100_000_001, -100_000_001], 8, true)
  ["100000000", "0.4999999999999999999999"] => ([100_000_000, 0], 0, true)
  ["9.999999995", "1"]                      => ([100_000_000, 10_000_000], 7, true)
  ["999999999.4", "5", "7"]                 => ([999_999_999, 5, 7], 0, true)
  ["0.000001", "1000"]                      => ([0, 100_000_000], 5, true)
  ["10,000,000", "0.25"]                    => ([100_000_000, 3], 1, true)
  ["9,999,999.99", "0.250000000000"]        => ([999_999_999, 25], 2, false)
  ["1.00000000001", "+01.000000000010"]     => ([100_000_000, 100_000_000], 8, true)
}

test "a column is refused if rounding can't make it fit, or would flatten it" {
  expect refusal("1\t999999999.5\n2\t5\n3\t7").contains("even as whole numbers")
  expect refusal("1.00000000001\t1\n1.00000000002\t2\n1.00000000003\t4")
    .starts_with("The numbers in the column “Across” differ, but would all be the same")
  expect refusal("1\t0.0000000001\n2\t-0.0000000001").contains("“Up” differ")
}

test "a point with no name is named by its time, as it was pasted" {
  found = read_sheet("Leeds\tMar-26\t1\n\tDECEMBER 2025\t2")
  expect found.names.map(name => name.full()) == ["Leeds", "DECEMBER 2025"]
  expect found.points.map(point => found.frame.across.number(point.x)) == ["Mar 2026", "Dec 2025"]
  expect read_sheet("Year, Sales\n2019, 5").names.map(name => name.full()) == ["2019"]
  expect read_sheet("Ads, Sales\n2019, 5").names.map(name => name.full()) == ["Point 1"]
}

expect refusal("2027-02-28\t1\n2027-02-29\t2").starts_with("“2027-02-29”")
expect refusal("Jan 2026\t1\nFeb 2026\t2\nQ2 2026\t4").starts_with("“Q2 2026”")
expect refusal("Jan\t1\nFeb\t2\nTotal\t3").starts_with("“Total”")
expect refusal("Jan 12\t1\nJan 19\t2").starts_with("“Jan 12”")
expect refusal("Jan 12\t1").contains("as a time") and not refusal("1\tJan 12").contains("as a time")
expect refusal("13/1/2026\t1\n1/14/2026\t2").contains("“1/14/2026”")
expect refusal("Mar\t1\nFeb\t2\nJan\t4").contains("need their years")
expect refusal("1\tJan 2026").starts_with("“Jan 2026” isn’t a number")

test "every row becomes its own point, inside a chart of a few ticks" (rows: List<(i32, i16)>) {
  points = rows.map(((x, y)) => Point { x: Int(x) % 1_000_000_000, y: Int(y) })
  text = points.map(point => "{point.x}\t{point.y}").join("\n")
  if points.size is not 1..=100 {
    expect refusal(text) != ""
    return
  }

  found = read_sheet(text, :point)
  (across, up) = (found.frame.across, found.frame.up)
  expect found.points == points
  for (axis, values) in [
    (across, points.map(point => point.x)),
    (up, points.map(point => point.y)),
  ] {
    expect values.all(value => axis.low < value < axis.high or (value == 0 and axis.low == 0))
    expect (axis.low < 0) == values.any(value => value < 0)
  }

  expect across.ticks().size <= 9 and across.ticks().last() == Int(across.high)
}

test "no text makes the reader panic" (text: Text) { _ = refusal(text) }

type UpToNine = Int where 0 <= it <= 9
type UpToTwelve = Int where 0 <= it <= 12

fn expect_read_back(layout: Layout, rows: [DrawnRow], x_places: Size, y_places: Size) {
  text = layout.top() + layout.body(rows, x_places, y_places)

  // Pairs such as "5,123" are the very text of one amount, unless a heading says otherwise.
  pairs = rows.map(row => {
    line = Layout { ..layout, has_names: false }.body([row], x_places, y_places)
    "{line.lines().last()?.trim() else ""}"
  })

  if layout.headings is none and pairs.all(pair => read_number(pair) is not none) {
    if layout.has_names and rows.find_where(row => row.name == :date) is some(at) {
      expect refusal(text).starts_with("The comma in “{pairs[at]}”")
    } else {
      expect refusal(text).contains("one number")
    }

    return
  }

  found = read_sheet(text, layout.answer())
  (across, up) = (found.frame.across, found.frame.up)
  expect across.label == (layout.headings?.across else "Across")
  expect up.label == (layout.headings?.up else "Up")
  expect found.points.size == rows.size and found.names.size == rows.size
  expect found.rounded.is_empty()
  for at, row in rows {
    expect is_exactly(found.points[at].x, across, row.x.digits, x_places)
    expect is_exactly(found.points[at].y, up, row.y.digits, y_places)
    is_named = layout.has_names and row.name != :blank
    place = if rows.count(other => other.name == row.name) > 1 { ", point {at + 1}" } else { "" }
    expect found.names[at].full()
      == if is_named { "{row.name.text}{place}" } else { "Point {at + 1}" }
  }
}

test "no row is dropped or rounded, however the sheet is written" (
  layout: Layout,
  rows: DrawnRows,
  x_places: UpToNine,
  y_places: UpToNine,
) {
  expect_read_back(layout, rows, x_places, y_places)
}

// A freely drawn sheet hardly ever has a pair like "5,123" in every row.
test "no row is dropped or rounded when each pair has the digits of one amount" (
  drawn: Layout,
  drawn_rows: DrawnRows,
) {
  layout = Layout { ..drawn, divider: :comma, x_unit: :bare, y_unit: :bare }
  plain = Style {
    unit: :bare,
    has_commas: false,
    is_typeset: false,
    is_padded: false,
    keeps_zeros: false,
  }

  rows = drawn_rows.map(row => DrawnRow {
    ..row,
    x: Figure { digits: 1 + row.x.digits.abs() % 999, style: plain },
    y: Figure { digits: 100 + row.y.digits.abs() % 900, style: plain },
  })

  expect_read_back(layout, rows, 0, 0)
}

// Rounds digits / 10^places as it's taught at school, by the first digit that's dropped.
fn rounded_by_hand(digits: Int, places: Size, kept: Size) -> i128 {
  with_one_more = i128(digits).abs() * 10.pow(kept + 1) / 10.pow(places)
  (with_one_more / 10 + (if with_one_more % 10 >= 5 { 1 } else { 0 })) * digits.sign()
}

test "a column is exact if it fits nine digits, and is said to be rounded if not" (
  a: (i32, UpToTwelve),
  b: (i32, UpToTwelve),
  style: Style,
) {
  numbers = [a, b]
  text = numbers.map(((digits, places)) => "1\t{written(digits, places, style)}").join("\n")
  needed = max(places_needed(a.0, a.1), places_needed(b.0, b.1))
  fits = needed <= 9
    and numbers.all(
      ((digits, places)) => i128(digits).abs() * 10.pow(needed)
        < i128(1_000_000_000) * 10.pow(places)
    )
  if fits {
    found = read_sheet(text)
    expect is_exactly(found.points[0].y, found.frame.up, a.0, a.1)
    expect is_exactly(found.points[1].y, found.frame.up, b.0, b.1)
    expect found.rounded.is_empty()
    return
  }

  for kept in reverse 0..10 {
    ys = numbers.map(((digits, places)) => rounded_by_hand(digits, places, kept))
    if ys.any(y => y.abs() > 999_999_999) { continue }
    if ys[0] == ys[1] and i128(a.0) * 10.pow(b.1) != i128(b.0) * 10.pow(a.1) {
      expect refusal(text).contains("would all be the same")
    } else {
      found = read_sheet(text)
      expect found.points.map(point => i128(point.y)) == ys
      expect found.frame.up.places == kept and found.rounded == [found.frame.up]
    }

    return
  }

  expect refusal(text).contains("more than 9 digits")
}

test "headings and blank rows don't count toward the hundred" (layout: Layout, row: DrawnRow) {
  full = layout.top() + layout.body(List.filled(100, row), 0, 9)
  expect read_sheet(full, layout.answer()).points.size == 100
  expect refusal(full + layout.body([row], 0, 9), layout.answer()).contains("101 rows")
}

test "a row with a mistake is refused wherever it is, and never skipped" (
  layout: Layout,
  rows: DrawnRows,
  place: u8,
  mistake: Mistake,
  is_across: Bool,
) {
  at = Int(place) % rows.size
  spoiled = if is_across {
    layout.row("Hull", mistake.text, "7{layout.y_unit.suffix}")
  } else {
    layout.row("Hull", "7{layout.x_unit.suffix}", mistake.text)
  }

  text = layout.top() + layout.body(rows[..at], 0, 2) + spoiled + layout.body(rows[at + 1..], 0, 2)
  reason = if mistake == :empty { "A cell is empty" } else { "“{mistake.text}” isn’t a number" }
  expect refusal(text, layout.answer()).starts_with(reason)
}
