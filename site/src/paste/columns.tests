import ../rules/helpers { points_at }
import ./drawn_sheet { DrawnRows, Layout, Mistake, Style, is_exactly, places_needed, written }
import ./paste_helpers { refusal }
import ./sheet { read_sheet }

expect refusal("1\t2\n3\t").starts_with("A cell is empty")
expect refusal("1, oops\n3, 4").starts_with("“oops” isn’t a number")
expect refusal("1,5;2,5\n3;4").starts_with("“1,5” isn’t a number")
expect refusal("1, 1000000000").starts_with("The column “Up” needs more than 9 digits")
expect refusal("99999999999999999999999, 1").starts_with("The column “Across” needs more than 9")

expect refusal("2027-02-28\t1\n2027-02-29\t2").starts_with("“2027-02-29”")
expect refusal("Jan 2026\t1\nFeb 2026\t2\nQ2 2026\t4").starts_with("“Q2 2026”")
expect refusal("Jan\t1\nFeb\t2\nTotal\t3").starts_with("“Total”")
expect refusal("Jan 12\t1\nJan 19\t2").starts_with("“Jan 12”")
expect refusal("Jan 12\t1").contains("as a time") and not refusal("1\tJan 12").contains("as a time")
expect refusal("13/1/2026\t1\n1/14/2026\t2").contains("“1/14/2026”")
expect refusal("Mar\t1\nFeb\t2\nJan\t4").contains("need their years")
expect refusal("1\tJan 2026").starts_with("“Jan 2026” isn’t a number")

test "a column that mixes units is refused, with two cells that disagree" {
  expect refusal("1\t50%\n2\t0.6\n3\t70%").contains("“50%” and “0.6”")
  expect refusal("1\t$10\n2\t€20\n3\t$30").contains("“$10” and “€20”")
  expect refusal("5\t1\n£6\t2\n7\t3\n-$8\t4")
    == "The column “Across” mixes units, as in “£6” and “-$8”. Put all its numbers in one unit."
}

test "the signs in headings and names aren't units of a column" {
  expect read_sheet("Deal\tAds in €\t%\n5%\t$1\t2\n£5\t3\t4").points == points_at([(1, 2), (3, 4)])
}

// The coordinates and places of an upward column, and whether it's said to be rounded.
fn plotted(cells: [Str]) -> (List<Int>, Int, Bool) {
  found = read_sheet(cells.map(cell => "1\t{cell}").join("\n"))
  expect found.rounded.all(axis => axis == found.frame.up)
  (found.points.map(point => Int(point.y)), found.frame.up.places, not found.rounded.is_empty())
}

test plotted {
  ["1.333333333333", "2.666666666667", "3"] => ([133_333_333, 266_666_667, 300_000_000], 8, true)
  ["0.3333333333333", "-0.0000000005"]      => ([333_333_333, -1], 9, true)
  ["1.000000005", "-1.000000005"]           => ([100_000_001, -100_000_001], 8, true)
  ["100000000", "0.4999999999999999999999"] => ([100_000_000, 0], 0, true)
  ["9.999999995", "1"]                      => ([100_000_000, 10_000_000], 7, true)
  ["999999999.4", "5", "7"]                 => ([999_999_999, 5, 7], 0, true)
  ["0.000001", "1000"]                      => ([0, 100_000_000], 5, true)
  ["10,000,000", "0.25"]                    => ([100_000_000, 3], 1, true)
  ["9,999,999.99", "0.250000000000"]        => ([999_999_999, 25], 2, false)
  ["1.00000000001", "+01.000000000010"]     => ([100_000_000, 100_000_000], 8, true)
}

test "a column is refused if rounding can't make it fit, or would flatten it" {
  expect refusal("1\t999999999.5\n2\t5\n3\t7").contains("even as whole numbers")
  expect refusal("1.00000000001\t1\n1.00000000002\t2\n1.00000000003\t4")
    .starts_with("The numbers in the column “Across” differ, but would all be the same")
  expect refusal("1\t0.0000000001\n2\t-0.0000000001").contains("“Up” differ")
}

type UpToTwelve = Int where 0 <= it <= 12

// Rounds digits / 10^places as it's taught at school, by the first digit that's dropped.
fn rounded_by_hand(digits: Int, places: Size, kept: Size) -> i128 {
  with_one_more = i128(digits).abs() * 10.pow(kept + 1) / 10.pow(places)
  (with_one_more / 10 + (if with_one_more % 10 >= 5 { 1 } else { 0 })) * digits.sign()
}

test "a column is exact if it fits nine digits, and is said to be rounded if not" (
  a: (i32, UpToTwelve),
  b: (i32, UpToTwelve),
  style: Style,
) {
  numbers = [a, b]
  text = numbers.map(((digits, places)) => "1\t{written(digits, places, style)}").join("\n")
  needed = max(places_needed(a.0, a.1), places_needed(b.0, b.1))
  fits = needed <= 9
    and numbers.all(
      ((digits, places)) => i128(digits).abs() * 10.pow(needed)
        < i128(1_000_000_000) * 10.pow(places)
    )
  if fits {
    found = read_sheet(text)
    expect is_exactly(found.points[0].y, found.frame.up, a.0, a.1)
    expect is_exactly(found.points[1].y, found.frame.up, b.0, b.1)
    expect found.rounded.is_empty()
    return
  }

  for kept in reverse 0..10 {
    ys = numbers.map(((digits, places)) => rounded_by_hand(digits, places, kept))
    if ys.any(y => y.abs() > 999_999_999) { continue }
    if ys[0] == ys[1] and i128(a.0) * 10.pow(b.1) != i128(b.0) * 10.pow(a.1) {
      expect refusal(text).contains("would all be the same")
    } else {
      found = read_sheet(text)
      expect found.points.map(point => i128(point.y)) == ys
      expect found.frame.up.places == kept and found.rounded == [found.frame.up]
    }

    return
  }

  expect refusal(text).contains("more than 9 digits")
}

test "a row with a mistake is refused wherever it is, and never skipped" (
  layout: Layout,
  rows: DrawnRows,
  place: u8,
  mistake: Mistake,
  is_across: Bool,
) {
  at = Int(place) % rows.size
  spoiled = if is_across {
    layout.row("Hull", mistake.text, "7{layout.y_unit.suffix}")
  } else {
    layout.row("Hull", "7{layout.x_unit.suffix}", mistake.text)
  }

  text = layout.top() + layout.body(rows[..at], 0, 2) + spoiled + layout.body(rows[at + 1..], 0, 2)
  reason = if mistake == :empty { "A cell is empty" } else { "“{mistake.text}” isn’t a number" }
  expect refusal(text, layout.answer()).starts_with(reason)
}
