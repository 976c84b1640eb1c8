import test_tabs { css, open_tab }
import ../passages/helpers as page_helpers { forecasts, plot_rows, readings }
import ../rules/helpers { points_at }
import ../rules/line { Point }
import ./drawn_sheet { Style, Year, written }
import ./paste_helpers { refusal }
import ./sheet { read_sheet }

expect refusal("5,123").contains("one number")

test "one column of amounts isn't cut in two at its thousands" {
  expect refusal("$1,200\n$2,350\n$3,050").contains("one number")
  expect read_sheet("1, 200\n2, 350").points == points_at([(1, 200), (2, 350)])
  expect read_sheet("Staff,Profit\n1,200\n2,350").points == points_at([(1, 200), (2, 350)])
  expect read_sheet("1,200\n2,35").points == points_at([(1, 200), (2, 35)])
}

test "amounts after names aren't cut in two, whatever the spacing before them" {
  text = each(
    "Leeds, 1,200\nYork,2,350\nHull, 3,100",
    "Leeds,1,050\nYork,2,005",
    "Leeds,1,200\nYork,2,350",
  )
  expect refusal(text).contains("one number")
}

test "spaces, headings, quotation marks or one row that's no amount show that the rows are pairs" {
  text = each(
    "Leeds, 1, 200\nYork, 2, 350",
    "Shop,Ads,Sales\nLeeds,1,200\nYork,2,350",
    "Leeds,\"1\",\"200\"\nYork,\"2\",\"350\"",
  )
  expect read_sheet(text).points == points_at([(1, 200), (2, 350)])
  expect read_sheet("Leeds,1,200\nYork,2,35").points == points_at([(1, 200), (2, 35)])
}

test "amounts after times are refused with advice that doesn't cut them in two" {
  expect refusal("Jan 2026,$1,200\nFeb 2026,$1,350\nMar 2026,$2,100")
    == "The comma in “$1,200” also divides the cells. Take out the commas that mark thousands, or put tabs between the cells."
  expect refusal("Jan 2026, 1,200\nFeb 2026, 1,350\nMar 2026, 2,100")
    == "The comma in “1,200” also divides the cells. Take out the commas that mark thousands, or put tabs between the cells."
}

test "a date's own comma doesn't cut it into a name and a year" {
  expect refusal("Dec 5, 2025, 1\nJan 9, 2026, 2").starts_with("The comma in “Dec 5, 2025”")
  expect refusal("Date, Sales\nDec 5, 2025, 1").starts_with("The comma in “Dec 5, 2025”")
  expect read_sheet("\"Dec 5, 2025\",1\n\"Jan 9, 2026\",2").frame.across.period == :day
  expect read_sheet("Leeds, 2025, 10\nYork, 2026, 14").points == points_at([(2025, 10), (2026, 14)])
  expect read_sheet("Jan 9, 3500, 2").points == points_at([(3500, 2)])
}

test "one odd date doesn't get the others cut in two" {
  odd = each("Jan. 5, 2026", "Jna 5, 2026", "Jan 9, 3500")
  expect refusal("Dec 22, 2025, 10\nDec 29, 2025, 12\n{odd}, 14")
    .starts_with("The comma in “Dec 22, 2025”")
  expect refusal("Jan 5, 2026, 10\nJan 12, 2026, 12\nJan 19, 26, 14")
    .starts_with("The comma in “Jan 5, 2026”")
}

test "with both amounts and dates cut, the amounts are quoted if every row has one" {
  expect refusal("Dec 5, 2025, 1,200\nJan 9, 2026, 2,350").starts_with("The comma in “1,200”")
  expect refusal("Dec 5, 2025, 1,200\nJan 9, 2026, 950").starts_with("The comma in “Dec 5, 2025”")
}

test "a row that doesn't fit is quoted before any other row's cut date" {
  expect refusal("Leeds, 1, 2\nYork, 2\nDec 5, 2025, 1").starts_with("“York | 2” doesn’t fit")
  expect refusal("Dec 5, 2025, 1\nJan 9, 2026, 2, 7").starts_with("The comma in “Jan 9, 2026”")
}

type Thousands = Int where 1000 <= it <= 999_999

test "a single column of numbers is refused, with or without names" (
  amounts: List<(Thousands, Bool, Style)>,
) {
  name = each("", "Leeds, ", "Leeds\t", "Leeds;")
  places = each(0, 2)
  lines = amounts.map(((size, is_negative, style)) => {
    digits = size * 10.pow(places) + places
    "{name}{written(if is_negative { -digits } else { digits }, places, style)}\r\n"
  })

  expect refusal(lines.join("")) != ""
}

// What may come before an amount, as it's written where commas divide the cells.
table Lead   | text: Str                | is_time: Bool {
  nothing    | ""                       | false
  blank      | ","                      | false
  town       | "Leeds,"                 | false
  listed     | "\"Smith, J.\","         | false
  address    | "\"1 High St,\nLeeds\"," | false
  inches     | `"13""",`                | false
  month      | "Jan 2026,"              | true
  yearless   | "Q1,"                    | true
  year       | "2026,"                  | true
  slashes    | "31/1/26,"               | true
  quoted_day | "\"Jan 31, 2026\","      | true
  cut_day    | "Jan 31, 2026,"          | true
}

table Spacing | text: Str {
  tight       | ""
  single      | " "
  wide        | "   "
  no_break    | "\u{a0}"
}

type Large = Int where 1000 <= it <= 9_999_999
data Amount { whole: Large, is_negative: Bool, has_cents: Bool, style: Style }
data AmountRow { spacing: Spacing, amount: Amount, follows_gap: Bool }
type AmountRows = List<AmountRow> where 1 <= it.size <= 5

fn Amount.text(self) -> Text {
  cents = (@whole * 100 + if @has_cents { 50 } else { 0 }) * if @is_negative { -1 } else { 1 }
  written(cents, 2, Style { ..@style, has_commas: true, is_padded: false })
}

test "amounts that commas would cut are refused, and never sent on to be cut by spaces" (
  rows: AmountRows,
  is_headed: Bool,
  is_from_windows: Bool,
) {
  lead = each(Lead.all)
  var lines = List<Text>()
  if is_headed {
    lines.push(if lead == :nothing { "Sales" } else { "When,Sales" })
  }

  for row in rows {
    if row.follows_gap { lines.push(",") }
    lines.push("{lead.text}{row.spacing.text}{row.amount.text()}")
  }

  reason = refusal(lines.join(if is_from_windows { "\r\n" } else { "\n" }))
  expect reason != ""
  if lead.is_time {
    expect reason.contains("“{rows[0].amount.text()}”") and not reason.contains("space")
    expect reason.contains("commas that mark thousands") and reason.contains("tabs")
  }
}

type UpToThreeDigits = Int where 1 <= it <= 999
type ThreeDigits = Int where 100 <= it <= 999
type LikeAmounts = List<(UpToThreeDigits, ThreeDigits)> where 1 <= it.size <= 5

test "pairs that look like amounts are plotted if even one row can't be one" (
  pairs: LikeAmounts,
  place: u8,
) {
  name = each("", "Leeds,", "\"1 High St,\nLeeds\",")
  form = each("x, y", "x ,y", "\"x\",y", "x,\"y\"")
  lines = List.filled_by(pairs.size, at => {
    row = if at == Int(place) % pairs.size { form } else { "x,y" }
    "{name}{row.replace("x", "{pairs[at].0}").replace("y", "{pairs[at].1}")}"
  })

  expect read_sheet(lines.join("\n")).points
    == pairs.map(((x, y)) => Point { x: Int(x), y: Int(y) })
}

// Rows that could each be a name and two numbers.
table Neighbor | text: Str {
  shop         | "Leeds, 2025, 10"
  unnamed      | ", 7, 10"
  mistyped     | "Jna 5, 2026, 14"
  short_year   | "Jan 19, 26, 14"
}

type DayOfMonth = Int where 1 <= it <= 28
type FewNeighbors = List<Neighbor> where it.size <= 4

test "a date that its comma would cut is refused in any row, unless there are three headings" (
  above: FewNeighbors,
  below: FewNeighbors,
  day: DayOfMonth,
  year: Year,
  spacing: Spacing,
) {
  (month, up) = (each("Jan", "SEPT", "december"), each("5", "2010"))
  rows = above.map(row => "{row.text}")
    + ["{month} {day},{spacing.text}{year},{up}"]
    + below.map(row => "{row.text}")
  body = rows.join("\n")
  quoted = "“{month} {day}, {year}”"
  for answer in [none, some(FirstRow.point), some(FirstRow.headings)] {
    expect refusal(body, answer).contains(quoted)
    expect refusal("Date, Sales\n{body}", answer) != ""
    expect read_sheet("Day, Season, Sales\n{body}", answer).points.size == rows.size
  }

  expect refusal("Shop, 2025, 2026\n{body}", :point).contains(quoted)
  expect read_sheet("Shop, 2025, 2026\n{body}", :headings).points.size == rows.size
  expect read_sheet(body.replace(",", each("\t", ";")), :point).points.size == rows.size
}

test "amounts with thousands get their forecast once no comma can cut them" with test_tabs {
  set_time_limit(2m)
  tab = open_tab("/")
  for rows in [
    "Jan 2026, 1200 / Feb 2026, 1350 / Mar 2026, 2100",
    "Jan 2026|$1,200 / Feb 2026|$1,350 / Mar 2026|$2,100",
    `Jan 2026,"$1,200" / Feb 2026,"$1,350" / Mar 2026,"$2,100"`,
  ] {
    plot_rows(tab, rows)
    expect readings(tab, "#workbench")[0] == "450 per month"
    expect forecasts(tab) == ["Apr 2026", "2,450", "2,550"]
    tab.click("A cloud")
  }
}

test "dates in quotation marks keep their commas, and years after names are numbers"
    with test_tabs {
  tab = open_tab("/")
  plot_rows(tab, `"Dec 22, 2025",10 / "Dec 29, 2025",12 / "Jan 5, 2026",14`)
  expect readings(tab, "#workbench")[0] == "0.286 per day"
  plot_rows(tab, "Leeds, 2025, 10 / York, 2026, 14")
  expect readings(tab, "#workbench")[0] == "4.00"
}

test "an empty heading counts toward three, and semicolons let cells keep their commas"
    with test_tabs {
  tab = open_tab("/")
  plot_rows(tab, ",Ads,Sales / Leeds,1,200 / York,2,350")
  expect tab.texts(css("#workbench .title")) == ["↑ Sales", "Ads →"]
  expect readings(tab, "#workbench")[0] == "150"
  plot_rows(tab, "Leeds;Jan 31, 2026;1,200 / York;Feb 2, 2026;1,350")
  expect readings(tab, "#workbench")[0] == "75.0 per day"
  expect forecasts(tab) == ["3 Feb 2026", "1,425", "1,425"]
}
