// The times as the page writes them, or else its reason or its question.
fn outcome(column: Str, order: DateOrder? = none, heading: Str = "When") -> Text {
  cells = column.split_text(" / ").list().map(cell => "{cell}")
  found = read_times(heading, cells, order) catch e {
    return match e {
      Unreadable(refusal) => refusal.reason
      UnsureOfOrder(doubt) => doubt.question
    }
  }

  times = found else return "numbers"
  times.coordinates.map(x => times.period.written(x)).join(" / ")
}

expect outcome("Mar-26 / 2026-01 / DECEMBER 2025 / Jan 2026")
  == "Mar 2026 / Jan 2026 / Dec 2025 / Jan 2026"

expect outcome("1/31/26 / 2/28/26 / 2026-03-31") == "Jan 2026 / Feb 2026 / Mar 2026"
expect outcome("2026-01-01 / 2026-01-31") == "1 Jan 2026 / 31 Jan 2026"

test "months and quarters with no year have to come in turn, once each" {
  expect outcome("Nov / december / Jan") == "Nov / Dec / Jan"
  expect outcome("Q3 / Q4 / Q1 / Q2") == "Q3 / Q4 / Q1 / Q2"
  year = time.month_names.join(" / ")
  expect outcome(year).ends_with("Nov / Dec")
  for column in [
    "Mar / Feb / Jan",
    "Jan / Mar",
    "May / May",
    "{year} / Jan",
    "Q4 / Q1 / Q2 / Q3 / Q4",
  ] {
    expect outcome(column).contains("need their years")
  }
}

test "numbers are years only under that heading, and only if they all are" {
  expect outcome("2099 / 1900", heading: each("Year", "YEAR")) == "2099 / 1900"
  expect outcome("2019 / 2020", heading: each("Ads", "Years")) == "numbers"
  expect outcome(each("1 / 2", "1899 / 1900", "2019 / 2019.5"), heading: "Year") == "numbers"
}

test "slashes are asked about only if both orders read every row, and differ" {
  column = "1/1/2026 / 1/2/2026 / 1/3/2026"
  expect outcome(column) == "Does “1/2/2026” have its day first, or its month first?"
  expect outcome(column, :day_first) == "Jan 2026 / Feb 2026 / Mar 2026"
  expect outcome(column, :month_first) == "1 Jan 2026 / 2 Jan 2026 / 3 Jan 2026"
  expect outcome("2/2/26 / 3/3/26") == "2 Feb 2026 / 3 Mar 2026"
  expect outcome("1/2/26 / 13/2/26") == "1 Feb 2026 / 13 Feb 2026"
  expect outcome("1/2/26 / 2/13/26") == "2 Jan 2026 / 13 Feb 2026"
  expect outcome("13/1/2026 / 1/14/2026")
    .starts_with("“13/1/2026” has its day first, but “1/14/2026”")
}

test "a refusal quotes the cell that's at fault" {
  expect outcome("2027-02-28 / 2027-02-29").starts_with("“2027-02-29” isn’t in the calendar")
  expect outcome("1/31/27 / 2/29/27").starts_with("“2/29/27” isn’t in the calendar")
  expect outcome("1/2/27 / 29/2/27").starts_with("“29/2/27” isn’t in the calendar")
  expect outcome("Jan 2026 / Feb 2026 / Q2 2026").starts_with("“Q2 2026” isn’t the same kind")
  expect outcome("Jan 2026 / Feb").starts_with("“Feb” isn’t the same kind")
  expect outcome("Jan 2026 / 1 Feb 2026").starts_with("“1 Feb 2026” isn’t the same kind")
  expect outcome(each("Jan / Feb / Total", "Total / Jan")).starts_with("“Total” isn’t a time")
  expect outcome("1 / 2 / May").starts_with("“May” isn’t a number, and “1” isn’t a time")
  expect outcome("Jan / ").starts_with("A cell is empty")
}

// The test below draws dates, writes each in a drawn form, and counts between them by hand.
type DrawnYear = Int where 1900 <= it <= 2099
type DrawnMonth = Int where 1 <= it <= 12
data Drawn { year: DrawnYear, month: DrawnMonth, day_pick: u8, form: u8, is_capitals: Bool }
type DrawnColumn = List<Drawn> where 1 <= it.size <= 100

fn length_of(year: Int, month: Int) -> Int {
  [
    31,
    if year % 4 == 0 and year != 1900 { 29 } else { 28 },
    31,
    30,
    31,
    30,
    31,
    31,
    30,
    31,
    30,
    31,
  ][month - 1]
}

fn Drawn.day(self) -> Int { Int(@day_pick) % length_of(@year, @month) + 1 }

fn Drawn.cell(self, kind: Period, order: DateOrder) -> Text {
  (full, day, quarter) = (time.month_names[@month - 1], @day(), (@month + 2) / 3)
  (short, iso) = (full.first_bytes(3), "{@year}-{@month.zero_pad(2)}")
  slashed = if order == :day_first { "{day}/{@month}" } else { "{@month}/{day}" }
  two_digits = (@year % 100).zero_pad(2)
  var forms: List<Text> = match kind {
    :day => [
      "{iso}-{day.zero_pad(2)}",
      "{day} {short} {@year}",
      "{full} {day}, {@year}",
      "{slashed}/{@year}",
    ]
    :month => [iso, "{short} {@year}", "{full} {@year}"]
    else => ["Q{quarter} {@year}", "{@year} Q{quarter}"]
  }

  if @year >= 2000 and kind == :month { forms.push("{short}-{two_digits}") }
  if @year >= 2000 and kind == :day {
    forms += ["{day}-{short}-{two_digits}", "{slashed}/{two_digits}"]
  }

  form = forms[Int(@form) % forms.size]
  if @is_capitals { form.upper_ascii() } else { form }
}

// Walks through the months from 1900, counting each period that ends.
fn Drawn.counted(self, period: Period) -> Int {
  var count = if period == :day { @day() } else { 0 }
  for year in 1900..=@year {
    for month in 1..(if year < @year { 13 } else { @month }) {
      if period == :day { count += length_of(year, month) }
      if period == :month or (period == :quarter and month % 3 == 0) { count += 1 }
    }
  }

  count
}

test "times are as far apart as the calendar says, however they're written" (
  column: DrawnColumn,
  order: DateOrder,
) {
  kind = each(Period.day, :month, :quarter)
  are_months = column.all(row => row.day() == 1)
    or column.all(row => row.day() == length_of(row.year, row.month))
  period: Period = if kind == :day and are_months { :month } else { kind }

  times =
    read_times("When", column.map(row => row.cell(kind, order)), order) else panic("they're times")
  expect times.period == period
  counts = column.map(row => row.counted(period))
  expect times.coordinates.map(x => x - times.coordinates[0])
    == counts.map(count => count - counts[0])
}
