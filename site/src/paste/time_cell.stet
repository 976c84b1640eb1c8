// Reads a time as a spreadsheet shows it.
import time { Date }
import ../rules/calendar { Period }

pub const first_year = 1900
pub const last_year = 2099

// Which way round a date with slashes is read.
pub type DateOrder = day_first | month_first

// What a cell says, which may be impossible, like 30 February.
pub data TimeCell { period: Period, year: Int = 0, month: Int = 1, day: Int = 1 }

// Its first day, if there's such a time. One with no year is put in the year 0.
pub fn TimeCell.date(self) -> Date? {
  if @period.has_year and not (first_year <= @year <= last_year) { return none }
  Date.of(@year, @month, @day)
}

// Whether a cell is written as a time. A year by itself isn't, since it's also a number.
pub fn is_time(cell: Str) -> Bool { read_time(cell, :day_first) is not none }

pub fn read_time(cell: Str, order: DateOrder) -> TimeCell? {
  text = cell.lower_ascii().replace("\u{a0}", " ").replace("\u{202f}", " ")
  if text.has('/') { return read_slashes(text.split('/').list(), order) }
  if text.has('-') { read_dashes(text.split('-').list()) } else { read_words(text.words().list()) }
}

pub fn read_year(cell: Str) -> Date? {
  TimeCell { period: :year, year: try long_year(cell) }.date()
}

fn read_slashes(parts: [Str], order: DateOrder) -> TimeCell? {
  [first, second, year] = parts else return none
  (day, month) = if order == :day_first { (first, second) } else { (second, first) }
  day_in(try (long_year(year) else short_year(year)), try digits(month, 1, 2), day)
}

fn read_dashes(parts: [Str]) -> TimeCell? {
  match parts {
    [name, year] if month_named(name) is some(month) => TimeCell {
      period: :month,
      year: try short_year(year),
      month,
    }
    [year, month] => TimeCell {
      period: :month,
      year: try long_year(year),
      month: try digits(month, 2, 2),
    }
    [day, name, year] if month_named(name) is some(month) =>
      day_in(try short_year(year), month, day)
    [year, month, day] if day.size == 2 => day_in(try long_year(year), try digits(month, 2, 2), day)
    else => none
  }
}

fn read_words(words: [Str]) -> TimeCell? {
  match words {
    [name] if month_named(name) is some(month) => TimeCell { period: :yearless_month, month }
    [quarter] => TimeCell { period: :yearless_quarter, month: try first_month_of(quarter) }
    [name, year] if month_named(name) is some(month) => TimeCell {
      period: :month,
      year: try long_year(year),
      month,
    }
    [quarter, year] if quarter.starts_with("q") => quarter_in(year, quarter)
    [year, quarter] => quarter_in(year, quarter)
    [name, day, year] if month_named(name) is some(month) =>
      day_in(try long_year(year), month, try day.strip_suffix(","))
    [day, name, year] => day_in(try long_year(year), try month_named(name), day)
    else => none
  }
}

fn day_in(year: Int, month: Int, day: Str) -> TimeCell? {
  TimeCell { period: :day, year, month, day: try digits(day, 1, 2) }
}

fn quarter_in(year: Str, quarter: Str) -> TimeCell? {
  TimeCell { period: :quarter, year: try long_year(year), month: try first_month_of(quarter) }
}

fn month_named(name: Str) -> Int? {
  is_short = name.size == 3 or name == "sept"
  names = time.month_names.map(full => full.lower_ascii())
  1 + try names.find_where(full => full == name or (is_short and full.starts_with(name)))
}

table first_month_of(quarter: Str) -> Int? {
  "q1" => 1
  "q2" => 4
  "q3" => 7
  "q4" => 10
  else => none
}

fn long_year(text: Str) -> Int? { digits(text, 4, 4) }
fn short_year(text: Str) -> Int? { 2000 + try digits(text, 2, 2) }

fn digits(text: Str, fewest: Size, most: Size) -> Int? {
  if fewest <= text.size <= most { text.parse_digits(10) } else { none }
}
