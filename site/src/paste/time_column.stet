// Reads a column of times, all of one kind, and places them by the calendar.
import time { Date }
import ../rules/calendar { Period, stand_for_months }
import ../rules/line { Coordinate }
import ./number { read_number }
import ./refusal { Unreadable, empty_cell }
import ./time_cell { DateOrder, first_year, is_time, last_year, read_time, read_year }

pub data Times { period: Period, coordinates: List<Coordinate> }

// The dates can all be read either way round, and that changes them.
pub data UnsureOfOrder { question: Text }

// Returns none if the column has no times, and so has to be numbers.
pub fn read_times(heading: Str, cells: [Text], order: DateOrder?) -> Times?
    fails Unreadable | UnsureOfOrder {
  claim if succeeds and result is some(times) { times.coordinates.size == cells.size }

  if are_years(heading, cells) {
    return placed(:year, cells.filter_map(cell => read_year(cell)), cells)
  }

  first = try cells.first_where(cell => is_time(cell))
  period = period_of(first) else panic("it's a time")
  if cells.first_where(cell => period_of(cell) != period) is some(odd) { fail mismatch(first, odd) }
  placed(period, dates_of(cells, order), cells)
}

// Whether `read_times` would take the column for times, though it may then refuse them.
pub fn has_times(heading: Str, cells: [Text]) -> Bool {
  are_years(heading, cells) or cells.any(cell => is_time(cell))
}

fn are_years(heading: Str, cells: [Text]) -> Bool {
  heading.equals_no_case_ascii("year") and cells.all(cell => read_year(cell) is not none)
}

fn period_of(cell: Str) -> Period? { read_time(cell, :day_first)?.period }

fn mismatch(first: Str, odd: Str) -> Unreadable {
  if odd.is_empty() { return empty_cell }
  reason = if is_time(odd) {
    "“{odd}” isn’t the same kind of time as “{first}”. Give every row the same kind, with its year."
  } else if read_number(odd) is not none {
    "“{first}” isn’t a number, and “{odd}” isn’t a time. Make the column all one or all the other."
  } else {
    "“{odd}” isn’t a time that this page can read. Write it like the others, or remove its row."
  }

  Unreadable { reason }
}

fn dates_of(cells: [Text], answer: DateOrder?) -> List<Date> fails Unreadable | UnsureOfOrder {
  for cell in cells {
    if DateOrder.all.any(order => date_of(cell, order) is not none) { continue }
    fail Unreadable { reason: "“{cell}” isn’t in the calendar from {first_year} to {last_year}." }
  }

  order = order_of(cells, answer)
  cells.map(cell => date_of(cell, order) else panic("that order reads every row"))
}

fn date_of(cell: Str, order: DateOrder) -> Date? { read_time(cell, order)?.date() }

// Whichever way round reads every row. The reader's answer only settles a doubt.
fn order_of(cells: [Text], answer: DateOrder?) -> DateOrder fails Unreadable | UnsureOfOrder {
  telling = cells.filter(cell => date_of(cell, :day_first) != date_of(cell, :month_first))
  example = telling.first() else return :day_first
  only_day_first = telling.first_where(cell => date_of(cell, :month_first) is none)
  only_month_first = telling.first_where(cell => date_of(cell, :day_first) is none)
  match (only_day_first, only_month_first) {
    (some(_), none) => :day_first
    (none, some(_)) => :month_first
    (some(one), some(other)) => fail Unreadable {
      reason: "“{one}” has its day first, but “{other}” has its month first. Write them all one way.",
    }
    (none, none) => answer else fail UnsureOfOrder {
      question: "Does “{example}” have its day first, or its month first?",
    }
  }
}

fn placed(kind: Period, dates: [Date], cells: [Text]) -> Times fails Unreadable {
  period: Period = if kind == :day and stand_for_months(dates) { :month } else { kind }
  coordinates = period.place(dates) else fail Unreadable {
    reason: "These {period.noun}s need their years. Without them, each one below “{cells[0]}” has to come straight after the row above, and none may come twice.",
  }

  Times { period, coordinates }
}
