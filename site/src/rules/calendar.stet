// Times as coordinates, which count whole days, months, quarters or years.
import time { Date }
import ./line { Coordinate }

// `cycle` is how many of them it takes for their names to come round, or 1 if they have no names.
pub table Period   | noun: Str | plural: Str | cycle: Int | has_year: Bool {
  day              | "day"     | "Days"      | 1          | true
  month            | "month"   | "Months"    | 12         | true
  quarter          | "quarter" | "Quarters"  | 4          | true
  year             | "year"    | "Years"     | 1          | true
  yearless_month   | "month"   | "Months"    | 12         | false
  yearless_quarter | "quarter" | "Quarters"  | 4          | false
}

// How many periods later the second date is than the first.
spec fn periods_between(period: Period, from: Date, to: Date) -> Int {
  years = to.year - from.year
  match period {
    :day => time.days_between(from, to)
    :month | :yearless_month => 12 * years + to.month - from.month
    :quarter | :yearless_quarter => 4 * years + (to.month + 2) / 3 - (from.month + 2) / 3
    :year => years
  }
}

// The coordinate of the period that a date is in.
pub fn Period.coordinate(self, date: Date) -> Coordinate {
  (year, months) = (Int(date.year), Int(date.month) - 1)
  match self {
    :day => date.day_number()
    :month | :yearless_month => 12 * year + months
    :quarter | :yearless_quarter => 4 * year + months / 3
    :year => year
  }
}

// Whether each month or quarter comes straight after the one before, and none comes round again.
spec fn are_in_turn(period: Period, dates: [Date]) -> Bool {
  dates.size <= period.cycle and every at, date in dates {
    periods_between(period, dates[0], date).floor_mod(period.cycle) == at
  }
}

// The coordinates of these dates' periods. With no years to go by, they have to come in turn.
pub fn Period.place(self, dates: [Date]) -> List<Coordinate>? {
  claim (result is not none) == (@has_year or are_in_turn(self, dates))
  claim if result is some(xs) { xs.size == dates.size }

  // Two points are as far apart as the calendar says.
  claim if result is some(xs) {
    every a, from in dates {
      every b, to in dates {
        xs[b] - xs[a] == if @has_year { periods_between(self, from, to) } else { b - a }
      }
    }
  }

  if @has_year { return dates.map(date => @coordinate(date)) }

  var xs = List<Coordinate>()
  for at, date in dates {
    first = @coordinate(dates[0])
    if (@coordinate(date) - first).floor_mod(@cycle) != at { return none }
    xs.push(first + at)
  }

  xs
}

// A spreadsheet often keeps a month as its first day, or its last.
pub fn stand_for_months(dates: [Date]) -> Bool {
  dates.all(date => date.day == 1) or dates.all(date => date == date.year_month().last_day())
}

// The time at a coordinate, as the page writes it.
pub fn Period.written(self, coordinate: Int) -> Text {
  (year, within) = (coordinate.floor_div(@cycle), coordinate.floor_mod(@cycle) + 1)
  match self {
    :day => {
      date = Date.from_day_number(coordinate)
      "{date.day} {short_name(date.month)} {date.year}"
    }
    :month => "{short_name(within)} {year}"
    :quarter => "Q{within} {year}"
    :year => "{year}"
    :yearless_month => short_name(within)
    :yearless_quarter => "Q{within}"
  }
}

fn short_name(month: Int) -> Text { time.month_names[month - 1].first_bytes(3) }
