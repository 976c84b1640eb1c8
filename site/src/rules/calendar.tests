fn dates_of(texts: [Str]) -> List<Date> {
  texts.map(text => Date.parse(text) else panic("the date exists"))
}

// How far each date is placed from the first.
fn offsets(period: Period, texts: [Str]) -> List<Int>? {
  xs = try period.place(dates_of(texts))
  xs.map(x => x - xs[0])
}

test offsets {
  :day, ["2028-02-28", "2028-03-01", "2027-02-28"]              => [0, 2, -365]
  :day, ["1900-02-28", "1900-03-01", "2099-12-31"]              => [0, 1, 72_990]
  :month, ["2026-03-01", "2025-11-30", "2026-03-31"]            => [0, -4, 0]
  :quarter, ["2025-07-01", "2025-10-01", "2026-04-01"]          => [0, 1, 3]
  :year, ["2019-01-01", "2022-01-01"]                           => [0, 3]
  :yearless_month, ["0000-11-01", "0000-12-01", "0000-01-01"]   => [0, 1, 2]
  :yearless_month, ["0000-01-01", "0000-03-01"]                 => none
  :yearless_month, ["0000-02-01", "0000-01-01"]                 => none
  :yearless_quarter, ["0000-10-01", "0000-01-01"]               => [0, 1]
  :yearless_quarter, ["0000-10-01", "0000-01-01", "0000-01-01"] => none
}

fn in_each_period(text: Str) -> Text {
  Period.all.map(period => period.written(period.coordinate(dates_of([text])[0]))).join(", ")
}

test in_each_period {
  "1900-01-01" => "1 Jan 1900, Jan 1900, Q1 1900, 1900, Jan, Q1"
  "2026-09-30" => "30 Sep 2026, Sep 2026, Q3 2026, 2026, Sep, Q3"
  "2099-12-31" => "31 Dec 2099, Dec 2099, Q4 2099, 2099, Dec, Q4"
}

expect stand_for_months(dates_of(["2026-01-01", "2026-04-01"]))
expect stand_for_months(dates_of(["2027-02-28", "2028-02-29", "2028-04-30"]))
expect not stand_for_months(dates_of(["2028-01-31", "2028-02-28"]))
expect not stand_for_months(dates_of(["2026-01-01", "2026-01-31"]))
