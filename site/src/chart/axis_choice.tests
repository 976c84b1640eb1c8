import time { Date }
import ./axis_labels { tick_labels }

fn labels_around(least: Coordinate, most: Coordinate) -> Text {
  tick_labels(axis_around([least, most], "Sales", 0)).join(" ")
}

test labels_around {
  5200, 11_000   => "4,000 6,000 8,000 10,000 12,000"
  -11_000, -5200 => "−12,000 −10,000 −8,000 −6,000 −4,000"
  1000, 30_000   => "0 10,000 20,000 30,000 40,000"
  2019, 2026     => "2018 2020 2022 2024 2026 2028"
  0, 0           => "0 1 2"
}

test "any axis keeps three labels or more, evenly spaced" (a: i32, b: i32) {
  least = Int(a) % 1_000_000_000
  most = min(least + Int(b).abs() / each(1, 1000, 100_000_000), 999_999_999)
  axis = axis_around([least, most], "Ads", each(0, 4, 9))
  labels = thinned_labels(axis)
  labeled = axis.ticks().filter(tick => labels[(tick - axis.low) / axis.step] is not none)
  expect labeled.size >= 3
  for at in 1..labeled.size {
    expect labeled[at] - labeled[at - 1] == labeled[1] - labeled[0]
  }
}

fn times_around(period: Period, from: Str, to: Str) -> Text {
  ends = [from, to].map(text => period.coordinate(Date.parse(text) else panic("the date exists")))
  thinned_labels(axis_around(ends, "When", 0, period)).filter_map(label => label).join(", ")
}

test times_around {
  :month, "2026-02-01", "2026-12-01"          => "Jan 2026, May 2026, Sep 2026, Jan 2027"
  :month, "2026-01-01", "2026-01-01"          => "Dec 2025, Jan 2026, Feb 2026"
  :month, "2021-01-01", "2027-01-01"          => "Jan 2020, Jan 2024, Jan 2028"
  :quarter, "2025-10-01", "2026-04-01"        => "Q3 2025, Q4 2025, Q1 2026, Q2 2026, Q3 2026"
  :day, "2028-02-28", "2028-03-01"            => "27 Feb 2028, 29 Feb 2028, 2 Mar 2028"
  :year, "2019-01-01", "2021-01-01"           => "2018, 2019, 2020, 2021, 2022"
  :yearless_month, "0000-11-01", "0000-12-01" => "Oct, Nov, Dec, Jan"
}
