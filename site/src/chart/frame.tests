import time { Date }

const sample = Frame {
  across: Axis { title: "Across", low: -100, high: 200, step: 100 },
  up: Axis { title: "Up", low: 1000, high: 1240, step: 60, places: 2 },
}

expect sample.across.ticks() == [-100, 0, 100, 200]
expect [1000, 1060, 1234, 0].map(y => sample.up.label_at(y)) == ["10", "10.6", "12.34", "0"]
expect [202_700, 1_234_500].map(y => sample.up.label_at(y)) == ["2027", "12,345"]
expect sample.spot(Point { x: 50, y: 1060 }) == Spot { x: 300.0, y: 360.0 }
expect sample.point_at(Spot { x: 300.9, y: 360.9 }) == Point { x: 50, y: 1060 }
expect sample.point_at(Spot { x: -50.0, y: -50.0 }) == Point { x: -100, y: 1240 }

fn labels_around(least: Coordinate, most: Coordinate) -> Text {
  Axis.around([least, most], "Sales", 0).tick_labels().join(" ")
}

test labels_around {
  5200, 11_000   => "4,000 6,000 8,000 10,000 12,000"
  -11_000, -5200 => "−12,000 −10,000 −8,000 −6,000 −4,000"
  1000, 30_000   => "0 10,000 20,000 30,000 40,000"
  2019, 2026     => "2018 2020 2022 2024 2026 2028"
  0, 0           => "0 1 2"
}

test "any axis keeps three labels or more, evenly spaced" (a: i32, b: i32) {
  least = Int(a) % 1_000_000_000
  most = min(least + Int(b).abs() / each(1, 1000, 100_000_000), 999_999_999)
  axis = Axis.around([least, most], "Ads", each(0, 4, 9))
  labels = axis.thinned_labels()
  labeled = axis.ticks().filter(tick => labels[(tick - axis.low) / axis.step] is not none)
  expect labeled.size >= 3
  for at in 1..labeled.size {
    expect labeled[at] - labeled[at - 1] == labeled[1] - labeled[0]
  }
}

fn times_around(period: Period, from: Str, to: Str) -> Text {
  ends = [from, to].map(text => period.coordinate(Date.parse(text) else panic("the date exists")))
  Axis.around(ends, "When", 0, period).thinned_labels().filter_map(label => label).join(", ")
}

test times_around {
  :month, "2026-02-01", "2026-12-01"          => "Jan 2026, May 2026, Sep 2026, Jan 2027"
  :month, "2026-01-01", "2026-01-01"          => "Dec 2025, Jan 2026, Feb 2026"
  :month, "2021-01-01", "2027-01-01"          => "Jan 2020, Jan 2024, Jan 2028"
  :quarter, "2025-10-01", "2026-04-01"        => "Q3 2025, Q4 2025, Q1 2026, Q2 2026, Q3 2026"
  :day, "2028-02-28", "2028-03-01"            => "27 Feb 2028, 29 Feb 2028, 2 Mar 2028"
  :year, "2019-01-01", "2021-01-01"           => "2018, 2019, 2020, 2021, 2022"
  :yearless_month, "0000-11-01", "0000-12-01" => "Oct, Nov, Dec, Jan"
}

test "a square stands on its miss, and turns inward at the chart's edge" {
  level = Stroke { left: 200.0, right: 200.0 }
  expect level.square_to(Spot { x: 300.0, y: 150.0 }) == Square { x: 250.0, y: 150.0, side: 50.0 }
  expect level.square_to(Spot { x: 300.0, y: 230.0 }) == Square { x: 300.0, y: 200.0, side: 30.0 }
  expect level.square_to(Spot { x: 10.0, y: 150.0 }).x == 10.0
  expect level.square_to(Spot { x: 590.0, y: 230.0 }).x == 560.0
}

test "an area is in the upward axis's units, squared" {
  level = Line { rise: 0, base: 1000, run: 1 }
  expect sample.area(level, [Point { x: 0, y: 1150 }]).to_fixed(2) == "2.25"
}

test "however steep a line is, its span keeps to it and crosses the whole chart" (
  x: u16,
  y: u16,
  tilt: i8,
) {
  spot = Spot { x: F64(x % 601), y: F64(y % 481) }
  slope = F64(tilt) * each(0.01, 1.0, 1e3, 1e6, 1e9)
  span = Stroke { left: spot.y - slope * spot.x, right: spot.y + slope * (width - spot.x) }.span()
  expect span.from.x - 0.001 < spot.x < span.to.x + 0.001 and span.from != span.to
  for end in [span.from, span.to] {
    distance = (end.y - spot.y - slope * (end.x - spot.x)).abs() / slope.hypot(1.0)
    expect distance < 0.001
    expect not (0.0 < end.x < width and 0.0 < end.y < 480.0)
  }
}
