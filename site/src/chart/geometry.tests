test "a square stands on its miss, and turns inward at the chart's edge" {
  level = Stroke { left: 200.0, right: 200.0 }
  expect level.square_to(Spot { x: 300.0, y: 150.0 }) == Square { x: 250.0, y: 150.0, side: 50.0 }
  expect level.square_to(Spot { x: 300.0, y: 230.0 }) == Square { x: 300.0, y: 200.0, side: 30.0 }
  expect level.square_to(Spot { x: 10.0, y: 150.0 }).x == 10.0
  expect level.square_to(Spot { x: 590.0, y: 230.0 }).x == 560.0
}

test "however steep a line is, its span keeps to it and crosses the whole chart" (
  x: u16,
  y: u16,
  tilt: i8,
) {
  spot = Spot { x: F64(x % 601), y: F64(y % 481) }
  slope = F64(tilt) * each(0.01, 1.0, 1e3, 1e6, 1e9)
  span = Stroke { left: spot.y - slope * spot.x, right: spot.y + slope * (width - spot.x) }.span()
  expect span.from.x - 0.001 < spot.x < span.to.x + 0.001 and span.from != span.to
  for end in [span.from, span.to] {
    distance = (end.y - spot.y - slope * (end.x - spot.x)).abs() / slope.hypot(1.0)
    expect distance < 0.001
    expect not (0.0 < end.x < width and 0.0 < end.y < 480.0)
  }
}
