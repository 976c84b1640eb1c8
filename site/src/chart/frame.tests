const sample = Frame {
  across: Axis { title: "Across", low: -100, high: 200, step: 100 },
  up: Axis { title: "Up", low: 1000, high: 1240, step: 60, places: 2 },
}

expect sample.across.ticks() == [-100, 0, 100, 200]
expect sample.spot(Point { x: 50, y: 1060 }) == Spot { x: 300.0, y: 360.0 }
expect sample.point_at(Spot { x: 300.9, y: 360.9 }) == Point { x: 50, y: 1060 }
expect sample.point_at(Spot { x: -50.0, y: -50.0 }) == Point { x: -100, y: 1240 }

test "an area is in the upward axis's units, squared" {
  level = Line { rise: 0, base: 1000, run: 1 }
  expect sample.area(level, [Point { x: 0, y: 1150 }]).to_fixed(2) == "2.25"
}
