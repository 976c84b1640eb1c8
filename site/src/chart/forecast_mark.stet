// A forecast in a chart, which mustn't look like one of its points.
import ../rules/fraction { ratio }
import ../rules/line { Coordinate, Line }
import ./frame { Frame }

// Each is drawn round its origin, which is an arrow's tip.
table Shape | outline: Str {
  diamond   | "0,-13 11,0 0,13 -11,0"
  above     | "0,0 11,14 4,14 4,26 -4,26 -4,14 -11,14"
  below     | "0,0 11,-14 4,-14 4,-26 -4,-26 -4,-14 -11,-14"
}

// A diamond on the line at this time, or an arrow at the edge that the line has left by.
pub view ForecastMark(frame: Frame, line: Line, time: Coordinate) {
  height = line.height_at(time)
  (shape, y) = if ratio(frame.up.high, 1).is_below(height) {
    (Shape.above, 0.0)
  } else if height.is_below(ratio(frame.up.low, 1)) {
    (Shape.below, frame.height)
  } else {
    (Shape.diamond, frame.y_of(height.to_float()))
  }

  <g transform="translate({frame.x_of(F64(time))} {y})">
    <polygon class="forecast best {shape.name}" points={shape.outline}/>
  </g>
}
