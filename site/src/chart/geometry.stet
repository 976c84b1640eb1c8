// The spots, lines and squares of a drawing. They're in floats, and no fit is worked out from them.

// Every chart is this wide in its own drawing units, whatever its size on the screen.
pub const width = 600.0

// A place in the drawing, measured from its top left corner.
pub data Spot { x: F64, y: F64 }
pub Spot is vector

// A line in the drawing, given by its y at the left and right edges.
pub data Stroke { left: F64, right: F64 }
pub Stroke is vector

// A browser misplaces a line whose ends are very far outside the chart.
const reach = 10_000.0

// The part of a stroke that the browser is given.
pub data Span { from: Spot, to: Spot } where from.y.abs() <= reach and to.y.abs() <= reach

pub data Square { x: F64, y: F64, side: F64 }

pub fn Stroke.y_at(self, x: F64) -> F64 { @left + (@right - @left) * x / width }

pub fn Stroke.span(self) -> Span { Span { from: @within_reach(0.0), to: @within_reach(width) } }

// The stroke's spot at this x, or the nearest one along it that's within reach.
fn Stroke.within_reach(self, x: F64) -> Spot {
  y = @y_at(x).clamp(-reach, reach)
  Spot { x: if y == @y_at(x) { x } else { (y - @left) / (@right - @left) * width }, y }
}

// The square that has the miss as one of its sides. It goes on the side that a rising line leaves
// clear, unless it would then leave the chart and the other side has more room.
pub fn Stroke.square_to(self, spot: Spot) -> Square {
  line_y = @y_at(spot.x)
  side = (line_y - spot.y).abs()
  goes_left = if spot.y < line_y {
    spot.x >= min(side, width / 2.0)
  } else {
    spot.x > max(width - side, width / 2.0)
  }

  Square { x: if goes_left { spot.x - side } else { spot.x }, y: min(line_y, spot.y), side }
}
