// A map of every line that a hand can draw, with rings that join lines whose squares are as large.
import math { pi }
import ../chart/axis { Axis }
import ../chart/frame { Frame }
import ../chart/geometry { Spot, width }
import ../rules/ends { left_x, max_height, right_x }
import ../story { close_frame, months, months_line }

pub const map_frame = Frame {
  across: Axis { title: "Height of the left end", high: max_height, step: 20 },
  up: Axis { title: "Height of the right end", high: max_height, step: 20 },
  height: width,
}

const corners = 120

// The spot of the line whose ends are this much higher than the best line's.
pub fn beside_best(left: F64, right: F64) -> Spot {
  Spot {
    x: map_frame.x_of(months_line.height_at(left_x).to_float() + left),
    y: map_frame.y_of(months_line.height_at(right_x).to_float() + right),
  }
}

// Moving off the best line adds the square of how far it has moved at each month.
fn added_area(left: F64, right: F64) -> F64 {
  unit = close_frame.up.unit().to_float()
  months.sum(month => {
    along = F64(month.x - left_x) / F64(right_x - left_x)
    moved = (left + (right - left) * along) * unit
    moved * moved
  })
}

// Where the squares reach this area, going out from the best line at this angle.
pub fn on_ring(area: Int, angle: F64) -> Spot {
  extra = F64(area) - close_frame.area(months_line, months).to_float()
  distance = (extra / added_area(angle.cos(), angle.sin())).sqrt()
  beside_best(distance * angle.cos(), distance * angle.sin())
}

pub fn ring(area: Int) -> List<Spot> {
  List.filled_by(corners, i => on_ring(area, 2.0 * pi * F64(i) / F64(corners)))
}
