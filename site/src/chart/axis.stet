// One scale of a chart: what its coordinates stand for, where it ends and where its ticks are.
import ../rules/calendar { Period }
import ../rules/fraction { Fraction, ratio }
import ../rules/line { Coordinate }

// Ten to any higher power wouldn't fit an Int.
const max_places = 18

// An axis has a tick at every `step`, and its coordinates have this many decimal `places`. On an
// axis of times, they count a `period`.
pub data Axis {
  title: Text,
  low: Coordinate = 0,
  high: Coordinate,
  step: Int,
  places: Size = 1,
  period: Period? = none,
} where low < high and step > 0 and places <= max_places

// What one step of a coordinate stands for, such as a tenth.
pub fn Axis.unit(self) -> Fraction { ratio(1, 10.pow(@places)) }

pub fn Axis.ticks(self) -> List<Int> {
  List.filled_by((@high - @low) / @step + 1, i => @low + i * @step)
}

// How far along the axis a coordinate is, from 0 to 1.
pub fn Axis.share(self, coordinate: F64) -> F64 { (coordinate - F64(@low)) / F64(@high - @low) }

pub fn Axis.nearest(self, share: F64) -> Coordinate {
  (F64(@low) + share * F64(@high - @low)).round().to_int_clamped(@low, @high)
}
