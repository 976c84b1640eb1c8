// Some named points, with the chart that they're drawn in.
import ./chart/axis { Axis }
import ./chart/axis_choice { axis_around }
import ./chart/frame { Frame }
import ./rules/forecast { Ahead, time_ahead }
import ./rules/fraction { Fraction, ratio }
import ./rules/least_squares { best_line, share_one_x }
import ./rules/line { Coordinate, Line, Point }
import ./rules/point_name { PointName }
import ./story { dollars }

// `rounded` has the axes of any pasted columns that were rounded to fit.
pub data Dataset {
  frame: Frame,
  points: List<Point>,
  names: List<PointName>,
  is_money: Bool = false,
  is_pasted: Bool = false,
  rounded: List<Axis> = [],
}

// The time to forecast, if there's time across and a slope to follow.
pub fn Dataset.forecast_time(self, ahead: Ahead?) -> Coordinate? {
  spec has_trend = @frame.across.period is not none and not share_one_x(@points)
  claim if has_trend and ahead is some(count) {
    result == time_ahead(@points, count)
  } else {
    result is none
  }

  if @frame.across.period is none or best_line(@points) is none { return none }
  time_ahead(@points, try ahead)
}

// The same points, in a chart that has room for a later time.
pub fn Dataset.reaching(self, time: Coordinate) -> Dataset {
  claim result.frame.across.low <= time <= result.frame.across.high
  claim every point in @points {
    result.frame.across.low <= point.x <= result.frame.across.high
  }

  // A forecast never counts as a point.
  claim result.points == @points and result.names == @names

  (times, axis) = (@points.map(point => point.x) + [time], @frame.across)
  across = axis_around(times, axis.title, axis.places, axis.period)
  Dataset { ..self, frame: Frame { ..@frame, across } }
}

// A slope in the units that the axes show, which may have different numbers of decimal places.
fn Dataset.in_units(self, slope: Fraction) -> Fraction {
  slope.times(ratio(10.pow(@frame.across.places), 10.pow(@frame.up.places)))
}

pub fn Dataset.slope_text(self, slope: Fraction, min_places: Size = 0) -> Text {
  shown = @in_units(slope)
  if @is_money { dollars(shown, max(min_places, 2)) } else { with_enough_places(shown, min_places) }
}

// Whether a slope isn't zero, but would be shown as $0.00.
pub fn Dataset.is_under_a_cent(self, slope: Fraction) -> Bool {
  @is_money and slope.sign() != 0 and @in_units(slope).rounded(2).is_zero()
}

// A slope, with enough places to tell it from the other one and from zero.
pub fn Dataset.slope_beside(self, slope: Fraction, other: Fraction) -> Text {
  gap = slope.minus(other)
  @slope_text(slope, max(places_for(@in_units(slope), 1), places_for(@in_units(gap), 1)))
}

// What follows a slope's figure when there's time across, such as "per month".
pub fn Dataset.slope_unit(self) -> Text? { "per {try @frame.across.period?.noun}" }

pub fn Dataset.slope_of(self, fitted: Line?) -> Text {
  @slope_text(fitted?.slope() else return "None")
}

pub fn Dataset.height_of(self, fitted: Line?, x: Coordinate, min_places: Size = 0) -> Text {
  height = fitted?.height_at(x) else return "None"
  with_enough_places(height.times(@frame.up.unit()), min_places)
}

// A forecast is its line's height, and is never shown more coarsely than its column.
pub fn Dataset.forecast_of(self, fitted: Line?, time: Coordinate) -> Text {
  claim if fitted is some(line) {
    any places in @frame.up.places..=100 {
      result == line.height_at(time).times(@frame.up.unit()).to_fixed(places)
    }
  }

  @height_of(fitted, time, min_places: @frame.up.places)
}

// Gives a number at least three significant digits, however small it is.
fn with_enough_places(number: Fraction, min_places: Size = 0) -> Text {
  number.to_fixed(max(places_for(number, 3), min_places))
}

// The decimal places that it takes to show this many significant digits. A float chooses how many,
// but the digits themselves are rounded from the exact fraction.
fn places_for(number: Fraction, digits: Size) -> Size {
  if number.sign() == 0 { return 0 }
  (F64(digits) - 1.0 - number.abs().to_float().log10().floor()).to_int_clamped(0, 100)
}

expect with_enough_places(ratio(-1, 30_000)) == "−0.0000333"
expect with_enough_places(ratio(123_456, 10)) == "12,346"
