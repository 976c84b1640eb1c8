// Some named points, with the chart that they're drawn in.
import ./chart/frame { Frame }
import ./rules/fraction { Fraction, ratio }
import ./rules/line { Line, Point }
import ./story { dollars }

pub data Dataset { frame: Frame, points: List<Point>, names: List<Text>, is_money: Bool = false }

// A slope in the units that the axes show, which may have different numbers of decimal places.
pub fn Dataset.slope_text(self, slope: Fraction) -> Text {
  shown = slope.times(ratio(10.pow(@frame.across.places), 10.pow(@frame.up.places)))
  if @is_money { dollars(shown) } else { with_enough_places(shown) }
}

pub fn Dataset.slope_of(self, fitted: Line?) -> Text {
  @slope_text(fitted?.slope() else return "None")
}

pub fn Dataset.intercept_of(self, fitted: Line?) -> Text {
  height = fitted?.height_at(0) else return "None"
  with_enough_places(height.times(@frame.up.unit()))
}

// Gives a number at least three significant digits, however small it is.
fn with_enough_places(number: Fraction) -> Text {
  if number.sign() == 0 { return "0" }
  number.to_fixed((2.0 - number.abs().to_float().log10().floor()).to_int_clamped(0, 100))
}

expect with_enough_places(ratio(-1, 30_000)) == "−0.0000333"
expect with_enough_places(ratio(123_456, 10)) == "12,346"
