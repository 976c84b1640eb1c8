// Writes the figures of a fit as text: its slope, its heights and its forecasts.
import ./chart/axis { Axis }
import ./rules/fraction { Fraction, ratio }
import ./rules/line { Coordinate, Line }
import ./story { dollars }

// All that it takes to write a figure. Only the axes' decimals and period matter, and not their
// ends.
pub data Notation { across: Axis, up: Axis, is_money: Bool }

// A slope in the units that the axes show, which may have different numbers of decimal places.
fn Notation.in_units(self, slope: Fraction) -> Fraction {
  slope.times(ratio(10.pow(@across.places), 10.pow(@up.places)))
}

pub fn Notation.slope_text(self, slope: Fraction, min_places: Size = 0) -> Text {
  shown = @in_units(slope)
  if @is_money { dollars(shown, max(min_places, 2)) } else { with_enough_places(shown, min_places) }
}

// Whether a slope isn't zero, but would be shown as $0.00.
pub fn Notation.is_under_a_cent(self, slope: Fraction) -> Bool {
  @is_money and slope.sign() != 0 and @in_units(slope).rounded(2).is_zero()
}

// A slope, with enough places to tell it from the other one and from zero.
pub fn Notation.slope_beside(self, slope: Fraction, other: Fraction) -> Text {
  gap = slope.minus(other)
  @slope_text(slope, max(places_for(@in_units(slope), 1), places_for(@in_units(gap), 1)))
}

// What follows a slope's figure when there's time across, such as "per month".
pub fn Notation.slope_unit(self) -> Text? { "per {try @across.period?.noun}" }

pub fn Notation.slope_of(self, fitted: Line?) -> Text {
  @slope_text(fitted?.slope() else return "None")
}

pub fn Notation.height_of(self, fitted: Line?, x: Coordinate, min_places: Size = 0) -> Text {
  height = fitted?.height_at(x) else return "None"
  with_enough_places(height.times(@up.unit()), min_places)
}

// A forecast is its line's height, and is never shown more coarsely than its column.
pub fn Notation.forecast_of(self, fitted: Line?, time: Coordinate) -> Text {
  claim if fitted is some(line) {
    any places in @up.places..=100 {
      result == line.height_at(time).times(@up.unit()).to_fixed(places)
    }
  }

  @height_of(fitted, time, min_places: @up.places)
}

// Gives a number at least three significant digits, however small it is.
fn with_enough_places(number: Fraction, min_places: Size = 0) -> Text {
  number.to_fixed(max(places_for(number, 3), min_places))
}

// The decimal places that it takes to show this many significant digits. A float chooses how many,
// but the digits themselves are rounded from the exact fraction.
fn places_for(number: Fraction, digits: Size) -> Size {
  if number.sign() == 0 { return 0 }
  (F64(digits) - 1.0 - number.abs().to_float().log10().floor()).to_int_clamped(0, 100)
}

expect with_enough_places(ratio(-1, 30_000)) == "−0.0000333"
expect with_enough_places(ratio(123_456, 10)) == "12,346"
