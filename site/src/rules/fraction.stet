// Exact fractions, so that a near tie is never decided by rounding.
import big { Integer }

pub type Fraction { numerator: Integer, denominator: Integer }
  claim @denominator.value() > 0

pub spec fn Fraction.top(self) -> Int { @numerator.value() }
pub spec fn Fraction.bottom(self) -> Int { @denominator.value() }

pub spec fn is_less(a: Fraction, b: Fraction) -> Bool {
  a.top() * b.bottom() < b.top() * a.bottom()
}

// If a/p is below c/r, then any b/q is above the first or below the second.
pub proof fn order_has_no_gap(a: Int, p: Int, b: Int, q: Int, c: Int, r: Int) {
  require p > 0 and q > 0 and r > 0
  claim if a * r < c * p { a * q < b * p or b * r < c * q }
}

pub fn Fraction.new(take numerator: Integer, take denominator: Integer) -> Fraction {
  proved require denominator.value() > 0

  Fraction { numerator, denominator }
}

pub fn ratio(numerator: i128, denominator: i128) -> Fraction {
  require denominator > 0
  claim result.top() == numerator and result.bottom() == denominator

  Fraction(Integer.from_i128(numerator), Integer.from_i128(denominator))
}

pub fn Fraction.is_below(self, other: Fraction) -> Bool {
  claim result == is_less(self, other)

  @numerator.mul(other.denominator).compare(other.numerator.mul(@denominator)) < 0
}

pub fn Fraction.sign(self) -> Int { @numerator.sign() }

pub fn Fraction.times(self, other: Fraction) -> Fraction {
  claim result.top() == @top() * other.top() and result.bottom() == @bottom() * other.bottom()

  Fraction(@numerator.mul(other.numerator), @denominator.mul(other.denominator))
}

pub fn Fraction.minus(self, other: Fraction) -> Fraction {
  claim result.top() == @top() * other.bottom() - other.top() * @bottom()
  claim result.bottom() == @bottom() * other.bottom()

  numerator = @numerator.mul(other.denominator).sub(other.numerator.mul(@denominator))
  Fraction(numerator, @denominator.mul(other.denominator))
}

pub fn Fraction.abs(self) -> Fraction {
  claim result.top() == max(@top(), -@top()) and result.bottom() == @bottom()

  Fraction(@numerator.abs(), @denominator)
}

pub fn Fraction.to_float(self) -> F64 {
  @numerator.divide_to_float(@denominator) else panic("coordinates are far too small for that")
}

// The digits that are shown with this many decimal places, so 2/3 to two places is 67. A half is
// rounded away from zero.
pub fn Fraction.rounded(self, places: Size) -> Integer {
  spec error = result.value() * @bottom() - @top() * big.power(10, places)
  claim -@bottom() < 2 * (if @top() < 0 { -error } else { error }) <= @bottom()

  scaled = @numerator.mul(Integer.from_int(10).pow(places))
  scaled.div_rounded(@denominator, :half_up) else panic("a denominator isn't zero")
}

// Whether rounding to this many decimal places leaves the number as it is.
pub fn Fraction.is_exact_to(self, places: Size) -> Bool {
  claim result == (@rounded(places).value() * @bottom() == @top() * big.power(10, places))

  scaled = @numerator.mul(Integer.from_int(10).pow(places))
  @rounded(places).mul(@denominator).compare(scaled) == 0
}

// Rounding can make two numbers look equal, but it never makes the larger look smaller.
pub proof fn rounding_keeps_order(a: Fraction, b: Fraction, places: Size) {
  claim if a.rounded(places).value() < b.rounded(places).value() { is_less(a, b) }

  (m, n) = (a.rounded(places).value(), b.rounded(places).value())
  scale = big.power(10, places)
  scaling_keeps_order(2 * a.top() * scale, (2 * m + 1) * a.bottom(), b.bottom())
  scaling_keeps_order((2 * n - 1) * b.bottom(), 2 * b.top() * scale, a.bottom())
}

// Writes the number with this many decimal places.
pub fn Fraction.to_fixed(self, places: Size) -> Text {
  rounded = @rounded(places)
  digits = rounded.magnitude.decimal().pad_start(places + 1, '0')
  whole = digits.size - places

  var text = if rounded.negative { "−" } else { "" }
  for at, digit in digits.bytes {
    if at == whole { text.add(".") }
    if 0 < at < whole and (whole - at) % 3 == 0 { text.add(",") }
    text.push_char(Char(digit))
  }

  text
}
