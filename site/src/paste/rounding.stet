// Fits a column of pasted numbers into the digits that a chart can hold.
import big
import ../rules/fraction { Fraction, is_less }
import ../rules/line { Coordinate }

// This leaves a Coordinate room for the margins of a chart.
pub const max_digits = 9
const too_long = 10.pow(max_digits)

// The numbers 12.5 and 3 have the coordinates 125 and 30, and one place.
pub data Column { coordinates: List<Coordinate>, places: Size, is_rounded: Bool }

pub type Misfit = too_large | too_close

spec fn fit_in(numbers: [Fraction], places: Size) -> Bool {
  every number in numbers {
    -999_999_999 <= number.rounded(places).value() <= 999_999_999
  }
}

spec fn are_most_that_fit(numbers: [Fraction], places: Size) -> Bool {
  places <= 9
    and fit_in(numbers, places)
    and every more in places + 1..=9 { not fit_in(numbers, more) }
}

spec fn are_exact(numbers: [Fraction], places: Size) -> Bool {
  every number in numbers {
    number.rounded(places).value() * number.bottom() == number.top() * big.power(10, places)
  }
}

spec fn is_column_of(column: Column, numbers: [Fraction]) -> Bool {
  column.coordinates.size == numbers.size
    and column.is_rounded == not are_exact(numbers, column.places)
    and every at, number in numbers {
      column.coordinates[at] == number.rounded(column.places).value()
    }
}

spec fn differ(numbers: [Fraction]) -> Bool {
  any number in numbers { is_less(number, numbers[0]) or is_less(numbers[0], number) }
}

pub fn fit_column(numbers: [Fraction]) -> Column fails Misfit {
  // Each number is rounded once at most, and none is changed unless the column says so.
  claim if succeeds { is_column_of(result, numbers) }
  claim if succeeds { result.places <= 9 and fit_in(numbers, result.places) }

  // A column that fits is never rounded, and any other keeps all the decimals that it can.
  claim every places in 0..=9 {
    if fit_in(numbers, places) and are_exact(numbers, places) { succeeds and not result.is_rounded }
  }

  claim if succeeds and result.is_rounded { are_most_that_fit(numbers, result.places) }

  // Rounding never makes a column with no slope out of numbers that differ.
  claim if succeeds and result.is_rounded and differ(numbers) {
    any coordinate in result.coordinates { coordinate != result.coordinates[0] }
  }

  // Each refusal is true.
  claim if fails :too_large { not fit_in(numbers, 0) }
  claim if fails :too_close {
    differ(numbers) and any places in 0..=9 {
      are_most_that_fit(numbers, places) and every number in numbers {
        number.rounded(places).value() == numbers[0].rounded(places).value()
      }
    }
  }

  for places in 0..=max_digits {
    if with_places(numbers, places) is some(column) and not column.is_rounded { return column }
  }

  rounded = with_most_places(numbers) else fail Misfit.too_large
  is_flat = rounded.coordinates.all(coordinate => coordinate == rounded.coordinates[0])
  if is_flat and numbers.any(number => number.is_below(numbers[0]) or numbers[0].is_below(number)) {
    fail Misfit.too_close
  }

  rounded
}

fn with_most_places(numbers: [Fraction]) -> Column? {
  claim if result is some(column) {
    is_column_of(column, numbers) and are_most_that_fit(numbers, column.places)
  } else {
    not fit_in(numbers, 0)
  }

  for places in reverse 0..=max_digits {
    invariant every more in places + 1..=9 { not fit_in(numbers, more) }

    if with_places(numbers, places) is some(column) { return column }
  }

  none
}

// The column to this many places, or none if that takes too many digits.
fn with_places(numbers: [Fraction], places: Size) -> Column? {
  claim (result is not none) == fit_in(numbers, places)
  claim if result is some(found) { found.places == places and is_column_of(found, numbers) }

  var coordinates = List<Coordinate>()
  for at, number in numbers {
    invariant coordinates.size == at and fit_in(numbers[..at], places)
    invariant every i in 0..at { coordinates[i] == numbers[i].rounded(places).value() }

    digits = try number.rounded(places).to_int()
    if not (-too_long < digits < too_long) { return none }
    coordinates.push(digits)
  }

  Column { coordinates, places, is_rounded: numbers.any(number => not number.is_exact_to(places)) }
}
