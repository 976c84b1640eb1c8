expect ratio(2, 3).to_fixed(2) == "0.67"
expect ratio(-1, 8).to_fixed(2) == "−0.13"
expect ratio(1_234_567, 1).to_fixed(0) == "1,234,567"
expect ratio(99_999, 100).to_fixed(1) == "1,000.0"

// A float would round the first of these down, and give the second a minus sign.
expect ratio(1005, 1000).to_fixed(2) == "1.01"
expect ratio(-1, 1000).to_fixed(2) == "0.00"

expect ratio(1, 3).minus(ratio(1, 2)).abs().times(ratio(3, 1)).to_float() == 0.5

test "fractions that a float can't tell apart are still in order" {
  huge: i128 = 1_000_000_000_000_000_000
  expect ratio(huge, huge + 1).is_below(ratio(huge + 1, huge + 2))
  expect not ratio(1, 2).is_below(ratio(2, 4))
}

test "the text has the rounded digits, in groups of three" (top: i32, bottom: u16) {
  places = each(0, 1, 2, 9)
  number = ratio(top, i128(bottom) + 1)
  digits = number.rounded(places).to_int() else panic("an i32 has room for nine places")
  (whole, part) = (digits.abs() / 10.pow(places), digits.abs() % 10.pow(places))
  decimals = if places == 0 { "" } else { ".{part.zero_pad(places)}" }
  expect number.to_fixed(places)
    == "{if digits < 0 { "−" } else { "" }}{whole.with_commas()}{decimals}"
}
