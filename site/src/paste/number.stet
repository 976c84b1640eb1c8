// Reads a number as a spreadsheet shows it, without going through a float.
import big { Integer }
import unicode
import ../rules/fraction { Fraction }
import ./unit { Unit }

pub data Number { value: Fraction, unit: Unit? }

pub fn read_number(cell: Str) -> Number? {
  text = unicode.trim(cell).replace("−", "-")
  unsigned = text.strip_prefix("-") else text.strip_prefix("+") else text
  (figure, unit) = cut_unit(unsigned)
  (whole, after_point) = figure.cut('.')

  var decimals = after_point else ""
  if whole.is_empty() and decimals.is_empty() { return none }
  while decimals.strip_suffix("0") is some(shorter) { decimals = shorter }

  digits = "0{try without_commas(whole)}{decimals}"
  if not digits.bytes.all(byte => byte.is_digit()) { return none }
  size = try Integer.parse_decimal(digits, max_digits: digits.size)
  numerator = if text.starts_with("-") { size.neg() } else { size }
  Number { value: Fraction(numerator, Integer.from_int(10).pow(decimals.size)), unit }
}

fn cut_unit(text: Str) -> (Str, Unit?) {
  for unit in Unit.all {
    if text.strip_prefix(unit.sign) is some(rest) { return (unicode.trim(rest), unit) }
    if text.strip_suffix(unit.sign) is some(rest) { return (unicode.trim(rest), unit) }
  }

  (text, none)
}

// A comma has to mark thousands. "1,5" is refused, since it surely doesn't mean 15.
fn without_commas(whole: Str) -> Text? {
  groups = whole.split(',').list()
  if groups.size > 1 and (groups[0].size is not 1..=3 or whole.starts_with("0")) { return none }
  if groups[1..].any(group => group.size != 3) { return none }
  groups.join("")
}
