// Reads a number as a spreadsheet shows it, without going through a float.
import unicode
import ../rules/line { Coordinate }
import ./unit { Unit }

// This leaves a Coordinate room for the margins of a chart.
pub const max_digits = 9

// The number 12.5 has the digits "125" and one place.
pub data Number { is_negative: Bool, digits: Text, places: Size, unit: Unit? }

pub fn read_number(cell: Str) -> Number? {
  text = unicode.trim(cell).replace("−", "-")
  unsigned = text.strip_prefix("-") else text.strip_prefix("+") else text
  (figure, unit) = cut_unit(unsigned)
  (whole, after_point) = figure.cut('.')

  var decimals = after_point else ""
  if whole.is_empty() and decimals.is_empty() { return none }
  while decimals.strip_suffix("0") is some(shorter) { decimals = shorter }

  digits = "0{try without_commas(whole)}{decimals}"
  if not digits.bytes.all(byte => byte.is_digit()) { return none }
  Number { is_negative: text.starts_with("-"), digits, places: decimals.size, unit }
}

fn cut_unit(text: Str) -> (Str, Unit?) {
  for unit in Unit.all {
    if text.strip_prefix(unit.sign) is some(rest) { return (unicode.trim(rest), unit) }
    if text.strip_suffix(unit.sign) is some(rest) { return (unicode.trim(rest), unit) }
  }

  (text, none)
}

// A comma has to mark thousands. "1,5" is refused, since it surely doesn't mean 15.
fn without_commas(whole: Str) -> Text? {
  groups = whole.split(',').list()
  if groups.size > 1 and (groups[0].size is not 1..=3 or whole.starts_with("0")) { return none }
  if groups[1..].any(group => group.size != 3) { return none }
  groups.join("")
}

// The number on an axis that has this many places, or none if that takes too many digits.
pub fn Number.coordinate(self, places: Size) -> Coordinate? {
  require places >= @places

  size = try "{@digits}{"0".repeat(places - @places)}".to_int()
  if places > max_digits or size >= 10.pow(max_digits) { return none }
  Coordinate.of(if @is_negative { -size } else { size })
}
