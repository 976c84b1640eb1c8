// A sheet's values and its style, for a test to draw, write out and read back.
import ../chart/axis { Axis }
import ./headings { FirstRow }

pub table Divider | text: Str {
  tab             | "\t"
  semicolon       | ";"
  comma           | ","
}

pub table Unit | prefix: Str | suffix: Str {
  bare         | ""          | ""
  dollar       | "$"         | ""
  pound        | "£ "        | ""
  euro         | ""          | " €"
  percent      | ""          | "%"
}

pub table Headings | across: Str  | up: Str {
  words            | "Staff"      | "Profit"
  quarters         | "Q1"         | "Q2"
  years            | "2026 sales" | "2027 sales"
  symbols          | "# of staff" | "%"
  foreign          | "人数"       | "Прибыль"
  wrapped          | "Ads, in $"  | "Sales\n(thousands)"
}

pub table Name | text: Str {
  blank        | ""
  town         | "Leeds"
  accented     | "Zürich 2"
  listed       | "Smith, J."
  quoting      | "12\" pizza"
  date         | "2027-01-08"
}

pub table Mistake | text: Str {
  empty           | ""
  word            | "four"
  dash            | "-"
  accounting_zero | "$ -"
  error           | "#N/A"
  decimal_comma   | "1,5"
  exponent        | "1e3"
  brackets        | "(12)"
  weight          | "12 kg"
  wide_digits     | "１２"
}

pub type NineDigits = Int where -999_999_999 <= it <= 999_999_999

pub data Style {
  unit: Unit,
  has_commas: Bool,
  is_typeset: Bool,
  is_padded: Bool,
  keeps_zeros: Bool,
}

pub data Figure { digits: NineDigits, style: Style }
pub data DrawnRow { name: Name, x: Figure, y: Figure, follows_gap: Bool }
pub type DrawnRows = List<DrawnRow> where 1 <= it.size <= 100
pub type Year = Int where 1900 <= it <= 2099

pub data Layout {
  divider: Divider,
  headings: Headings?,
  has_names: Bool,
  is_from_windows: Bool,
  x_unit: Unit,
  y_unit: Unit,
}

// A column has one unit, though a currency's sign may be left off.
fn Style.in_column(self, unit: Unit) -> Style {
  Style { ..self, unit: if @unit == :bare and unit != :percent { :bare } else { unit } }
}

// Writes digits / 10^places.
pub fn written(digits: Int, places: Size, style: Style) -> Text {
  (whole, part) = (digits.abs() / 10.pow(places), digits.abs() % 10.pow(places))
  var number = if style.has_commas { whole.with_commas() } else { "{whole}" }
  shown = if style.keeps_zeros { places } else { places_needed(digits, places) }
  if shown > 0 { number.add(".{part.zero_pad(places).first_bytes(shown)}") }

  (minus, plus) = if style.is_typeset { ("−", "+") } else { ("-", "") }
  cell = "{if digits < 0 { minus } else { plus }}{style.unit.prefix}{number}{style.unit.suffix}"
  if style.is_padded { " {cell} " } else { cell }
}

pub fn places_needed(digits: Int, places: Size) -> Size {
  if places > 0 and digits % 10 == 0 { places_needed(digits / 10, places - 1) } else { places }
}

pub fn Layout.row(self, name: Str, across: Str, up: Str) -> Text {
  cells = [name, across, up].map(cell => {
    needs_quotes = cell.contains(@divider.text) or cell.has('"') or cell.has('\n')
    if needs_quotes { "\"{cell.replace("\"", "\"\"")}\"" } else { "{cell}" }
  })

  ending = if @is_from_windows { "\r\n" } else { "\n" }
  "{cells[if @has_names { 0 } else { 1 }..].join(@divider.text)}{ending}"
}

pub fn Layout.top(self) -> Text {
  @headings.map(pair => @row("Shop", pair.across, pair.up)) else ""
}

// What the reader says if they're asked. Headings that are plainly words mustn't need an answer.
pub fn Layout.answer(self) -> FirstRow? {
  match @headings {
    none => :point
    some(:quarters | :years) => :headings
    else => none
  }
}

pub fn Layout.body(self, rows: [DrawnRow], x_places: Size, y_places: Size) -> Text {
  var text = ""
  for row in rows {
    if row.follows_gap { text.add(@row("", "", "")) }
    across = written(row.x.digits, x_places, row.x.style.in_column(@x_unit))
    up = written(row.y.digits, y_places, row.y.style.in_column(@y_unit))
    text.add(@row(row.name.text, across, up))
  }

  text
}

pub fn is_exactly(coordinate: Int, axis: Axis, digits: Int, places: Size) -> Bool {
  i128(coordinate) * 10.pow(places) == i128(digits) * 10.pow(axis.places)
}
