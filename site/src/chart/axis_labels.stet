// Writes an axis's coordinates as the numbers or the times that they stand for.
import ../rules/fraction { ratio }
import ./axis { Axis }

// About this many characters fit across a chart on a phone.
const characters_across = 35

// The time that a coordinate stands for, or the number with no needless zeros.
pub fn label_at(axis: Axis, coordinate: Int) -> Text {
  written(axis, coordinate, needs_commas(axis, coordinate))
}

// The label at each tick. If one of them marks its thousands, they all do.
pub fn tick_labels(axis: Axis) -> List<Text> {
  has_commas = needs_commas(axis, axis.low) or needs_commas(axis, axis.high)
  axis.ticks().map(tick => written(axis, tick, has_commas))
}

// The same, but only at every second or third tick or so, if they're too long to go side by side.
pub fn thinned_labels(axis: Axis) -> List<Text?> {
  labels = tick_labels(axis)
  longest = labels.map(label => label.char_count()).max() else panic("an axis has ticks")
  stride = ((labels.size - 1) * (longest + 1)).ceil_div(characters_across)
  List.filled_by(labels.size, at => if at % stride == 0 { some(labels[at]) } else { none })
}

// Four digits may well be a year, which takes no comma.
fn needs_commas(axis: Axis, coordinate: Int) -> Bool {
  coordinate.abs() >= 10_000 * 10.pow(axis.places)
}

fn written(axis: Axis, coordinate: Int, has_commas: Bool) -> Text {
  if axis.period is some(period) { return period.written(coordinate) }

  var places = axis.places
  while places > 0 and coordinate % 10.pow(axis.places - places + 1) == 0 { places -= 1 }

  text = ratio(coordinate, 1).times(axis.unit()).to_fixed(places)
  if has_commas { text } else { text.replace(",", "") }
}
