import ../story { wide_frame }
import ./helpers { number_in }

test "the two slopes in a verdict have their true signs, and are in their true order" (
  rise: i32,
  change: i8,
  is_money: Bool,
) {
  if change == 0 { return }
  run = each(1, 200, 7_000_003, 1_000_000_000_000)
  (line, without) = (Line { rise, base: 0, run }, Line { rise: i128(rise) + change, base: 0, run })
  notation = Notation { across: wide_frame.across, up: wide_frame.up, is_money }
  sentence = consequence(notation, line, Refit { kept: [], line: without })
  words = sentence.split(' ').list()
  (from, to) = (number_in(words[4]), number_in(words[6]))
  expect from != to and (from < to) == (change > 0)
  for (shown, fitted) in [(from, line), (to, without)] {
    expect (shown < 0.0, shown > 0.0) == (fitted.rise < 0, fitted.rise > 0)
  }
}
