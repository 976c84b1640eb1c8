// The proofs in rules/limits stop at the fits. These follow the most extreme sheets that can be
// pasted from their text to all that's worked out for the screen.
import ../chart/axis_labels { label_at, tick_labels }
import ../chart/geometry { Spot }
import ../paste/sheet { read_sheet }
import ../rules/median_slopes { median_line }
import ./helpers { number_cell, number_in }

const largest = 999_999_999

type Spread = widest | narrow_and_far | narrow_at_zero | one_value

table digits_of(spread: Spread, row: Int) -> Int {
  :widest         | _ => if row % 3 == 0 { largest - row } else { row - largest }
  :narrow_and_far | _ => largest - min(row, 1)
  :narrow_at_zero | _ => row % 2
  :one_value      | _ => -largest
}

const past_the_corners = [
  Spot { x: -9000.0, y: -9000.0 },
  Spot { x: 9000.0, y: 9000.0 },
  Spot { x: 9000.0, y: -9000.0 },
  Spot { x: -9000.0, y: 9000.0 },
]

fn expect_it_can_be_shown(dataset: Dataset) {
  (frame, notation, results) = (dataset.frame, dataset.notation(), Audit(dataset))
  for axis in [frame.across, frame.up] {
    for at, tick in axis.ticks() {
      expect number_in(tick_labels(axis)[at]) == F64(tick) / F64(10.pow(axis.places))
      expect number_in(label_at(axis, tick)) == F64(tick) / F64(10.pow(axis.places))
    }
  }

  for fitted in [results.line, median_line(dataset.points)]
      + results.refits.map(refit => refit.line) {
    line = fitted else continue
    expect frame.stroke(line).left.is_finite() and frame.stroke(line).right.is_finite()
    expect (number_in(notation.slope_of(line)) == 0.0) == (line.rise == 0)
    expect (number_in(notation.height_of(line, 0)) == 0.0) == (line.base == 0)
  }
}

test "a hundred extreme rows can be shown, as they're pasted and when dragged to the corners" {
  set_time_limit(2m)
  (across, up) = (each(Spread.all), each(Spread.all))
  (is_x_tiny, is_y_tiny) = (each(false, true), each(false, true))
  rows = List.filled_by(
    100,
    row => "{number_cell(digits_of(across, row), is_x_tiny)}\t{number_cell(digits_of(up, row), is_y_tiny)}",
  )
  var dataset = read_sheet(rows.join("\n"))
  for dragged in [0, 1, 4, 100] {
    for at in 0..dragged {
      dataset.points[at] = dataset.frame.point_at(past_the_corners[at % 4])
    }

    expect_it_can_be_shown(dataset)
  }
}
