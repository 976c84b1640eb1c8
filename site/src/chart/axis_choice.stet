// Chooses the ends and the ticks of an axis, for figures that aren't known in advance.
import ../rules/calendar { Period }
import ../rules/line { Coordinate }
import ./axis { Axis }
import ./axis_labels { thinned_labels }

// An axis that has round ticks, and room for all these coordinates.
pub fn axis_around(
  coordinates: [Coordinate],
  title: Str,
  places: Size,
  period: Period? = none,
) -> Axis {
  claim every coordinate in coordinates { result.low <= coordinate <= result.high }
  claim if coordinates.all(coordinate => coordinate >= 0) { result.low >= 0 }

  (least, most) = (coordinates.min() else 0, coordinates.max() else 0)
  span = if most > least or period is not none { most - least } else { most.abs() }
  step = step_in_cycle(span.ceil_div(5), period?.cycle else 1)
  margin = step.ceil_div(4)
  start = if least >= 0 { max(least - margin, 0) } else { least - margin }
  low = start.floor_div(step) * step
  var axis = Axis {
    title,
    low,
    high: low + (most + margin - low).ceil_div(step) * step,
    step,
    places,
    period,
  }

  // Too few labels means an odd number of steps. One more puts a tick in the middle, for a third.
  if thinned_labels(axis).count(label => label is not none) < 3 { axis.high += step }
  axis
}

// A step that divides the cycle, or is a round number of cycles, so that ticks keep to the same
// months each year.
fn step_in_cycle(at_least: Int, cycle: Int) -> Int {
  for step in max(at_least, 1)..cycle {
    if cycle % step == 0 { return step }
  }

  cycle * round_step(at_least.ceil_div(cycle))
}

// The first of 1, 2, 5, 10, 20, 50 and so on that's large enough.
fn round_step(at_least: Int) -> Int {
  var power = 1
  loop {
    for factor in [1, 2, 5] {
      if factor * power >= at_least { return factor * power }
    }

    power *= 10
  }
}
