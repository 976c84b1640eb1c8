// Some named points, with the chart that they're drawn in.
import ./chart/axis { Axis }
import ./chart/axis_choice { axis_around }
import ./chart/frame { Frame }
import ./notation { Notation }
import ./rules/forecast { Ahead, time_ahead }
import ./rules/least_squares { best_line, share_one_x }
import ./rules/line { Coordinate, Point }
import ./rules/point_name { PointName }

// `rounded` has the axes of any pasted columns that were rounded to fit.
pub data Dataset {
  frame: Frame,
  points: List<Point>,
  names: List<PointName>,
  is_money: Bool = false,
  is_pasted: Bool = false,
  rounded: List<Axis> = [],
}

// The time to forecast, if there's time across and a slope to follow.
pub fn Dataset.forecast_time(self, ahead: Ahead?) -> Coordinate? {
  spec has_trend = @frame.across.period is not none and not share_one_x(@points)
  claim if has_trend and ahead is some(count) {
    result == time_ahead(@points, count)
  } else {
    result is none
  }

  if @frame.across.period is none or best_line(@points) is none { return none }
  time_ahead(@points, try ahead)
}

// The same points, in a chart that has room for a later time.
pub fn Dataset.reaching(self, time: Coordinate) -> Dataset {
  claim result.frame.across.low <= time <= result.frame.across.high
  claim every point in @points {
    result.frame.across.low <= point.x <= result.frame.across.high
  }

  // A forecast never counts as a point.
  claim result.points == @points and result.names == @names

  (times, axis) = (@points.map(point => point.x) + [time], @frame.across)
  across = axis_around(times, axis.title, axis.places, axis.period)
  Dataset { ..self, frame: Frame { ..@frame, across } }
}

pub fn Dataset.notation(self) -> Notation {
  claim result.across == @frame.across and result.up == @frame.up

  Notation { across: @frame.across, up: @frame.up, is_money: @is_money }
}
