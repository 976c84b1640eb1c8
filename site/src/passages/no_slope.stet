// What every passage says in place of its verdict when the points stand in one column.
import ../chart/axis_labels { label_at }
import ../chart/frame { Frame }
import ../rules/line { Point }
import ./passage { Verdict }

pub view NoSlope(frame: Frame, points: [Point]) {
  <Verdict>
    if points.size < 2 {
      <b>"No slope can be fitted yet."</b>
      " It takes at least two points, at different places across."
    } else {
      <b>"No slope can be fitted."</b>
      " Every point has the same horizontal position, {label_at(frame.across, points[0].x)}. A slope "
      "is rise divided by run, and these points have no run. Every line through their average "
      "makes exactly the same squares, however it tilts, so there’s no way to choose."
    }
  </Verdict>
}
