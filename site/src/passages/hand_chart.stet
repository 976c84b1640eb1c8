// The chart in which the reader swings a line.
import ../chart/chart { Chart }
import ../chart/geometry { width }
import ../chart/handle { Handle }
import ../chart/marks { Dots, Squares, Trend }
import ../rules/ends { Ends }
import ../rules/line { Point }
import ../story { close_frame, months, months_line }
import ./attempt

pub view HandChart() {
  <Chart frame={close_frame} label="Eleven months, your line, and a square on each miss">
    <Drawing/>
    view overlay() {
      <Rod/>
      <Knob
        label="Left end of your line"
        at={attempt.held.left_point()}
        on.move={attempt.move_to(Ends { ..attempt.held, left: value.y })}
      />
      <Knob
        label="Right end of your line"
        at={attempt.held.right_point()}
        on.move={attempt.move_to(Ends { ..attempt.held, right: value.y })}
      />
    }
  </Chart>
}

pub view Drawing() {
  yours = close_frame.stroke(attempt.held.line())

  <Squares frame={close_frame} points={months} stroke={yours} tone={:yours}/>
  if attempt.is_revealed {
    best = yours + (close_frame.stroke(months_line) - yours) * attempt.reveal_progress
    <Squares frame={close_frame} points={months} stroke={best} tone={:best}/>
    <Trend stroke={best} tone={:best}/>
  }
  <Trend stroke={yours} tone={:yours}/>
  <Dots frame={close_frame} points={months}/>
}

view Knob(label: Str, at: Point, on.move: Point) {
  <Handle
    class="knob yours"
    class.beckoning={attempt.is_untouched}
    aria-label={label}
    frame={close_frame}
    at={at}
    on.move={on.move(value)}
  />
}

// An unseen handle that lies along the line, so that the line can be lifted by any part of it.
view Rod() {
  span = close_frame.spot(attempt.held.right_point()) - close_frame.spot(attempt.held.left_point())

  <Handle
    class="rod"
    aria-label="Your whole line"
    style.width="{span.x.hypot(span.y) / width * 100.0}%"
    style.rotate="{span.y.atan2(span.x)}rad"
    frame={close_frame}
    at={attempt.held.middle()}
    on.move={attempt.move_to(attempt.held.lifted(value.y - attempt.held.middle().y))}
  />
}
