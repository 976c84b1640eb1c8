// A handle on every point of a chart.
import ../rules/line { Point }
import ./axis_labels { label_at }
import ./frame { Frame }
import ./handle { Handle }

pub data Move { at: Size, to: Point }

pub view PointHandles(frame: Frame, points: [Point], names: [Text], on.move: Move) {
  for at, point in points key at {
    <Handle
      aria-label="Move {names[at]}"
      data-tip="{names[at]}: {label_at(frame.across, point.x)} across, {label_at(frame.up, point.y)} up"
      frame={frame}
      at={point}
      on.move={on.move(Move { at, to: value })}
    />
  }
}
