// A handle on every point of a chart.
import ../rules/line { Point }
import ./frame { Frame }
import ./handle { Handle }

pub data Move { at: Size, to: Point }

pub view PointHandles(frame: Frame, points: [Point], names: [Text], on.move: Move) {
  for at, point in points key at {
    <Handle
      aria-label="Move {names[at]}"
      data-tip="{names[at]}: {frame.across.label_at(point.x)} across, {frame.up.label_at(point.y)} up"
      frame={frame}
      at={point}
      on.move={on.move(Move { at, to: value })}
    />
  }
}
