// The things that are drawn inside a chart.
import ../rules/line { Point }
import ./frame { Frame }
import ./geometry { Spot, Square, Stroke }

// What a line stands for, which decides its color.
pub type Tone = yours | best | swapped | median | ghost

pub view Dot(spot: Spot) {
  <circle class="dot" cx={spot.x} cy={spot.y} r="6"/>
}

pub view Dots(frame: Frame, points: [Point]) {
  for i, point in points key i { <Dot spot={frame.spot(point)}/> }
}

pub view Trend(stroke: Stroke, tone: Tone) {
  span = stroke.span()

  <line class="trend {tone.name}" x1={span.from.x} y1={span.from.y} x2={span.to.x} y2={span.to.y}/>
}

pub view Tile(square: Square) {
  <rect class="square" x={square.x} y={square.y} width={square.side} height={square.side}/>
}

// Each point's miss, and the square on it.
pub view Squares(frame: Frame, points: [Point], stroke: Stroke, tone: Tone) {
  <g class="squares {tone.name}" class.many={points.size > 25}>
    for i, point in points key i {
      spot = frame.spot(point)
      <Tile square={stroke.square_to(spot)}/>
      <line class="miss" x1={spot.x} y1={spot.y} x2={spot.x} y2={stroke.y_at(spot.x)}/>
    }
  </g>
}
