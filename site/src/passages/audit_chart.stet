// The results of the influence test, as a drawing and as a sentence.
import ../chart/chart { Chart, Name, Tag }
import ../chart/forecast_mark { ForecastMark }
import ../chart/marks { Dots, Squares, Tone, Trend }
import ../chart/point_handles { Move, PointHandles }
import ../chart/short_name { ShortName }
import ../notation { Notation }
import ../rules/influence { Refit }
import ../rules/line { Coordinate, Line }
import ./audit { Audit }
import ./no_slope { NoSlope }
import ./passage { Verdict }

// Any children are drawn between the lines and the dots.
pub view AuditChart(
  audit: Audit,
  left_out: Size?,
  on.move: Move,
  forecast_time: Coordinate? = none,
  children: view() = view() {},
) {
  (frame, points, names) = (audit.dataset.frame, audit.dataset.points, audit.dataset.names)
  named: Size? = if audit.leaders[..] is [only] and left_out != only { only } else { none }

  <Chart frame={frame} label="The best line, refitted without each point">
    <Refits audit={audit} left_out={left_out}/>
    children()
    view marks() {
      if forecast_time is some(time) and audit.showing(left_out).line is some(line) {
        <ForecastMark frame={frame} line={line} time={time}/>
      }
      <Marks audit={audit} left_out={left_out}/>
    }
    view overlay() {
      <PointHandles
        frame={frame}
        points={points}
        names={names.map(name => name.full())}
        on.move={on.move(value)}
      />
      if named is some(at) {
        <Name frame={frame} spot={frame.spot(points[at])}><ShortName name={names[at]}/></Name>
      }
      if left_out is some(at) {
        // The tag keeps to the far side from the named point, so as not to cover it.
        is_below = named is some(leader) and points[at].y < points[leader].y
        <Tag
          frame={frame}
          spot={frame.spot(points[at])}
          is_below={is_below}
          keeps_left={forecast_time is not none}
        >
          <ShortName prefix="Without " name={names[at]}/>
        </Tag>
      }
    }
  </Chart>
}

// Draws every refit faintly. If a point is left out, its refit takes the main line's place.
view Refits(audit: Audit, left_out: Size?) {
  frame = audit.dataset.frame
  shown = audit.showing(left_out)

  <g class="fan best">
    for at, refit in audit.refits key at {
      span = frame.stroke(refit.line else continue).span()
      <line x1={span.from.x} y1={span.from.y} x2={span.to.x} y2={span.to.y}/>
    }
  </g>
  if shown.line is some(line) {
    <Squares frame={frame} points={shown.kept} stroke={frame.stroke(line)} tone={:best}/>
    <Trend stroke={frame.stroke(line)} tone={:best}/>
  }
  if left_out is not none and audit.line is some(line) {
    <Trend stroke={frame.stroke(line)} tone={:ghost}/>
  }
}

// Draws the points. Those that matter most go on top, so that a near neighbor can't hide one.
view Marks(audit: Audit, left_out: Size?) {
  (frame, points) = (audit.dataset.frame, audit.dataset.points)

  if left_out is some(at) {
    (spot, tone) = (frame.spot(points[at]), if audit.leaders.has(at) { Tone.yours } else { :ghost })
    <circle class="left-out {tone.name}" cx={spot.x} cy={spot.y} r="8"/>
  }
  <Dots frame={frame} points={audit.showing(left_out).kept}/>
  for at in audit.leaders if left_out != at {
    spot = frame.spot(points[at])
    <circle class="leader yours" cx={spot.x} cy={spot.y} r="7.5"/>
  }
}

pub view AuditVerdict(audit: Audit) {
  if audit.line is some(line) {
    <Verdict>
      match audit.leaders[..] {
        [] => "No one point matters. Leave out any of them, and the slope stays exactly as it is."
        [at] => {
          "The conclusion depends most on " <b class="yours">{audit.dataset.names[at].full()}</b>
          ". Without it, {consequence(audit.dataset.notation(), line, audit.refits[at])}."
        }
        else => {
          "The conclusion depends most, and equally, on "
          <b class="yours">{listed(audit.leaders.map(at => audit.dataset.names[at].full()))}</b> "."
          if audit.refits.size == 2 {
            " Without either, only one point is left, so no slope can be fitted."
          }
        }
      }
    </Verdict>
  } else {
    <NoSlope frame={audit.dataset.frame} points={audit.dataset.points}/>
  }
}

fn listed(names: [Text]) -> Text {
  "{names[..names.size - 1].join(", ")} and {names[names.size - 1]}"
}

fn consequence(notation: Notation, line: Line, refit: Refit) -> Text {
  without = refit.line
    else return "the rest all have the same horizontal position. They have no run, so no slope can be fitted"

  verb = if line.rise.sign() * without.rise.sign() < 0 { "reverses" } else { "moves" }
  (from, to) = (line.slope(), without.slope())
  unit = notation.slope_unit().map(words => " {words}") else ""
  "the slope {verb} from {notation.slope_beside(from, to)} to {notation.slope_beside(to, from)}{unit}"
}
