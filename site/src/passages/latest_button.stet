// A short cut to the table's row for the latest time.
import ../rules/calendar { Period }
import ../rules/latest { Latest, find_latest }
import ../rules/line { Point }

// `on.choose` gives the point to leave out, or none to put it back.
pub view LatestButton(period: Period, points: List<Point>, left_out: Size?, on.choose: Size?) {
  live latest = find_latest(points)
  live is_pressed = @latest.is_left_out(left_out)
  live reason = why_disabled(@latest, period)

  fn press() {
    if @latest is :alone(at) {
      on.choose(if @is_pressed { none } else { at })
    }
  }

  <div class="row choices latest">
    <button
      aria-pressed={@is_pressed}
      aria-description={@reason}
      disabled={@reason is not none}
      on.click={press()}
    >
      "Leave out the latest {period.noun}"
    </button>
    if @reason is some(reason) { <small class="muted">{reason}</small> }
  </div>
}

fn why_disabled(latest: Latest, period: Period) -> Text? {
  match latest {
    :alone(_) => none
    :shared(time, count) => "{count} points share {period.written(time)}, and only one can be left out at a time. Use the table."
    :no_slope => "There’s no slope to test."
  }
}
