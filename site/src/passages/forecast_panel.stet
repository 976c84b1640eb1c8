// The forecast's field and figures, for a chart that has time across.
import ../chart/axis_labels { label_at }
import ../notation { Notation }
import ../rules/calendar { Period }
import ../rules/forecast { Ahead, max_ahead, spread_at }
import ../rules/line { Coordinate, Line }
import ./audit { Audit }
import ./passage { Reading, Readings }

pub fn read_ahead(typed: Str) -> Ahead? { Ahead.of(try typed.trim().to_int()) }

// The field is tied to its text, so that a mistake stays there beside its reason.
pub view AheadField(period: Period, edit typed: Text) {
  live is_refused = read_ahead(@typed) is none

  <label class="ahead">
    "{period.plural} ahead"
    <input inputmode="numeric" autocomplete="off" aria-invalid={@is_refused} value={edit @typed}/>
  </label>
  if @is_refused {
    <p class="alert danger" role="alert">
      "For a forecast, give a whole number from 1 to {max_ahead}."
    </p>
  }
}

pub view Forecasts(notation: Notation, time: Coordinate, best: Line?, median: Line?) {
  when = label_at(notation.across, time)

  <Readings>
    <Reading
      label="Least-squares forecast for {when}"
      value={notation.forecast_of(best, time)}
      tone={:best}
    />
    <Reading
      label="Median forecast for {when}"
      value={notation.forecast_of(median, time)}
      tone={:median}
    />
  </Readings>
}

// How far the forecast moves in the influence test.
pub view ForecastRange(audit: Audit, time: Coordinate) {
  live spread = spread_at(audit.refits, time)

  <p class="range" role="status">
    match @spread {
      :lost(needed) => {
        "There’s no range. Without {needed.map(at => audit.dataset.names[at].full()).join(" or without ")}, "
        "no slope can be fitted, and so there’s no forecast."
      }
      :agreed => "All the refits agree. Leave out any one point, and the least-squares forecast stays exactly as it is."
      :between(lowest, highest) => {
        "With each point left out in turn, the least-squares forecast runs from "
        "{forecast_without(audit, lowest, time)} to {forecast_without(audit, highest, time)}. "
        "This shows how much one point matters, and isn’t a margin of error."
      }
    }
  </p>
}

fn forecast_without(audit: Audit, at: Size, time: Coordinate) -> Text {
  forecast = audit.dataset.notation().forecast_of(audit.refits[at].line, time)
  "{forecast} without {audit.dataset.names[at].full()}"
}
