// The forecast's field and figures, for a chart that has time across.
import ../dataset { Dataset }
import ../rules/calendar { Period }
import ../rules/forecast { Ahead, max_ahead }
import ../rules/line { Coordinate, Line }
import ./passage { Reading, Readings }

pub fn read_ahead(typed: Str) -> Ahead? { Ahead.of(try typed.trim().to_int()) }

// The field is tied to its text, so that a mistake stays there beside its reason.
pub view AheadField(period: Period, edit typed: Text) {
  live is_refused = read_ahead(@typed) is none

  <label class="ahead">
    "{period.plural} ahead"
    <input inputmode="numeric" autocomplete="off" aria-invalid={@is_refused} value={edit @typed}/>
  </label>
  if @is_refused {
    <p class="alert danger" role="alert">
      "For a forecast, give a whole number from 1 to {max_ahead}."
    </p>
  }
}

pub view Forecasts(dataset: Dataset, time: Coordinate, best: Line?, median: Line?) {
  when = dataset.frame.across.number(time)

  <Readings>
    <Reading
      label="Least-squares forecast for {when}"
      value={dataset.height_of(best, time)}
      tone={:best}
    />
    <Reading
      label="Median forecast for {when}"
      value={dataset.height_of(median, time)}
      tone={:median}
    />
  </Readings>
}
