// The last passage, which puts famous data and the reader's own through the same tests.
import ../chart/axis { Axis }
import ../chart/cloud { cloud }
import ../chart/marks { Tone, Trend }
import ../dataset { Dataset }
import ../notation { Notation }
import ../paste/paste_dialog { PasteDialog }
import ../quartet { Quartet }
import ../rules/line { Line }
import ../rules/median_slopes { median_line }
import ./audit { Audit }
import ./audit_chart { AuditChart, AuditVerdict }
import ./audit_table { AuditTable }
import ./forecast_panel { AheadField, ForecastRange, Forecasts, read_ahead }
import ./latest_button { LatestButton }
import ./moved_note { MovedNote }
import ./passage { Passage, Reading, Readings }

const first_dataset = Quartet.scatter.dataset()

pub view Workbench() {
  var loaded = first_dataset
  var left_out: Size? = none
  var is_pasting = false
  var typed_ahead = "1"

  live dots = cloud(first_dataset.points)
  live forecast_time = @loaded.forecast_time(read_ahead(@typed_ahead))
  live framed = if @forecast_time is some(time) { @loaded.reaching(time) } else { @loaded }
  live results = Audit(Dataset { ..@framed, points: @dots.points })
  live notation = @loaded.notation()
  live shown = @results.showing(@left_out)
  live median = median_line(@shown.kept)

  fn load(next: Dataset) {
    // Dots that glided would pass through figures that weren't pasted.
    can_glide =
      not next.is_pasted and next.frame == @loaded.frame and next.points.size == @loaded.points.size
    @loaded = next
    @left_out = none
    @typed_ahead = "1"
    if can_glide { @dots.glide(next.points) } else { @dots.jump(next.points) }
  }

  <Passage id="workbench" title="Now check your own">
    <p>
      "In 1973, Frank Anscombe made four charts that share almost exactly the same "
      <b class="best">"trend line"</b> ". Only one of them deserves it. Try each, and then paste "
      "in the last chart that you put a line on."
    </p>
    view picture() {
      // This takes the focus when the note's button goes.
      <div tabindex="-1">
        <AuditChart
          audit={@results}
          left_out={@left_out}
          forecast_time={@forecast_time}
          on.move={@dots.move(value.at, value.to)}
        >
          if @median is some(median) {
            <Trend stroke={@framed.frame.stroke(median)} tone={:median}/>
          }
        </AuditChart>
        if @loaded.is_pasted and @results.dataset.points != @loaded.points {
          <MovedNote on.put_back={@dots.jump(@loaded.points)}/>
        }
      </div>
      if not @loaded.rounded.is_empty() {
        <p class="note muted" role="status">{@loaded.rounded.map(rounding_note).join(" ")}</p>
      }
      <AuditVerdict audit={@results}/>
    }
    view panel() {
      <div class="row choices" role="group" aria-label="Which numbers to plot">
        for member in Quartet.all {
          <button
            aria-pressed={@results.dataset == member.dataset()}
            on.click={load(member.dataset())}
          >
            {member.label}
          </button>
        }
      </div>
      <div><button class="primary" on.click={@is_pasting = true}>"Paste your own…"</button></div>
      <Readings>
        <Slope label="Least-squares slope" notation={@notation} line={@shown.line} tone={:best}/>
        if @loaded.frame.across.period is none {
          <Reading
            label="Its height at zero"
            value={@notation.height_of(@shown.line, 0)}
            tone={:best}
          />
        }
        <Slope label="Median slope" notation={@notation} line={@median} tone={:median}/>
      </Readings>
      if @loaded.frame.across.period is some(period) {
        <AheadField period={period} typed={edit @typed_ahead}/>
        <LatestButton
          period={period}
          points={@results.dataset.points}
          left_out={@left_out}
          on.choose={@left_out = value}
        />
      }
      if @forecast_time is some(time) {
        <Forecasts notation={@notation} time={time} best={@shown.line} median={@median}/>
        <ForecastRange audit={@results} time={time}/>
      }
      if @results.line is not none {
        <AuditTable audit={@results} left_out={@left_out} on.choose={@left_out = value}/>
      }
    }
  </Passage>
  if @is_pasting {
    <PasteDialog on.plot={load(value)} on.close={@is_pasting = false}/>
  }
}

view Slope(label: Str, notation: Notation, line: Line?, tone: Tone) {
  unit = if line is none { none } else { notation.slope_unit() }

  <Reading label={label} value={notation.slope_of(line)} unit={unit} tone={tone}/>
}

fn rounding_note(axis: Axis) -> Text {
  kept = if axis.places == 0 {
    "whole numbers"
  } else {
    axis.places.with_noun("decimal", "decimals")
  }

  "The column “{axis.title}” was rounded to {kept}."
}
