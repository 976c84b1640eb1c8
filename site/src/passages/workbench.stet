// The last passage, which puts famous data and the reader's own through the same tests.
import ../chart/marks { Tone, Trend }
import ../dataset { Dataset }
import ../notation { Notation }
import ../paste/paste_dialog { PasteDialog }
import ../quartet { Quartet }
import ../rules/line { Line }
import ../rules/median_slopes { median_line }
import ./audit_chart { AuditChart, AuditVerdict }
import ./audit_table { AuditTable }
import ./forecast_panel { AheadField, ForecastRange, Forecasts, read_ahead }
import ./latest_button { LatestButton }
import ./moved_note { MovedNote }
import ./passage { Passage, Reading, Readings }
import ./rounding_note { RoundingNote }
import ./workbench_data { workbench_data }

const first_dataset = Quartet.scatter.dataset()

pub view Workbench() {
  var left_out: Size? = none
  var is_pasting = false
  var typed_ahead = "1"

  live figures = workbench_data(first_dataset, read_ahead(@typed_ahead))
  live notation = @figures.audit.dataset.notation()
  live shown = @figures.audit.showing(@left_out)
  live median = median_line(@shown.kept)

  fn load(next: Dataset) {
    @figures.load(next)
    @left_out = none
    @typed_ahead = "1"
  }

  <Passage id="workbench" title="Now check your own">
    <p>
      "In 1973, Frank Anscombe made four charts that share almost exactly the same "
      <b class="best">"trend line"</b> ". Only one of them deserves it. Try each, and then paste "
      "in the last chart that you put a line on."
    </p>
    view picture() {
      // This takes the focus when the note's button goes.
      <div tabindex="-1">
        <AuditChart
          audit={@figures.audit}
          left_out={@left_out}
          forecast_time={@figures.forecast_time}
          on.move={@figures.move(value.at, value.to)}
        >
          if @median is some(median) {
            <Trend stroke={@figures.audit.dataset.frame.stroke(median)} tone={:median}/>
          }
        </AuditChart>
        if @figures.differs_from_paste {
          <MovedNote on.put_back={@figures.put_back()}/>
        }
      </div>
      if not @figures.audit.dataset.rounded.is_empty() {
        <RoundingNote rounded={@figures.audit.dataset.rounded}/>
      }
      <AuditVerdict audit={@figures.audit}/>
    }
    view panel() {
      <div class="row choices" role="group" aria-label="Which numbers to plot">
        for member in Quartet.all {
          <button
            aria-pressed={@figures.audit.dataset == member.dataset()}
            on.click={load(member.dataset())}
          >
            {member.label}
          </button>
        }
      </div>
      <div><button class="primary" on.click={@is_pasting = true}>"Paste your own…"</button></div>
      <Readings>
        <Slope label="Least-squares slope" notation={@notation} line={@shown.line} tone={:best}/>
        if @notation.across.period is none {
          <Reading
            label="Its height at zero"
            value={@notation.height_of(@shown.line, 0)}
            tone={:best}
          />
        }
        <Slope label="Median slope" notation={@notation} line={@median} tone={:median}/>
      </Readings>
      if @notation.across.period is some(period) {
        <AheadField period={period} typed={edit @typed_ahead}/>
        <LatestButton
          period={period}
          points={@figures.audit.dataset.points}
          left_out={@left_out}
          on.choose={@left_out = value}
        />
      }
      if @figures.forecast_time is some(time) {
        <Forecasts notation={@notation} time={time} best={@shown.line} median={@median}/>
        <ForecastRange audit={@figures.audit} time={time}/>
      }
      if @figures.audit.line is not none {
        <AuditTable audit={@figures.audit} left_out={@left_out} on.choose={@left_out = value}/>
      }
    }
  </Passage>
  if @is_pasting {
    <PasteDialog on.plot={load(value)} on.close={@is_pasting = false}/>
  }
}

view Slope(label: Str, notation: Notation, line: Line?, tone: Tone) {
  unit = if line is none { none } else { notation.slope_unit() }

  <Reading label={label} value={notation.slope_of(line)} unit={unit} tone={tone}/>
}
