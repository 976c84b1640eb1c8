// The sixth passage, which refits the line without each month in turn.
import ../chart/cloud { cloud }
import ../dataset { Dataset }
import ../rules/point_name { PointName }
import ../story { flop, month_names, months, wide_frame }
import ./audit { Audit }
import ./audit_chart { AuditChart, AuditVerdict }
import ./audit_table { AuditTable }
import ./passage { Passage }

const first_year = months + [flop]
const names = month_names.map(given => PointName { given })

pub view LeaveOut() {
  var left_out: Size? = none
  live year = cloud(first_year)
  live results = Audit(Dataset { frame: wide_frame, points: @year.points, names, is_money: true })

  // Shows each refit, and comes to rest on the one that matters most.
  action tour() {
    skip if running

    for at in 0..first_year.size {
      @left_out = at
      await sleep(650ms)
    }

    @left_out = @results.leaders.first()
  }

  fn choose(at: Size?) {
    tour.stop()
    @left_out = at
  }

  fn start_again() {
    choose(none)
    @year.glide(first_year)
  }

  <Passage id="leave-out" title="Leave one out">
    <p>
      "Back to our year. Before you trust a trend, take away one month, keep the other eleven, and "
      <b class="best">"fit again"</b> ". Put it back and try the next. Each faint line is one of "
      "those twelve fits, and one that leaves the bundle is a warning. You can drag any dot."
    </p>
    view picture() {
      <AuditChart audit={@results} left_out={@left_out} on.move={@year.move(value.at, value.to)}/>
      <AuditVerdict audit={@results}/>
    }
    view panel() {
      <div class="row">
        <button class="primary" on.click={if tour.running { tour.stop() } else { tour() }}>
          if tour.running { "Stop here" } else { "Leave out each in turn" }
        </button>
        <button on.click={start_again()}>"Put every month back"</button>
      </div>
      if @results.line is not none {
        <AuditTable audit={@results} left_out={@left_out} on.choose={choose(value)}/>
      }
    }
  </Passage>
}
