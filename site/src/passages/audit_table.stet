// The influence test as a table, with a row for each point that can be left out.
import fields
import locale
import extra/data_table
import ../chart/short_name { ShortName }
import ../dataset { Dataset }
import ../rules/influence { swing }
import ../rules/line { max_points }
import ../rules/name_order { calendar_ranks }
import ./audit { Audit }

// The floats are for sorting the rows and sizing the bars. The figures shown are the exact ones.
// The names sort by `rank`, which is text because the table would align a number to the right.
data Row { at: Size, name: Text, rank: Text, slope: F64?, change: F64 }
Row is fields.Fields

const columns: List<data_table.Column> = [
  data_table.column("rank", "Left out"),
  data_table.column("slope", "Slope", numeric: true),
  data_table.column("change", "Change"),
]

// Ranks sort as text, so all get as many digits as the largest could need.
const rank_digits = "{max_points}".size

// Losing the slope counts as a larger change than any other.
const total_loss = F64.max_value()

fn rows_of(audit: Audit) -> List<Row> {
  claim result.size == if audit.line is none { 0 } else { audit.dataset.points.size }
  claim every at, row in result { row.at == at and row.name == audit.dataset.names[at].full() }

  line = audit.line else return []
  ranks = name_ranks(audit.dataset)
  List.filled_by(audit.refits.size, at => {
    refit = audit.refits[at].line
    change = refit.map(without => swing(line, without).abs().to_float()) else total_loss
    Row {
      at,
      name: audit.dataset.names[at].full(),
      rank: ranks[at].zero_pad(rank_digits),
      slope: refit?.slope().to_float(),
      change,
    }
  })
}

fn name_ranks(dataset: Dataset) -> List<Int> {
  alphabetical = locale.ranks(dataset.names.map(name => name.full()))
  if dataset.frame.across.period is none { return alphabetical }
  calendar_ranks(dataset.names, dataset.points, alphabetical)
}

// `on.choose` gives the point to leave out, or none to put it back.
pub view AuditTable(audit: Audit, left_out: Size?, on.choose: Size?) {
  live rows = rows_of(audit)
  live listing = data_table.table(@rows, row => "{row.at}", columns, is_paged: false)
  live largest = @rows.map(row => row.change).max() else 0.0

  <data_table.Table
    table={@listing}
    label="The slope without each point"
    cards={false}
    class="refits"
  >
    view cell(row, field) {
      match field {
        "rank" => <button
          class="plain"
          aria-label="Leave out {row.name}"
          aria-pressed={left_out == row.at}
          on.click={on.choose(if left_out == row.at { none } else { row.at })}
        >
          <ShortName name={audit.dataset.names[row.at]}/>
        </button>
        "slope" => "{audit.dataset.notation().slope_of(audit.refits[row.at].line)}"
        else => <Change
          audit={audit}
          at={row.at}
          share={if @largest > 0.0 { row.change / @largest } else { 0.0 }}
        />
      }
    }
  </data_table.Table>
}

view Change(audit: Audit, at: Size, share: F64) {
  <span class="change {if audit.leaders.has(at) { "yours" } else { "best" }}">
    <span>{change_text(audit, at) else "Lost"}</span>
    <span class="bar" style.width="{(share * 100.0).round()}%"></span>
  </span>
}

fn change_text(audit: Audit, at: Size) -> Text? {
  change = swing(try audit.line, try audit.refits[at].line)
  notation = audit.dataset.notation()
  if notation.is_under_a_cent(change) { return "under 1¢" }
  sign = if change.sign() < 0 { "−" } else if change.sign() > 0 { "+" } else { "" }
  "{sign}{notation.slope_text(change.abs())}"
}
