// The results of the influence test, from which its chart, table and verdict are drawn.
import ../dataset { Dataset }
import ../rules/influence { Refit, leave_each_out, most_influential }
import ../rules/least_squares { best_line }
import ../rules/line { Line }

// Other files can't build or change one, so its results always belong to its own points.
pub type Audit {
  pub readonly dataset: Dataset,
  pub readonly line: Line?,
  pub readonly refits: List<Refit>,
  pub readonly leaders: List<Size>,
}
  claim @line == best_line(@dataset.points)
  claim @refits.size == @dataset.points.size
  claim every at, refit in @refits {
    refit.kept == @dataset.points.without(at) and refit.line == best_line(refit.kept)
  }
  claim if @line is some(whole) {
    @leaders == most_influential(whole, @refits)
  } else {
    @leaders.is_empty()
  }

pub fn Audit.new(take dataset: Dataset) -> Audit {
  claim identical(result.dataset, old dataset)

  line = best_line(dataset.points)
  refits = leave_each_out(dataset.points)
  leaders = if line is some(whole) { most_influential(whole, refits) } else { [] }
  Audit { dataset, line, refits, leaders }
}

// The points and the line to show, with this point left out or with all of them in.
pub fn Audit.showing(self, left_out: Size?) -> Refit {
  spec all = @dataset.points
  claim if left_out is some(at) { result.kept == all.without(at) } else { result.kept == all }
  claim result.line == best_line(result.kept)

  at = left_out else return Refit { kept: @dataset.points, line: @line }
  @refits[at]
}
