// An essay on least squares, in which every chart can be played with.
import widgets/tooltips { Tooltips }
import ./passages/by_hand { ByHand }
import ./passages/valley { Valley }
import ./passages/outlier { Outlier }
import ./passages/swap { Swap }
import ./passages/medians { Medians }
import ./passages/leave_out { LeaveOut }
import ./passages/column { Column }
import ./passages/workbench { Workbench }
import ./passages/takeaways { Takeaways }

view Page() {
  <main>
    <header class="masthead">
      <h1>"The Line of Best Fit"</h1>
      <p>"You click “Add trendline”, and a line appears. Why that one?"</p>
    </header>
    <ByHand/>
    <Valley/>
    <Outlier/>
    <Swap/>
    <Medians/>
    <Tooltips/>
    <LeaveOut/>
    <Column/>
    <Workbench/>
    <Takeaways/>
  </main>
}
