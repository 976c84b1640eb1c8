// The dialog in which the reader pastes their own numbers.
import widgets/dialog { Dialog }
import ../dataset { Dataset }
import ./sheet { FirstRow, Unreadable, Unsure, max_rows, read_sheet }

// This outlasts the dialog, so that the numbers are still there to correct.
var pasted = ""

type Problem = refused(Text) | asking(Text)

pub view PasteDialog(on.plot: Dataset, on.close) {
  var problem: Problem? = none

  fn plot(answer: FirstRow? = none) {
    found = read_sheet(@pasted, answer) catch e {
      @problem = match e {
        Unreadable(refusal) => :refused(refusal.reason)
        Unsure(doubt) => :asking(doubt.question)
      }

      return
    }

    on.plot(found)
    on.close()
  }

  <Dialog aria-label="Your own numbers" on.close={on.close()}>
    <form tabindex="-1" on.submit={plot()}>
      <h2>"Your own numbers"</h2>
      <label>
        "Cells from a spreadsheet"
        <textarea
          rows="8"
          spellcheck="false"
          placeholder="Shop, Staff, Profit\nLeeds, 12, 48.5\nYork, 7, 30.25"
          value={edit @pasted}
          on.input={@problem = none}
        ></textarea>
      </label>
      <p class="muted">
        "Paste two columns: across, and then up. If there are three, the first names the points, "
        "even if it holds numbers. A row of headings is welcome. A period marks decimals, as in "
        "1,234.5. Up to {max_rows} rows, which never leave this page."
      </p>
      if @problem is some(:refused(reason)) { <p class="alert danger" role="alert">{reason}</p> }
      if @problem is some(:asking(question)) {
        <p class="alert" role="alert">{question}</p>
        <div class="row">
          <button type="button" on.click={plot(:headings)}>"They’re headings"</button>
          <button type="button" on.click={plot(:point)}>"They’re a point"</button>
        </div>
      }
      <footer>
        <button type="button" on.click={on.close()}>"Cancel"</button>
        <button class="primary">"Plot them"</button>
      </footer>
    </form>
  </Dialog>
}
