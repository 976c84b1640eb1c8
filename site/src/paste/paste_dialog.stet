// The dialog in which the reader pastes their own numbers.
import widgets/dialog { Dialog }
import ../dataset { Dataset }
import ./sheet { max_rows, read_sheet }

// This outlasts the dialog, so that the numbers are still there to correct.
var pasted = ""

pub view PasteDialog(on.plot: Dataset, on.close) {
  var problem: Text? = none

  fn plot() {
    found = read_sheet(@pasted) catch e {
      @problem = e.reason
      return
    }

    on.plot(found)
    on.close()
  }

  <Dialog aria-label="Your own numbers" on.close={on.close()}>
    <form on.submit={plot()}>
      <h2>"Your own numbers"</h2>
      <label>
        "Cells from a spreadsheet"
        <textarea
          rows="8"
          spellcheck="false"
          placeholder="Shop, Staff, Profit\nLeeds, 12, 48.5\nYork, 7, 30.25"
          value={edit @pasted}
          on.input={@problem = none}
        ></textarea>
      </label>
      <p class="muted">
        "The first column of numbers goes across, and the second goes up. A row of headings and a "
        "leading column of names are welcome. Up to {max_rows} rows, which never leave this page."
      </p>
      if @problem is some(problem) { <p class="alert danger" role="alert">{problem}</p> }
      <footer>
        <button type="button" on.click={on.close()}>"Cancel"</button>
        <button class="primary">"Plot them"</button>
      </footer>
    </form>
  </Dialog>
}
