// The dialog in which the reader pastes their own numbers.
import widgets/dialog { Dialog }
import ../dataset { Dataset }
import ./headings { FirstRow, Unsure }
import ./refusal { Unreadable }
import ./sheet { max_rows, read_sheet }
import ./time_cell { DateOrder }
import ./time_column { UnsureOfOrder }

// This outlasts the dialog, so that the numbers are still there to correct.
var pasted = ""

// The question about dates comes second, so it keeps any answer about the first row.
type Problem = refused(Text) | asking(Text) | asking_order(question: Text, first_row: FirstRow?)

pub view PasteDialog(on.plot: Dataset, on.close) {
  var problem: Problem? = none

  fn plot(answer: FirstRow? = none, order: DateOrder? = none) {
    found = read_sheet(@pasted, answer, order) catch e {
      @problem = match e {
        Unreadable(refusal) => :refused(refusal.reason)
        Unsure(doubt) => :asking(doubt.question)
        UnsureOfOrder(doubt) => :asking_order(doubt.question, answer)
      }

      return
    }

    on.plot(found)
    on.close()
  }

  <Dialog aria-label="Your own numbers" on.close={on.close()}>
    <form tabindex="-1" on.submit={plot()}>
      <h2>"Your own numbers"</h2>
      <label>
        "Cells from a spreadsheet"
        <textarea
          rows="8"
          spellcheck="false"
          placeholder="Shop, Staff, Profit\nLeeds, 12, 48.5\nYork, 7, 30.25"
          value={edit @pasted}
          on.input={@problem = none}
        ></textarea>
      </label>
      <p class="muted">
        "Paste two columns: across, and then up. If there are three, the first names the points, "
        "even if it holds numbers. A row of headings is welcome. A period marks decimals, as in "
        "1,234.5. Up to {max_rows} rows, which never leave this page."
      </p>
      <p class="muted">
        "For a forecast, put one kind of time across: months like Jan 2026, quarters like Q1 2026, "
        "dates like 31 Jan 2026, or years under the heading “Year”."
      </p>
      if @problem is some(:refused(reason)) { <p class="alert danger" role="alert">{reason}</p> }
      if @problem is some(:asking(question)) {
        <p class="alert" role="alert">{question}</p>
        <div class="row">
          <button type="button" on.click={plot(:headings)}>"They’re headings"</button>
          <button type="button" on.click={plot(:point)}>"They’re a point"</button>
        </div>
      }
      if @problem is some(:asking_order(question, first_row)) {
        <p class="alert" role="alert">{question}</p>
        <div class="row">
          <button type="button" on.click={plot(first_row, :day_first)}>"Day first"</button>
          <button type="button" on.click={plot(first_row, :month_first)}>"Month first"</button>
        </div>
      }
      <footer>
        <button type="button" on.click={on.close()}>"Cancel"</button>
        <button class="primary">"Plot them"</button>
      </footer>
    </form>
  </Dialog>
}
