// What the tests of pasting share.
import ./headings { FirstRow }
import ./refusal { Unreadable }
import ./sheet { read_sheet }

// The text of a sheet that's written with | for a tab, and " / " between rows.
pub fn sheet_text(rows: Str) -> Text { rows.replace("|", "\t").replace(" / ", "\n") }

// The reason that a sheet is refused for, or "" if it's accepted.
pub fn refusal(text: Str, answer: FirstRow? = :point) -> Text {
  _ = read_sheet(text, answer) catch Unreadable(e) { return e.reason }
  ""
}
