// Decides whether a sheet's first row is its headings, or asks the reader.
import unicode
import ./entry { Entry }
import ./time_cell { first_year, is_time, last_year }
import ./time_column { has_times }

// What the reader says that the first row is, once they've been asked.
pub type FirstRow = headings | point

// The first row could be either, and a wrong guess would change the line.
pub data Unsure { question: Text }

// What the two columns are called, on the axes and in a refusal.
pub data Titles { across: Text = "Across", up: Text = "Up" }

// Removes the first entry if it's the headings. An empty heading leaves its column's usual title.
pub fn take_titles(edit entries: List<Entry>, answer: FirstRow?) -> Titles fails Unsure {
  var titles = Titles {}
  if has_headings(entries, answer) {
    top = entries.remove(0)
    if not top.across.is_empty() { titles.across = top.across }
    if not top.up.is_empty() { titles.up = top.up }
  }

  titles
}

pub fn has_headings(entries: [Entry], answer: FirstRow?) -> Bool fails Unsure {
  entries.first() is some(first) and is_heading(first, entries[1..], answer)
}

fn is_heading(entry: Entry, below: [Entry], answer: FirstRow?) -> Bool fails Unsure {
  claim if is_time(entry.across) and below.size > 0 and is_time(below[0].across) {
    succeeds and not result
  }

  is_above_times = has_times(entry.across, below.map(row => row.across))
  if is_above_times and is_time(entry.across) { return false }

  are_words =
    [entry.across, entry.up].all(cell => is_word(cell) or (is_above_times and cell.is_empty()))
  are_years = looks_like_a_year(entry.across) and looks_like_a_year(entry.up)

  // One heading may look like a value, as "%" does. If both do, or they're the same word, such as
  // "TBD", they may be a row of data.
  are_values = not entry.across.is_empty()
    and looks_like_a_value(entry.across)
    and looks_like_a_value(entry.up)
  are_alike = unicode.name_key(entry.across) == unicode.name_key(entry.up)
  if not (are_years or (are_words and (are_values or are_alike))) { return are_words }

  given = answer else fail Unsure {
    question: if entry.up.is_empty() {
      "Are “{"{entry.name} {entry.across}".trim()}” and the rest of its row headings, or your first point?"
    } else {
      "Are “{entry.across}” and “{entry.up}” headings, or your first point?"
    },
  }

  given == :headings
}

// What a spreadsheet may have in place of a plain number, such as "$ -", "#DIV/0!" or "12 kg".
fn looks_like_a_value(cell: Str) -> Bool {
  is_error = cell.lower_ascii().ends_with("n/a")
    or (cell.starts_with("#") and (cell.ends_with("!") or cell.ends_with("?")))
  is_error or has_digit(cell) or not cell.chars.any(unicode.is_letter)
}

// This takes "+2026" and "02026" too, which `read_year` doesn't. It only leads to a question, and
// never makes a cell a time.
fn looks_like_a_year(cell: Str) -> Bool {
  cell.to_int() is some(year) and first_year <= year <= last_year
}

// A mistyped number such as "1,5" or "1e3" isn't a word, or its row would be lost as a heading.
fn is_word(cell: Str) -> Bool {
  chars = cell.chars.list()
  first = chars.first() else return false
  unicode.is_letter(first) or chars.count(unicode.is_letter) >= 2 or not has_digit(cell)
}

pub fn has_digit(cell: Str) -> Bool { cell.chars.any(unicode.is_digit) }
