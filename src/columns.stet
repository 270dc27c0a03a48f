// Reads the rows of an input file, and refuses a column or a row that would be lost.
import csv

// A file's authors may write what they like in this one.
const notes = "notes"

pub type Problem = unknown(name: Text, known: List<Text>) | repeated(Text) | runs_on(line: Int)

pub Problem is Shown {
  fn text(self) -> Text {
    match self {
      :unknown(name, known) => "the column \"{name}\" isn't one of {known.join(", ")}"
      :repeated(name) => "two columns are named \"{name}\""
      :runs_on(line) => "the quoted cell that begins on line {line} doesn't end on that line"
    }
  }
}

// The file has a column for each field of T, but may leave out those in `optional`.
pub fn decode<T: csv.Csv + Owned>(text: Str, optional: [Str] = []) -> List<T> {
  check_lines(text)
  check_names(header(text), csv.column_names<T>() + [notes])

  // Only nameless columns can still be repeated, and a note may be of any length.
  options = csv.Options {
    header_rules: csv.HeaderRules { duplicate_names: :first },
    max_row_bytes: text.size,
  }

  records = csv.RecordOptions { allow_missing: optional, trim_cells: true }
  csv.decode_with<T>(text, options, records: records)
}

// CSV lets a quoted cell go on over several lines, so two ditto marks would make one note of all
// the rows between them.
fn check_lines(text: Str) {
  for at, line in text.lines() {
    if not line.has('"') { continue }
    rows = csv.rows(line, ',') catch e {
      if e.kind is :unclosed_quote { fail Problem.runs_on(at + 1) }
      return  // Decoding stops at this line too, and says why.
    }

    // Some editors end a line with a CR alone.
    if rows.any(row => row.any(cell => cell.has('\r'))) { fail Problem.runs_on(at + 1) }
  }
}

// The names are trimmed just as `trim_cells` trims them, so one that passes here isn't skipped
// there.
fn header(text: Str) -> List<Text> {
  var reader = csv.reader(text, ',')
  if reader.next() { reader.row.map(name => name.trim_chars(ascii_set(" \t"))) } else { [] }
}

fn check_names(names: [Text], known: [Text]) {
  claim succeeds == every at, name in names {
    name == "" or (known.has(name) and not names[..at].has(name))
  }

  for at, name in names {
    if name == "" { continue }
    if not known.has(name) { fail Problem.unknown(name, known) }
    if names[..at].has(name) { fail Problem.repeated(name) }
  }
}
