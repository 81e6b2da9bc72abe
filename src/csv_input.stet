// Reads a CSV file as records, one row at a time.
import csv
import io
import system

// What's wrong with a row. The reader adds where that row is.
pub data Mistake { message: Text }

pub data BadFile { name: Text, line: Int, message: Text }

BadFile is Shown {
  fn text(self) -> Text { "{@name}:{@line}: {@message}" }
}

pub data Layout {
  optional: [Str] = [],  // the record's columns that a file may leave out
  ignores_other_columns: Bool = false,
}

// Calls `handle` with each record, and the number of the line on which it starts.
pub fn each_record<T: csv.Csv + Owned>(
  take input: io.Reader,
  layout: Layout,
  handle: fn(T, Int) fails Mistake,
) {
  each_row(input, (kind, rows) => match kind {
    :header => check_header(rows.names, csv.column_names<T>(), layout)
    :record(line) => handle(decode<T>(rows, layout), line)
  })
}

pub type RowKind = header | record(line: Int)

// Calls `handle` at the header and then at each record, so that the header can choose their type.
// It's given a space in place of each line break or form feed around a heading or a cell.
pub fn each_row(take input: io.Reader, handle: fn(RowKind, csv.LineReader) fails Mistake) {
  name = input.name

  // The library trims only spaces and tabs, and a reader's row can't be edited. So a row that has
  // a break anywhere, or whose header has, is read again by `spaced`.
  var rows = new_reader(), spaced = new_reader()
  var has_header = false, header_has_break = false

  {
    input.each_line(text => {
      has_break = rows.is_mid_row() or text.has('\r') or text.has('\u{c}')
      match rows.add_line(text) {
        :row => if has_break or header_has_break {
          add_with_spaces(edit spaced, rows.row)
          handle(:record(rows.line), spaced)
        } else {
          handle(:record(rows.line), rows)
        }
        :invalid(kind) => fail Mistake { message: "{kind.message()}" }
        :need_input => if not has_header and not rows.names.is_empty() {
          add_with_spaces(edit spaced, rows.names)
          handle(:header, spaced)
          has_header = true
          header_has_break = has_break
        }
      }
    })

    if rows.end() is :invalid(kind) { fail Mistake { message: "{kind.message()}" } }
    if not has_header { fail Mistake { message: "expected a header row" } }
  } catch Mistake { message } {
    fail BadFile { name, line: max(rows.line, 1), message }
  }
}

fn new_reader() -> csv.LineReader {
  var rows = csv.named_line_reader(',')
  rows.max_row_bytes = system.no_limit
  rows
}

// The whitespace isn't dropped here, since two ignored columns may differ only in that.
fn with_outer_spaces(cell: Text) -> Text {
  value = cell.trim()
  if value.size == cell.size { return cell }
  start = cell.size - cell.trim_start().size
  "{as_spaces(cell[..start])}{value}{as_spaces(cell[start + value.size..])}"
}

fn as_spaces(whitespace: Str) -> Text {
  whitespace.replace("\n", " ").replace("\r", " ").replace("\u{c}", " ")
}

fn add_with_spaces(edit rows: csv.LineReader, cells: [Text]) {
  var text = ""
  csv.add_exact_row(edit text, cells.map(with_outer_spaces), ',', :lf)
  for line in text.trim_suffix("\n").split('\n') {
    if rows.add_line(line) is :invalid(kind) { fail Mistake { message: "{kind.message()}" } }
  }
}

pub fn decode<T: csv.Csv + Owned>(rows: csv.LineReader, layout: Layout) -> T {
  rows.decode<T>(csv.RecordOptions { allow_missing: layout.optional, trim_cells: true }) catch e {
    fail Mistake { message: "{e.column.trim()}: {e.message}" }
  }
}

// A misspelled optional column would otherwise be read as empty, which would widen every rule, or
// make a prepayment an ordinary charge.
pub fn check_header(names: [Text], known: [Text], layout: Layout) {
  found = names.map(name => Text(name.trim()))
  for name in found {
    if not (layout.ignores_other_columns or name == "note" or known.has(name)) {
      fail Mistake { message: "unknown column \"{name}\" (expected {known.join(", ")} or note)" }
    }
  }

  for name in known {
    if found.has(name) { continue }
    if found.first_where(other => letters_of(other) == letters_of(name)) is some(lookalike) {
      fail Mistake { message: "the column \"{lookalike}\" has to be written \"{name}\"" }
    }

    if not layout.optional.has(name) {
      fail Mistake { message: "the column \"{name}\" is missing" }
    }
  }
}

// What's left of a name without its capitals and punctuation.
fn letters_of(name: Str) -> List<u8> {
  name.lower_ascii().bytes.filter(byte => byte.is_letter() or byte.is_digit())
}
