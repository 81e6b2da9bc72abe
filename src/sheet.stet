// Reads a CSV file as records, one row at a time.
import csv
import io
import system

// What's wrong with a row. The reader adds where that row is.
pub data Mistake { message: Text }

pub data BadFile { name: Text, line: Int, message: Text }

BadFile is Shown {
  fn text(self) -> Text { "{@name}:{@line}: {@message}" }
}

pub data Layout {
  optional: [Str] = [],  // the record's columns that a file may leave out
  ignores_other_columns: Bool = false,
}

// Calls `handle` with each record, and the number of the line on which it starts.
pub fn each_record<T: csv.Csv + Owned>(
  take input: io.Reader,
  layout: Layout,
  handle: fn(T, Int) fails Mistake,
) {
  each_row(input, (kind, rows) => match kind {
    :header => check_header(rows.names, csv.column_names<T>(), layout)
    :record => handle(decode<T>(rows, layout), rows.line)
  })
}

pub type RowKind = header | record

// Calls `handle` at the header and then at each record, so that the header can choose their type.
pub fn each_row(take input: io.Reader, handle: fn(RowKind, csv.LineReader) fails Mistake) {
  name = input.name
  var rows = csv.named_line_reader(','), has_header = false
  rows.max_row_bytes = system.no_limit

  {
    input.each_line(text => {
      match rows.add_line(text) {
        :row => handle(:record, rows)
        :invalid(kind) => fail Mistake { message: "{kind.message()}" }
        :need_input => if not has_header and not rows.names.is_empty() {
          handle(:header, rows)
          has_header = true
        }
      }
    })

    if rows.end() is :invalid(kind) { fail Mistake { message: "{kind.message()}" } }
    if not has_header { fail Mistake { message: "expected a header row" } }
  } catch Mistake { message } {
    fail BadFile { name, line: max(rows.line, 1), message }
  }
}

pub fn decode<T: csv.Csv + Owned>(rows: csv.LineReader, layout: Layout) -> T {
  rows.decode<T>(csv.RecordOptions { allow_missing: layout.optional, trim_cells: true }) catch e {
    fail Mistake { message: "{e.column}: {e.message}" }
  }
}

// A misspelled optional column would otherwise be read as empty, which would widen every rule, or
// make a prepayment an ordinary charge.
pub fn check_header(names: [Text], known: [Text], layout: Layout) {
  found = names.map(name => Text(name.trim()))
  for name in found {
    if not (layout.ignores_other_columns or name == "note" or known.has(name)) {
      fail Mistake { message: "unknown column \"{name}\" (expected {known.join(", ")} or note)" }
    }
  }

  for name in known {
    if found.has(name) { continue }
    if found.first_where(other => letters_of(other) == letters_of(name)) is some(lookalike) {
      fail Mistake { message: "the column \"{lookalike}\" has to be written \"{name}\"" }
    }

    if not layout.optional.has(name) {
      fail Mistake { message: "the column \"{name}\" is missing" }
    }
  }
}

// What's left of a name without its capitals and punctuation.
fn letters_of(name: Str) -> List<u8> {
  name.lower_ascii().bytes.filter(byte => byte.is_letter() or byte.is_digit())
}
