// Reads a CSV file as records, one row at a time.
part line_breaks

import csv
import io
import system

// What's wrong with a row. The reader adds where that row is.
pub data Mistake { message: Text }

pub data BadFile { name: Text, line: Int, message: Text }

BadFile is Shown {
  fn text(self) -> Text { "{@name}:{@line}: {@message}" }
}

pub data Layout {
  optional: [Str] = [],  // the record's columns that a file may leave out
  ignores_other_columns: Bool = false,
}

// A file whose header has been read, so that the header can choose the type of its records.
pub unique type CsvFile { input: io.Reader, rows: csv.LineReader, respacer: Respacer }

pub fn CsvFile.open(take input: io.Reader) -> CsvFile {
  var rows = new_reader()
  respacer = {
    read_header(edit input, edit rows)
    Respacer.new(rows)
  } catch Mistake(mistake) {
    fail mistake.located(input.name, rows)
  }

  CsvFile { input, rows, respacer }
}

pub fn CsvFile.name(self) -> Str { @input.name }

pub fn CsvFile.has_column(self, name: Str) -> Bool {
  @rows.names.any(found => found.trim() == name)
}

// Calls `handle` with each record, and the number of the line on which it starts.
pub fn CsvFile.each_record<T: csv.Csv + Owned>(
  take self,
  layout: Layout,
  handle: fn(T, Int) fails Mistake,
) {
  name = @input.name
  {
    check_header(@rows.names, csv.column_names<T>(), layout)
    (take @input).each_line(text => {
      result = @rows.add_line(text)
      check_syntax(result)
      if result is :row { handle(@respacer.decode<T>(@rows, layout), @rows.line) }
    })

    check_syntax(@rows.end())
  } catch Mistake(mistake) {
    fail mistake.located(name, @rows)
  }
}

fn Mistake.located(self, name: Str, rows: csv.LineReader) -> BadFile {
  BadFile { name, line: max(rows.line, 1), message: @message }
}

fn new_reader() -> csv.LineReader {
  var rows = csv.named_line_reader(',')
  rows.max_row_bytes = system.no_limit
  rows
}

fn check_syntax(result: csv.LineResult) {
  if result is :invalid(kind) { fail Mistake { message: "{kind.message()}" } }
}

fn read_header(edit input: io.Reader, edit rows: csv.LineReader) {
  while rows.names.is_empty() {
    text = input.read_line() else {
      check_syntax(rows.end())
      fail Mistake { message: "expected a header row" }
    }

    check_syntax(rows.add_line(text))
  }
}

fn decode<T: csv.Csv + Owned>(rows: csv.LineReader, layout: Layout) -> T {
  rows.decode<T>(csv.RecordOptions { allow_missing: layout.optional, trim_cells: true }) catch e {
    fail Mistake { message: "{e.column.trim()}: {e.message}" }
  }
}

// A misspelled optional column would otherwise be read as empty, which would widen every rule, or
// make a prepayment an ordinary charge.
fn check_header(names: [Text], known: [Text], layout: Layout) {
  found = names.map(name => Text(name.trim()))
  for name in found {
    if not (layout.ignores_other_columns or name == "note" or known.has(name)) {
      fail Mistake { message: "unknown column \"{name}\" (expected {known.join(", ")} or note)" }
    }
  }

  for name in known {
    if found.has(name) { continue }
    if found.first_where(other => letters_of(other) == letters_of(name)) is some(lookalike) {
      fail Mistake { message: "the column \"{lookalike}\" has to be written \"{name}\"" }
    }

    if not layout.optional.has(name) {
      fail Mistake { message: "the column \"{name}\" is missing" }
    }
  }
}

// What's left of a name without its capitals and punctuation.
fn letters_of(name: Str) -> List<u8> {
  name.lower_ascii().bytes.filter(byte => byte.is_letter() or byte.is_digit())
}
