// Makes a line break or a form feed around a heading or a cell do just what a space there does.
//
// The library trims only spaces and tabs, and a reader's row can't be edited. So a row that has a
// break is written out with spaces, and read again by a second reader. If the header has one, every
// row is, since only that reader knows the columns by their right names.
part of csv_input

const breaks = ascii_set("\n\r\u{c}")

type Respacer { spaced: csv.LineReader, header_has_break: Bool }

// `rows` has just read the header.
fn Respacer.new(rows: csv.LineReader) -> Respacer {
  var respacer = Respacer { spaced: new_reader(), header_has_break: has_break(rows) }
  respacer.read_again(rows.names)
  respacer
}

// Decodes the row that `rows` has just read.
fn Respacer.decode<T: csv.Csv + Owned>(edit self, rows: csv.LineReader, layout: Layout) -> T {
  if not (@header_has_break or has_break(rows)) { return decode<T>(rows, layout) }
  @read_again(rows.row)
  decode<T>(@spaced, layout)
}

fn Respacer.read_again(edit self, cells: [Text]) {
  var text = ""
  csv.add_exact_row(edit text, cells.map(with_outer_spaces), ',', :lf)
  for line in text.trim_suffix("\n").split('\n') { check_syntax(@spaced.add_line(line)) }
}

// This searches the row's text once, which is quicker than looking at each of its cells.
fn has_break(rows: csv.LineReader) -> Bool { rows.raw_lines().find_in(breaks) is not none }

// The whitespace isn't dropped here, since two ignored columns may differ only in that.
fn with_outer_spaces(cell: Text) -> Text {
  value = cell.trim()
  if value.size == cell.size { return cell }
  start = cell.size - cell.trim_start().size
  "{as_spaces(cell[..start])}{value}{as_spaces(cell[start + value.size..])}"
}

fn as_spaces(whitespace: Str) -> Text {
  whitespace.replace("\n", " ").replace("\r", " ").replace("\u{c}", " ")
}
