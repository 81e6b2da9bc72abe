// Reads a bill's files, one after another and each in its own format, as one bill.
import io
import ./bill_format { BillRow }
import ./cells { bad_cell }
import ./copies { CopyFinder }
import ./csv_input { CsvFile, Mistake }
import ./focus
import ./ledger { Line, Place, Refusal }
import ./own_format

pub type BillReader {
  pub readonly copy_finder: CopyFinder = CopyFinder.new(),
  has_parts: Bool,
  currency: Text = "",
}

pub fn BillReader.new(file_count: Int) -> BillReader { BillReader { has_parts: file_count > 1 } }

// Reads the next of the bill's files.
pub fn BillReader.each_line(edit self, take input: io.Reader, handle: fn(Line) fails Refusal) {
  file = CsvFile.open(input)
  if focus.is_format_of(file) {
    @each_line_as<focus.Row>(file, handle)
  } else {
    @each_line_as<own_format.Row>(file, handle)
  }
}

fn BillReader.each_line_as<Row: BillRow>(
  edit self,
  take file: CsvFile,
  handle: fn(Line) fails Refusal,
) {
  @copy_finder.start_part(file.name())
  part: Text? = if @has_parts { file.name() } else { none }
  file.each_record<Row>(Row.layout, (row, number) => {
    @check_currency(Row.currency_column, row.currency_code())
    line = row.line(Place { file: part, number })
    @copy_finder.see(line)
    handle(line) catch refusal { fail Mistake { message: "{refusal}" } }
  })
}

fn BillReader.check_currency(edit self, column: Str, currency: Str) {
  if @currency.is_empty() { @currency = currency }
  if not currency.is_empty() and currency != @currency {
    fail bad_cell(column, currency, "{@currency}, as on earlier lines")
  }
}
