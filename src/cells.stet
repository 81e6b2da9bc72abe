// Reads the kinds of cell that several formats have.
import time
import ./hours { Period }
import ./ledger { Tag }
import ./numbers { Fine, Units }
import ./csv_input { Mistake }

pub fn bad_cell(column: Str, text: Str, expected: Str) -> Mistake {
  Mistake { message: "{column}: expected {expected}, but found \"{text}\"" }
}

pub fn parse_number(column: Str, text: Str) -> Fine {
  numbers.read(text) else fail bad_cell(column, text, "a number below 10^19, such as 12.50")
}

pub fn parse_units(column: Str, text: Str) -> Units {
  Units.of(parse_number(column, text)) else fail bad_cell(column, text, "0 or more")
}

pub fn parse_time(column: Str, text: Str) -> Moment {
  if time.Date.parse(text) is some(date) { return date.start_of_day() }
  time.parse(text) else fail bad_cell(column, text, "2026-12-01 or 2026-12-01T09:00:00Z")
}

pub fn line_period(start: Moment, end: Moment) -> Period {
  if end < start { fail Mistake { message: "the line ends before it starts" } }
  Period.between(start, end)
}

pub fn parse_tags(text: Str) -> List<Tag> {
  var tags = List<Tag>()
  for pair in text.split(';') {
    if pair.is_blank() { continue }
    (key, some(value)) = pair.cut('=') else fail bad_cell("tags", text, "key=value;key=value")
    tags.push(Tag { key: key.trim(), value: value.trim() })
  }

  tags
}
