fn month(text: Str) -> Span {
  Span.of_month(time.YearMonth.parse(text) else panic("not a month"))
}

fn minutes(start: Int, end: Int) -> Span {
  Span.touched_by(Moment.from_seconds(start * 60), Moment.from_seconds(end * 60))
}

test "a month has all of its hours" {
  expect month("1970-01") == Span { start: 0, end: 744 }
  expect ["2027-02", "2028-02", "0000-01", "9999-12"].map(text => month(text).size())
    == [672, 696, 744, 744]
  expect month("2026-12").end == month("2027-01").start
}

test "a period is widened to whole hours" {
  expect minutes(60, 120) == Span { start: 1, end: 2 }
  expect minutes(59, 121) == Span { start: 0, end: 3 }
  expect minutes(60, 60) == Span { start: 1, end: 2 }
  expect minutes(-90, -80) == Span { start: -2, end: -1 }
}

test "a period has just the hours that it touches" (start: i32, length: u16) {
  end = Int(start) + length
  span = minutes(start, end)
  expect span.start * 60 <= start < (span.start + 1) * 60
  expect if length == 0 { span.size() == 1 } else { (span.end - 1) * 60 < end <= span.end * 60 }
}

test "each month starts where the one before it ends" {
  year = each(1969, 2026, 2028, 2100)
  months = List.filled_by(13, at => month("{year + at / 12}-{(at % 12 + 1).zero_pad(2)}"))
  for at in 0..12 { expect months[at].end == months[at + 1].start }
}

test "only an end in the last second of an hour is moved" {
  ends = [3_598_999, 3_599_000, 3_599_999, 3_600_000, 3_600_001, -1000, -1001].map(
    ms => Period.between(Moment.from_seconds(-60), Moment.from_ms(ms)).end / 1000
  )
  expect ends == [3_598_999, 3_600_000, 3_600_000, 3_600_000, 3_600_001, 0, -1001]
}
