test "numbers are read as exports write them" {
  expect read("12.50") == 1250 * fine_per_cent
  expect read("-3") == -3 * fine_per_unit
  expect read("1.2E-7") == 120_000_000_000
  expect read("0.0000000000") == 0
  expect read("0e99999") == 0
  expect read(each("", "1,000", "$5", " 1", "NaN", "1.2.3")) is none
}

test "digits past the 18th place are dropped, and a 20th before the point is refused" {
  expect read("0.0000000000000000019") == 1
  expect read("-1.9e-18") == -1
  expect read("1e-99999999999999999999") == 0
  expect read("9999999999999999999") == 9_999_999_999_999_999_999 * fine_per_unit
  expect read(each("1e19", "-10000000000000000000", "1e99999999999999999999")) is none
}

test "cents read back as they're printed" (cents: Cents) {
  expect read(plain_text(cents)) == i128(cents) * fine_per_cent
}

test "half a cent rounds away from zero" {
  half = fine_per_cent / 2
  expect [half - 1, half, 1 - half, -half].map(nearest_cents) == [0, 1, 0, -1]
}

expect grouped_text(-123_456_705) == "-1,234,567.05"

test "any number that's written out in full reads back the same" (whole: Int, fraction: u64) {
  places_text = Int(fraction % 1_000_000_000_000_000_000).zero_pad(18)
  size = i128(whole).abs() * 1_000_000_000_000_000_000 + i128(fraction % 1_000_000_000_000_000_000)
  expect read("{whole}.{places_text}") == if whole < 0 { -size } else { size }
  expect read(exact_text(size)) == size
}

test "millionths are written as any other amount is" (count: u64) {
  expect millionths_text(Integer.from_i128(i128(count)))
    == exact_text(i128(count) * 1_000_000_000_000)
}
