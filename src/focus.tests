fn pairs(text: Str) -> List<(Text, Text)> { parse_tags(text).map(tag => (tag.key, tag.value)) }

test "tags keep their order, and their values as written" {
  expect pairs("") == [] and pairs("\{ }") == []
  expect pairs(`{"z": 1.50, "y": -1E3, "x": true, "w": false, "v": null, "u": "NULL"}`)
    == [("z", "1.50"), ("y", "-1E3"), ("x", "true"), ("w", "false"), ("v", ""), ("u", "NULL")]
  expect pairs(`{"a=b;c": "d;e=f"}`) == [("a=b;c", "d;e=f")]
  expect pairs(`{" team ": " a ", "team": "b"}`) == [("team", "a"), ("team", "b")]
}

test "tags that are nested, or aren't a JSON object, are refused" {
  text = each(
    `{"a": {}}`,
    `{"a": 1, "b": []}`,
    `{"a": [1], "a": 1}`,
    "[]",
    "1",
    `"a"`,
    "a=b",
    `{"a": 1`,
    `{} {}`,
  )
  expect read_tags(text) is none
}

test "a time may leave out its zone or its seconds, but only in FOCUS's two forms" {
  for text in ["2026-12-01 09:30:00", "2026-12-01T09:30Z", "2026-12-01T10:30:00+01:00"] {
    expect time.parse("2026-12-01T09:30:00Z") == parse_time("start", text)
  }

  expect parse_time("start", "2026-12-01") == parse_time("start", "2026-12-01 00:00:00")
  for text in [
    "2026-12-01T09:30:00",
    "2026-12-01 09:30",
    "2026-12-01 09:30+01",
    "2026-02-30 09:30:00",
    "2026-12-01T24:30Z",
  ] {
    expect parse_time("start", text) fails csv_input.Mistake { .. }
  }
}
