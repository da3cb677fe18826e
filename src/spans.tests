test "a time may have seconds and an offset" {
  expect Stamp.parse("1970-01-02 00:01") == Stamp { at: 86_460, offset: none }
  expect Stamp.parse("1970-01-01T00:00:07.9Z") == Stamp { at: 7, offset: 0 }
  expect Stamp.parse("1970-01-01T01:00+01:00") == Stamp { at: 0, offset: 60 }
  expect Stamp.parse("1970-01-01 00:00:00 -0500") == Stamp { at: 18_000, offset: -300 }
}

test "anything else isn't a time" {
  text = each("", "2027-01-05", "2027-02-30 09:00", "2027-01-05 25:00", "2027-01-05 09:00+", "9:00")
  expect Stamp.parse(text) is none
}

test "a time that another offset would put in the year 10000 is refused" {
  expect Stamp.parse("9999-12-31 23:30Z") is none
}

test "no ending makes the reader panic" (ending: Text) {
  _ = Stamp.parse("{each("", "2027-01-05", "9999-12-31 23:59")}{ending}")
}

test "a span is shown by her own clock" {
  span = Span { start: 15, end: 18_000, offset: -300 }
  expect "{span.date()} {span.clock_text()}" == "1969-12-31 19:00:15-24:00"
}

test "lengths are exact" {
  expect [0, 59, 60, 150, 3900, 90_001].map(length_text)
    == ["0m", "59s", "1m", "2m 30s", "1h 05m", "25h 00m 01s"]
}

test "an offset is read as it was written" (offset: time.Offset) {
  expect parse_offset(offset_text(offset)) == offset
}
