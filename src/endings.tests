test "the four answers differ as the table in endings.stet says" {
  names = ["a.ai", "a.kra", "a.3dm", "a.com", "a.c", "v2.1"]
  expect names.filter(stops_with_known_format) == ["a.ai"]
  expect names.filter(has_likely_ending) == ["a.ai", "a.kra", "a.3dm"]
  expect names.filter_map(before_likely_ending) == ["a", "a", "a"]
  expect names.filter(name => after_possible_endings(name) == [name.size])
    == ["a.ai", "a.kra", "a.3dm", "a.com", "a.c"]
  expect names.filter(stops_with_ending_of_letters) == ["a.ai", "a.kra", "a.com", "a.c"]
}
