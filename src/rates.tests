fn rate_of(text: Str) -> Rate { Rate.read(text) else panic("it's a rate") }

test "a rate has one to eight digits, and perhaps one or two after a point" {
  for (text, cents) in [("0", 0), ("80", 8000), ("72.5", 7250), ("085.05", 8505)] {
    expect rate_of(text).per_hour.units == cents
  }

  expect rate_of("99999999.99").per_hour.units == 9_999_999_999
  expect Rate.read(
    each(
      "",
      ".",
      "80.",
      ".5",
      "80.125",
      "80.500",
      "123456789",
      "000000080",
      "-80",
      "+80",
      "8e1",
      "80,50",
      "1.2.3",
      "8.-5",
      " 80",
      "$80",
      "８０",
    )
  ) is none
}

test "an amount is rounded to the nearest cent, and a half goes up" {
  expect "{rate_of("85.05").amount_for(600)}" == "14.18"
  expect "{rate_of("85.05").amount_for(1800)}" == "42.53"
  expect "{rate_of("0.01").amount_for(29 * 60)}" == "0.00"
  expect "{rate_of("0.01").amount_for(30 * 60)}" == "0.01"
  expect "{rate_of("99999999.99").amount_for(72 * 3600)}" == "7199999999.28"
}
