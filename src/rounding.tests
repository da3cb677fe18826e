fn quarters(minutes: [Size]) -> List<Int> {
  worked: List<(Text, Size)> = minutes.map(each => ("client", each * 60))
  round_day(worked, 900).map(share => share.billed / 60)
}

test "a client is rounded up only if the rest of the day pays for it" {
  expect quarters([59]) == [45]
  expect quarters([59, 16]) == [60, 15]
  expect quarters([23, 29]) == [15, 30]
}

test "a tie goes to the earlier client" { expect quarters([8, 8]) == [15, 0] }

test "scraps aren't added up and billed to one client" { expect quarters([5, 5, 5]) == [0, 0, 0] }

test "whole steps and empty days are left alone" {
  expect quarters([30, 45]) == [30, 45]
  expect quarters([]).is_empty()
}

test "nobody is rounded down whom the day could afford to round to the nearest step" (
  seconds: List<u16>,
  step: Step,
) {
  worked: List<(Text, Size)> = seconds.map(each => ("client", Size(each)))
  shares = round_day(worked, step)
  spare = shares.sum(share => share.worked - share.billed)
  expect spare < step or shares.all(share => 2 * (share.worked - share.billed) < step)
}
