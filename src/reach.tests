const steps: Reach = [Step { magnitude: 1.0, max_km: 50 }, Step { magnitude: 2.1, max_km: 89.491 }]

test "hearing is unknown without a reach or a magnitude" {
  expect hearing(none, 9.0, 0) == :unknown
  expect hearing(steps, none, 0) == :unknown
}

test "a step includes its own magnitude and its own distance" {
  expect hearing(steps, 2.1, 89_491) == :in_reach
  expect hearing(steps, 2.1, 89_492) == :out_of_reach
  expect hearing(steps, 1.0, 50_000) == :in_reach
}

test "nothing is interpolated between the steps, or supposed beyond them" {
  expect hearing(steps, 2.099, 50_000) == :in_reach
  expect hearing(steps, 2.099, 50_001) == :out_of_reach
  expect hearing(steps, 10.0, 89_492) == :out_of_reach
  expect hearing(steps, 0.999, 0) == :out_of_reach
}

test "the short form reads back" {
  expect ShortForm.read("1:50,2.1:89.491") == ShortForm { reach: steps }
  expect ShortForm.read("{ShortForm { reach: steps }}") == ShortForm { reach: steps }
}
