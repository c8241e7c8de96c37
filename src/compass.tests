expect gaps([]) == [360]
expect gaps([45]) == [360]
expect gaps([45, 45]) == [0, 360]
expect gaps([350, 10, 180]) == [170, 170, 20]
expect gaps([359, 0]) == [359, 1]

expect largest_gap([]) == 360
expect largest_gap([0, 90, 180, 270]) == 90
expect largest_gap([100, 140, 200]) == 260  // This one spans north.
expect largest_gap(List.filled_by(360, degrees => Azimuth(degrees))) == 1

test "the largest gap is the longest walk from a station to the next" (azimuths: List<Azimuth>) {
  var longest = if azimuths.is_empty() { 360 } else { 0 }
  for start in azimuths {
    var steps = 1
    while not azimuths.any(azimuth => azimuth == (start + steps) % 360) { steps += 1 }
    longest = max(longest, steps)
  }

  expect largest_gap(azimuths) == longest
}
