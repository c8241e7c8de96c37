fn at(latitude: Latitude, longitude: Longitude) -> Place { Place { latitude, longitude } }

// A degree of a great circle is 111,195 m.
expect path(at(0.0, 40.0), at(1.0, 40.0)) == Path { meters: 111_195, azimuth: 0 }
expect path(at(0.0, 40.0), at(0.0, 41.0)) == Path { meters: 111_195, azimuth: 90 }
expect path(at(0.0, 40.0), at(-1.0, 40.0)) == Path { meters: 111_195, azimuth: 180 }
expect path(at(0.0, 40.0), at(0.0, 39.0)) == Path { meters: 111_195, azimuth: 270 }

// These come from the haversine formula, worked out separately.
test "paths from Fentale volcano, and one far from the equator" {
  fentale = at(8.975, 39.93)
  expect path(fentale, at(8.8952, 38.6798)) == Path { meters: 137_615, azimuth: 266 }
  expect path(fentale, at(13.6, 40.67)) == Path { meters: 520_565, azimuth: 9 }
  expect path(fentale, at(7.05, 38.48)) == Path { meters: 267_031, azimuth: 217 }
  expect path(at(60.0, 0.0), at(60.0, 90.0)) == Path { meters: 4_604_540, azimuth: 49 }
}

test "a direction that rounds to 360 is north" {
  expect path(at(8.0, 39.0), at(9.0, 38.995)).azimuth == 0
  expect path(at(8.0, 39.0), at(9.0, 38.99)).azimuth == 359
}

test "a station on the epicenter has no direction" {
  expect path(at(8.5, 39.0), at(8.5, 39.0)) == Path { meters: 0, azimuth: none }
  expect path(at(8.5, 180.0), at(8.5, -180.0)) == Path { meters: 0, azimuth: none }
}

test "a path may cross the date line, or reach the far side" {
  expect path(at(0.0, 179.5), at(0.0, -179.5)) == Path { meters: 111_195, azimuth: 90 }
  expect path(at(90.0, 0.0), at(-90.0, 0.0)).meters == 20_015_087
  expect path(at(9.0, 39.0), at(-9.0, -141.0)).meters == 20_015_087
}

test "a path is as long in both directions" (a: Place, b: Place) {
  expect (path(a, b).meters - path(b, a).meters).abs() <= 1  // Rounding may fall either way.
}
