fn at(latitude: Latitude, longitude: Longitude) -> Place { Place { latitude, longitude } }

// A degree of a great circle is 111,195 m.
expect path(at(0.0, 40.0), at(1.0, 40.0)) == Path { meters: 111_195, azimuth: 0 }
expect path(at(0.0, 40.0), at(0.0, 41.0)) == Path { meters: 111_195, azimuth: 90 }
expect path(at(0.0, 40.0), at(-1.0, 40.0)) == Path { meters: 111_195, azimuth: 180 }
expect path(at(0.0, 40.0), at(0.0, 39.0)) == Path { meters: 111_195, azimuth: 270 }

// These come from the haversine formula, worked out separately.
test "paths from Fentale volcano, and one far from the equator" {
  fentale = at(8.975, 39.93)
  expect path(fentale, at(8.8952, 38.6798)) == Path { meters: 137_615, azimuth: 266 }
  expect path(fentale, at(13.6, 40.67)) == Path { meters: 520_565, azimuth: 9 }
  expect path(fentale, at(7.05, 38.48)) == Path { meters: 267_031, azimuth: 217 }
  expect path(at(60.0, 0.0), at(60.0, 90.0)) == Path { meters: 4_604_540, azimuth: 49 }
}

test "a direction that rounds to 360 is north" {
  expect path(at(8.0, 39.0), at(9.0, 38.995)).azimuth == 0
  expect path(at(8.0, 39.0), at(9.0, 38.99)).azimuth == 359
}

test "a station on the epicenter has no direction" {
  expect path(at(8.5, 39.0), at(8.5, 39.0)) == Path { meters: 0, azimuth: none }
  expect path(at(8.5, 180.0), at(8.5, -180.0)) == Path { meters: 0, azimuth: none }

  // These are 44 cm and 56 cm away.
  expect path(at(8.5, 39.0), at(8.500004, 39.0)) == Path { meters: 0, azimuth: none }
  expect path(at(8.5, 39.0), at(8.500005, 39.0)) == Path { meters: 1, azimuth: 0 }
}

test "a path may cross the date line, or reach the far side" {
  expect path(at(0.0, 179.5), at(0.0, -179.5)) == Path { meters: 111_195, azimuth: 90 }
  expect path(at(90.0, 0.0), at(-90.0, 0.0)).meters == 20_015_087
  expect path(at(9.0, 39.0), at(-9.0, -141.0)).meters == 20_015_087
}

test "a path is as long in both directions" (a: Place, b: Place) {
  expect (path(a, b).meters - path(b, a).meters).abs() <= 1  // Rounding may fall either way.
}

// Returns the point that's this far from `start`, on a sphere of radius 1. It goes the other way
// from `path`, from a direction to a place.
fn travel(start: Place, degrees: F64, meters: Int) -> [F64; 3] {
  (latitude, longitude) = (start.latitude.to_radians(), start.longitude.to_radians())
  (heading, angle) = (degrees.to_radians(), F64(meters) / 6_371_000.0)
  (north, east) = (angle.sin() * heading.cos(), angle.sin() * heading.sin())
  outward = angle.cos() * latitude.cos() - north * latitude.sin()
  [
    outward * longitude.cos() - east * longitude.sin(),
    outward * longitude.sin() + east * longitude.cos(),
    angle.cos() * latitude.sin() + north * latitude.cos(),
  ]
}

test "following a path leads to its end, give or take the rounding" (a: Place, b: Place) {
  found = path(a, b)
  (reached, end) = (travel(a, F64(found.azimuth else 0), found.meters), travel(b, 0.0, 0))
  miss = [0, 1, 2].sum(axis => (reached[axis] - end[axis]).powi(2)).sqrt()

  // This is half a degree to the side, and half a meter along with a millimeter to spare.
  sideways = 0.5.to_radians() * (F64(found.meters) / 6_371_000.0).sin().abs()
  expect miss <= sideways + 0.501 / 6_371_000.0
}
