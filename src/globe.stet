// Distances and directions on a spherical Earth.
import ./compass { Azimuth }

const earth_radius_meters = 6_371_000.0

// Degrees north and east.
pub type Latitude = F64 where -90.0 <= it <= 90.0
pub type Longitude = F64 where -180.0 <= it <= 180.0

// No two places are further apart than half of the way around.
pub type Meters = Int where 0 <= it <= 20_015_087

// Its units are meters.
pub type Kilometers = Decimal(3)

pub data Place { latitude: Latitude, longitude: Longitude }

// How to get from one place to another along a great circle. A path of no length has no direction.
pub data Path { meters: Meters, azimuth: Azimuth? }

// Rounds the length to the nearest meter, and the direction to the nearest degree.
pub fn path(from: Place, to: Place) -> Path {
  claim (result.azimuth is none) == (result.meters == 0)

  (start, end) = (from.latitude.to_radians(), to.latitude.to_radians())
  across = (to.longitude - from.longitude).to_radians()

  // These are the coordinates of `to` on a unit sphere, as seen by someone standing at `from`.
  east = end.cos() * across.sin()
  north = start.cos() * end.sin() - start.sin() * end.cos() * across.cos()
  up = start.sin() * end.sin() + start.cos() * end.cos() * across.cos()

  angle = (east * east + north * north).sqrt().atan2(up)
  meters = (angle * earth_radius_meters).round().to_int() else panic("an angle is finite")
  if meters == 0 { return Path { meters, azimuth: none } }

  degrees = east.atan2(north).to_degrees().round().to_int() else panic("an angle is finite")
  Path { meters, azimuth: degrees.floor_mod(360) }
}
