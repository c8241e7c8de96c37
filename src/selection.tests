import ./reach
import ./scenes { event_with_id }

fn path(meters: Meters, azimuth: compass.Azimuth?) -> Path { Path { meters, azimuth } }

fn requiring(
  min_stations: Int,
  max_nearest_meters: Int,
  max_gap_degrees: Int,
  min_s_stations: Int = 0,
) -> Requirements {
  Requirements { min_stations, max_nearest_meters, max_gap_degrees, min_s_stations }
}

test "each limit is met by a value that's exactly at it" {
  counted = Counted([path(9000, 10), path(5000, 130), path(7000, 240)], s_station_count: 2)
  expect counted.paths.size == 3 and counted.nearest == 5000 and counted.largest_gap == 130
  expect requiring(3, 5000, 130, 2).are_met_by(counted)
  expect not requiring(4, 5000, 130, 2).are_met_by(counted)
  expect not requiring(3, 4999, 130, 2).are_met_by(counted)
  expect not requiring(3, 5000, 129, 2).are_met_by(counted)
  expect not requiring(3, 5000, 130, 3).are_met_by(counted)
}

test "an event with no station meets no requirements" {
  counted = Counted([], s_station_count: 0)
  expect counted.paths.size == 0 and counted.nearest is none and counted.largest_gap == 360
  expect not requiring(0, 30_000_000, 360).are_met_by(counted)
}

test "a station on the epicenter counts, and closes no gap" {
  counted =
    Counted([path(0, none), path(5000, 90), path(5000, 270), path(5000, 180)], s_station_count: 0)
  expect counted.paths.size == 4 and counted.nearest == 0 and counted.largest_gap == 180
}

test "only the stations that count make an event usable, whatever their hearing" {
  (standing, hearing) = (each(network.Standing.all), each(reach.Hearing.all))
  sightings: List<Sighting> = [
    Sighting {
      station: "A",
      path: path(9000, 0),
      standing: :counted,
      hearing,
      has_arrival: true,
      s_waves: :absent,
    },
    Sighting {
      station: "B",
      path: path(1000, 180),
      standing,
      hearing,
      has_arrival: standing != :silent,
      s_waves: :absent,
    },
  ]

  requirements = each(requiring(2, 9000, 360), requiring(1, 1000, 360), requiring(1, 9000, 180))
  observation = Observation(event_with_id(1), sightings, Set())
  expect observation.is_usable(requirements) == (standing is :counted)
}
