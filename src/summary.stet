// The four figures that a reply gives for an event.
import json { Json }
import ./globe { Kilometers }
import ./selection { Observation }

pub data Summary is Json {
  station_count: Int,
  s_station_count: Int,
  nearest_km: Kilometers?,
  largest_gap_degrees: Int,
}

pub spec fn Summary.describes(self, observation: Observation) -> Bool {
  counted = selection.paths_that_count(observation.sightings)
  is_nearest = if @nearest_km is some(km) {
    (any path in counted { path.meters == km.units })
      and every path in counted { km.units <= path.meters }
  } else {
    counted.is_empty()
  }

  @station_count == counted.size
    and @s_station_count == selection.count_with_s_wave(observation.sightings)
    and is_nearest
    and selection.is_largest_gap(counted, @largest_gap_degrees)
}

pub fn summarize(observation: Observation) -> Summary {
  claim result.describes(observation)
  claim result.s_station_count <= result.station_count

  counted = observation.counted
  Summary {
    station_count: counted.paths.size,
    s_station_count: counted.s_station_count,
    nearest_km: counted.nearest.map(meters => Kilometers.units(meters)),
    largest_gap_degrees: counted.largest_gap,
  }
}
