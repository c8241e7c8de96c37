// The three figures that a reply gives for an event.
import json { Json }
import ./globe { Kilometers, Path }
import ./selection

pub data Summary is Json { station_count: Int, nearest_km: Kilometers?, largest_gap_degrees: Int }

pub spec fn Summary.describes(self, counted: [Path]) -> Bool {
  is_nearest = if @nearest_km is some(km) {
    (any path in counted { path.meters == km.units })
      and every path in counted { km.units <= path.meters }
  } else {
    counted.is_empty()
  }

  @station_count == counted.size
    and is_nearest
    and selection.is_largest_gap(counted, @largest_gap_degrees)
}

pub fn summarize(counted: [Path]) -> Summary {
  claim result.describes(counted)

  quality = selection.measure(counted)
  Summary {
    station_count: quality.station_count,
    nearest_km: quality.nearest.map(meters => Kilometers.units(meters)),
    largest_gap_degrees: quality.largest_gap,
  }
}
