// The routes that say how well events were recorded. Each answer is worked out afresh from one
// snapshot, so a fault that's logged late changes the very next one.
import format { Flat }
import json { Json }
import server/db { Tx }
import server/http { SignedIn }
import server/verbs { Verbs }
import ./arrivals
import ./compass { Azimuth }
import ./events
import ./globe { Path }
import ./network { Standing }
import ./records
import ./selection

pub fn add_routes(edit router: http.Router<Text>) {
  router.query("GET /events/:id/coverage", show_coverage)
}

// Its units are meters.
type Kilometers = Decimal(3)

data Summary is Json { station_count: Int, nearest_km: Kilometers?, largest_gap_degrees: Int }

fn summarize(counted: [Path]) -> Summary {
  quality = selection.measure(counted)
  Summary {
    station_count: quality.station_count,
    nearest_km: quality.nearest.map(meters => Kilometers.units(meters)),
    largest_gap_degrees: quality.largest_gap,
  }
}

data StationView {
  station: Text,
  standing: Standing,
  distance_km: Kilometers,
  azimuth_degrees: Azimuth?,
}

data Coverage is Json {
  summary: Flat<Summary>,
  gaps_degrees: List<Int>,
  stations: List<StationView>,

  // These have an arrival, and can't count because they had no position at the time.
  unplaced_stations: List<Text>,
}

fn show_coverage(_: SignedIn<Text>, edit tx: Tx, id: Int) -> Coverage {
  claim if succeeds { result.gaps_degrees.sum() == 360 }

  event = events.find(edit tx, id)
  stations = records.read_network(edit tx)
  observation = records.observe(edit tx, stations, [event])[0]
  counted = observation.counted_paths()
  heard = Set.of(arrivals.of_event(edit tx, id).map(entry => Text(entry.station)))
  placed = Set.of(observation.sightings.map(sighting => sighting.station))
  Coverage {
    summary: Flat(summarize(counted)),
    gaps_degrees: compass.gaps(selection.azimuths(counted)),
    stations: observation.sightings
      .sorted_by(sighting => sighting.path.azimuth else -1)
      .map(sighting => StationView {
        station: sighting.station,
        standing: sighting.standing,
        distance_km: Kilometers.units(sighting.path.meters),
        azimuth_degrees: sighting.path.azimuth,
      }),
    unplaced_stations: heard.difference(placed).keys(),
  }
}
