// The routes that say how well events were recorded. Each answer is worked out afresh from one
// snapshot, so a fault that's logged late changes the very next one.
import error
import format { Flat }
import json { Json }
import server/db { Tx }
import server/http { SignedIn }
import server/verbs { Verbs }
import ./arrivals
import ./compass { Azimuth }
import ./events
import ./network { Standing }
import ./records
import ./selection { Requirements }
import ./summary { Kilometers, Summary, summarize }
import ./survey { Answer, Survey }

pub fn add_routes(edit router: http.Router<Text>) {
  router.query("GET /events/:id/coverage", show_coverage)

  // This may go through the whole catalog. Other requests get a turn after each batch of events.
  router.with(
    http.Options { cpu: 60s, time_limit: 2m },
    group => group.query("GET /selection", select_events),
  )
}

data StationView {
  station: Text,
  standing: Standing,
  distance_km: Kilometers,
  azimuth_degrees: Azimuth?,
}

data Coverage is Json {
  summary: Flat<Summary>,
  gaps_degrees: List<Int>,
  stations: List<StationView>,

  // These have an arrival, and can't count because they had no position at the time.
  unplaced_stations: List<Text>,
}

fn show_coverage(_: SignedIn<Text>, edit tx: Tx, id: Int) -> Coverage {
  claim if succeeds { result.gaps_degrees.sum() == 360 }

  event = events.find(edit tx, id)
  stations = records.read_network(edit tx)
  observation = records.observe(edit tx, stations, [event])[0].observation
  counted = observation.counted_paths()
  heard = Set.of(arrivals.of_event(edit tx, id).map(entry => Text(entry.station)))
  placed = Set.of(observation.sightings.map(sighting => sighting.station))
  Coverage {
    summary: Flat(summarize(counted)),
    gaps_degrees: compass.gaps(selection.azimuths(counted)),
    stations: observation.sightings
      .sorted_by(sighting => sighting.path.azimuth else -1)
      .map(sighting => StationView {
        station: sighting.station,
        standing: sighting.standing,
        distance_km: Kilometers.units(sighting.path.meters),
        azimuth_degrees: sighting.path.azimuth,
      }),
    unplaced_stations: heard.difference(placed).keys(),
  }
}

type StationCount = Int where it >= 1
type NearestLimit = Kilometers where it >= 0
type GapLimit = Int where 0 <= it <= 360

data Question is http.Query {
  min_stations: StationCount,
  max_nearest_km: NearestLimit,
  max_gap_degrees: GapLimit,
  from: Moment? = none,
  until: Moment? = none,
}

fn select_events(_: SignedIn<Text>, edit tx: Tx, question: Question) -> Answer {
  if question.from is some(from) and not network.is_period(from, question.until) {
    fail error.bad_request("until must be after from")
  }

  requirements = Requirements {
    min_stations: question.min_stations,
    max_nearest_meters: question.max_nearest_km.units,
    max_gap_degrees: question.max_gap_degrees,
  }

  now = Clock.now()  // The reading may take minutes.
  stations = records.read_network(edit tx)
  var found = Survey(requirements), cursor: Text? = none
  loop {
    batch = records.read_events(edit tx, question.from, question.until, cursor)
    for observed in records.observe(edit tx, stations, batch.items) { found.add(observed) }
    cursor = batch.next else break
  }

  found.finish(stations, now)
}
