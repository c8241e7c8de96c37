// The routes that say how well events were recorded. Each answer is worked out afresh from one
// snapshot, so a fault that's logged late changes the very next one.
import error
import format { Flat }
import json { Json }
import server/db { Tx }
import server/http { SignedIn }
import server/slots
import server/verbs { Verbs }
import ./batches
import ./compass { Azimuth }
import ./events
import ./globe { Kilometers }
import ./network { Sighting, Standing }
import ./queries
import ./reach { Hearing }
import ./records
import ./selection { Observation, Requirements }
import ./summary { Summary, summarize }
import ./survey { Answer, Survey }

const selection_time_limit = 2m

pub fn add_routes(edit router: http.Router<Text>) {
  // Its time grows with the stations, and there's nothing smaller to ask for.
  router.with(
    http.Options { cpu: 5s },
    group => group.query("GET /events/:id/coverage", show_coverage),
  )

  // This may go through the whole catalog. Other requests get a turn after each batch of events.
  router.with(
    http.Options { cpu: 60s, time_limit: selection_time_limit },
    group => group.read("GET /selection", select_in_turn),
  )
}

data StationView {
  station: Text,
  standing: Standing,
  distance_km: Kilometers,
  azimuth_degrees: Azimuth?,
  hearing: Hearing,
}

spec fn StationView.shows(self, sighting: Sighting) -> Bool {
  @station == sighting.station
    and @standing == sighting.standing
    and @distance_km.units == sighting.path.meters
    and @azimuth_degrees == sighting.path.azimuth
    and @hearing == sighting.hearing
}

fn clockwise_views(sightings: [Sighting]) -> List<StationView> {
  claim result.size == sightings.size
  claim every sighting in sightings {
    any view in result { view.shows(sighting) }
  }

  clockwise = sightings.sorted_by(sighting => sighting.path.azimuth else -1)
  clockwise.map(sighting => StationView {
    station: sighting.station,
    standing: sighting.standing,
    distance_km: Kilometers.units(sighting.path.meters),
    azimuth_degrees: sighting.path.azimuth,
    hearing: sighting.hearing,
  })
}

data Coverage is Json {
  summary: Flat<Summary>,
  gaps_degrees: List<Int>,
  stations: List<StationView>,

  // These have an arrival, and can't count because they had no position at the time.
  unplaced_stations: List<Text>,
}

spec fn Coverage.shows(self, observation: Observation) -> Bool {
  @summary.value.describes(observation)
    and @unplaced_stations == observation.unplaced.keys()
    and @stations.size == observation.sightings.size
    and every sighting in observation.sightings {
      any view in @stations { view.shows(sighting) }
    }
}

data CoverageQuery is http.Query { default_reach: reach.ShortForm? = none }

fn show_coverage(
  _: SignedIn<Text>,
  edit tx: Tx,
  id: Int,
  request: http.Request,
  query: http.Later<CoverageQuery>,
) -> Coverage {
  claim if succeeds { result.gaps_degrees.sum() == 360 }
  claim if succeeds {
    result.gaps_degrees.max() == result.summary.value.largest_gap_degrees
  }

  claim if succeeds {
    any records.observe returned observation { result.shows(observation) }
  }

  claim before records.observe(_, sites, event) {
    (last records.read_sites returned read and identical(read, sites))
      and last events.find(_, wanted) returned found
      and wanted == id
      and identical(event, found)
  }

  claim before records.read_sites(_, default_reach) {
    any queries.read_strictly<CoverageQuery> returned asked {
      identical(default_reach, asked.default_reach?.reach)
    }
  }

  given = queries.read_strictly(request, query).default_reach
  event = events.find(edit tx, id)
  sites = records.read_sites(edit tx, given?.reach)
  observation = records.observe(edit tx, sites, event)
  Coverage {
    summary: Flat(summarize(observation)),
    gaps_degrees: compass.gaps(selection.azimuths(observation.counted.paths)),
    stations: clockwise_views(observation.sightings),
    unplaced_stations: observation.unplaced.keys(),
  }
}

type StationCount = Int where it >= 1
type SStationCount = Int where it >= 0
type NearestLimit = Kilometers where it >= 0
type GapLimit = Int where 0 <= it <= 360

data Question is http.Query {
  min_stations: StationCount,
  max_nearest_km: NearestLimit,
  max_gap_degrees: GapLimit,
  min_s_stations: SStationCount? = none,
  from: Moment? = none,
  until: Moment? = none,
  default_reach: reach.ShortForm? = none,
}

spec fn Question.asks_for(self, requirements: Requirements) -> Bool {
  requirements.min_stations == @min_stations
    and requirements.max_nearest_meters == @max_nearest_km.units
    and requirements.max_gap_degrees == @max_gap_degrees
    and requirements.min_s_stations == (@min_s_stations else 0)
}

// A selection keeps one of the database's 16 connections until it's done, so only this many run at
// once. One account can keep all four cores busy, and still leaves turns for the others.
const max_selections = 8
const max_selections_per_account = 4

fn select_in_turn(_: SignedIn<Text>, request: http.Request, query: http.Later<Question>) -> Answer {
  claim before select_events(_, asked, at) {
    queries.read_strictly<Question> returned asked and Clock.now returned at
  }

  claim if succeeds {
    any select_events returned answer { identical(result, answer) }
  }

  question = queries.read_strictly(request, query)
  if question.from is some(from) and not network.is_period(from, question.until) {
    fail error.bad_request("until must be after from")
  }

  now = Clock.now()  // The wait and the reading may take minutes.
  slots.run_when_free(
    "selections",
    () => max_selections,
    selection_time_limit,
    max_per_tenant: max_selections_per_account,
    () => db.snapshot(tx => select_events(edit tx, question, now)),
  ) else fail error.unavailable("too many selections are waiting", code: "busy")
}

fn select_events(edit tx: Tx, question: Question, now: Moment) -> Answer {
  claim every requirements: Requirements {
    if succeeds and question.asks_for(requirements) {
      result.is_right_for(batches.events_read(), requirements)
    }
  }

  claim if succeeds {
    any records.read_present(_, sites, at) returned stations {
      (last records.read_sites returned read and identical(read, sites))
        and at == now
        and result.tells_what_is_broken(stations, now)
    }
  }

  claim before records.read_sites(_, default_reach) {
    identical(default_reach, question.default_reach?.reach)
  }

  // Each batch is of the period that was asked for, and begins where the last one ended.
  claim before batches.read_batch(_, sites, from, until, after, size) {
    size.max_rows == batches.usual_max_rows
      and from == question.from
      and until == question.until
      and (last records.read_sites returned read and identical(read, sites))
      and if batches.read_batch called {
        after is not none and last batches.read_batch returned batch and batch.next == after
      } else {
        after is none
      }
  }

  // It doesn't stop early.
  claim if succeeds {
    last batches.read_batch returned batch and batch.next is none
  }

  requirements = Requirements {
    min_stations: question.min_stations,
    max_nearest_meters: question.max_nearest_km.units,
    max_gap_degrees: question.max_gap_degrees,
    min_s_stations: question.min_s_stations else 0,
  }

  // Postgres would end the snapshot after 3 s between reads, which a busy core can take.
  idle_ms = "{selection_time_limit.ms()}"
  _ = tx.one<Text>("select set_config('idle_in_transaction_session_timeout', {idle_ms}, true)")

  sites = records.read_sites(edit tx, question.default_reach?.reach)
  var found = Survey(requirements), cursor = batches.Cursor(sites, question.from, question.until)
  loop {
    invariant identical(found.catalog, batches.events_read()) and found.requirements == requirements
    invariant cursor.is_where_last_batch_ended()

    batch = cursor.next_batch(edit tx, sites) else break
    found.add_all(batch)
  }

  present = records.read_present(edit tx, sites, now)
  found.finish(present, now)
}
