// Reads the logs and the catalog into the values that the rules work on.
import json
import sql { Row }
import server/db { Page, Tx }
import ./access
import ./events { Event }
import ./globe { Place }
import ./network { Arrival, Fault, Network, Period, Position, Quake, Span, Station }
import ./reach { Reach }
import ./selection { Observation }
import ./survey { Observed }

data PositionRow is Row { station: Text, period: Period, place: Place, reach: json.AsText<Reach>? }
data FaultRow is Row { station: Text, fault: Fault }
data ArrivalRow is Row { event_id: Int, arrival: Arrival }

// Where each station has stood, by its code.
pub type Sites = Map<Text, List<Position>>

// `default_reach` stands in wherever a position has no reach.
pub fn read_sites(edit tx: Tx, default_reach: Reach?) -> Sites {
  claim if succeeds {
    any Tx.all<PositionRow> returned rows { identical(result, sites_of(rows, default_reach)) }
  }

  rows = tx.all<PositionRow>("select * from {access.positions()} order by station")
  sites_of(rows, default_reach)
}

fn PositionRow.position(self, default_reach: Reach?) -> Position {
  claim result.period == @period and identical(result.place, @place)
  claim if @reach is some(own) {
    result.reach is some(used) and identical(used, own.value)
  } else {
    identical(result.reach, default_reach)
  }

  Position { period: @period, place: @place, reach: @reach?.value else default_reach }
}

spec fn positions_at(sites: Sites, code: Text) -> [Position] {
  if sites.get(code) is some(positions) { positions } else { [] }
}

fn sites_of(rows: [PositionRow], default_reach: Reach?) -> Sites {
  // Each station has all of its own rows, and no other's.
  claim every code: Text {
    identical(
      positions_at(result, code),
      rows.filter(row => row.station == code).map(row => row.position(default_reach)),
    )
  }

  var sites = Sites()
  for row in rows {
    sites.get_or_insert(row.station, []).push(row.position(default_reach))
  }

  sites
}

// Returns the stations with only the faults that cover a moment of one of these spans, since the
// whole log may be of any length. A station's faults of one kind are joined where they overlap.
// `network.other_faults_change_nothing` shows that neither changes an answer.
pub fn read_network(edit tx: Tx, sites: Sites, spans: [Span]) -> Network {
  claim if succeeds and not spans.is_empty() {
    any Tx.all<FaultRow> returned faults { identical(result, network_of(sites, faults)) }
  }

  (firsts, lasts) = (spans.map(span => span.first), spans.map(span => span.last))
  (some(first), some(last)) = (firsts.min(), lasts.max()) else return network_of(sites, [])

  // Whole seconds are much quicker to send than times, so each span is widened to those.
  (starts, ends) = (firsts.map(time => time.seconds()), lasts.map(time => time.seconds() + 1))

  // `nearby` finds the faults from `first` to `last`, with one index for short ones and another for
  // the rest. The subqueries let Postgres keep one plan, and only unpack the spans if it needs to.
  faults = tx.all<FaultRow>("""
    with nearby as (
      select station, kind, tstzrange(starts_at, ends_at) as period from {access.faults()}
      where (ends_at - starts_at <= interval '24 hours'
          and starts_at between (select {first}::timestamptz - interval '24 hours') and (select {last}::timestamptz))
        or ((ends_at - starts_at <= interval '24 hours') is not true
          and tstzrange(starts_at, ends_at) && (select tstzrange({first}, {last}, '[]')))
      offset 0),
    joined as (
      select station, kind, unnest(range_agg(period)) as period from nearby
      where period @> (select {first}::timestamptz) or period && (
        select range_agg(tstzrange(to_timestamp(starts), to_timestamp(ends)))
        from unnest((select {starts}::bigint[]), (select {ends}::bigint[])) span (starts, ends))
      group by station, kind)
    select station, kind, lower(period) as starts_at, upper(period) as ends_at from joined
    """)
  network_of(sites, faults)
}

spec fn positions_in(stations: Network, code: Text) -> [Position] {
  if stations.get(code) is some(station) { station.positions } else { [] }
}

spec fn faults_in(stations: Network, code: Text) -> [Fault] {
  if stations.get(code) is some(station) { station.faults } else { [] }
}

fn network_of(sites: Sites, faults: [FaultRow]) -> Network {
  // Each station has all of its own positions and faults, and no other's.
  claim every code: Text {
    identical(positions_in(result, code), positions_at(sites, code))
  }

  claim every code: Text {
    faults_in(result, code) == faults.filter(row => row.station == code).map(row => row.fault)
  }

  var stations = Network()
  for code, positions in sites { stations[code] = Station { positions } }
  for row in faults {
    stations.get_or_insert(row.station, Station {}).faults.push(row.fault)
  }

  stations
}

// A selection holds this many events' arrivals in memory at once. With a hundred stations, a batch
// keeps other requests waiting for about 20 ms.
const batch_size = 200

// The most arrivals, faults or sightings that a batch may have, unless it's a single event.
const max_rows = 100_000

// Returns the next batch of the events whose origin time is at or after `from`, and before `until`.
pub fn read_batch(
  edit tx: Tx,
  sites: Sites,
  from: Moment?,
  until: Moment?,
  after: Text?,
) -> Page<Observed> {
  claim if succeeds {
    any Tx.page<Event> returned read {
      result.next == read.next and any observe(_, given, batch) returned observed {
        identical(given, sites)
          and identical(batch, read.items)
          and identical(result.items, observed)
      }
    }
  }

  claim before observations_of(_, batch, _) {
    batch.size <= 1
      or (batch.size * sites.size <= max_rows
        and (last Tx.all<ArrivalRow> returned arrivals and arrivals.size <= max_rows)
        and (last Tx.all<FaultRow> returned faults and faults.size <= max_rows))
  }

  var rows = access.events()
  if from is some(start) { rows = rows.where("origin_time >= {start}") }
  if until is some(end) { rows = rows.where("origin_time < {end}") }
  page = tx.page<Event>(rows, "origin_time, id", db.PageRequest { after, limit: batch_size })
  Page { items: observe(edit tx, sites, page.items), next: page.next }
}

// Returns an observation of each event, in the same order.
pub fn observe(edit tx: Tx, sites: Sites, batch: [Event]) -> List<Observed> {
  claim if succeeds {
    any Tx.all<ArrivalRow> returned rows {
      any read_network returned stations {
        identical(result, observations_of(stations, batch, quakes_of(batch, rows)))
      }
    }
  }

  // The faults are asked for from each event's origin time to its last arrival.
  claim before read_network(_, given, spans) {
    identical(given, sites)
      and last Tx.all<ArrivalRow> returned rows
      and spans == quakes_of(batch, rows).map(quake => quake.span())
  }

  ids = batch.map(event => event.id)
  rows = tx.all<ArrivalRow>("select * from {access.arrivals()} where event_id = any({ids})")
  quakes = quakes_of(batch, rows)
  stations = read_network(edit tx, sites, quakes.map(quake => quake.span()))
  observations_of(stations, batch, quakes)
}

spec fn own_arrivals(event: Event, rows: [ArrivalRow]) -> [Arrival] {
  rows.filter(row => row.event_id == event.id).map(row => row.arrival)
}

fn quakes_of(batch: [Event], rows: [ArrivalRow]) -> List<Quake> {
  // Each event has all of its own arrivals, and no other's.
  claim result.size == batch.size
  claim every at in 0..batch.size {
    (quake, details) = (result[at], batch[at].details.value)
    quake.origin_time == details.origin_time
      and identical(quake.epicenter.latitude, details.latitude)
      and identical(quake.epicenter.longitude, details.longitude)
      and identical(quake.magnitude, details.magnitude)
      and quake.arrivals == own_arrivals(batch[at], rows)
  }

  var arrivals = Map.of(batch, event => (event.id, List<Arrival>()))
  for at, row in rows {
    invariant every event in batch { arrivals.get(event.id) == own_arrivals(event, rows[..at]) }

    arrivals[row.event_id].push(row.arrival)
  }

  batch.map(event => quake_of(event, arrivals[event.id]))
}

fn quake_of(event: Event, arrivals: [Arrival]) -> Quake {
  details = event.details.value
  Quake {
    origin_time: details.origin_time,
    epicenter: Place { latitude: details.latitude, longitude: details.longitude },
    magnitude: details.magnitude,
    arrivals,
  }
}

fn observations_of(stations: Network, batch: [Event], quakes: [Quake]) -> List<Observed> {
  claim result.size == batch.size
  claim every at in 0..batch.size {
    if observation_of(stations, batch[at], quakes[at]) returns own { identical(result[at], own) }
  }

  List.filled_by(batch.size, at => observation_of(stations, batch[at], quakes[at]))
}

fn observation_of(stations: Network, event: Event, quake: Quake) -> Observed {
  claim identical(result.event, event) and result.observation.event_id == event.id
  claim result.observation.sightings == network.sightings(stations, quake)
  claim identical(result.observation.unplaced, network.unplaced(stations, quake))

  observation =
    Observation(event.id, network.sightings(stations, quake), network.unplaced(stations, quake))
  Observed { event, observation }
}
