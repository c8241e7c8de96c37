// Reads the logs and the catalog into the values that the rules work on.
import json
import sql { Row }
import server/db { Tx }
import ./access
import ./events { Event }
import ./globe { Place }
import ./network { Arrival, Fault, Network, Period, Position, Quake, Span, Station }
import ./reach { Reach }
import ./selection { Observation }

data PositionRow is Row { station: Text, period: Period, place: Place, reach: json.AsText<Reach>? }
data FaultRow is Row { station: Text, fault: Fault }
data ArrivalRow is Row { event_id: Int, arrival: Arrival }

// Where each station has stood, by its code.
pub type Sites = Map<Text, List<Position>>

// `default_reach` stands in wherever a position has no reach.
pub fn read_sites(edit tx: Tx, default_reach: Reach?) -> Sites {
  claim if succeeds {
    any Tx.all<PositionRow> returned rows { identical(result, sites_of(rows, default_reach)) }
  }

  rows = tx.all<PositionRow>("select * from {access.positions()} order by station")
  sites_of(rows, default_reach)
}

fn PositionRow.position(self, default_reach: Reach?) -> Position {
  claim result.period == @period and identical(result.place, @place)
  claim if @reach is some(own) {
    result.reach is some(used) and identical(used, own.value)
  } else {
    identical(result.reach, default_reach)
  }

  Position { period: @period, place: @place, reach: @reach?.value else default_reach }
}

spec fn positions_at(sites: Sites, code: Text) -> [Position] {
  if sites.get(code) is some(positions) { positions } else { [] }
}

fn sites_of(rows: [PositionRow], default_reach: Reach?) -> Sites {
  // Each station has all of its own rows, and no other's.
  claim every code: Text {
    identical(
      positions_at(result, code),
      rows.filter(row => row.station == code).map(row => row.position(default_reach)),
    )
  }

  var sites = Sites()
  for row in rows {
    sites.get_or_insert(row.station, []).push(row.position(default_reach))
  }

  sites
}

// Returns the stations with only the faults that cover `now`.
pub fn read_present(edit tx: Tx, sites: Sites, now: Moment) -> Network {
  claim if succeeds {
    any read_faults(_, spans, cutoff) returned faults {
      spans == [Span { first: now, last: now }]
        and cutoff is none
        and identical(result, network_of(sites, faults))
    }
  }

  network_of(sites, read_faults(edit tx, [Span { first: now, last: now }], cutoff: none))
}

// Returns only the faults that cover a moment of one of these spans, since the whole log may be of
// any length. A station's faults of one kind are joined where they overlap.
// `network.other_faults_change_nothing` shows that neither changes an answer. The database stops
// once it has sent `cutoff` rows.
fn read_faults(edit tx: Tx, spans: [Span], cutoff: Int?) -> List<FaultRow> {
  claim if succeeds and not spans.is_empty() { Tx.all<FaultRow> returned result }

  (firsts, lasts) = (spans.map(span => span.first), spans.map(span => span.last))
  (some(first), some(last)) = (firsts.min(), lasts.max()) else return []

  // Whole seconds are much quicker to send than times, so each span is widened to those.
  (starts, ends) = (firsts.map(time => time.seconds()), lasts.map(time => time.seconds() + 1))

  // `nearby` finds the faults from `first` to `last`, with one index for short ones and another for
  // the rest. Its 24 hours must match index_short_faults and index_long_faults in database.stet, or
  // Postgres would read the whole log. `offset 0` skips nothing. It keeps `nearby` a step of its
  // own, so that each period is built once, and the later tests can't sway the choice of index.
  //
  // `joined` keeps those that touch a span. One that covers `first` always does, so `period @>` is
  // only a shortcut: if every fault passes it, the spans are never unpacked.
  //
  // Each time is inside a subquery, so that Postgres can keep one plan whatever the values are.
  tx.all<FaultRow>("""
    with nearby as (
      select station, kind, tstzrange(starts_at, ends_at) as period from {access.faults()}
      where (ends_at - starts_at <= interval '24 hours'
          and starts_at between (select {first}::timestamptz - interval '24 hours') and (select {last}::timestamptz))
        or ((ends_at - starts_at <= interval '24 hours') is not true
          and tstzrange(starts_at, ends_at) && (select tstzrange({first}, {last}, '[]')))
      offset 0),
    joined as (
      select station, kind, unnest(range_agg(period)) as period from nearby
      where period @> (select {first}::timestamptz) or period && (
        select range_agg(tstzrange(to_timestamp(starts), to_timestamp(ends)))
        from unnest((select {starts}::bigint[]), (select {ends}::bigint[])) span (starts, ends))
      group by station, kind)
    select station, kind, lower(period) as starts_at, upper(period) as ends_at from joined
    limit {cutoff}
    """)
}

spec fn positions_in(stations: Network, code: Text) -> [Position] {
  if stations.get(code) is some(station) { station.positions } else { [] }
}

spec fn faults_in(stations: Network, code: Text) -> [Fault] {
  if stations.get(code) is some(station) { station.faults } else { [] }
}

fn network_of(sites: Sites, faults: [FaultRow]) -> Network {
  // Each station has all of its own positions and faults, and no other's.
  claim every code: Text {
    identical(positions_in(result, code), positions_at(sites, code))
  }

  claim every code: Text {
    faults_in(result, code) == faults.filter(row => row.station == code).map(row => row.fault)
  }

  var stations = Network()
  for code, positions in sites { stations[code] = Station { positions } }
  for row in faults {
    stations.get_or_insert(row.station, Station {}).faults.push(row.fault)
  }

  stations
}

// Reads all of one event's rows, however many it has.
pub fn observe(edit tx: Tx, sites: Sites, event: Event) -> Observation {
  claim if succeeds {
    any read_arrivals(_, _, arrival_cutoff) returned rows {
      any read_faults(_, _, fault_cutoff) returned faults {
        quake = quake_of(event, own_arrivals(event, rows))
        arrival_cutoff is none
          and fault_cutoff is none
          and identical(result, observation_of(network_of(sites, faults), event, quake))
      }
    }
  }

  claim before read_faults(_, spans, _) {
    last read_arrivals returned rows
      and spans == [quake_of(event, own_arrivals(event, rows)).span()]
  }

  rows = read_arrivals(edit tx, [event], cutoff: none)
  quake = quake_of(event, arrivals_by_event([event], rows)[event.id])
  faults = read_faults(edit tx, [quake.span()], cutoff: none)
  observation_of(network_of(sites, faults), event, quake)
}

// `row_count` is the number of arrivals and faults that they were made from.
pub data Batch { observations: List<Observation>, row_count: Int }

// Returns an observation of each event, in the same order, or none if they have too many rows
// between them. A single event never has, since there's nothing smaller to read.
pub fn observe_batch(edit tx: Tx, sites: Sites, batch: [Event], max_rows: Int) -> Batch? {
  claim if succeeds and batch.size <= 1 { result is not none }
  claim if succeeds and result is some(observed) {
    any read_arrivals returned rows {
      any read_faults(_, _, cutoff) returned faults {
        (if cutoff is some(too_many) { rows.size < too_many and faults.size < too_many })
          and identical(
            observed.observations,
            observations_of(network_of(sites, faults), batch, quakes_of(batch, rows)),
          )
      }
    }
  }

  // The faults are asked for from each event's origin time to its last arrival.
  claim before read_faults(_, spans, _) {
    last read_arrivals returned rows and spans == quakes_of(batch, rows).map(quake => quake.span())
  }

  claim before observations_of {
    batch.size <= 1
      or (batch.size * sites.size <= max_rows
        and (last read_arrivals returned arrivals and arrivals.size <= max_rows)
        and (last read_faults returned faults and faults.size <= max_rows))
  }

  // One row too many shows that a result doesn't fit, without reading the rest of it.
  cutoff: Int? = if batch.size > 1 { max_rows + 1 } else { none }
  if is_too_many(batch.size * sites.size, cutoff) { return none }

  rows = read_arrivals(edit tx, batch, cutoff)
  if is_too_many(rows.size, cutoff) { return none }

  quakes = quakes_of(batch, rows)
  faults = read_faults(edit tx, quakes.map(quake => quake.span()), cutoff)
  if is_too_many(faults.size, cutoff) { return none }

  observations = observations_of(network_of(sites, faults), batch, quakes)
  Batch { observations, row_count: rows.size + faults.size }
}

fn is_too_many(count: Int, cutoff: Int?) -> Bool { cutoff is some(too_many) and count >= too_many }

// The database stops once it has sent `cutoff` rows.
fn read_arrivals(edit tx: Tx, batch: [Event], cutoff: Int?) -> List<ArrivalRow> {
  claim if succeeds { Tx.all<ArrivalRow> returned result }

  ids = batch.map(event => event.id)
  tx.all<ArrivalRow>("select * from {access.arrivals()} where event_id = any({ids}) limit {cutoff}")
}

spec fn own_arrivals(event: Event, rows: [ArrivalRow]) -> [Arrival] {
  rows.filter(row => row.event_id == event.id).map(row => row.arrival)
}

fn arrivals_by_event(batch: [Event], rows: [ArrivalRow]) -> Map<Int, List<Arrival>> {
  // Each event has all of its own arrivals, and no other's.
  claim every event in batch { result.get(event.id) == own_arrivals(event, rows) }

  var arrivals = Map.of(batch, event => (event.id, List<Arrival>()))
  for at, row in rows {
    invariant every event in batch { arrivals.get(event.id) == own_arrivals(event, rows[..at]) }

    arrivals[row.event_id].push(row.arrival)
  }

  arrivals
}

fn quakes_of(batch: [Event], rows: [ArrivalRow]) -> List<Quake> {
  claim result.size == batch.size
  claim every at in 0..batch.size {
    identical(result[at], quake_of(batch[at], own_arrivals(batch[at], rows)))
  }

  arrivals = arrivals_by_event(batch, rows)
  batch.map(event => quake_of(event, arrivals[event.id]))
}

fn quake_of(event: Event, arrivals: [Arrival]) -> Quake {
  claim result.origin_time == event.details.value.origin_time
  claim identical(result.epicenter.latitude, event.details.value.latitude)
  claim identical(result.epicenter.longitude, event.details.value.longitude)
  claim identical(result.magnitude, event.details.value.magnitude)
  claim result.arrivals == arrivals

  details = event.details.value
  Quake {
    origin_time: details.origin_time,
    epicenter: Place { latitude: details.latitude, longitude: details.longitude },
    magnitude: details.magnitude,
    arrivals,
  }
}

fn observations_of(stations: Network, batch: [Event], quakes: [Quake]) -> List<Observation> {
  claim result.size == batch.size
  claim every at in 0..batch.size {
    if observation_of(stations, batch[at], quakes[at]) returns own { identical(result[at], own) }
  }

  List.filled_by(batch.size, at => observation_of(stations, batch[at], quakes[at]))
}

fn observation_of(stations: Network, event: Event, quake: Quake) -> Observation {
  claim identical(result.event, event)
  claim result.sightings == network.sightings(stations, quake)
  claim identical(result.unplaced, network.unplaced(stations, quake))

  Observation(event, network.sightings(stations, quake), network.unplaced(stations, quake))
}
