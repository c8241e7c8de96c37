// Reads the logs and the catalog into the values that the rules work on.
import json
import sql { Row }
import server/db { Page, Tx }
import ./access
import ./events { Event }
import ./globe { Place }
import ./network { Arrival, Fault, Network, Period, Position, Quake, Station }
import ./reach { Reach }
import ./selection { Observation }
import ./survey { Observed }

data PositionRow is Row { station: Text, period: Period, place: Place, reach: json.AsText<Reach>? }
data FaultRow is Row { station: Text, fault: Fault }
data ArrivalRow is Row { event_id: Int, arrival: Arrival }

// `default_reach` stands in wherever a position has no reach.
pub fn read_network(edit tx: Tx, default_reach: Reach?) -> Network {
  claim if succeeds {
    any Tx.all<PositionRow> returned positions {
      any Tx.all<FaultRow> returned faults {
        identical(result, network_of(positions, faults, default_reach))
      }
    }
  }

  positions = tx.all<PositionRow>("select * from {access.positions()} order by station")
  faults = tx.all<FaultRow>("select * from {access.faults()}")
  network_of(positions, faults, default_reach)
}

fn PositionRow.position(self, default_reach: Reach?) -> Position {
  claim result.period == @period and identical(result.place, @place)
  claim if @reach is some(own) {
    result.reach is some(used) and identical(used, own.value)
  } else {
    identical(result.reach, default_reach)
  }

  Position { period: @period, place: @place, reach: @reach?.value else default_reach }
}

spec fn positions_in(stations: Network, code: Text) -> [Position] {
  if stations.get(code) is some(station) { station.positions } else { [] }
}

spec fn faults_in(stations: Network, code: Text) -> [Fault] {
  if stations.get(code) is some(station) { station.faults } else { [] }
}

fn network_of(positions: [PositionRow], faults: [FaultRow], default_reach: Reach?) -> Network {
  // Each station has all of its own rows, and no other's.
  claim every code: Text {
    identical(
      positions_in(result, code),
      positions.filter(row => row.station == code).map(row => row.position(default_reach)),
    )
  }

  claim every code: Text {
    faults_in(result, code) == faults.filter(row => row.station == code).map(row => row.fault)
  }

  var stations = Network()
  for row in positions {
    stations.get_or_insert(row.station, Station {}).positions.push(row.position(default_reach))
  }

  for row in faults {
    stations.get_or_insert(row.station, Station {}).faults.push(row.fault)
  }

  stations
}

// A selection holds this many events' arrivals in memory at once. With a hundred stations, a batch
// keeps other requests waiting for about 20 ms.
const batch_size = 200

// Returns the next batch of the events whose origin time is at or after `from`, and before `until`.
pub fn read_batch(
  edit tx: Tx,
  stations: Network,
  from: Moment?,
  until: Moment?,
  after: Text?,
) -> Page<Observed> {
  claim if succeeds {
    any Tx.page<Event> returned read {
      result.next == read.next
        and any Tx.all<ArrivalRow> returned arrivals {
          identical(result.items, observations_of(stations, read.items, arrivals))
        }
    }
  }

  var rows = access.events()
  if from is some(start) { rows = rows.where("origin_time >= {start}") }
  if until is some(end) { rows = rows.where("origin_time < {end}") }
  page = tx.page<Event>(rows, "origin_time, id", db.PageRequest { after, limit: batch_size })
  Page { items: observe(edit tx, stations, page.items), next: page.next }
}

// Returns an observation of each event, in the same order.
pub fn observe(edit tx: Tx, stations: Network, batch: [Event]) -> List<Observed> {
  claim if succeeds {
    any Tx.all<ArrivalRow> returned rows {
      identical(result, observations_of(stations, batch, rows))
    }
  }

  ids = batch.map(event => event.id)
  rows = tx.all<ArrivalRow>("select * from {access.arrivals()} where event_id = any({ids})")
  observations_of(stations, batch, rows)
}

spec fn own_arrivals(event: Event, rows: [ArrivalRow]) -> [Arrival] {
  rows.filter(row => row.event_id == event.id).map(row => row.arrival)
}

fn observations_of(stations: Network, batch: [Event], rows: [ArrivalRow]) -> List<Observed> {
  // Each event has all of its own arrivals, and no other's.
  claim result.size == batch.size
  claim every at in 0..batch.size {
    if observation_of(stations, batch[at], own_arrivals(batch[at], rows)) returns own {
      identical(result[at], own)
    }
  }

  var arrivals = Map.of(batch, event => (event.id, List<Arrival>()))
  for at, row in rows {
    invariant every event in batch { arrivals.get(event.id) == own_arrivals(event, rows[..at]) }

    arrivals[row.event_id].push(row.arrival)
  }

  // Each event goes through the faults, so keep only those from the batch's own stretch of time.
  times = batch.map(event => event.details.value.origin_time) + rows.map(row => row.arrival.time)
  (some(first), some(last)) = (times.min(), times.max()) else return []
  relevant = network.during(stations, first, last)
  prove every event in batch { quake_of(event, arrivals[event.id]).is_within(first, last) }
  prove every event in batch {
    quake = quake_of(event, arrivals[event.id])
    if network.sightings(relevant, quake) returns by_part
        and network.sightings(stations, quake) returns by_whole {
      by_part == by_whole
    }
  } by {
    network.other_faults_change_nothing(
      relevant,
      stations,
      quake_of(event, arrivals[event.id]),
      first,
      last,
    )
  }

  prove every event in batch {
    quake = quake_of(event, arrivals[event.id])
    if network.unplaced(relevant, quake) returns by_part
        and network.unplaced(stations, quake) returns by_whole {
      identical(by_part, by_whole)
    }
  } by {
    network.faults_unplace_nothing(
      relevant,
      stations,
      quake_of(event, arrivals[event.id]),
      first,
      last,
    )
  }

  batch.map(event => observation_of(relevant, event, arrivals[event.id]))
}

fn quake_of(event: Event, arrivals: [Arrival]) -> Quake {
  details = event.details.value
  Quake {
    origin_time: details.origin_time,
    epicenter: Place { latitude: details.latitude, longitude: details.longitude },
    magnitude: details.magnitude,
    arrivals,
  }
}

fn observation_of(stations: Network, event: Event, arrivals: [Arrival]) -> Observed {
  claim identical(result.event, event) and result.observation.event_id == event.id
  claim any quake: Quake {
    details = event.details.value
    quake.origin_time == details.origin_time
      and identical(quake.epicenter.latitude, details.latitude)
      and identical(quake.epicenter.longitude, details.longitude)
      and identical(quake.magnitude, details.magnitude)
      and quake.arrivals == arrivals
      and result.observation.sightings == network.sightings(stations, quake)
      and identical(result.observation.unplaced, network.unplaced(stations, quake))
  }

  quake = quake_of(event, arrivals)
  observation =
    Observation(event.id, network.sightings(stations, quake), network.unplaced(stations, quake))
  Observed { event, observation }
}
