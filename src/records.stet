// Reads the logs and the catalog into the values that the rules work on.
import sql { Row }
import server/db { Page, Tx }
import ./access
import ./events { Event }
import ./globe { Place }
import ./network { Arrival, Fault, Network, Position, Quake, Station }
import ./selection { Observation }
import ./survey { Observed }

data PositionRow is Row { station: Text, position: Position }
data FaultRow is Row { station: Text, fault: Fault }
data ArrivalRow is Row { event_id: Int, arrival: Arrival }

pub fn read_network(edit tx: Tx) -> Network {
  var stations = Network()
  for row in tx.all<PositionRow>("select * from {access.positions()} order by station") {
    stations.get_or_insert(row.station, Station {}).positions.push(row.position)
  }

  for row in tx.all<FaultRow>("select * from {access.faults()}") {
    stations.get_or_insert(row.station, Station {}).faults.push(row.fault)
  }

  stations
}

// A selection holds this many events' arrivals in memory at once. With a hundred stations, a batch
// keeps other requests waiting for about 20 ms.
const batch_size = 200

// Returns the next batch of the events whose origin time is at or after `from`, and before `until`.
pub fn read_batch(
  edit tx: Tx,
  stations: Network,
  from: Moment?,
  until: Moment?,
  after: Text?,
) -> Page<Observed> {
  var rows = access.events()
  if from is some(start) { rows = rows.where("origin_time >= {start}") }
  if until is some(end) { rows = rows.where("origin_time < {end}") }
  page = tx.page<Event>(rows, "origin_time, id", db.PageRequest { after, limit: batch_size })
  Page { items: observe(edit tx, stations, page.items), next: page.next }
}

// Returns an observation of each event, in the same order.
pub fn observe(edit tx: Tx, stations: Network, batch: [Event]) -> List<Observed> {
  ids = batch.map(event => event.id)
  var arrivals = Map.of(ids, id => (id, List<Arrival>()))
  for row in tx.all<ArrivalRow>("select * from {access.arrivals()} where event_id = any({ids})") {
    arrivals[row.event_id].push(row.arrival)
  }

  batch.map(event => {
    details = event.details.value
    quake = Quake {
      origin_time: details.origin_time,
      epicenter: Place { latitude: details.latitude, longitude: details.longitude },
      arrivals: arrivals[event.id],
    }

    sightings = network.sightings(stations, quake)
    Observed { event, observation: Observation { event_id: event.id, sightings } }
  })
}
