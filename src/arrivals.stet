// The routes for the times at which an event's waves reached the stations.
import error
import json { Json }
import sql { Row }
import server/db { Tx }
import server/http
import server/verbs { Verbs }
import ./access { Analyst }
import ./events
import ./queries { NoBody, NoQuery }
import ./stations { Code }

pub fn add_routes(edit router: http.Router<Text>) {
  router.change("POST /events/:id/arrivals", add_arrivals)
  router.change("DELETE /events/:id/arrivals/:station/:phase", delete_arrival)
}

type Phase = Text
  where it.size <= 8
      and (it.starts_with("P") or it.starts_with("S"))
      and it.bytes.all(byte => byte.is_letter()),
    "must name a P or an S wave in up to 8 letters, such as P, S or Pn"

pub data Entry is Json, Row { station: Code, phase: Phase, time: Moment }

pub fn of_event(edit tx: Tx, id: Int) -> List<Entry> {
  tx.all<Entry>(
    "select * from {access.arrivals()} where event_id = {id} order by time, station, phase"
  )
}

// The database keeps this rule too, as arrivals_follow_origin, but can't say which arrival broke
// it.
fn Entry.is_out_of_time(self, origin_time: Moment) -> Bool {
  not (origin_time <= @time <= origin_time + 1h)
}

fn out_of_time(entry: Entry, field: Str) -> error.Error {
  error.with_sentence(
    error.with_field(error.conflict(code: "arrival_out_of_time"), field),
    `The {phase} arrival at {station} has to be within an hour after the event's origin time.`,
    [("phase", entry.phase), ("station", entry.station)],
  )
}

// Refuses a new origin time unless all of the event's arrivals would fit it.
pub fn must_fit(edit tx: Tx, id: Int, origin_time: Moment) {
  misfits = of_event(edit tx, id).filter(entry => entry.is_out_of_time(origin_time))

  // The database's order of phases depends on its locale, so ties are settled here.
  if misfits.min_by(entry => (entry.time, entry.station[..], entry.phase[..])) is some(earliest) {
    fail out_of_time(earliest, "origin_time")
  }
}

data Batch is Json { arrivals: List<Entry> }
data Stored is Row { event_id: Int, entry: Entry }

// Saves all of the batch or none of it.
fn add_arrivals(call: NoQuery<Analyst>, edit tx: Tx, id: Int, batch: Batch) {
  origin_time = events.find(edit tx, id).details.value.origin_time
  codes = batch.arrivals.map(entry => entry.station)
  known = Set.of(tx.all<Text>("select code from {access.stations()} where code = any({codes})"))
  if codes.find_where(code => not known.has(code)) is some(at) {
    fail error.with_field(
      error.bad_request("No station has that code.", code: "unknown_station"),
      "arrivals[{at}].station",
    )
  }

  if batch.arrivals.find_where(entry => entry.is_out_of_time(origin_time)) is some(at) {
    fail out_of_time(batch.arrivals[at], "arrivals[{at}].time")
  }

  rows = batch.arrivals.map(entry => Stored { event_id: id, entry })
  refused =
    tx.insert_all_new(access.arrivals_to_change(call.caller), "event_id, station, phase", rows)
  if refused.first() is some(at) {
    fail error.with_field(
      error.conflict("That station already has an arrival of that phase.", code: "arrival_exists"),
      "arrivals[{at}]",
    )
  }
}

fn delete_arrival(
  call: NoQuery<Analyst>,
  edit tx: Tx,
  id: Int,
  station: Code,
  phase: Phase,
  _: NoBody,
) {
  tx.must_change("""
    delete from {access.arrivals_to_change(call.caller)}
    where event_id = {id} and station = {station} and phase = {phase}
    """)
}
