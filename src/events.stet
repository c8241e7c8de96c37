// The routes for the catalog of earthquakes.
import error
import format { Flat }
import json { Json }
import sql { Row }
import server/db { Page, Tx }
import server/http { Created, SignedIn }
import server/row
import server/verbs { Verbs }
import ./access { Analyst, Reader }
import ./arrivals
import ./globe { Latitude, Longitude }
import ./lists
import ./queries { NoBody, NoQuery }
import ./reach { Magnitude }

pub fn add_routes(edit router: http.Router<Text>) {
  router.read("GET /events", list_events)
  router.query("GET /events/:id", show_event)
  router.change("POST /events", add_event)
  router.change("PATCH /events/:id", correct_event)
  router.change("DELETE /events/:id", delete_event)
}

// This holds every earthquake on record, and catches a slip such as a depth in meters.
type DepthKm = F64 where -10.0 <= it <= 1000.0

// The depth is kept for the researcher, and plays no part in a selection.
pub data Details is Json, Row {
  origin_time: Moment,
  latitude: Latitude,
  longitude: Longitude,
  depth_km: DepthKm?,
  magnitude: Magnitude?,
}

pub data Event is Json, Row { id: Int, details: Flat<Details> }

pub fn find(edit tx: Tx, id: Int) -> Event { error.found(tx.find<Event>(access.events(), id)) }

fn list_events(_: SignedIn<Text>, request: http.Request, query: lists.Query) -> Page<Event> {
  lists.page(request, query, () => access.events(), order: "origin_time, id")
}

data WithArrivals is Json { event: Flat<Event>, arrivals: List<arrivals.Entry> }

fn show_event(_: NoQuery<Reader>, edit tx: Tx, id: Int) -> WithArrivals {
  WithArrivals { event: Flat(find(edit tx, id)), arrivals: arrivals.of_event(edit tx, id) }
}

fn add_event(call: NoQuery<Analyst>, edit tx: Tx, new: Details) -> Created<Event> {
  Created(row.required(tx.execute_one<Event>("""
    insert into {access.events_to_change(call.caller)}
      (origin_time, latitude, longitude, depth_km, magnitude)
    values ({new.origin_time}, {new.latitude}, {new.longitude}, {new.depth_km}, {new.magnitude})
    returning *
    """)))
}

fn correct_event(
  call: NoQuery<Analyst>,
  edit tx: Tx,
  id: Int,
  patch: http.Patch<Details>,
) -> Event {
  before = find(edit tx, id)
  after = Event { id, details: Flat(patch.applied_to(before.details.value)) }
  origin_time = after.details.value.origin_time
  if origin_time != before.details.value.origin_time { arrivals.must_fit(edit tx, id, origin_time) }

  tx.save(access.events_to_change(call.caller), before, after)
  after
}

// Its arrivals go with it.
fn delete_event(call: NoQuery<Analyst>, edit tx: Tx, id: Int, _: NoBody) {
  tx.must_change("delete from {access.events_to_change(call.caller)} where id = {id}")
}
