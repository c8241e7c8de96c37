// The routes for where a station stood, when, and how far it could hear from there. To move a
// station, end its position and add another.
import error
import format { Flat }
import json { Json }
import sql { Row }
import server/db { Tx }
import server/http { Created }
import server/row
import server/verbs { Verbs }
import ./access { Technician }
import ./globe { Latitude, Longitude }
import ./network
import ./queries { NoBody, NoQuery }
import ./reach { Reach }
import ./stations { Code }

pub fn add_routes(edit router: http.Router<Text>) {
  router.change("POST /stations/:code/positions", add_position)
  router.change("PATCH /positions/:id", correct_position)
  router.change("DELETE /positions/:id", delete_position)
}

pub data Details is Json, Row {
  latitude: Latitude,
  longitude: Longitude,
  starts_at: Moment,
  ends_at: Moment?,
  reach: json.AsText<Reach>?,
} where network.is_period(starts_at, ends_at), "ends_at must be after starts_at"

pub data Entry is Json, Row { id: Int, details: Flat<Details> }

pub fn of_station(edit tx: Tx, code: Code) -> List<Entry> {
  tx.all<Entry>("select * from {access.positions()} where station = {code} order by starts_at")
}

fn add_position(
  call: NoQuery<Technician>,
  edit tx: Tx,
  code: Code,
  new: Details,
) -> Created<Entry> {
  stations.must_exist(edit tx, code)
  Created(row.required(tx.execute_one<Entry>("""
    insert into {access.positions_to_change(call.caller)}
      (station, latitude, longitude, starts_at, ends_at, reach)
    values ({code}, {new.latitude}, {new.longitude}, {new.starts_at}, {new.ends_at}, {new.reach})
    returning *
    """)))
}

fn correct_position(
  call: NoQuery<Technician>,
  edit tx: Tx,
  id: Int,
  patch: http.Patch<Details>,
) -> Entry {
  rows = access.positions_to_change(call.caller)
  before = error.found(tx.find<Entry>(rows, id))
  after = Entry { id, details: Flat(patch.applied_to(before.details.value)) }
  tx.save(rows, before, after)
  after
}

fn delete_position(call: NoQuery<Technician>, edit tx: Tx, id: Int, _: NoBody) {
  tx.must_change("delete from {access.positions_to_change(call.caller)} where id = {id}")
}
