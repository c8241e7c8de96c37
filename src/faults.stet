// The routes for outages and clock faults. A station's faults may overlap. To log a repair, give
// the fault its end.
import error
import format { Flat }
import json { Json }
import sql { Row }
import server/db { Tx }
import server/http { Created }
import server/row
import server/verbs { Verbs }
import ./access { Technician }
import ./network { FaultKind }
import ./queries { NoBody, NoQuery }
import ./stations { Code }

pub fn add_routes(edit router: http.Router<Text>) {
  router.change("POST /stations/:code/faults", add_fault)
  router.change("PATCH /faults/:id", correct_fault)
  router.change("DELETE /faults/:id", delete_fault)
}

pub data Details is Json, Row { kind: FaultKind, starts_at: Moment, ends_at: Moment? }
  where network.is_period(starts_at, ends_at), "ends_at must be after starts_at"

pub data Entry is Json, Row { id: Int, details: Flat<Details> }

pub fn of_station(edit tx: Tx, code: Code) -> List<Entry> {
  tx.all<Entry>("select * from {access.faults()} where station = {code} order by starts_at, id")
}

fn add_fault(call: NoQuery<Technician>, edit tx: Tx, code: Code, new: Details) -> Created<Entry> {
  stations.must_exist(edit tx, code)
  Created(row.required(tx.execute_one<Entry>("""
    insert into {access.faults_to_change(call.caller)} (station, kind, starts_at, ends_at)
    values ({code}, {new.kind}, {new.starts_at}, {new.ends_at})
    returning *
    """)))
}

fn correct_fault(
  call: NoQuery<Technician>,
  edit tx: Tx,
  id: Int,
  patch: http.Patch<Details>,
) -> Entry {
  rows = access.faults_to_change(call.caller)
  before = error.found(tx.find<Entry>(rows, id))
  after = Entry { id, details: Flat(patch.applied_to(before.details.value)) }
  tx.save(rows, before, after)
  after
}

fn delete_fault(call: NoQuery<Technician>, edit tx: Tx, id: Int, _: NoBody) {
  tx.must_change("delete from {access.faults_to_change(call.caller)} where id = {id}")
}
