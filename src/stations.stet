// The routes for the list of stations.
import error
import json { Json }
import sql { Row }
import server/db { Page, Tx }
import server/http { Created, SignedIn }
import server/row_ids { Id }
import server/verbs { Verbs }
import ./access { Reader, Stations, Technician }
import ./faults
import ./lists
import ./positions
import ./queries { NoBody, NoQuery }

pub fn add_routes(edit router: http.Router<Text>) {
  router.read("GET /stations", list_stations)
  router.query("GET /stations/:code", show_station)
  router.change("POST /stations", add_station)
  router.change("DELETE /stations/:code", delete_station)
}

// A code has only one spelling, so that FURI and furi can't be counted as two stations.
pub type Code = Text
  where 1 <= it.size <= 16 and it.bytes.all(byte => byte is 'A'..='Z' | '0'..='9'),
    "must be 1 to 16 capital letters or digits"

type Name = Text where 1 <= it.char_count() <= 200

data NewStation is Json { code: Code, name: Name }
data Station is Json, Row { code: Id<Stations>, name: Text }

fn find(edit tx: Tx, code: Code) -> Station? {
  tx.one<Station>("select * from {access.stations()} where code = {code}")
}

pub fn must_exist(edit tx: Tx, code: Code) { _ = error.found(find(edit tx, code)) }

fn list_stations(_: SignedIn<Text>, request: http.Request, query: lists.Query) -> Page<Station> {
  lists.page(request, query, () => access.stations(), order: "code")
}

data History is Json {
  code: Id<Stations>,
  name: Text,
  positions: List<positions.Entry>,
  faults: List<faults.Entry>,
}

fn show_station(_: NoQuery<Reader>, edit tx: Tx, code: Code) -> History {
  station = error.found(find(edit tx, code))
  History {
    code: station.code,
    name: station.name,
    positions: positions.of_station(edit tx, code),
    faults: faults.of_station(edit tx, code),
  }
}

fn add_station(call: NoQuery<Technician>, edit tx: Tx, new: NewStation) -> Created<Station> {
  Created(
    tx.execute_one<Station>("""
      insert into {access.stations_to_change(call.caller)} (code, name) values ({new.code}, {new.name})
      on conflict (code) do nothing returning *
      """)
      else fail error.conflict("Another station has that code.", code: "code_taken")
  )
}

// This is for one that was entered by mistake. The foreign keys refuse it once anything is logged.
fn delete_station(call: NoQuery<Technician>, edit tx: Tx, code: Code, _: NoBody) {
  tx.must_change("delete from {access.stations_to_change(call.caller)} where code = {code}")
}
