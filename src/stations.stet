// The routes for the list of stations.
import error
import json { Json }
import sql { Row }
import server/db { Tx }
import server/http { Created }
import server/row_ids { Id }
import server/verbs { Verbs }
import ./access { Stations, Technician }

pub fn add_routes(edit router: http.Router<Text>) { router.change("POST /stations", add_station) }

// A code has only one spelling, so that FURI and furi can't be counted as two stations.
pub type Code = Text
  where 1 <= it.size <= 16 and it.bytes.all(byte => byte is 'A'..='Z' | '0'..='9'),
    "must be 1 to 16 capital letters or digits"

type Name = Text where 1 <= it.char_count() <= 200

data NewStation is Json { code: Code, name: Name }
data Station is Json, Row { code: Id<Stations>, name: Text }

fn add_station(caller: Technician, edit tx: Tx, new: NewStation) -> Created<Station> {
  Created(
    tx.execute_one<Station>("""
      insert into {access.stations_to_change(caller)} (code, name) values ({new.code}, {new.name})
      on conflict (code) do nothing returning *
      """)
      else fail error.conflict("Another station has that code.", code: "code_taken")
  )
}
