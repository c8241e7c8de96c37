// The helpers that tests share. Most are for running the real server beside an empty database.
import format { Flat }
import json { Json }
import keys { FakeKeys }
import sql
import server/db { Schema }
import server/scenarios { Reply, TestClient, as_user }
import server/test_db
import ./access { Role }
import ./database
import ./events { Event }
import ./globe { Kilometers }
import ./main

// ## The server and its callers

pub const admin_token: Str = "the admin's token for tests"

// The test database accepts any client, so its password is empty.
pub fn test_keys() -> FakeKeys {
  FakeKeys.with_keys([("DATABASE_URL", "".bytes), ("ADMIN_TOKEN", admin_token.bytes)])
}

pub fn with_server(scene: fn()) { test_db.run(main.main, database.Migrations.steps, scene) }

pub fn with_token(name: Str, token: Str) -> TestClient {
  as_user(name).with_header("authorization", "Bearer {token}")
}

pub fn admin() -> TestClient { with_token("admin", admin_token) }

pub fn new_user(role: Role) -> TestClient {
  body = json.object().text("name", role.name).text("role", role.name).finish()
  id = admin().post("/accounts", body).int_at("id")
  with_token(role.name, admin().post("/accounts/{id}/token", "").text_at("token"))
}

pub fn expect_refused(reply: Reply, field: Str) {
  expect reply.status() == 400 and reply.text_at("field") == field
}

// ## Stations

pub fn station_json(code: Str) -> Text {
  json.object().text("code", code).text("name", "Station {code}").finish()
}

pub fn position_json(
  latitude: F64,
  longitude: F64,
  starts_at: Str = "2020-01-01T00:00:00Z",
) -> Text {
  json.object()
    .put("latitude", latitude)
    .put("longitude", longitude)
    .text("starts_at", starts_at)
    .finish()
}

// Turns a reach's short form, such as 1:50,2:110, into JSON. It keeps any slip that's in it.
pub fn reach_json(short: Str) -> Text {
  steps = short.split(',')
    .filter(step => not step.is_empty())
    .map(step => { `{"magnitude":` + step.replace(":", `,"max_km":`) + "}" })

  "[{steps.join(",")}]"
}

// A reach of this many steps, in the short form.
pub fn many_steps(count: Int) -> Text {
  List.filled_by(count, at => "{F64(at) / 4.0}:{at}.000").join(",")
}

pub fn set_reach(position_id: Int, reach: Str, by: TestClient = admin()) -> Reply {
  by.patch("/positions/{position_id}", `{"reach":` + reach + "}")
}

pub fn with_reach(position: Str, reach: Str) -> Text {
  position.trim_suffix("}") + `,"reach":` + reach + "}"
}

// Adds a station that has stood here since 2020, and returns the id of its position.
pub fn add_station(code: Str, latitude: F64, longitude: F64) -> Int {
  expect admin().post("/stations", station_json(code)).status() == 201
  admin().post("/stations/{code}/positions", position_json(latitude, longitude)).int_at("id")
}

// Logs a fault that hasn't ended, and returns its id.
pub fn log_fault(code: Str, kind: Str, starts_at: Str) -> Int {
  body = json.object().text("kind", kind).text("starts_at", starts_at).finish()
  admin().post("/stations/{code}/faults", body).int_at("id")
}

// ## Events

// For the tests that make an `Observation` by hand, where only the id matters.
pub fn event_with_id(id: Int) -> Event {
  details = events.Details {
    origin_time: Moment.epoch(),
    latitude: 9.0,
    longitude: 40.0,
    depth_km: none,
    magnitude: none,
  }

  Event { id, details: Flat(details) }
}

pub fn event_json(origin_time: Str, latitude: F64, longitude: F64, magnitude: F64? = none) -> Text {
  json.object()
    .text("origin_time", origin_time)
    .put("latitude", latitude)
    .put("longitude", longitude)
    .put("magnitude", magnitude)
    .finish()
}

pub fn enter_event(origin_time: Str, latitude: F64, longitude: F64, magnitude: F64? = none) -> Int {
  admin().post("/events", event_json(origin_time, latitude, longitude, magnitude)).int_at("id")
}

// Each arrival is a station's code, a phase and a time.
pub fn enter_arrivals(event_id: Int, arrivals: [(Str, Str, Str)]) -> Reply {
  items = arrivals.map(((station, phase, time)) => {
    json.object().text("station", station).text("phase", phase).text("time", time).finish()
  })

  admin().post("/events/{event_id}/arrivals", `{"arrivals":[` + items.join(",") + "]}")
}

pub fn enter_pick(event_id: Int, code: Str, phase: Str, time: Str) {
  expect enter_arrivals(event_id, [(code, phase, time)]).status() == 204
}

// ## README.md's example

// Its event has the id 1.
pub fn enter_example() {
  for (code, latitude, longitude) in [
    ("AWSH", 8.99, 40.17),
    ("ANKE", 9.59, 39.73),
    ("ADAM", 8.54, 39.27),
  ] {
    _ = add_station(code, latitude, longitude)
  }

  _ = log_fault("ADAM", "outage", "2024-12-20T00:00:00Z")
  arrivals = [
    ("AWSH", "P", "2025-01-04T00:52:26.2Z"),
    ("AWSH", "S", "2025-01-04T00:52:30.0Z"),
    ("ANKE", "P", "2025-01-04T00:52:31.6Z"),
  ]
  expect enter_arrivals(enter_event("2025-01-04T00:52:21Z", 9.05, 39.9, 2.1), arrivals).status()
    == 204
}

// Adds a fourth station to the example, whose clock has been faulty since before the event. `reach`
// is in the short form.
pub fn add_broken_mojo(reach: Str? = none) {
  position_id = add_station("MOJO", 8.6, 39.12)
  if reach is some(short) {
    expect set_reach(position_id, reach_json(short)).status() == 200
  }

  _ = log_fault("MOJO", "clock", "2024-12-20T00:00:00Z")
}

// ## Selections

// The three requirements that every selection needs.
pub data Limits { stations: Int, km: Kilometers, gap: Int }

// The event in README.md's example misses the first of these, and meets the second.
pub const three_stations = Limits { stations: 3, km: 50, gap: 180 }
pub const two_stations = Limits { stations: 2, km: 50, gap: 240 }

pub const any_station = Limits { stations: 1, km: 500, gap: 360 }

// `more` is the rest of the query.
pub fn selection_path(limits: Limits, more: Str = "") -> Text {
  Limits { stations, km, gap } = limits
  path = "/selection?min_stations={stations}&max_nearest_km={km.text().without_trailing_zeros()}&max_gap_degrees={gap}"
  if more.is_empty() { path } else { "{path}&{more}" }
}

pub fn ask(limits: Limits, more: Str = "") -> Reply { admin().get(selection_path(limits, more)) }

// An entry in a selection's `repairs`.
pub data Repair is Json {
  station: Text,
  rescued_count: Int,
  rescued_event_ids: List<Int>,
  out_of_reach_count: Int,
  assumed_count: Int,
}

pub fn credited(station: Str, ids: [Int], out_of_reach: Int = 0, assumed: Int = 0) -> Repair {
  Repair {
    station,
    rescued_count: ids.size,
    rescued_event_ids: ids,
    out_of_reach_count: out_of_reach,
    assumed_count: assumed,
  }
}

// ## A catalog that takes several batches to read

// The first batch has 200 events, and the next 400.
pub const catalog_size = 700

// The events are all at one place. A recorded each of them, and B recorded those whose ids are
// even. C has been out all along, so it might have rescued the odd ones.
//
// Their origin times run against their ids. Seven at a time share one, so a batch ends in the
// middle of a tie, and the next seven are only a microsecond earlier.
const catalog: Sql = """
  insert into station (code, name) values ('A', 'A'), ('B', 'B'), ('C', 'C');
  insert into station_position (station, latitude, longitude, starts_at)
    select code, 0.1, 40, '2020-01-01Z' from station;
  insert into fault (station, kind, starts_at) values ('C', 'outage', '2020-01-01Z');
  insert into event (id, origin_time, latitude, longitude)
    select id, timestamptz '2025-01-04 12:00Z' + (700 - id) / 7 * interval '1 microsecond', 0, 40
    from generate_series(1, 700) id;
  insert into arrival (event_id, station, phase, time)
    select id, code, 'P', '2025-01-04 12:30Z' from event, station
    where code = 'A' or (code = 'B' and id % 2 = 0)
  """

// Just the even events meet these.
pub const two_nearby = Limits { stations: 2, km: 20, gap: 360 }

pub fn with_catalog(scene: fn()) {
  test_db.run(main.main, database.Migrations.steps, inserts: [catalog], scene)
}
