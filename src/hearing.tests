// What reaches do to a selection, in a story that goes on from README.md's example. Its event has
// magnitude 2.1, and is 30.393 km from AWSH, 62.876 km from ANKE and 89.491 km from ADAM.
import json { Json }
import keys
import server/scenarios
import ./globe { Kilometers }
import ./scenes {
  admin, any_station, ask, enter_arrivals, enter_event, reach_json, set_reach, three_stations,
  two_stations, with_server,
}

with scenarios, Keys, keys.KeyChecks = scenes.test_keys()

const adama_position = 3
const mojo_position = 4

pub data Repair is Json {
  station: Text,
  rescued_count: Int,
  rescued_event_ids: List<Int>,
  out_of_reach_count: Int,
  assumed_count: Int,
}

pub fn credited(station: Str, ids: [Int], out_of_reach: Int = 0, assumed: Int = 0) -> Repair {
  Repair {
    station,
    rescued_count: ids.size,
    rescued_event_ids: ids,
    out_of_reach_count: out_of_reach,
    assumed_count: assumed,
  }
}

fn ranking(more: Str = "") -> List<Repair> {
  json.decode<List<Repair>>(ask(three_stations, more).json_at("repairs"))
}

data Seen is Json { station: Text, standing: Text, distance_km: Kilometers, hearing: Text }

// Event 1's stations, by code.
fn coverage(query: Str = "") -> List<Seen> {
  reply = admin().get("/events/1/coverage?{query}")
  json.decode<List<Seen>>(reply.json_at("stations")).sorted_by(seen => seen.station[..])
}

fn hearings(query: Str = "") -> Text {
  coverage(query).map(seen => "{seen.station} {seen.hearing}").join(", ")
}

test "with no reach and no default, a broken station is assumed to have heard" {
  with_server(() => {
    scenes.enter_example()
    for query in ["", "default_reach="] {
      expect ranking(query) == [credited("ADAM", [1], assumed: 1)]
      expect ask(three_stations, query).json_at("silent_stations") == "[]"
      expect hearings(query) == "ADAM unknown, ANKE unknown, AWSH unknown"
    }
  })
}

test "a default reach decides the credit, to the meter" {
  with_server(() => {
    scenes.enter_example()
    for short in ["1:50,2:89.491", "2.1:90"] {
      expect ranking("default_reach={short}") == [credited("ADAM", [1])]
    }

    for short in ["1:50,2:89.49,2.2:500", "2.2:500"] {
      expect ranking("default_reach={short}") == [credited("ADAM", [], out_of_reach: 1)]
    }
  })
}

fn give_adama_a_reach() {
  scenes.enter_example()
  expect set_reach(adama_position, reach_json("1:30,2:60,3:200")).status() == 200
}

test "a position's own reach outweighs the default, and goes by the event's latest magnitude" {
  with_server(() => {
    give_adama_a_reach()
    expect admin().get("/stations/ADAM").json_at("positions.0.reach")
      == reach_json("1:30.000,2:60.000,3:200.000")
    expect ranking("default_reach=0:1000") == [credited("ADAM", [], out_of_reach: 1)]
    expect hearings("default_reach=0:1000") == "ADAM out_of_reach, ANKE in_reach, AWSH in_reach"

    expect admin().patch("/events/1", `{"magnitude":3}`).status() == 200
    expect ranking() == [credited("ADAM", [1])]
    expect admin().patch("/events/1", `{"magnitude":null}`).status() == 200
    expect ranking() == [credited("ADAM", [1], assumed: 1)]
    expect admin().patch("/events/1", `{"magnitude":2.1}`).status() == 200
    expect ranking() == [credited("ADAM", [], out_of_reach: 1)]
  })
}

fn add_position(code: Str, position: Str, short: Str) {
  body = scenes.with_reach(position, reach_json(short))
  expect admin().post("/stations/{code}/positions", body).status() == 201
}

fn add_mojo() {
  give_adama_a_reach()
  expect admin().post("/stations", scenes.station_json("MOJO")).status() == 201
  add_position("MOJO", scenes.position_json(8.6, 39.12, "2024-01-01T00:00:00Z"), "2:50")
  _ = scenes.log_fault("MOJO", "clock", "2024-12-20T00:00:00Z")
}

fn send_p(event_id: Int, code: Str, time: Str) {
  expect enter_arrivals(event_id, [(code, "P", time)]).status() == 204
}

const mojo_p_time: Str = "2025-01-04T00:52:38Z"

test "an arrival earns the credit for an event that's out of reach" {
  with_server(() => {
    add_mojo()
    expect ranking()
      == [credited("ADAM", [], out_of_reach: 1), credited("MOJO", [], out_of_reach: 1)]

    send_p(1, "MOJO", mojo_p_time)
    expect ranking() == [credited("MOJO", [1]), credited("ADAM", [], out_of_reach: 1)]
    expect coverage()[3] == Seen {
      station: "MOJO",
      standing: "clock_fault",
      distance_km: 99.243,
      hearing: "out_of_reach",
    }
  })
}

// Adama's new position begins just as event 2 does.
fn add_second_event() {
  add_mojo()
  send_p(1, "MOJO", mojo_p_time)
  ended = admin().patch("/positions/{adama_position}", `{"ends_at":"2025-02-01T00:00:00Z"}`)
  expect ended.status() == 200
  add_position("ADAM", scenes.position_json(8.54, 39.27, "2025-02-01T00:00:00Z"), "2:100")
  id = enter_event("2025-02-01T00:00:00Z", 9.05, 39.9, 2.1)
  send_p(id, "AWSH", "2025-02-01T00:00:05Z")
  send_p(id, "ANKE", "2025-02-01T00:00:11Z")
}

test "each event goes by the reach of the position at its own origin time" {
  with_server(() => {
    add_second_event()
    expect ranking()
      == [credited("ADAM", [2], out_of_reach: 1), credited("MOJO", [1], out_of_reach: 1)]
  })
}

// Event 4 is before event 3.
fn add_missed_events() {
  add_second_event()
  _ = enter_event("2025-03-02T00:00:00Z", 9.05, 39.9, 2.1)
  send_p(enter_event("2025-03-01T00:00:00Z", 9.05, 39.9, 2.1), "AWSH", "2025-03-01T00:00:05Z")
}

test "a selection lists the working stations that should have heard an event, and didn't" {
  ankober =
    `{"station":"ANKE","missed_count":2,"first_event_id":4,"last_event_id":3,"in_reach_count":4}`
  awash =
    `{"station":"AWSH","missed_count":1,"first_event_id":3,"last_event_id":3,"in_reach_count":4}`
  with_server(() => {
    add_missed_events()
    expect ask(three_stations).json_at("silent_stations") == "[]"
    expect ask(three_stations, "default_reach=2:70").json_at("silent_stations")
      == "[{ankober},{awash}]"
    expect ask(three_stations, "default_reach=2:60").json_at("silent_stations") == "[{awash}]"

    loose = ask(any_station, "default_reach=2:70")
    expect loose.json_at("silent_stations") == "[{ankober},{awash}]"

    // Once the outage is logged, it explains the silence.
    _ = scenes.log_fault("ANKE", "outage", "2025-03-01T00:00:00Z")
    expect ask(three_stations, "default_reach=2:70").json_at("silent_stations") == "[{awash}]"
  })
}

test "stations that are out of reach still count" {
  with_server(() => {
    add_missed_events()
    answer = ask(two_stations)
    expect answer.int_at("events.size") == 2
    for at in 0..2 {
      expect answer.int_at("events.{at}.id") == at + 1
        and answer.int_at("events.{at}.station_count") == 2
    }

    expect coverage("default_reach=0:1").all(seen => seen.hearing == "out_of_reach")
    expect ask(two_stations, "default_reach=0:1").json_at("events") == answer.json_at("events")
  })
}

test "a refused reach leaves the ranking as it was, and removing a reach gives the credit back" {
  with_server(() => {
    add_missed_events()
    before = ranking()
    for short in ["", "2:50,2:60", "1:60,2:50", "1:50.0001"] {
      expect set_reach(mojo_position, reach_json(short)).status() == 400
    }

    expect admin().get("/stations/MOJO").json_at("positions.0.reach") == reach_json("2:50.000")
    expect ranking() == before

    expect set_reach(mojo_position, "null").status() == 200
    expect ranking()[0] == credited("MOJO", [1, 2], assumed: 1)
  })
}
