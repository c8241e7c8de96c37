// What reaches do to a selection, in a story that goes on from README.md's example. Its event has
// magnitude 2.1, and is 30.393 km from AWSH, 62.876 km from ANKE and 89.491 km from ADAM.
import json { Json }
import keys
import server/scenarios
import ./globe { Kilometers }
import ./scenes {
  Repair, admin, any_station, ask, credited, enter_event, enter_pick, reach_json, set_reach,
  three_stations, two_stations, with_server,
}

with scenarios, Keys, keys.KeyChecks = scenes.test_keys()

const adama_position = 3
const mojo_position = 4

fn ranking(more: Str = "") -> List<Repair> {
  json.decode<List<Repair>>(ask(three_stations, more).json_at("repairs"))
}

data Seen is Json { station: Text, standing: Text, distance_km: Kilometers, hearing: Text }

// Event 1's stations, by code.
fn coverage(query: Str = "") -> List<Seen> {
  reply = admin().get("/events/1/coverage?{query}")
  json.decode<List<Seen>>(reply.json_at("stations")).sorted_by(seen => seen.station[..])
}

fn hearings(query: Str = "") -> Text {
  coverage(query).map(seen => "{seen.station} {seen.hearing}").join(", ")
}

test "with no reach and no default, a broken station is assumed to have heard" {
  with_server(() => {
    scenes.enter_example()
    for query in ["", "default_reach="] {
      expect ranking(query) == [credited("ADAM", [1], assumed: 1)]
      expect ask(three_stations, query).json_at("silent_stations") == "[]"
      expect hearings(query) == "ADAM unknown, ANKE unknown, AWSH unknown"
    }
  })
}

test "a default reach decides the credit, to the meter" {
  with_server(() => {
    scenes.enter_example()
    for short in ["1:50,2:89.491", "2.1:90"] {
      expect ranking("default_reach={short}") == [credited("ADAM", [1])]
    }

    for short in ["1:50,2:89.49,2.2:500", "2.2:500"] {
      expect ranking("default_reach={short}") == [credited("ADAM", [], out_of_reach: 1)]
    }
  })
}

fn give_adama_a_reach() {
  expect set_reach(adama_position, reach_json("1:30,2:60,3:200")).status() == 200
}

test "a position's own reach outweighs the default, and goes by the event's latest magnitude" {
  with_server(() => {
    scenes.enter_example()
    give_adama_a_reach()
    expect admin().get("/stations/ADAM").json_at("positions.0.reach")
      == reach_json("1:30.000,2:60.000,3:200.000")
    expect ranking("default_reach=0:1000") == [credited("ADAM", [], out_of_reach: 1)]
    expect hearings("default_reach=0:1000") == "ADAM out_of_reach, ANKE in_reach, AWSH in_reach"

    expect admin().patch("/events/1", `{"magnitude":3}`).status() == 200
    expect ranking() == [credited("ADAM", [1])]
    expect admin().patch("/events/1", `{"magnitude":null}`).status() == 200
    expect ranking() == [credited("ADAM", [1], assumed: 1)]
    expect admin().patch("/events/1", `{"magnitude":2.1}`).status() == 200
    expect ranking() == [credited("ADAM", [], out_of_reach: 1)]
  })
}

const mojo_p_time: Str = "2025-01-04T00:52:38Z"

test "an arrival earns the credit for an event that's out of reach" {
  with_server(() => {
    scenes.enter_example()
    give_adama_a_reach()
    scenes.add_broken_mojo(reach: "2:50")
    expect ranking()
      == [credited("ADAM", [], out_of_reach: 1), credited("MOJO", [], out_of_reach: 1)]

    enter_pick(1, "MOJO", "P", mojo_p_time)
    expect ranking() == [credited("MOJO", [1]), credited("ADAM", [], out_of_reach: 1)]
    expect coverage()[3] == Seen {
      station: "MOJO",
      standing: "clock_fault",
      distance_km: 99.243,
      hearing: "out_of_reach",
    }
  })
}

fn enter_event_heard_by(codes: [Str], day: Str) {
  id = enter_event("{day}T00:00:00Z", 9.05, 39.9, 2.1)
  for code in codes { enter_pick(id, code, "P", "{day}T00:00:05Z") }
}

// It stays where it was, in a new position.
fn lengthen_adamas_reach_from(time: Str) {
  ended = admin().patch("/positions/{adama_position}", json.object().text("ends_at", time).finish())
  expect ended.status() == 200
  body = scenes.with_reach(scenes.position_json(8.54, 39.27, time), reach_json("2:100"))
  expect admin().post("/stations/ADAM/positions", body).status() == 201
}

// Events 1 and 2 both lack a third station. Only 2 is in Adama's reach, which grows just as it
// begins. Neither is in Mojo's, but Mojo has a P wave for 1.
fn enter_network_with_two_near_misses() {
  scenes.enter_example()
  give_adama_a_reach()
  scenes.add_broken_mojo(reach: "2:50")
  enter_pick(1, "MOJO", "P", mojo_p_time)
  lengthen_adamas_reach_from("2025-02-01T00:00:00Z")
  enter_event_heard_by(["AWSH", "ANKE"], "2025-02-01")
}

test "each event goes by the reach of the position at its own origin time" {
  with_server(() => {
    enter_network_with_two_near_misses()
    expect ranking()
      == [credited("ADAM", [2], out_of_reach: 1), credited("MOJO", [1], out_of_reach: 1)]
  })
}

// Event 4 is before event 3.
fn add_missed_events() {
  enter_event_heard_by([], "2025-03-02")
  enter_event_heard_by(["AWSH"], "2025-03-01")
}

test "a selection lists the working stations that should have heard an event, and didn't" {
  ankober =
    `{"station":"ANKE","missed_count":2,"first_event_id":4,"last_event_id":3,"in_reach_count":4}`
  awash =
    `{"station":"AWSH","missed_count":1,"first_event_id":3,"last_event_id":3,"in_reach_count":4}`
  with_server(() => {
    enter_network_with_two_near_misses()
    add_missed_events()
    expect ask(three_stations).json_at("silent_stations") == "[]"
    expect ask(three_stations, "default_reach=2:70").json_at("silent_stations")
      == "[{ankober},{awash}]"
    expect ask(three_stations, "default_reach=2:60").json_at("silent_stations") == "[{awash}]"

    loose = ask(any_station, "default_reach=2:70")
    expect loose.json_at("silent_stations") == "[{ankober},{awash}]"

    // Once the outage is logged, it explains the silence.
    _ = scenes.log_fault("ANKE", "outage", "2025-03-01T00:00:00Z")
    expect ask(three_stations, "default_reach=2:70").json_at("silent_stations") == "[{awash}]"
  })
}

test "stations that are out of reach still count" {
  with_server(() => {
    enter_network_with_two_near_misses()
    add_missed_events()
    answer = ask(two_stations)
    expect answer.int_at("events.size") == 2
    for at in 0..2 {
      expect answer.int_at("events.{at}.id") == at + 1
        and answer.int_at("events.{at}.station_count") == 2
    }

    expect coverage("default_reach=0:1").all(seen => seen.hearing == "out_of_reach")
    expect ask(two_stations, "default_reach=0:1").json_at("events") == answer.json_at("events")
  })
}

test "a refused reach leaves the ranking as it was, and removing a reach gives the credit back" {
  with_server(() => {
    enter_network_with_two_near_misses()
    add_missed_events()
    before = ranking()
    for short in ["", "2:50,2:60", "1:60,2:50", "1:50.0001"] {
      expect set_reach(mojo_position, reach_json(short)).status() == 400
    }

    expect admin().get("/stations/MOJO").json_at("positions.0.reach") == reach_json("2:50.000")
    expect ranking() == before

    expect set_reach(mojo_position, "null").status() == 200
    expect ranking()[0] == credited("MOJO", [1, 2], assumed: 1)
  })
}
