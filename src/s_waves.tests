// What S waves do to a selection, in a story that goes on from README.md's example. There AWSH has
// a P and an S wave, ANKE has a P wave at 00:52:31.6, and ADAM is out.
import json { Json }
import keys
import server/scenarios
import ./scenes {
  Limits, Repair, admin, ask, credited, enter_event, enter_pick, log_fault, two_stations,
  with_server,
}

with scenarios, Keys, keys.KeyChecks = scenes.test_keys()

// A time in the minute of event 1.
fn at_second(second: Int) -> Text { "2025-01-04T00:52:{second}Z" }

// Both the coverage and the selection have to give these for event 1.
fn expect_counts(stations: Int, s_stations: Int) {
  (coverage, answer) = (admin().get("/events/1/coverage"), ask(two_stations))
  expect coverage.int_at("station_count") == stations
  expect coverage.int_at("s_station_count") == s_stations
  expect answer.int_at("events.0.station_count") == stations
  expect answer.int_at("events.0.s_station_count") == s_stations
}

test "a station adds one to the S count, once it has a phase that begins with S" {
  with_server(() => {
    scenes.enter_example()
    expect_counts(2, s_stations: 1)
    enter_pick(1, "ANKE", "PmS", at_second(36))
    expect_counts(2, s_stations: 1)
    enter_pick(1, "ANKE", "Sg", at_second(39))
    expect_counts(2, s_stations: 2)
    enter_pick(1, "ANKE", "Sn", at_second(40))
    expect_counts(2, s_stations: 2)
  })
}

test "an S wave adds nothing if its station is broken or has no position" {
  with_server(() => {
    scenes.enter_example()
    expect admin().post("/stations", scenes.station_json("MOJO")).status() == 201
    enter_pick(1, "MOJO", "S", at_second(50))
    enter_pick(1, "ADAM", "S", at_second(47))
    expect_counts(2, s_stations: 1)

    // ADAM is now mended before its S wave, but after the origin time.
    expect admin().patch("/faults/1", `{"ends_at":"2025-01-04T00:52:30Z"}`).status() == 200
    expect_counts(2, s_stations: 1)
  })
}

// The fault begins between ANKE's two waves.
fn spoil_ankobers_s_wave(kind: Str) -> Int {
  enter_pick(1, "ANKE", "Sg", at_second(39))
  log_fault("ANKE", kind, "2025-01-04T00:52:35Z")
}

test "an S wave that was timed during a fault adds nothing, though its station counts" {
  kind = each("clock", "outage")
  with_server(() => {
    scenes.enter_example()
    fault = spoil_ankobers_s_wave(kind)
    expect_counts(2, s_stations: 1)
    expect admin().patch("/faults/{fault}", `{"ends_at":"2025-01-04T00:52:39Z"}`).status() == 200
    expect_counts(2, s_stations: 2)
  })
}

test "an S wave may come before its P wave, and is then the first arrival" {
  with_server(() => {
    scenes.enter_example()
    enter_pick(1, "ANKE", "S", at_second(22))
    _ = log_fault("ANKE", "clock", at_second(25))
    expect_counts(2, s_stations: 2)
    expect admin().get("/events/1/coverage").contains(`"station":"ANKE","standing":"counted"`)

    expect admin().delete("/events/1/arrivals/ANKE/S").status() == 204
    coverage = admin().get("/events/1/coverage")
    expect coverage.contains(`"station":"ANKE","standing":"clock_fault"`)
    expect coverage.int_at("station_count") == 1 and coverage.int_at("s_station_count") == 1
    expect coverage.json_at("gaps_degrees") == "[360]"
  })
}

// ## The requirement, and the ranking

data Listed { id: Int, s_station_count: Int }
data Answer is Json { events: List<Listed>, repairs: List<Repair> }

fn requiring(s_stations: Int, more: Str = "") -> Answer {
  json.decode<Answer>(ask(two_stations, "min_s_stations={s_stations}&{more}").body)
}

fn first_event(s_station_count: Int) -> List<Listed> { [Listed { id: 1, s_station_count }] }

test "asking for no more S stations than an event has changes nothing" {
  with_server(() => {
    scenes.enter_example()
    expect requiring(1) == Answer { events: first_event(1), repairs: [credited("ADAM", [])] }
    for value in ["0", "1", ""] {
      expect ask(two_stations, "min_s_stations={value}").body == ask(two_stations).body
    }
  })
}

test "a broken station with no arrival is supposed to have given an S wave, if it's in reach" {
  with_server(() => {
    scenes.enter_example()
    expect requiring(2) == Answer { events: [], repairs: [credited("ADAM", [1], assumed: 1)] }
    expect requiring(2, "default_reach=2:60").repairs == [credited("ADAM", [], out_of_reach: 1)]
    for too_many in [3, Int.max_value()] {
      expect requiring(too_many) == Answer { events: [], repairs: [credited("ADAM", [])] }
    }
  })
}

fn give_ankober_an_s_wave() {
  enter_pick(1, "ANKE", "PmS", at_second(36))
  enter_pick(1, "ANKE", "Sg", at_second(39))
}

test "another S wave lets the event meet a higher requirement" {
  with_server(() => {
    scenes.enter_example()
    give_ankober_an_s_wave()
    expect requiring(2) == Answer { events: first_event(2), repairs: [credited("ADAM", [])] }
    expect requiring(3) == Answer { events: [], repairs: [credited("ADAM", [1], assumed: 1)] }
  })
}

test "a broken station that has arrivals would have given just those" {
  adama = credited("ADAM", [1], assumed: 1)
  with_server(() => {
    scenes.enter_example()
    give_ankober_an_s_wave()
    scenes.add_broken_mojo()
    expect requiring(3).repairs == [adama, credited("MOJO", [1], assumed: 1)]
    enter_pick(1, "MOJO", "P", at_second(38))
    expect requiring(3).repairs == [adama, credited("MOJO", [])]
    enter_pick(1, "MOJO", "S", at_second(50))
    expect requiring(3).repairs == [adama, credited("MOJO", [1])]
    expect requiring(4).repairs == [credited("ADAM", []), credited("MOJO", [])]
  })
}

test "an S wave needs no P wave, and the requirement may be larger than min_stations" {
  one_station = Limits { stations: 1, km: 50, gap: 360 }
  with_server(() => {
    scenes.enter_example()
    give_ankober_an_s_wave()
    scenes.add_broken_mojo()
    enter_pick(1, "MOJO", "P", at_second(38))
    enter_pick(1, "MOJO", "S", at_second(50))
    id = enter_event("2025-02-01T00:00:00Z", 9.05, 39.9)
    expect admin().get("/events/2/coverage").int_at("s_station_count") == 0
    enter_pick(id, "AWSH", "S", "2025-02-01T00:00:09Z")
    expect json.decode<Answer>(ask(one_station, "min_s_stations=1").body).events
      == first_event(2) + [Listed { id: 2, s_station_count: 1 }]
    expect json.decode<Answer>(ask(one_station, "min_s_stations=2").body) == Answer {
      events: first_event(2),
      repairs: [credited("ADAM", [2], assumed: 1), credited("MOJO", [2], assumed: 1)],
    }
  })
}

test "a station is credited with an event that lacks only the S wave that its fault spoiled" {
  kind = each("clock", "outage")
  adama = credited("ADAM", [1], assumed: 1)
  with_server(() => {
    scenes.enter_example()
    fault = spoil_ankobers_s_wave(kind)
    expect requiring(2) == Answer { events: [], repairs: [adama, credited("ANKE", [1])] }
    expect requiring(2, "default_reach=2:1").repairs
      == [credited("ANKE", [1]), credited("ADAM", [], out_of_reach: 1)]

    // Otherwise it isn't ranked, just as before there was such a requirement.
    for s_stations in [0, 1, 3] {
      expect requiring(s_stations).repairs == [credited("ADAM", [])]
    }

    expect admin().delete("/faults/{fault}").status() == 204
    expect requiring(2) == Answer { events: first_event(2), repairs: [credited("ADAM", [])] }
  })
}

test "any other min_s_stations is refused, and so is one in a coverage" {
  with_server(() => {
    scenes.enter_example()
    bad = [
      "-1", "1.5", "two", "1&min_s_stations=2", "&min_s_stations=2", "1&min_s_stations=", "1e1",
      "%20", "null", "9223372036854775808",
    ]
    refusals = bad.map(value => ask(two_stations, "min_s_stations={value}"))
    for refusal in refusals + [admin().get("/events/1/coverage?min_s_stations=1")] {
      scenes.expect_refused(refusal, field: "min_s_stations")
    }
  })
}
