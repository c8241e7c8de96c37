import json
import keys
import tasks
import server/scenarios { move_clock, set_peer, wait }
import ./scenes {
  Limits, add_station, admin, ask, enter_arrivals, enter_event, log_fault, three_stations,
  with_server,
}

with scenarios, Keys, keys.KeyChecks = scenes.test_keys()

// Adds four stations around 0°N 40°E. The nearest is N, at 11.119 km.
fn add_ring() {
  _ = add_station("N", 0.1, 40.0)
  _ = add_station("E", 0.0, 40.5)
  _ = add_station("S", -0.5, 40.0)
  _ = add_station("W", 0.0, 39.5)
}

// Enters an event in the middle of the ring, with a P and an S wave at each of these stations.
fn quake_on(day: Str, heard_by: [Str]) -> Int {
  id = enter_event("{day}T12:00:00Z", 0.0, 40.0)
  (p_time, s_time) = ("{day}T12:00:09Z", "{day}T12:00:16Z")
  for code in heard_by {
    expect enter_arrivals(id, [(code, "P", p_time), (code, "S", s_time)]).status() == 204
  }

  id
}

test "coverage counts each station once, and drops one whose fault is logged afterward" {
  with_server(() => {
    add_ring()
    id = quake_on("2025-01-04", ["N", "E", "S"])
    before = admin().get("/events/{id}/coverage")
    expect before.int_at("station_count") == 3 and before.json_at("nearest_km") == "11.119"
    expect before.json_at("gaps_degrees") == "[90,90,180]"
    expect before.json_at("stations.3")
      == `{"station":"W","standing":"silent","distance_km":55.597,"azimuth_degrees":270,"hearing":"unknown"}`

    _ = log_fault("N", "clock", "2025-01-01T00:00:00Z")
    after = admin().get("/events/{id}/coverage")
    expect after.int_at("station_count") == 2 and after.json_at("nearest_km") == "55.597"
    expect after.json_at("gaps_degrees") == "[90,270]"
      and after.int_at("largest_gap_degrees") == 270
    expect after.text_at("stations.0.standing") == "clock_fault"
  })
}

test "coverage names a station that has arrivals but had no position" {
  with_server(() => {
    add_ring()
    coverage = admin().get("/events/{quake_on("2019-01-04", ["N"])}/coverage")
    expect coverage.body
      == `{"station_count":0,"s_station_count":0,"largest_gap_degrees":360,"gaps_degrees":[360],"stations":[],"unplaced_stations":["N"]}`
    expect admin().get("/events/99/coverage").status() == 404
  })
}

test "coverage lists unplaced stations by their first arrivals, and ties go by code" {
  with_server(() => {
    add_ring()
    id = enter_event("2019-01-04T12:00:00Z", 0.0, 40.0)
    (early, late) = ("2019-01-04T12:00:09Z", "2019-01-04T12:00:16Z")
    arrivals = [
      ("S", "S", late),
      ("N", "P", late),
      ("E", "P", late),
      ("W", "P", early),
      ("S", "P", early),
    ]
    expect enter_arrivals(id, arrivals).status() == 204
    expect admin().get("/events/{id}/coverage").json_at("unplaced_stations") == `["S","W","E","N"]`
  })
}

const surrounded = Limits { stations: 3, km: 20, gap: 180 }

test "the selection has the events that qualify, and the repairs that would add most" {
  with_server(() => {
    add_ring()
    west_fault = log_fault("W", "outage", "2025-01-01T00:00:00Z")
    _ = log_fault("N", "clock", "2025-02-01T00:00:00Z")
    good = quake_on("2025-01-04", ["N", "E", "S"])
    lacks_west = quake_on("2025-01-05", ["N", "E"])
    lacks_north = [quake_on("2025-02-04", ["N", "E", "S"]), quake_on("2025-02-05", ["N", "E", "S"])]
    _ = quake_on("2025-02-06", ["N", "E"])  // This needs both repairs.
    _ = admin().patch("/faults/{west_fault}", `{"ends_at":"2025-03-01T00:00:00Z"}`)

    answer = ask(surrounded)
    expect answer.int_at("events_considered") == 5
    expect answer.int_at("events.size") == 1 and answer.int_at("events.0.id") == good
    expect answer.int_at("events.0.station_count") == 3
    expect answer.int_at("events.0.largest_gap_degrees") == 180

    expect answer.int_at("repairs.size") == 2
    expect answer.text_at("repairs.0.station") == "N"
      and answer.int_at("repairs.0.rescued_count") == 2
    expect answer.json_at("repairs.0.rescued_event_ids") == json.encode(lacks_north)
    expect answer.json_at("repairs.0.is_still_broken") == "true"
    expect answer.json_at("repairs.1.rescued_event_ids") == "[{lacks_west}]"
    expect answer.json_at("repairs.1.is_still_broken") == "false"
  })
}

test "two codes at one site count twice, with a gap of 0 between them" {
  with_server(() => {
    scenes.enter_example()
    _ = add_station("AWS2", 8.99, 40.17)
    scenes.enter_pick(1, "AWS2", "P", "2025-01-04T00:52:26.2Z")
    coverage = admin().get("/events/1/coverage")
    expect coverage.int_at("station_count") == 3
    expect coverage.json_at("gaps_degrees") == "[0,240,120]"
    expect [0, 1, 2, 3].map(at => coverage.text_at("stations.{at}.station"))
      == ["AWS2", "AWSH", "ADAM", "ANKE"]

    (missed, met) = (ask(three_stations), ask(Limits { ..three_stations, gap: 240 }))
    expect missed.json_at("events") == "[]" and met.int_at("events.0.id") == 1
    expect [missed, met].all(answer => answer.text_at("repairs.0.station") == "ADAM")
    expect missed.json_at("repairs.0.rescued_event_ids") == "[1]"
    expect met.json_at("repairs.0.rescued_event_ids") == "[]"
  })
}

fn is_north_still_broken() -> Bool {
  answer = ask(surrounded)
  expect answer.text_at("repairs.0.station") == "N"
  answer.json_at("repairs.0.is_still_broken") == "true"
}

fn log_north_outage(starts_at: Moment, ends_at: Moment) {
  body = json.object().text("kind", "outage").put("starts_at", starts_at).put("ends_at", ends_at)
  expect admin().post("/stations/N/faults", body.finish()).status() == 201
}

// Enters an event that N missed, in an outage that lasts until `mended_at`.
fn miss_a_quake(mended_at: Moment) {
  add_ring()
  log_north_outage(Moment.epoch(), mended_at)
  _ = quake_on("2025-01-04", ["E", "S"])
}

test "a station is still broken only while a fault covers the present" {
  with_server(() => {
    today = Clock.now()
    miss_a_quake(today + 24h)
    log_north_outage(today + 72h, today + 120h)
    expect is_north_still_broken()  // Its repair is tomorrow.

    move_clock(48h)
    expect not is_north_still_broken()  // Its next outage is only planned.

    move_clock(48h)
    expect is_north_still_broken()

    move_clock(48h)
    expect not is_north_still_broken()
  })
}

test "a station that's mended while a selection is being read was still broken when it was asked" {
  with_server(() => {
    miss_a_quake(Clock.now() + 1h)
    set_peer("sql", :slow(1s))
    (was_broken, _) = tasks.all(
      () => is_north_still_broken(),
      () => {
        wait(1.5s)
        move_clock(2h)
      },
    )

    expect was_broken
    expect not is_north_still_broken()
  })
}

test "a closed station isn't a repair to make, and one that has moved keeps its old rescues" {
  with_server(() => {
    scenes.enter_example()
    while_open = ask(three_stations).body
    expect admin().patch("/positions/3", `{"ends_at":"2025-02-01T00:00:00Z"}`).status() == 200
    closed = ask(three_stations)
    expect closed.text_at("repairs.0.station") == "ADAM"
    expect closed.json_at("repairs.0.rescued_event_ids") == "[1]"
    expect closed.json_at("repairs.0.is_still_broken") == "false"
    expect closed.body == while_open.replace("true", "false")

    planned = scenes.position_json(13.5, 39.5, "2100-01-01T00:00:00Z")
    id = admin().post("/stations/ADAM/positions", planned).int_at("id")
    expect ask(three_stations).body == closed.body

    expect admin().patch("/positions/{id}", `{"starts_at":"2025-02-01T00:00:00Z"}`).status() == 200
    expect ask(three_stations).body == while_open
    expect ask(three_stations, "from=2025-02-01T00:00:00Z").json_at("repairs") == "[]"
  })
}

test "the distance is compared to the meter, and the period includes its start but not its end" {
  with_server(() => {
    add_ring()
    _ = quake_on("2025-01-04", ["N", "E", "S"])
    expect ask(Limits { ..surrounded, km: 11.119 }).int_at("events.size") == 1
    expect ask(Limits { ..surrounded, km: 11.118 }).int_at("events.size") == 0
    expect ask(surrounded, "from=2025-01-04T12:00:00Z").int_at("events.size") == 1
    expect ask(surrounded, "from=2025-01-04T12:00:01Z").int_at("events.size") == 0
    expect ask(surrounded, "until=2025-01-04T12:00:01Z").int_at("events.size") == 1
    expect ask(surrounded, "until=2025-01-04T12:00:00Z").body
      == `{"events_considered":0,"events":[],"repairs":[],"unplaced_stations":[],"silent_stations":[]}`
  })
}

test "withdrawing a fault or a position changes only its own station" {
  with_server(() => {
    add_ring()
    id = quake_on("2025-01-04", ["N", "E", "S"])
    (mistaken, _) = (
      log_fault("N", "clock", "2025-01-01T00:00:00Z"),
      log_fault("E", "clock", "2025-01-01T00:00:00Z"),
    )
    expect admin().delete("/faults/{mistaken}").status() == 204
    expect admin()
        .delete("/positions/{admin().get("/stations/W").int_at("positions.0.id")}")
        .status()
      == 204

    coverage = admin().get("/events/{id}/coverage")
    expect coverage.int_at("stations.size") == 3
    expect [0, 1, 2].map(at => coverage.text_at("stations.{at}.standing"))
      == ["counted", "clock_fault", "counted"]
  })
}

test "a question needs all three requirements, each in its range" {
  with_server(() => {
    for query in [
      "min_stations=3&max_nearest_km=20", "min_stations=0&max_nearest_km=20&max_gap_degrees=180",
      "min_stations=3&max_nearest_km=-1&max_gap_degrees=180",
      "min_stations=3&max_nearest_km=20.0001&max_gap_degrees=180",
      "min_stations=3&max_nearest_km=1e40&max_gap_degrees=180",
      "min_stations=3&max_nearest_km=20&max_gap_degrees=361",
      "min_stations=3&max_nearest_km=20&max_gap_degrees=90&from=2025-01-02T00:00:00Z&until=2025-01-01T00:00:00Z",
      "min_stations=3&max_nearest_km=20&max_gap_degrees=90&from=2025-01-02T00:00:00Z&until=2025-01-02T00:00:00Z",
      "min_stations=3&max_nearest_km=20&max_gap_degrees=-1",
    ] {
      expect admin().get("/selection?{query}").status() == 400
    }
  })
}
