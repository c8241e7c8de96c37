// What S waves do to a selection, in a story that goes on from README.md's example. There AWSH has
// a P and an S wave, ANKE has a P wave at 00:52:31.6, and ADAM is out.
import keys
import server/scenarios { Reply }
import ./scenes { admin, enter_arrivals, enter_event, log_fault, with_server }

with scenarios, Keys, keys.KeyChecks = scenes.test_keys()

fn ask(more: Str = "") -> Reply {
  admin().get("/selection?min_stations=2&max_nearest_km=50&max_gap_degrees=240&{more}")
}

fn send(code: Str, phase: Str, second: Int) {
  expect enter_arrivals(1, [(code, phase, "2025-01-04T00:52:{second}Z")]).status() == 204
}

// Both the coverage and the selection have to give these for event 1.
fn expect_counts(stations: Int, s_stations: Int) {
  (coverage, answer) = (admin().get("/events/1/coverage"), ask())
  expect coverage.int_at("station_count") == stations
  expect coverage.int_at("s_station_count") == s_stations
  expect answer.int_at("events.0.station_count") == stations
  expect answer.int_at("events.0.s_station_count") == s_stations
}

test "a station adds one to the S count, once it has a phase that begins with S" {
  with_server(() => {
    scenes.enter_example()
    expect_counts(2, s_stations: 1)
    send("ANKE", "PmS", 36)
    expect_counts(2, s_stations: 1)
    send("ANKE", "Sg", 39)
    expect_counts(2, s_stations: 2)
    send("ANKE", "Sn", 40)
    expect_counts(2, s_stations: 2)
  })
}

test "an S wave adds nothing if its station is broken or has no position" {
  with_server(() => {
    scenes.enter_example()
    expect admin().post("/stations", scenes.station_json("MOJO")).status() == 201
    send("MOJO", "S", 50)
    send("ADAM", "S", 47)
    expect_counts(2, s_stations: 1)

    // ADAM is now mended before its S wave, but after the origin time.
    expect admin().patch("/faults/1", `{"ends_at":"2025-01-04T00:52:30Z"}`).status() == 200
    expect_counts(2, s_stations: 1)
  })
}

// The fault begins between ANKE's two waves.
fn spoil_ankobers_s_wave(kind: Str) -> Int {
  scenes.enter_example()
  send("ANKE", "Sg", 39)
  log_fault("ANKE", kind, "2025-01-04T00:52:35Z")
}

test "an S wave that was timed during a fault adds nothing, though its station counts" {
  kind = each("clock", "outage")
  with_server(() => {
    fault = spoil_ankobers_s_wave(kind)
    expect_counts(2, s_stations: 1)
    expect admin().patch("/faults/{fault}", `{"ends_at":"2025-01-04T00:52:39Z"}`).status() == 200
    expect_counts(2, s_stations: 2)
  })
}
