import keys
import server/scenarios
import ./scenes { add_station, admin, enter_arrivals, enter_event, log_fault, with_server }

with scenarios, Keys, keys.KeyChecks = scenes.test_keys()

// Adds four stations around 0°N 40°E. The nearest is N, at 11.119 km.
fn add_ring() {
  _ = add_station("N", 0.1, 40.0)
  _ = add_station("E", 0.0, 40.5)
  _ = add_station("S", -0.5, 40.0)
  _ = add_station("W", 0.0, 39.5)
}

// Enters an event in the middle of the ring, with a P and an S wave at each of these stations.
fn quake_on(day: Str, heard_by: [Str]) -> Int {
  id = enter_event("{day}T12:00:00Z", 0.0, 40.0)
  (p_time, s_time) = ("{day}T12:00:09Z", "{day}T12:00:16Z")
  for code in heard_by {
    expect enter_arrivals(id, [(code, "P", p_time), (code, "S", s_time)]).status() == 204
  }

  id
}

test "coverage counts each station once, and drops one whose fault is logged afterward" {
  with_server(() => {
    add_ring()
    id = quake_on("2025-01-04", ["N", "E", "S"])
    before = admin().get("/events/{id}/coverage")
    expect before.int_at("station_count") == 3 and before.json_at("nearest_km") == "11.119"
    expect before.json_at("gaps_degrees") == "[90,90,180]"
    expect before.json_at("stations.3")
      == `{"station":"W","standing":"silent","distance_km":55.597,"azimuth_degrees":270}`

    _ = log_fault("N", "clock", "2025-01-01T00:00:00Z")
    after = admin().get("/events/{id}/coverage")
    expect after.int_at("station_count") == 2 and after.json_at("nearest_km") == "55.597"
    expect after.json_at("gaps_degrees") == "[90,270]"
      and after.int_at("largest_gap_degrees") == 270
    expect after.text_at("stations.0.standing") == "clock_fault"
  })
}

test "coverage names a station that has arrivals but had no position" {
  with_server(() => {
    add_ring()
    coverage = admin().get("/events/{quake_on("2019-01-04", ["N"])}/coverage")
    expect coverage.body
      == `{"station_count":0,"largest_gap_degrees":360,"gaps_degrees":[360],"stations":[],"unplaced_stations":["N"]}`
    expect admin().get("/events/99/coverage").status() == 404
  })
}
