import keys
import server/scenarios
import ./scenes { add_station, admin, with_server }

with scenarios, Keys, keys.KeyChecks = scenes.test_keys()

test "a fault can't end in the year 10000, even by its offset" {
  with_server(() => {
    _ = add_station("FURI", 8.9, 38.7)
    body =
      `{"kind":"outage","starts_at":"2025-01-01T00:00:00Z","ends_at":"9999-12-31T23:59:59-03:00"}`
    expect admin().post("/stations/FURI/faults", body).status() == 400
  })
}

// Each is a method, a path and a body, in which TIME stands for the time that's tried.
const writes_of_any_time: List<(Text, Text, Text)> = [
  ("POST", "/stations/BARE/positions", `{"latitude":9,"longitude":40,"starts_at":"TIME"}`),
  ("PATCH", "/positions/1", `{"starts_at":"TIME"}`),
  ("POST", "/stations/BARE/faults", `{"kind":"clock","starts_at":"TIME"}`),
  ("PATCH", "/faults/1", `{"starts_at":"TIME"}`),
  ("POST", "/events", `{"latitude":9,"longitude":40,"origin_time":"TIME"}`),
  ("PATCH", "/events/1", `{"origin_time":"TIME"}`),
]

// These follow a start or an origin time, so they can only be too late.
const writes_of_a_later_time: List<(Text, Text, Text)> = [
  ("PATCH", "/positions/2", `{"ends_at":"TIME"}`),
  ("PATCH", "/faults/2", `{"ends_at":"TIME"}`),
  ("POST", "/events/1/arrivals", `{"arrivals":[{"station":"FURI","phase":"P","time":"TIME"}]}`),
]

fn try_edge(writes: [(Text, Text, Text)], edge: Str, beyond: [Str]) {
  with_server(() => {
    for code in ["FURI", "AAE"] {
      _ = add_station(code, 8.9, 38.7)
      _ = scenes.log_fault(code, "clock", "2025-01-01T00:00:00Z")
    }

    _ = admin().post("/stations", scenes.station_json("BARE"))
    _ = scenes.enter_event("2025-01-04T00:00:00Z", 9.3, 40.0)
    for (method, path, body) in writes {
      for time in beyond {
        expect admin().call(method, path, body.replace("TIME", time)).status() == 400
      }

      expect 200 <= admin().call(method, path, body.replace("TIME", edge)).status() <= 204
    }
  })
}

test "each stored time may be as early as RFC 3339 can write in UTC, and no earlier" {
  beyond = ["0000-01-01T00:59:59.999999+01:00", "-000001-01-01T00:00:00Z"]
  try_edge(writes_of_any_time, "0000-01-01T00:00:00Z", beyond)
}

test "each stored time may be as late as RFC 3339 can write in UTC, and no later" {
  beyond = ["9999-12-31T23:00:00-01:00", "+010000-01-01T00:30:00Z"]
  try_edge(writes_of_any_time + writes_of_a_later_time, "9999-12-31T23:59:59.999999Z", beyond)
}
