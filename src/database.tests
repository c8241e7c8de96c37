import keys
import server/scenarios
import ./scenes { add_station, admin, with_server }

with scenarios, Keys, keys.KeyChecks = scenes.test_keys()

test "a fault can't end in the year 10000, even by its offset" {
  with_server(() => {
    _ = add_station("FURI", 8.9, 38.7)
    body =
      `{"kind":"outage","starts_at":"2025-01-01T00:00:00Z","ends_at":"9999-12-31T23:59:59-03:00"}`
    expect admin().post("/stations/FURI/faults", body).status() == 400
  })
}
