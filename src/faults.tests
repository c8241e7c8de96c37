import keys
import server/scenarios
import ./scenes { log_fault, add_station, admin, with_server }

with scenarios, Keys, keys.KeyChecks = scenes.test_keys()

test "a fault is logged, ended and withdrawn" {
  with_server(() => {
    _ = add_station("FURI", 8.9, 38.7)
    outage = log_fault("FURI", "outage", "2024-06-01T00:00:00Z")
    clock = log_fault("FURI", "clock", "2024-05-01T00:00:00Z")
    expect admin().patch("/faults/{clock}", `{"ends_at":"2024-07-01T00:00:00Z"}`).status() == 200

    history = admin().get("/stations/FURI")
    expect history.text_at("faults.0.kind") == "clock"
    expect history.text_at("faults.0.ends_at") == "2024-07-01T00:00:00.000Z"
    expect history.int_at("faults.1.id") == outage

    expect admin().delete("/faults/{outage}").status() == 204
    expect admin().delete("/faults/{outage}").status() == 404
    expect admin().get("/stations/FURI").int_at("faults.size") == 1
  })
}

test "a fault has a known kind and station, and ends after it starts" {
  with_server(() => {
    _ = add_station("FURI", 8.9, 38.7)
    id = log_fault("FURI", "clock", "2024-05-01T00:00:00Z")
    expect admin().patch("/faults/{id}", `{"kind":"goats"}`).status() == 400
    expect admin().patch("/faults/{id}", `{"ends_at":"2024-04-01T00:00:00Z"}`).status() == 400

    body = `{"kind":"clock","starts_at":"2024-05-01T00:00:00Z"}`
    expect admin().post("/stations/AAE/faults", body).status() == 404
  })
}
