import keys
import tasks
import server/scenarios
import ./scenes { admin, station_json, with_server }

with scenarios, Keys, keys.KeyChecks = scenes.test_keys()

test "a code has one spelling" {
  with_server(() => {
    for code in ["furi", "FURI ", "", "FU/RI", "ABCDEFGHIJKLMNOPQ"] {
      expect admin().post("/stations", station_json(code)).status() == 400
    }

    expect admin().post("/stations", station_json("FURI")).text_at("code") == "FURI"
  })
}

test "when two technicians add a code at once, only one gets it" {
  with_server(() => {
    statuses = tasks.map_index(2, _ => admin().post("/stations", station_json("FURI")).status())
    expect statuses.sorted() == [201, 409]
  })
}

test "a station can only be deleted while nothing is logged for it" {
  with_server(() => {
    position_id = scenes.add_station("FURI", 8.9, 38.7)
    expect admin().delete("/stations/FURI").status() == 409
    expect admin().get("/stations").text_at("items.0.name") == "Station FURI"

    expect admin().delete("/positions/{position_id}").status() == 204
    expect admin().delete("/stations/FURI").status() == 204
    expect admin().get("/stations/FURI").status() == 404
  })
}

test "a fault or an arrival keeps a station from being deleted too" {
  with_server(() => {
    for code in ["AAE", "FURI"] {
      expect admin().post("/stations", station_json(code)).status() == 201
    }

    fault_id = scenes.log_fault("AAE", "clock", "2025-01-01T00:00:00Z")
    event_id = scenes.enter_event("2025-01-04T00:00:00Z", 9.3, 40.0)
    expect scenes.enter_arrivals(event_id, [("FURI", "P", "2025-01-04T00:00:21Z")]).status() == 204
    for code in ["AAE", "FURI"] { expect admin().delete("/stations/{code}").status() == 409 }

    expect admin().delete("/faults/{fault_id}").status() == 204
    expect admin().delete("/events/{event_id}").status() == 204
    for code in ["AAE", "FURI"] { expect admin().delete("/stations/{code}").status() == 204 }
  })
}
