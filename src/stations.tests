import json
import keys
import tasks
import server/scenarios
import ./scenes { admin, expect_refused, station_json, with_server }

with scenarios, Keys, keys.KeyChecks = scenes.test_keys()

test "a code has one spelling" {
  with_server(() => {
    for code in ["furi", "FURI ", "", "FU/RI", "ABCDEFGHIJKLMNOPQ"] {
      expect admin().post("/stations", station_json(code)).status() == 400
    }

    expect admin().post("/stations", station_json("FURI")).text_at("code") == "FURI"
  })
}

test "when two technicians add a code at once, only one gets it" {
  with_server(() => {
    statuses = tasks.map_index(2, _ => admin().post("/stations", station_json("FURI")).status())
    expect statuses.sorted() == [201, 409]
  })
}

test "a station can only be deleted while nothing is logged for it" {
  with_server(() => {
    position_id = scenes.add_station("FURI", 8.9, 38.7)
    expect admin().delete("/stations/FURI").status() == 409
    expect admin().get("/stations").text_at("items.0.name") == "Station FURI"

    expect admin().delete("/positions/{position_id}").status() == 204
    expect admin().delete("/stations/FURI").status() == 204
    expect admin().get("/stations/FURI").status() == 404
  })
}

test "a fault or an arrival keeps a station from being deleted too" {
  with_server(() => {
    for code in ["AAE", "FURI"] {
      expect admin().post("/stations", station_json(code)).status() == 201
    }

    fault_id = scenes.log_fault("AAE", "clock", "2025-01-01T00:00:00Z")
    event_id = scenes.enter_event("2025-01-04T00:00:00Z", 9.3, 40.0)
    expect scenes.enter_arrivals(event_id, [("FURI", "P", "2025-01-04T00:00:21Z")]).status() == 204
    for code in ["AAE", "FURI"] { expect admin().delete("/stations/{code}").status() == 409 }

    expect admin().delete("/faults/{fault_id}").status() == 204
    expect admin().delete("/events/{event_id}").status() == 204
    for code in ["AAE", "FURI"] { expect admin().delete("/stations/{code}").status() == 204 }
  })
}

test "a station's name has 1 to 200 characters, however many bytes they take" {
  with_server(() => {
    for length in [0, 201, 200] {
      body = json.object().text("code", "FURI").text("name", "አ".repeat(length)).finish()
      reply = admin().post("/stations", body)
      if length == 200 {
        expect reply.status() == 201
      } else {
        expect_refused(reply, field: "name")
      }
    }
  })
}

test "a page has 500 stations at most" {
  with_server(() => {
    scenes.enter_example()
    for n in 1..=600 {
      expect admin().post("/stations", station_json("R{n}")).status() == 201
    }

    first = admin().get("/stations")
    expect first.int_at("items.size") == 500
    rest = admin().get("/stations?after={first.text_at("next")}")
    expect rest.int_at("items.size") == 103 and not rest.body.contains("next")

    expect admin().get("/stations?limit=500").body == first.body
    for limit in ["0", "501", ""] {
      expect_refused(admin().get("/stations?limit={limit}"), field: "limit")
    }
  })
}
