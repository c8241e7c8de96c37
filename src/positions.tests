import keys
import tasks
import server/scenarios
import ./scenes { add_station, admin, position_json, with_server }

with scenarios, Keys, keys.KeyChecks = scenes.test_keys()

test "a station moves once its last position has ended" {
  with_server(() => {
    first = add_station("FURI", 8.9, 38.7)
    moved = position_json(9.1, 38.8, "2024-05-01T00:00:00Z")
    refusal = admin().post("/stations/FURI/positions", moved)
    expect refusal.status() == 409 and refusal.contains("another position")

    expect admin().patch("/positions/{first}", `{"ends_at":"2024-05-01T03:00:00+03:00"}`).status()
      == 200
    expect admin().post("/stations/FURI/positions", moved).status() == 201
    expect admin().patch("/positions/{first}", `{"ends_at":null}`).status() == 409

    history = admin().get("/stations/FURI")
    expect history.text_at("positions.0.ends_at") == "2024-05-01T00:00:00.000Z"
    expect history.json_at("positions.1.latitude") == "9.1"
  })
}

test "a position has to be on the globe, at a known station, and end after it starts" {
  with_server(() => {
    id = add_station("FURI", 8.9, 38.7)
    expect admin().post("/stations/AAE/positions", position_json(9.0, 38.0)).status() == 404
    for change in [
      `{"latitude":90.1}`,
      `{"longitude":-181}`,
      `{"ends_at":"2020-01-01T00:00:00Z"}`,
    ] {
      expect admin().patch("/positions/{id}", change).status() == 400
    }
  })
}

test "when two technicians place a station at once, only one does" {
  with_server(() => {
    _ = admin().post("/stations", scenes.station_json("FURI"))
    statuses = tasks.map_index(
      2,
      i => admin().post("/stations/FURI/positions", position_json(F64(i), 38.0)).status(),
    )
    expect statuses.sorted() == [201, 409]
  })
}

test "a correction leaves the other fields exactly as they were" {
  with_server(() => {
    _ = admin().post("/stations", scenes.station_json("FURI"))
    starts_at =
      each("2020-01-01T00:00:00.123456Z", "0001-01-01T00:00:00.000Z", "9999-12-31T23:59:59.999Z")
    id = admin().post("/stations/FURI/positions", position_json(8.9, 38.7, starts_at)).int_at("id")
    expect admin().patch("/positions/{id}", `{"latitude":9}`).status() == 200
    expect admin().get("/stations/FURI").text_at("positions.0.starts_at") == starts_at
  })
}
