import keys
import tasks
import server/scenarios { Reply, TestClient }
import ./scenes { add_station, admin, position_json, reach_json, set_reach, with_server }

with scenarios, Keys, keys.KeyChecks = scenes.test_keys()

test "a station moves once its last position has ended" {
  with_server(() => {
    first = add_station("FURI", 8.9, 38.7)
    moved = position_json(9.1, 38.8, "2024-05-01T00:00:00Z")
    refusal = admin().post("/stations/FURI/positions", moved)
    expect refusal.status() == 409 and refusal.contains("another position")

    expect admin().patch("/positions/{first}", `{"ends_at":"2024-05-01T03:00:00+03:00"}`).status()
      == 200
    expect admin().post("/stations/FURI/positions", moved).status() == 201
    expect admin().patch("/positions/{first}", `{"ends_at":null}`).status() == 409

    history = admin().get("/stations/FURI")
    expect history.text_at("positions.0.ends_at") == "2024-05-01T00:00:00.000Z"
    expect history.json_at("positions.1.latitude") == "9.1"
  })
}

test "a position has to be on the globe, at a known station, and end after it starts" {
  with_server(() => {
    id = add_station("FURI", 8.9, 38.7)
    expect admin().post("/stations/AAE/positions", position_json(9.0, 38.0)).status() == 404
    for change in [
      `{"latitude":90.1}`,
      `{"longitude":-181}`,
      `{"ends_at":"2020-01-01T00:00:00Z"}`,
    ] {
      expect admin().patch("/positions/{id}", change).status() == 400
    }
  })
}

test "when two technicians place a station at once, only one does" {
  with_server(() => {
    _ = admin().post("/stations", scenes.station_json("FURI"))
    statuses = tasks.map_index(
      2,
      i => admin().post("/stations/FURI/positions", position_json(F64(i), 38.0)).status(),
    )
    expect statuses.sorted() == [201, 409]
  })
}

test "a correction leaves the other fields exactly as they were" {
  with_server(() => {
    _ = admin().post("/stations", scenes.station_json("FURI"))
    starts_at =
      each("2020-01-01T00:00:00.123456Z", "0001-01-01T00:00:00.000Z", "9999-12-31T23:59:59.999Z")
    id = admin().post("/stations/FURI/positions", position_json(8.9, 38.7, starts_at)).int_at("id")
    expect admin().patch("/positions/{id}", `{"latitude":9}`).status() == 200
    expect admin().get("/stations/FURI").text_at("positions.0.starts_at") == starts_at
  })
}

// ## Reaches

fn add_with_reach(code: Str, reach: Str, by: TestClient = admin()) -> Reply {
  by.post("/stations/{code}/positions", scenes.with_reach(position_json(8.9, 38.7), reach))
}

fn shown_reach() -> Text { admin().get("/stations/FURI").json_at("positions.0.reach") }

test "a reach is shown wherever its position is, exactly as it was given" {
  with_server(() => {
    _ = admin().post("/stations", scenes.station_json("FURI"))
    for short in [
      Text("1:50.000,2:110.000"),
      "-10:0.000,10:20100.000",
      "-5e-324:1.000,0:2.000,5e-324:3.000",
      "0.1:0.001,0.10000000000000002:0.001",
      scenes.many_steps(30),
    ] {
      reach = reach_json(short)
      added = add_with_reach("FURI", reach)
      expect added.status() == 201 and added.json_at("reach") == reach and shown_reach() == reach
      expect admin().delete("/positions/{added.int_at("id")}").status() == 204
    }
  })
}

test "a correction replaces a reach whole, null removes it, and any other keeps it" {
  with_server(() => {
    id = add_station("FURI", 8.9, 38.7)
    without = admin().get("/stations/FURI").body
    expect not without.contains("reach")

    for reach in [reach_json("1:30.000,2:60.000,3:200.000"), reach_json("2:50.000")] {
      expect set_reach(id, reach).json_at("reach") == reach and shown_reach() == reach
      for other in [`{"latitude":9}`, `{"latitude":8.9}`, "\{}"] {
        expect admin().patch("/positions/{id}", other).json_at("reach") == reach
        expect shown_reach() == reach
      }
    }

    expect set_reach(id, "null").status() == 200
    expect admin().get("/stations/FURI").body == without
  })
}

test "any other reach is refused, and nothing is saved" {
  bad_steps: List<Text> = [
    "",
    "2:50,2:60",
    "2:50,1:60",
    "-0.0:50,0:60",
    "1:60,2:50",
    "1:50,2:60,3:59.999",
    "1:50.0001",
    "1:50.0000000000000000001",
    "1:-0.001",
    "1:20100.001",
    "1:1e40",
    "-10.001:50",
    "10.001:50",
    "1e999:50",
    "1",
    "1:null",
    "null:50",
    `"1":50`,
    `1:"50"`,
    scenes.many_steps(31),
  ]
  bad_shapes: List<Text> = [
    `"1:50"`,
    "50",
    "false",
    "\{}",
    "[null]",
    "[[1,50]]",
    `{"magnitude":1,"max_km":50}`,
    `[{"max_km":50}]`,
    `[{"magnitude":1,"max_km":50,"min_km":5}]`,
  ]

  with_server(() => {
    id = add_station("FURI", 8.9, 38.7)
    expect set_reach(id, reach_json("2:50")).status() == 200
    _ = admin().post("/stations", scenes.station_json("BARE"))
    before = admin().get("/stations/FURI").body
    for reach in bad_steps.map(short => reach_json(short)) + bad_shapes {
      for refusal in [
        add_with_reach("BARE", reach),
        admin().patch("/positions/{id}", `{"latitude":9,"reach":` + reach + "}"),
      ] {
        expect refusal.status() == 400 and refusal.text_at("field").starts_with("reach")
      }
    }

    expect set_reach(id, reach_json("2:60"), by: scenes.new_user(:analyst)).status() == 403
    expect admin().get("/stations/FURI").body == before
    expect admin().get("/stations/BARE").json_at("positions") == "[]"
  })
}

test "a reach and another correction that are made at once are both kept" {
  with_server(() => {
    id = add_station("FURI", 8.9, 38.7)
    expect set_reach(id, reach_json("1:30")).status() == 200
    reach = reach_json("2:50.000")
    statuses = tasks.all(
      () => set_reach(id, reach).status(),
      () => admin().patch("/positions/{id}", `{"latitude":9}`).status(),
    )

    expect statuses == (200, 200) and shown_reach() == reach
    expect admin().get("/stations/FURI").json_at("positions.0.latitude") == "9"
  })
}

test "a position that's sent again with its key is added once, and shown with its reach" {
  with_server(() => {
    _ = admin().post("/stations", scenes.station_json("FURI"))
    (client, reach) = (admin().with_header("idempotency-key", "once"), reach_json("2:50.000"))
    for _ in 0..2 {
      added = add_with_reach("FURI", reach, by: client)
      expect added.status() == 201 and added.int_at("id") == 1 and added.json_at("reach") == reach
    }
  })
}
