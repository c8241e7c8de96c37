import json
import keys
import server/scenarios
import ./scenes { admin, enter_event, event_json, with_server }

with scenarios, Keys, keys.KeyChecks = scenes.test_keys()

test "an event is entered, relocated and deleted" {
  with_server(() => {
    id = enter_event("2025-01-04T00:52:21Z", 9.3, 40.0)
    expect admin().patch("/events/{id}", `{"latitude":9.4,"magnitude":-0.5}`).status() == 200
    for change in [
      `{"latitude":91}`,
      `{"magnitude":45}`,
      `{"depth_km":8000}`,
      `{"depth_km":1e999}`,
    ] {
      expect admin().patch("/events/{id}", change).status() == 400
    }

    event = admin().get("/events/{id}")
    expect event.json_at("latitude") == "9.4" and event.json_at("magnitude") == "-0.5"
    expect admin().delete("/events/{id}").status() == 204
    expect admin().get("/events/{id}").status() == 404
  })
}

test "a depth and a magnitude may be at their limits, and not past them" {
  with_server(() => {
    id = enter_event("2025-01-04T00:52:21Z", 9.3, 40.0)
    for (field, limit, past) in [
      ("depth_km", -10.0, -10.1),
      ("depth_km", 1000.0, 1000.1),
      ("magnitude", -10.0, -10.1),
      ("magnitude", 10.0, 10.1),
    ] {
      expect admin().patch("/events/{id}", json.object().put(field, limit).finish()).status() == 200
      expect admin().patch("/events/{id}", json.object().put(field, past).finish()).status() == 400
    }
  })
}

test "a body may have 64 KiB" {
  with_server(() => {
    body = event_json("2025-01-04T00:52:21Z", 9.3, 40.0)
    expect admin().post("/events", body.pad_end(65_536)).status() == 201
    expect admin().post("/events", body.pad_end(65_537)).status() == 413
  })
}

test "events are listed by origin time" {
  with_server(() => {
    later = enter_event("2025-01-05T00:00:00Z", 9.3, 40.0)
    earlier = enter_event("2025-01-04T00:00:00Z", 9.3, 40.0)
    page = admin().get("/events?limit=1")
    expect page.int_at("items.0.id") == earlier
    expect admin().get("/events?after={page.text_at("next")}").int_at("items.0.id") == later
  })
}

test "a retry doesn't enter an event twice, even if a reply is lost" {
  with_server(() => {
    analyst = admin().with_header("idempotency-key", "k")
    body = event_json("2025-01-04T00:52:21Z", 9.3, 40.0)
    _ = simulate(only: [:lost_reply], () => analyst.post("/events", body))
    expect analyst.post("/events", body).status() == 201
    expect admin().get("/events").int_at("items.size") == 1
  })
}

test "a key repeats only the same request, and a query is refused before the key is looked at" {
  with_server(() => {
    scenes.enter_example()
    analyst = admin().with_header("idempotency-key", "k")
    body = event_json("2025-02-01T00:00:00Z", 9.0, 40.0)
    for _ in 0..2 {
      reply = analyst.post("/events", body)
      expect reply.status() == 201 and reply.int_at("id") == 2
    }

    other = analyst.post("/events", event_json("2025-02-01T00:00:00Z", 8.0, 40.0))
    expect other.status() == 409 and other.text_at("code") == "key_reused"
    scenes.expect_refused(analyst.post("/events?x", body), field: "x")
    expect admin().get("/events").int_at("items.size") == 2
  })
}

test "a time is cut to the microsecond, and never rounded up" {
  with_server(() => {
    for micros in ["123456", "999999"] {
      id = enter_event("2025-01-04T00:00:00.{micros}9Z", 9.0, 40.0)
      expect admin().get("/events/{id}").text_at("origin_time") == "2025-01-04T00:00:00.{micros}Z"
    }
  })
}
