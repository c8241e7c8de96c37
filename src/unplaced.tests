import json
import keys
import server/scenarios { Reply }
import ./scenes {
  Limits, admin, ask, enter_arrivals, enter_event, enter_example, log_fault, three_stations,
  with_server,
}

with scenarios, Keys, keys.KeyChecks = scenes.test_keys()

// Each is a station, its number of events, and the first of them.
fn expect_unplaced(answer: Reply, entries: [(Str, Int, Int)]) {
  items = entries.map(((station, event_count, first_event_id)) => {
    json.object()
      .text("station", station)
      .put("event_count", event_count)
      .put("first_event_id", first_event_id)
      .finish()
  })

  expect answer.json_at("unplaced_stations") == "[{items.join(",")}]"
}

const adama_alone: Str = `[{"station":"ADAM","is_still_broken":true,"rescued_count":1,"rescued_event_ids":[1],"out_of_reach_count":0,"assumed_count":1}]`

test "the list of unplaced stations is there even when it's empty" {
  with_server(() => {
    enter_example()
    expect ask(three_stations, "until=2025-01-02T00:00:00Z").body
      == `{"events_considered":0,"events":[],"repairs":[],"unplaced_stations":[],"silent_stations":[]}`
    expect ask(three_stations, "until=").body
      == `{"events_considered":1,"events":[],"repairs":`
        + adama_alone
        + `,"unplaced_stations":[],"silent_stations":[]}`
  })
}

test "a selection lists the stations that have an arrival and had no position" {
  with_server(() => {
    enter_example()
    for code in ["DESE", "SEME"] {
      expect admin().post("/stations", scenes.station_json(code)).status() == 201
      _ = log_fault(code, "outage", "2024-12-20T00:00:00Z")
    }

    phases = [("DESE", "P", "2025-01-04T00:52:55Z"), ("DESE", "S", "2025-01-04T00:53:20Z")]
    expect enter_arrivals(1, phases).status() == 204
    expect_unplaced(ask(three_stations), [("DESE", 1, 1)])
    expect ask(three_stations).json_at("repairs") == adama_alone

    earlier = enter_event("2025-01-03T10:00:00Z", 9.05, 39.9)
    picks = [("SEME", "P", "2025-01-03T10:00:45Z"), ("DESE", "P", "2025-01-03T10:00:34Z")]
    expect enter_arrivals(earlier, picks).status() == 204
    expect_unplaced(ask(three_stations), [("DESE", 2, earlier), ("SEME", 1, earlier)])
    expect_unplaced(ask(three_stations, "from=2025-01-04T00:00:00Z"), [("DESE", 1, 1)])

    position = scenes.position_json(11.12, 39.64, starts_at: "2025-01-04T00:52:21Z")
    expect admin().post("/stations/DESE/positions", position).status() == 201
    for limits in [three_stations, Limits { ..three_stations, stations: 1 }] {
      expect_unplaced(ask(limits), [("DESE", 1, earlier), ("SEME", 1, earlier)])
    }
  })
}
