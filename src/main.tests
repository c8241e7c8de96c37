// Who may do what, and what holds across all of the routes.
import keys
import server/access_test { Customer }
import server/request_search
import server/scenarios { Reply, TestClient, anonymous, kill, start }
import server/test_db
import ./scenes {
  admin, any_station, ask, event_json, new_user, position_json, station_json, with_server,
}

with scenarios, Keys, KeyChecks = scenes.test_keys()

test "only an admin hands out tokens, and a new token ends the last one" {
  with_server(() => {
    technician = new_user(:technician)
    expect technician.post("/stations", station_json("FURI")).status() == 201
    expect technician.post("/accounts/2/token", "").status() == 403
    expect admin().post("/accounts/2/token", "").status() == 201
    expect technician.post("/stations", station_json("AAE")).status() == 401
    expect anonymous().post("/stations", station_json("AAE")).status() == 401
  })
}

const fault_json: Str = `{"kind":"clock","starts_at":"2025-01-01T00:00:00Z"}`

const arrivals_json: Str =
  `{"arrivals":[{"station":"FURI","phase":"P","time":"2025-01-04T00:00:21Z"}]}`

data Write { role: Role, method: Text, path: Text, body: Text = "" }

// Every route that writes, in an order in which each succeeds, and the role that it's for.
fn writes() -> List<Write> {
  [
    Write { role: :technician, method: "POST", path: "/stations", body: station_json("FURI") },
    Write {
      role: :technician,
      method: "POST",
      path: "/stations/FURI/positions",
      body: position_json(8.9, 38.7),
    },
    Write { role: :technician, method: "POST", path: "/stations/FURI/faults", body: fault_json },
    Write {
      role: :analyst,
      method: "POST",
      path: "/events",
      body: event_json("2025-01-04T00:00:00Z", 9.3, 40.0),
    },
    Write { role: :analyst, method: "POST", path: "/events/1/arrivals", body: arrivals_json },
    Write { role: :technician, method: "PATCH", path: "/positions/1", body: `{"latitude":9}` },
    Write { role: :technician, method: "PATCH", path: "/faults/1", body: `{"kind":"outage"}` },
    Write { role: :analyst, method: "PATCH", path: "/events/1", body: `{"latitude":9}` },
    Write { role: :analyst, method: "DELETE", path: "/events/1/arrivals/FURI/P" },
    Write { role: :analyst, method: "DELETE", path: "/events/1" },
    Write { role: :technician, method: "DELETE", path: "/faults/1" },
    Write { role: :technician, method: "DELETE", path: "/positions/1" },
    Write { role: :technician, method: "DELETE", path: "/stations/FURI" },
    Write { role: :admin, method: "POST", path: "/accounts", body: `{"name":"bo","role":"admin"}` },
    Write { role: :admin, method: "POST", path: "/accounts/2/token" },
  ]
}

test "each write is for one role, and the others are refused" {
  with_server(() => {
    users = Role.all.map(role => new_user(role))
    for write in writes() {
      expect anonymous().call(write.method, write.path, write.body).status() == 401
      for role in Role.all {
        if role == write.role or role is :admin { continue }
        expect users[Int(role)].call(write.method, write.path, write.body).status() == 403
      }

      expect 200
        <= users[Int(write.role)].call(write.method, write.path, write.body).status()
        <= 204
    }
  })
}

fn stored_rows() -> List<List<Text?>> {
  test_db.rows("""
    select s::text from station s union all select p::text from station_position p
    union all select f::text from fault f union all select e::text from event e
    union all select a::text from arrival a union all select u::text from account u
    order by 1
    """)
}

// Sends the write with something added that it would have to ignore. It's refused, after a stranger
// or another role has been, and changes nothing.
fn Write.refusal_with(self, query: Str, body: Str, researcher: TestClient) -> Reply {
  (path, before) = ("{@path}?{query}", stored_rows())
  expect anonymous().call(@method, path, body).status() == 401
  expect researcher.call(@method, path, body).status() == 403
  refusal = admin().call(@method, path, body)
  expect refusal.status() == 400 and stored_rows() == before
  refusal
}

type Extra = Text where 1 <= it.size <= 200

test "no write is carried out with a name in its query, nor a deletion with a body" (extra: Extra) {
  with_server(() => {
    _ = new_user(:analyst)  // The last write replaces this account's token.
    researcher = new_user(:researcher)
    for write in writes() {
      for value in ["", "=1"] {
        refusal = write.refusal_with("{extra.percent_encode()}{value}", write.body, researcher)
        expect refusal.text_at("field") == extra
      }

      if write.method == "DELETE" { _ = write.refusal_with("", extra, researcher) }
      expect 200 <= admin().call(write.method, "{write.path}?", write.body).status() <= 204
    }
  })
}

// Leaves one row in each table.
fn add_rows() {
  for write in writes() {
    if write.method == "POST" and write.role != :admin {
      expect 200 <= admin().post(write.path, write.body).status() <= 204
    }
  }
}

test "every role reads the same answers, even after a crash, and a stranger reads nothing" {
  with_server(() => {
    add_rows()
    paths: List<Text> = [
      "/stations",
      "/stations/FURI",
      "/events",
      "/events/1",
      "/events/1/coverage",
      scenes.selection_path(any_station),
    ]
    answers = paths.map(path => admin().get(path).body)
    kill()
    start([])

    users = Role.all.map(role => new_user(role))
    for at, path in paths {
      expect anonymous().get(path).status() == 401
      for user in users {
        reply = user.get(path)
        expect reply.status() == 200 and reply.body == answers[at]
      }
    }
  })
}

test "an admin can look up whose account is whose" {
  with_server(() => {
    expect new_user(:analyst).get("/accounts").status() == 403
    expect admin().get("/accounts").json_at("items.1")
      == `{"id":2,"name":"analyst","role":"analyst"}`
  })
}

fn set_up_users(name: Str) -> Customer {
  if name == access_test.names[0] { add_rows() }
  _ = admin().post("/stations", station_json("SPARE"))
  _ = admin().delete("/stations/SPARE")
  _ = ask(any_station)
  Customer { people: [new_user(:admin), new_user(:technician), new_user(:analyst)] }
}

// The search can't make up a reach that rises, and it tries whichever fields the set-up sent.
fn send_optional_fields(code: Str) {
  earlier = scenes.with_reach(
    `{"latitude":9,"longitude":38,"starts_at":"2019-01-01T00:00:00Z","ends_at":"2020-01-01T00:00:00Z"}`,
    scenes.reach_json("1:50,2:110"),
  )
  position_id = admin().post("/stations/{code}/positions", earlier).int_at("id")
  expect admin().patch("/positions/{position_id}", earlier).status() == 200

  event =
    `{"origin_time":"2025-01-04T00:00:00Z","latitude":9,"longitude":40,"depth_km":5,"magnitude":2}`
  event_id = admin().post("/events", event).int_at("id")
  expect admin().patch("/events/{event_id}", event).status() == 200
  expect admin().get("/events/{event_id}/coverage?default_reach=1:50").status() == 200
  expect ask(any_station, "min_s_stations=1&default_reach=1:50").status() == 200
}

fn set_up_roles(name: Str) -> Customer {
  code = name.upper_ascii()
  _ = scenes.add_station(code, 8.9, 38.7)
  send_optional_fields(code)
  _ = scenes.log_fault(code, "clock", "2025-01-01T00:00:00Z")
  id = scenes.enter_event("2025-01-04T00:00:00Z", 9.3, 40.0)
  expect scenes.enter_arrivals(id, [(code, "P", "2025-01-04T00:00:21Z")]).status() == 204
  _ = admin().post("/stations", station_json("SPARE"))
  _ = admin().get("/stations?after={admin().get("/stations?limit=1").text_at("next")}")
  _ = admin().delete("/stations/SPARE")
  _ = ask(any_station)
  (technician, analyst, researcher) =
    (new_user(:technician), new_user(:analyst), new_user(:researcher))
  Customer {
    people: [technician, analyst, researcher],
    staff: [admin()],
    staff_only: ["/accounts/*"],
    never_changes: [
      ([analyst, researcher], "select * from station"),
      ([analyst, researcher], "select * from station_position"),
      ([analyst, researcher], "select * from fault"),
      ([technician, researcher], "select * from event"),
      ([technician, researcher], "select * from arrival"),
      ([technician, analyst, researcher], "select id, name, role, token_hash::text from account"),
    ],
  }
}

// This finds the routes by itself, so it covers those that `writes` doesn't list.
test "no route lets a role change another's tables" {
  set_time_limit(5m)
  access_test.run(with_server, set_up_roles, [:shared("/*")], read_rows: test_db.rows)
}

test "no sequence of requests gets a 500" (seed: request_search.Seed) {
  set_time_limit(5m)
  request_search.run(with_server, seed, set_up_users, requests: 250)
}
