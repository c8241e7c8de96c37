// No request is carried out with a name in its query ignored. main.tests tries each write.
import keys
import server/scenarios { Reply, anonymous }
import ./scenes { admin, enter_event, selection_path, three_stations, with_server }

with scenarios, Keys, keys.KeyChecks = scenes.test_keys()

test "a mistyped name is refused, and doesn't select the wrong events" {
  with_server(() => {
    _ = enter_event("2025-01-04T00:52:21Z", 9.05, 39.9)
    for (path, name) in [
      (selection_path(three_stations, "to=2025-01-02T00:00:00Z"), "to"),
      (selection_path(three_stations, "min_magnitude=3"), "min_magnitude"),
      (selection_path(three_stations, "Until="), "Until"),
      ("/events/1/coverage?reach=1:50", "reach"),
      ("/events/99/coverage?reach=1:50", "reach"),
      ("/events?from=2025-01-01T00:00:00Z", "from"),
    ] {
      refusal = admin().get(path)
      scenes.expect_refused(refusal, field: name)
      expect anonymous().get(path).status() == 401
    }
  })
}

test "a deletion that names one pick doesn't take the whole event" {
  with_server(() => {
    scenes.enter_example()
    path = "/events/1?station=ANKE&phase=P"
    refusal = admin().delete(path)
    scenes.expect_refused(refusal, field: "station")
    expect anonymous().delete(path).status() == 401
    expect scenes.new_user(:researcher).delete(path).status() == 403
    with_body = admin().call("DELETE", "/events/1", `{"station": "ANKE", "phase": "P"}`)
    expect with_body.status() == 400
    expect with_body.text_at("error") == "This route doesn't take a body."
    expect admin().delete("/events/one").status() == 404
    expect admin().get("/events/1").int_at("arrivals.size") == 3
  })
}

test "a deletion with an empty idempotency key is refused in the same words as one with a body" {
  with_server(() => {
    scenes.enter_example()

    // The client would leave out an empty header, and HTTP trims the space.
    refusal = admin().with_header("idempotency-key", " ").delete("/events/1")
    expect refusal.status() == 400 and refusal.text_at("error") == "This route doesn't take a body."
    expect admin().get("/events/1").status() == 200
  })
}

test "a field that's sent in the query is refused, and nothing is saved without it" {
  with_server(() => {
    scenes.enter_example()
    fault = `{"kind":"clock","starts_at":"2024-06-01T00:00:00Z"}`
    for (refusal, name) in [
      (admin().post("/stations/AWSH/faults?ends_at=2024-06-02T00:00:00Z", fault), "ends_at"),
      (admin().get("/events/1?station=ANKE"), "station"),
      (admin().post("/accounts?role", `{"name":"bo","role":"analyst"}`), "role"),
    ] {
      scenes.expect_refused(refusal, field: name)
    }

    expect admin().get("/stations/AWSH").int_at("faults.size") == 0
    expect admin().get("/accounts").int_at("items.size") == 1
  })
}

test "a bad id in the path is reported ahead of a name only if the route has a query" {
  with_server(() => {
    expect admin().get("/events/one/coverage?x=1").status() == 404
    scenes.expect_refused(admin().get("/events/one?x=1"), field: "x")
  })
}

test "a health check may have any query, and another request an empty one" {
  with_server(() => {
    scenes.enter_example()
    expect anonymous().get("/healthz?x=1").status() == 200
    expect admin().delete("/events/1/arrivals/AWSH/S?").status() == 204
  })
}

// ## Any name, on any route that reads

// The names that each route takes, as README.md gives them.
table Route | path: Str            | names: Str {
  selection | "/selection"         | "min_stations max_nearest_km max_gap_degrees min_s_stations from until default_reach"
  coverage  | "/events/1/coverage" | "default_reach"
  stations  | "/stations"          | "after limit"
  events    | "/events"            | "after limit"
  accounts  | "/accounts"          | "after limit"
  station   | "/stations/AWSH"     | ""
  event     | "/events/1"          | ""
}

table Name        | good_value: Str {
  min_stations    | "3"
  max_nearest_km  | "50"
  max_gap_degrees | "180"
  min_s_stations  | "2"
  from            | "2025-01-01T00:00:00Z"
  until           | ""
  default_reach   | "1:50,2:110"
  after           | ""
  limit           | "1"
}

fn Route.takes(self, name: Str) -> Bool { @names.words().has(name) }

// A query that has each of the route's names, apart from `left_out`.
fn Route.good_pairs(self, left_out: Str = "") -> List<Text> {
  Name.all
    .filter(each => @takes(each.name) and each.name != left_out)
    .map(each => "{each.name}={each.good_value}")
}

fn Route.get(self, pairs: [Text]) -> Reply { admin().get("{@path}?{pairs.join("&")}") }

// Wherever the name stands, and whatever follows it, the reply is a refusal that names it.
fn Route.expect_refusal(self, name: Str, beside: [Text]) {
  for value in ["", "=", "=1"] {
    pair = List.filled(1, "{name.percent_encode()}{value}")
    for pairs in [pair + beside, beside + pair] {
      refusal = @get(pairs)
      scenes.expect_refused(refusal, field: name)
    }
  }
}

type AnyName = Text where 1 <= it.size <= 200

test "a route refuses every name that it doesn't take" (name: AnyName) {
  with_server(() => {
    for route in Route.all {
      if not route.takes(name) { route.expect_refusal(name, beside: route.good_pairs()) }
    }
  })
}

test "a slip in a name is what's reported, even if that leaves out one that's needed" {
  route = each(Route.all)
  with_server(() => {
    for meant in Name.all {
      name = meant.name
      slips = [name.upper_ascii(), "{name}s", "{name} ", "{name}[]", Text(name[1..])]
      for slip in slips {
        route.expect_refusal(slip, beside: route.good_pairs(left_out: name))
      }

      if not route.takes(name) { route.expect_refusal(name, beside: route.good_pairs()) }
    }
  })
}

test "a value with no name is refused too" {
  with_server(() => {
    for route in Route.all {
      expect route.get(route.good_pairs() + ["=3"]).status() == 400
    }
  })
}

test "a route takes each of its own names, even with a letter escaped or a spare &" {
  with_server(() => {
    scenes.enter_example()
    for route in Route.all {
      pairs = route.good_pairs()
      reply = route.get(pairs)
      expect reply.status() == 200
      expect route.get(pairs.map(pair => "&%{Int(pair[0]).hex(2)}{pair[1..]}&")).body == reply.body
    }
  })
}

// ## A default reach

fn ask_with_default(short: Str) -> List<Reply> {
  [Route.selection, Route.coverage].map(route => {
    route.get(route.good_pairs(left_out: "default_reach") + ["default_reach={short}"])
  })
}

test "a default reach may be empty, or at any of a reach's limits" {
  with_server(() => {
    scenes.enter_example()
    for short in [
      Text(""),
      "-10:0,10:20100",
      "1:0.001,1.01:0.001",
      "1%3A50%2C2%3A110",
      scenes.many_steps(30),
    ] {
      expect ask_with_default(short).all(reply => reply.status() == 200)
    }
  })
}

test "any other default reach is refused" {
  bad: List<Text> = [
    "2:100,1:50",
    "1:50,1:60",
    "1:60,2:50",
    "2",
    "2:",
    ":50",
    "1:50,",
    ",1:50",
    ",",
    "1:50,,2:60",
    "1:50:60",
    "1:50;2:60",
    "1:50,%202:60",
    "%20",
    "1:50.0001",
    "1:-0.001",
    "1:20100.001",
    "1:1e40",
    "-10.001:50",
    "10.001:50",
    "nan:50",
    "inf:50",
    "1:nan",
    "null",
    "%FF:50",
    "1:50&default_reach=2:60",
    scenes.many_steps(31),
  ]

  with_server(() => {
    scenes.enter_example()
    for short in bad {
      for refusal in ask_with_default(short) {
        scenes.expect_refused(refusal, field: "default_reach")
      }
    }
  })
}
