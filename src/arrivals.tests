import keys
import tasks
import time
import server/scenarios { Reply, set_peer, wait }
import ./scenes { add_station, admin, enter_arrivals, enter_event, with_server }

with scenarios, Keys, keys.KeyChecks = scenes.test_keys()

fn set_up() -> Int {
  _ = add_station("FURI", 8.9, 38.7)
  enter_event("2025-01-04T00:00:00Z", 9.3, 40.0)
}

const p_wave: (Str, Str, Str) = ("FURI", "P", "2025-01-04T00:00:21.250Z")
const s_wave: (Str, Str, Str) = ("FURI", "S", "2025-01-04T00:00:37Z")

test "arrivals are shown with their event, and go when it does" {
  with_server(() => {
    id = set_up()
    expect enter_arrivals(id, [s_wave, p_wave]).status() == 204
    expect admin().get("/events/{id}").text_at("arrivals.0.time") == p_wave.2

    expect admin().delete("/events/{id}/arrivals/FURI/P").status() == 204
    expect admin().get("/events/{id}").text_at("arrivals.0.phase") == "S"

    expect admin().delete("/events/{id}").status() == 204
    expect enter_arrivals(id, [p_wave]).status() == 404
  })
}

test "one bad arrival refuses the whole batch" {
  with_server(() => {
    id = set_up()
    unknown = enter_arrivals(id, [p_wave, ("AAE", "P", p_wave.2)])
    expect unknown.status() == 400 and unknown.text_at("field") == "arrivals[1].station"

    repeated = enter_arrivals(id, [p_wave, s_wave, p_wave])
    expect repeated.status() == 409 and repeated.text_at("field") == "arrivals[2]"

    expect enter_arrivals(id, [p_wave, ("FURI", "noise", p_wave.2)]).status() == 400
    expect admin().get("/events/{id}").int_at("arrivals.size") == 0
  })
}

test "a wave arrives within an hour after the origin time, whichever is changed" {
  with_server(() => {
    id = set_up()
    for time in ["2025-01-03T23:59:59.999Z", "2025-01-04T01:00:00.001Z"] {
      expect enter_arrivals(id, [("FURI", "P", time)]).status() == 409
    }

    expect enter_arrivals(id, [p_wave]).status() == 204
    expect admin().patch("/events/{id}", `{"origin_time":"2025-01-04T00:00:22Z"}`).status() == 409
    expect admin().patch("/events/{id}", `{"origin_time":"2025-01-04T00:00:02Z"}`).status() == 200
  })
}

test "a wave may arrive at the origin time, or exactly an hour later" {
  with_server(() => {
    arrivals = [("FURI", "P", "2025-01-04T00:00:00Z"), ("FURI", "S", "2025-01-04T01:00:00Z")]
    expect enter_arrivals(set_up(), arrivals).status() == 204
  })
}

test "a phase is up to 8 letters that begin with P or S" {
  with_server(() => {
    id = set_up()
    for phase in ["", "p", "Lg", "P1", "PKIKPPKIK"] {
      expect enter_arrivals(id, [("FURI", phase, p_wave.2)]).status() == 400
    }

    for phase in ["Pn", "SKSSKSac"] {
      expect enter_arrivals(id, [("FURI", phase, p_wave.2)]).status() == 204
    }
  })
}

test "deleting an arrival leaves those of other phases, stations and events" {
  with_server(() => {
    ids = [set_up(), enter_event("2025-01-04T00:00:01Z", 9.3, 40.0)]
    _ = add_station("AAE", 9.0, 38.8)
    for id in ids {
      expect enter_arrivals(id, [p_wave, s_wave, ("AAE", "P", p_wave.2)]).status() == 204
    }

    expect admin().delete("/events/{ids[0]}/arrivals/FURI/P").status() == 204
    expect ids.map(id => admin().get("/events/{id}").int_at("arrivals.size")) == [2, 3]
  })
}

test "an empty batch is taken, if its event exists" {
  with_server(() => {
    scenes.enter_example()
    expect enter_arrivals(1, []).status() == 204
    expect enter_arrivals(9, []).status() == 404
  })
}

test "an arrival is deleted once, by its exact code, and with no body" {
  with_server(() => {
    scenes.enter_example()
    path = "/events/1/arrivals/AWSH/S"
    for body in [" ", `{}`] { expect admin().call("DELETE", path, body).status() == 400 }
    expect admin().delete(path).status() == 204
    expect admin().delete(path).status() == 404
    expect admin().delete("/events/1/arrivals/awsh/P").status() == 404
  })
}

test "when two analysts enter the same arrival at once, only one does" {
  with_server(() => {
    id = set_up()
    expect tasks.map_index(2, _ => enter_arrivals(id, [p_wave]).status()).sorted() == [204, 409]
  })
}

test "an origin time can't be moved past an arrival that's entered at the same time" {
  with_server(() => {
    id = set_up()
    replies = tasks.map_index(2, i => {
      if i == 0 { return enter_arrivals(id, [p_wave]) }
      admin().patch("/events/{id}", `{"origin_time":"2025-01-04T00:00:22Z"}`)
    })

    statuses = replies.map(reply => reply.status())
    expect statuses == [204, 409] or statuses == [409, 200]
    if statuses[0] == 409 {
      expect_out_of_time(replies[0], "arrivals[0].time", "FURI", "P")
    } else {
      expect_out_of_time(replies[1], "origin_time", "FURI", "P")
    }
  })
}

// ## Naming the arrival that's out of time

fn expect_out_of_time(reply: Reply, field: Str, station: Str, phase: Str) {
  expect reply.status() == 409 and reply.text_at("code") == "arrival_out_of_time"
  expect reply.text_at("field") == field
  expect reply.text_at("error")
    == "{field}: The {phase} arrival at {station} has to be within an hour after the event's origin time."
}

test "a refused batch names its first pick that's out of time" {
  with_server(() => {
    scenes.enter_example()
    good = ("ANKE", "S", "2025-01-04T00:52:39Z")
    early = ("ADAM", "P", "2025-01-04T00:52:10Z")
    late = ("ADAM", "S", "2025-01-04T01:52:22Z")
    expect_out_of_time(enter_arrivals(1, [good, early, late]), "arrivals[1].time", "ADAM", "P")
    expect_out_of_time(enter_arrivals(1, [good, late, early]), "arrivals[1].time", "ADAM", "S")
    expect_out_of_time(enter_arrivals(1, [good, late]), "arrivals[1].time", "ADAM", "S")
    expect admin().get("/events/1").int_at("arrivals.size") == 3
  })
}

// Each is this long after the origin time. The database would refuse just those that don't fit.
table Delay   | micros: Int     | fits: Bool {
  long_before | -86_400_000_000 | false
  just_before | -1              | false
  at_once     | 0               | true
  usual       | 21_000_000      | true
  an_hour     | 3_600_000_000   | true
  just_after  | 3_600_000_001   | false
}

fn after_midnight(micros: Int) -> Text {
  "{(time.parse("2025-01-04T00:00:00Z") else panic("it's a time")) + 1us * micros}"
}

const phases: List<Text> = ["Sn", "P", "S", "Pg", "PKP"]
type Delays = List<Delay> where it.size <= 5

test "any batch is saved whole, or else names its first misfit and saves nothing" (delays: Delays) {
  with_server(() => {
    id = set_up()
    times = delays.map(delay => after_midnight(delay.micros))
    reply =
      enter_arrivals(id, List.filled_by(times.size, at => ("FURI", phases[at][..], times[at][..])))
    saved = admin().get("/events/{id}").int_at("arrivals.size")
    if delays.find_where(delay => not delay.fits) is some(at) {
      expect_out_of_time(reply, "arrivals[{at}].time", "FURI", phases[at])
      expect saved == 0
    } else {
      expect reply.status() == 204 and saved == delays.size
    }
  })
}

test "a pick is named even if it's only a microsecond out of time" {
  with_server(() => {
    id = set_up()
    for delay in Delay.all.filter(each => not each.fits) {
      reply = enter_arrivals(id, [("FURI", "Pn", after_midnight(delay.micros)[..])])
      expect_out_of_time(reply, "arrivals[0].time", "FURI", "Pn")
    }
  })
}

// This also changes the magnitude, which a refusal has to leave as it was.
fn move_origin(id: Int, origin_time: Str) -> Reply {
  admin().patch(
    "/events/{id}",
    json.object().text("origin_time", origin_time).put("magnitude", 3).finish(),
  )
}

test "a refused origin time names the earliest arrival that would no longer fit" {
  with_server(() => {
    scenes.enter_example()
    before = admin().get("/events/1").body
    expect_out_of_time(move_origin(1, "2025-01-04T00:52:31Z"), "origin_time", "AWSH", "P")

    // The earliest arrivals would still be within the hour.
    expect_out_of_time(move_origin(1, "2025-01-03T23:52:29.999999Z"), "origin_time", "AWSH", "S")
    expect_out_of_time(move_origin(1, "2025-01-03T23:52:30Z"), "origin_time", "ANKE", "P")
    expect admin().get("/events/1").body == before

    for edge in ["2025-01-03T23:52:31.6Z", "2025-01-04T00:52:26.2Z"] {
      expect move_origin(1, edge).status() == 200
    }
  })
}

test "of arrivals at one moment, a refused origin time names the first by code and then by phase" {
  with_server(() => {
    id = set_up()
    for code in ["A9", "A10"] { _ = add_station(code, 9.0, 38.8) }
    in_order = [("A10", "S"), ("A9", "PKP"), ("A9", "Pg"), ("A9", "S"), ("FURI", "P")]
    tied = in_order.reversed().map(((station, phase)) => (station[..], phase[..], p_wave.2))
    expect enter_arrivals(id, tied).status() == 204

    for (station, phase) in in_order {
      expect_out_of_time(move_origin(id, s_wave.2), "origin_time", station, phase)
      expect admin().delete("/events/{id}/arrivals/{station}/{phase}").status() == 204
    }

    expect move_origin(id, s_wave.2).status() == 200
  })
}

test "whichever of two clashing writes is held up, the one that's refused is told which arrival" {
  (is_batch_first, trips_done) = (each(true, false), each(1..6))
  with_server(() => {
    id = set_up()
    set_peer("sql", :slow(2s))
    replies = tasks.map_index(2, i => {
      if (i == 0) != is_batch_first {
        wait(2s * trips_done + 500ms)
        set_peer("sql", :ok)  // This doesn't release the other's round trip.
      }

      if i == 0 { enter_arrivals(id, [p_wave]) } else { move_origin(id, s_wave.2) }
    })

    event = admin().get("/events/{id}")
    if replies[0].status() == 204 {
      expect_out_of_time(replies[1], "origin_time", "FURI", "P")
      expect event.int_at("arrivals.size") == 1 and not event.contains("magnitude")
    } else {
      expect_out_of_time(replies[0], "arrivals[0].time", "FURI", "P")
      expect replies[1].status() == 200 and event.int_at("arrivals.size") == 0
    }
  })
}
