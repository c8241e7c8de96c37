// A fault at another time than the events that are asked about is never read, so no number of them
// can keep a researcher from an answer.
import json
import keys
import sql
import time
import server/scenarios
import server/test_db
import ./database
import ./main
import ./scenes { admin, any_station, ask, enter_arrivals, enter_event, with_server }

with scenarios, Keys, keys.KeyChecks = scenes.test_keys()

// The events are up to ten hours apart, so the waves of some overlap.
type Minute = Int where 0 <= it <= 600
type Delay = Int where 0 <= it <= 60
data Entered { origin: Minute, p: Delay?, s: Delay? }
type Catalog = List<Entered> where it.size <= 5

fn at(minute: Int) -> Moment {
  (time.parse("2025-02-01T00:00:00Z") else panic("it's a time")) + 1m * minute
}

fn Entered.as_sql(self) -> Sql {
  (p_time, s_time) = (@p.map(delay => at(@origin + delay)), @s.map(delay => at(@origin + delay)))
  """
    with added as (
      insert into event (origin_time, latitude, longitude) values ({at(@origin)}, 9, 40) returning id)
    insert into arrival select id, 'A', phase, time
    from added, (values ('P', {p_time}::timestamptz), ('S', {s_time}::timestamptz)) pick (phase, time)
    where time is not null
    """
}

const one_station: Sql = """
  insert into station (code, name) values ('A', 'A');
  insert into station_position (station, latitude, longitude, starts_at) values ('A', 9, 41, '2020-01-01Z');
  alter table fault drop constraint fault_kind_check
  """

// Faults that would get 500 if the server read them. They leave out only the present, and the time
// from the origin of each of the period's events to the end of its last arrival's second.
fn unreadable_faults(from: Moment, until: Moment) -> Sql {
  """
    insert into fault (station, kind, starts_at, ends_at)
    select 'A', 'unreadable', lower(gap), upper(gap) from unnest(
      tstzmultirange(tstzrange('2000-01-01Z', now()), tstzrange(now() + interval '2 hours', null))
      - (select coalesce(range_agg(tstzrange(origin_time, interval '1 second'
          + coalesce((select max(time) from arrival where event_id = id), origin_time))), tstzmultirange())
        from event where origin_time >= {from} and origin_time < {until})) gap
    """
}

test "no answer reads a fault from another time" (catalog: Catalog, from: Minute, more: Minute) {
  until = from + more + 1
  inserts =
    [one_station] + catalog.map(event => event.as_sql()) + [unreadable_faults(at(from), at(until))]
  test_db.run(main.main, database.Migrations.steps, inserts: inserts, () => {
    answer = ask(any_station, "from={at(from)}&until={at(until)}")
    expect answer.status() == 200
    expect answer.int_at("events_considered") == catalog.count(each => from <= each.origin < until)
    for index, event in catalog {
      if from <= event.origin < until {
        expect admin().get("/events/{index + 1}/coverage").status() == 200
      }
    }
  })
}

test "a fault of any length is read if it has just a microsecond in common with an event" {
  origin = time.parse("{each("0000-01-10", "2025-01-04", "9999-12-20")}T12:00:00.5Z")
    else panic("it's a time")
  (length, is_before) = (each(1us, 24h, 24h + 1us, 200h), each(true, false))
  starts_at = if is_before { origin + 1us - length } else { origin + 9s }
  with_server(() => {
    id = scenes.add_station("AWSH", 8.99, 40.17)
    expect admin().patch("/positions/{id}", `{"starts_at":"0000-01-01T00:00:00Z"}`).status() == 200
    expect enter_arrivals(enter_event("{origin}", 9.05, 39.9), [("AWSH", "P", "{origin + 9s}")])
        .status()
      == 204
    fault = json.object()
      .text("kind", "clock")
      .put("starts_at", starts_at)
      .put("ends_at", starts_at + length)
    expect admin().post("/stations/AWSH/faults", fault.finish()).status() == 201

    _ = enter_event("{origin - 210h}", 9.05, 39.9)  // With these, the selection has several spans.
    _ = enter_event("{origin + 210h}", 9.05, 39.9)
    expect admin().get("/events/1/coverage").text_at("stations.0.standing") == "clock_fault"
    expect ask(any_station).json_at("repairs.0.rescued_event_ids") == "[1]"
  })
}
