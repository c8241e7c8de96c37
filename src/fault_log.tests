// A fault at another time than the events that are asked about is never read, so no number of them
// can keep a researcher from an answer.
import keys
import sql
import time
import server/scenarios
import server/test_db
import ./database
import ./main
import ./scenes { admin, enter_arrivals, enter_event, with_server }

with scenarios, Keys, keys.KeyChecks = scenes.test_keys()

const loose_path: Str = "/selection?min_stations=1&max_nearest_km=500&max_gap_degrees=360"

// The events are up to ten hours apart, so the waves of some overlap.
type Minute = Int where 0 <= it <= 600
type Delay = Int where 0 <= it <= 60
data Entered { origin: Minute, p: Delay?, s: Delay? }
type Catalog = List<Entered> where it.size <= 5

fn at(minute: Int) -> Moment {
  (time.parse("2025-02-01T00:00:00Z") else panic("it's a time")) + 1m * minute
}

fn Entered.as_sql(self) -> Sql {
  (p_time, s_time) = (@p.map(delay => at(@origin + delay)), @s.map(delay => at(@origin + delay)))
  """
    with added as (
      insert into event (origin_time, latitude, longitude) values ({at(@origin)}, 9, 40) returning id)
    insert into arrival select id, 'A', phase, time
    from added, (values ('P', {p_time}::timestamptz), ('S', {s_time}::timestamptz)) pick (phase, time)
    where time is not null
    """
}

const one_station: Sql = """
  insert into station (code, name) values ('A', 'A');
  insert into station_position (station, latitude, longitude, starts_at) values ('A', 9, 41, '2020-01-01Z');
  alter table fault drop constraint fault_kind_check
  """

// Faults that would get 500 if the server read them. They leave out only the present, and the time
// from the origin of each of the period's events to the end of its last arrival's second.
fn unreadable_faults(from: Moment, until: Moment) -> Sql {
  """
    insert into fault (station, kind, starts_at, ends_at)
    select 'A', 'unreadable', lower(gap), upper(gap) from unnest(
      tstzmultirange(tstzrange('2000-01-01Z', now()), tstzrange(now() + interval '2 hours', null))
      - (select coalesce(range_agg(tstzrange(origin_time, interval '1 second'
          + coalesce((select max(time) from arrival where event_id = id), origin_time))), tstzmultirange())
        from event where origin_time >= {from} and origin_time < {until})) gap
    """
}

test "no answer reads a fault from another time" (catalog: Catalog, from: Minute, more: Minute) {
  until = from + more + 1
  inserts =
    [one_station] + catalog.map(event => event.as_sql()) + [unreadable_faults(at(from), at(until))]
  test_db.run(main.main, database.Migrations.steps, inserts: inserts, () => {
    answer = admin().get("{loose_path}&from={at(from)}&until={at(until)}")
    expect answer.status() == 200
    expect answer.int_at("events_considered") == catalog.count(each => from <= each.origin < until)
    for index, event in catalog {
      if from <= event.origin < until {
        expect admin().get("/events/{index + 1}/coverage").status() == 200
      }
    }
  })
}

test "a fault is read if it has just a microsecond in common with an event, in any year" {
  day = each("0000-01-01", "2025-01-04", "9999-12-31")
  (starts_at, ends_at) = each(("00:00:00", "12:00:00.000001"), ("12:00:09.000001", "23:59:59"))
  with_server(() => {
    id = scenes.add_station("AWSH", 8.99, 40.17)
    expect admin().patch("/positions/{id}", `{"starts_at":"0000-01-01T00:00:00Z"}`).status() == 200
    event_id = enter_event("{day}T12:00:00Z", 9.05, 39.9)
    expect enter_arrivals(event_id, [("AWSH", "P", "{day}T12:00:09.000001Z")]).status() == 204
    fault_id = scenes.log_fault("AWSH", "clock", "{day}T{starts_at}Z")
    expect admin().patch("/faults/{fault_id}", "\{\"ends_at\":\"{day}T{ends_at}Z\"}").status()
      == 200

    expect admin().get("/events/{event_id}/coverage").text_at("stations.0.standing")
      == "clock_fault"
    expect admin().get(loose_path).json_at("repairs.0.rescued_event_ids") == "[{event_id}]"
  })
}
