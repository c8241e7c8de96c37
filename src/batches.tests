// How large a batch is, and selections that take several batches to read.
import json { Json }
import keys
import tasks
import server/scenarios { set_peer, wait }
import server/test_db
import ./scenes { admin, ask, catalog_size, two_nearby, with_catalog, with_server }
import ./worlds { Picks, Site, crowded_seeds, crowded_world }

with scenarios, Keys, keys.KeyChecks = scenes.test_keys()

test "the first batch has room for a P and an S at each station, and has 1 to 200 events" {
  sizes = [0, 250, 251, 2000, 50_001].map(stations => BatchSize(stations, 100_000).events)
  expect sizes == [200, 200, 199, 25, 1]
}

test "a batch doubles if it's a quarter full, up to 1,000 events or as many sightings as fit" {
  (stations, largest) = each((3, 1000), (200, 500))
  var size = BatchSize(stations, 100_000)
  size.grow_if_light(25_001)
  expect size.events == 200
  size.grow_if_light(25_000)
  expect size.events == 400
  for _ in 0..3 { size.grow_if_light(0) }
  expect size.events == largest
}

test "a batch that overflows shrinks to a quarter, and never to nothing" {
  (too_many, fewer) = each((200, 50), (5, 2), (2, 1))
  var size = BatchSize(3, 100_000)
  size.shrink_from(too_many)
  expect size.events == fewer
}

// How long after noon the event began.
fn microsecond_of(id: Int) -> Int { (catalog_size - id) / 7 }

fn time_at(microsecond: Int) -> Text { "2025-01-04T12:00:00.{microsecond.zero_pad(6)}Z" }

fn ids_by_time() -> List<Int> {
  List.filled_by(catalog_size, at => at + 1).sorted_by(id => microsecond_of(id))
}

data Listed { id: Int, station_count: Int }
data Repair { station: Text, rescued_event_ids: List<Int> }
data Answer is Json { events_considered: Int, events: List<Listed>, repairs: List<Repair> }

fn served_answer(period: Str = "") -> Answer { json.decode<Answer>(ask(two_nearby, period).body) }

fn answer_for(ids: [Int]) -> Answer {
  Answer {
    events_considered: ids.size,
    events: ids.filter(id => id % 2 == 0).map(id => Listed { id, station_count: 2 }),
    repairs: [Repair { station: "C", rescued_event_ids: ids.filter(id => id % 2 == 1) }],
  }
}

test "a period that spans several batches has each of its events once, in order" {
  with_catalog(() => {
    ids = ids_by_time()
    expect served_answer() == answer_for(ids)
    expect served_answer("from={time_at(10)}") == answer_for(ids[70..])
    expect served_answer("until={time_at(90)}") == answer_for(ids[..630])
    expect served_answer("from={time_at(10)}&until={time_at(90)}") == answer_for(ids[70..630])
  })
}

test "a selection may end exactly where a batch does, or just after" {
  with_catalog(() => {
    ids = ids_by_time()[..203]
    for at in 0..4 {  // This leaves 202 events, and then 201, 200 and 199.
      expect admin().delete("/events/{ids[at]}").status() == 204
      expect served_answer("until={time_at(29)}") == answer_for(ids[at + 1..])
    }
  })
}

// Events 699 and 700 are in the first batch, and 1 to 4 are in the last.
fn make_corrections() {
  (earlier, later) =
    (`{"origin_time":"2025-01-04T11:59:00Z"}`, `{"origin_time":"2025-01-04T12:01:00Z"}`)
  expect admin().patch("/events/700", later).status() == 200  // It could be listed twice.
  expect admin().patch("/events/699", later).status() == 200  // It could be credited twice.
  expect admin().patch("/events/2", earlier).status() == 200  // It could be missed.
  expect admin().delete("/events/4/arrivals/B/P").status() == 204
  expect admin().patch("/faults/1", `{"starts_at":"2025-01-04T12:40:00Z"}`).status() == 200
}

fn corrected_answer() -> Answer {
  unmoved = ids_by_time().filter(id => id is not (2 | 4 | 699 | 700))
  ids = [2] + unmoved + [700]
  Answer { events_considered: catalog_size, events: answer_for(ids).events, repairs: [] }
}

// A selection of the whole catalog waits for the database this many times.
const round_trips = 17

test "the next test holds up a selection all the way to its end" {
  with_catalog(() => {
    _ = served_answer()  // This opens a connection.
    set_peer("sql", :slow(2s))
    asked_at = Clock.monotonic()
    _ = served_answer()
    expect Clock.monotonic() - asked_at < 2s * (round_trips + 1)
  })
}

test "corrections that are made while a selection is being read only show in the next one" {
  set_time_limit(2m)

  // Each run holds up another of the round trips, and makes the corrections meanwhile.
  trips_done = each(1..round_trips)
  with_catalog(() => {
    expect served_answer() == answer_for(ids_by_time())
    set_peer("sql", :slow(2s))
    ((during, answered_at), corrected_at) = tasks.all(
      () => (served_answer(), Clock.monotonic()),
      () => {
        wait(2s * trips_done + 500ms)
        set_peer("sql", :ok)  // This doesn't release the read that's already waiting.
        make_corrections()
        Clock.monotonic()
      },
    )

    expect corrected_at < answered_at
    expect during == answer_for(ids_by_time())
    expect served_answer() == corrected_answer()
  })
}

// Reads all of the events, in batches of at most this many rows.
fn read_in_batches(edit tx: Tx, max_rows: Int) -> List<Observation> {
  sites = records.read_sites(edit tx, none)
  var all = List<Observation>(), cursor = Cursor(sites, none, none, max_rows)
  while cursor.next_batch(edit tx, sites) is some(batch) { all.append(batch) }
  all
}

test "however few rows a batch may have, the same events are observed alike" {
  set_time_limit(2m)
  var world = crowded_world(each(crowded_seeds[..3]))

  // With only one station placed, it's the arrivals and the faults that don't fit.
  for site in Site.all[1..] {
    world.stations[Int(site)].first = none
    world.stations[Int(site)].second = none
  }

  if each(true, false) {
    for edit event in world.events { event.picks = [Picks { p: none, s: none }; 6] }
  }

  with_server(() => {
    world.enter()
    with db.Pool = db.new_pool(), db.Db = test_db.of_scene() {
      whole = db.snapshot(tx => read_in_batches(edit tx, usual_max_rows))
      expect whole.size == world.events.size
      for max_rows in [0, 2, 3, 4, 5, 6, 9, 16, 40] {
        expect db.snapshot(tx => read_in_batches(edit tx, max_rows)) == whole
      }
    }
  })
}
