# Earthquakes Recorded Well Enough

An HTTP service on Postgres that selects the earthquakes that were surrounded by enough working
stations, and shows which station's repair would have made the most other events usable.

## Running it
Build it with `stet release`. It needs Postgres 14 or later, and makes its own tables.

    export ADMIN_TOKEN=$(openssl rand -hex 16)
    DATABASE_URL=postgres://USER:PASSWORD@HOST/DATABASE out/main

It listens on 127.0.0.1:8080, unless HOST or PORT says otherwise. This logs three stations, one of
them out, and an earthquake that the other two recorded:

```sh
api() { path=$1; shift; curl -s -H "Authorization: Bearer $ADMIN_TOKEN" "127.0.0.1:${PORT:-8080}$path" "$@"; echo; }
station() {
  api /stations --json '{"code": "'$1'", "name": "'$2'"}'
  api /stations/$1/positions --json '{"latitude": '$3', "longitude": '$4', "starts_at": "2024-01-01T00:00:00Z"}'
}
station AWSH Awash 8.99 40.17
station ANKE Ankober 9.59 39.73
station ADAM Adama 8.54 39.27
api /stations/ADAM/faults --json '{"kind": "outage", "starts_at": "2024-12-20T00:00:00Z"}'

api /events --json '{"origin_time": "2025-01-04T00:52:21Z", "latitude": 9.05, "longitude": 39.9, "magnitude": 2.1}'
api /events/1/arrivals --json '{"arrivals": [
  {"station": "AWSH", "phase": "P", "time": "2025-01-04T00:52:26.2Z"},
  {"station": "AWSH", "phase": "S", "time": "2025-01-04T00:52:30.0Z"},
  {"station": "ANKE", "phase": "P", "time": "2025-01-04T00:52:31.6Z"}]}'

api '/selection?min_stations=3&max_nearest_km=50&max_gap_degrees=180'
```

The event misses, and the last reply says that Adama might have rescued it:

    {"events_considered":1,"events":[],"repairs":[{"station":"ADAM","is_still_broken":true,"rescued_count":1,"rescued_event_ids":[1],"out_of_reach_count":0,"assumed_count":1}],"unplaced_stations":[],"silent_stations":[]}

`is_still_broken` is true if a fault covers the station now, and it has a position now. So it's false
for one that has been closed, which keeps its rescues and its place in the ranking. **A station that
has moved keeps the rescues of its old site.** To leave those out, set `from` to the time of the move.

### S waves
A study of depths also wants S waves, which are the arrivals whose phase begins with S. An event's
`s_station_count` is the number of stations that count and have one, and `min_s_stations` is the least
that you'll accept. It's 0 unless you give it. An S wave that was timed during a fault is left out,
even if the station counts by an earlier wave.

```sh
api '/selection?min_stations=2&max_nearest_km=50&max_gap_degrees=240&min_s_stations=2'
```

The event meets the first three, but only Awash has an S wave, so the reply is the same as above.
**The ranking supposes that a broken station with no arrival would have given an S wave.** One that
has arrivals would have given just those, so with only a P wave it adds no S station. A station that
counts can be credited too, if its S wave was lost to a fault and the event lacks only that.

### Reaches
Adama's `assumed_count` shows that it's only supposed to have heard the event. A position's
`reach` says how far it hears events of each size. **A reach is a technician's estimate. The service
doesn't work it out,** and never uses it to decide which stations count or which events qualify.
This says that Adama hears magnitude 1 up to 30 km, 2 up to 60 km and 3 up to 200 km. It then asks
again, with a default for the positions that have no reach:

```sh
api /positions/3 -X PATCH --json '{"reach": [
  {"magnitude": 1, "max_km": 30}, {"magnitude": 2, "max_km": 60}, {"magnitude": 3, "max_km": 200}]}'
api '/selection?min_stations=3&max_nearest_km=50&max_gap_degrees=180&default_reach=1:50,2:110'
```

The event had magnitude 2.1 and was 89 km away, so Adama is no longer credited with it:

    {"events_considered":1,"events":[],"repairs":[{"station":"ADAM","is_still_broken":true,"rescued_count":0,"rescued_event_ids":[],"out_of_reach_count":1,"assumed_count":0}],"unplaced_stations":[],"silent_stations":[]}

An arrival would have earned it the credit anyway. To find a reach that's too hopeful, or an outage
that nobody logged, look at `silent_stations`. It lists the stations that were working and in reach
of an event, and have no arrival for it. Each has its `station`, `missed_count`, `first_event_id` and
`last_event_id`, and the `in_reach_count` of events that it should have heard.

## Routes
Every request but `GET /healthz` needs a bearer token. An account's role is `researcher`,
`technician`, `analyst` or `admin`, and an admin may do everything.

| Who | Route | What it takes or gives |
|-|-|-|
| Any role | `GET /selection` | Takes `min_stations`, `max_nearest_km` and `max_gap_degrees`, and optionally `min_s_stations`, `from`, `until` and `default_reach`. Gives all of the qualifying `events`, oldest first and each with its `station_count` and `s_station_count`, the ranked `repairs`, the `silent_stations` that should have heard an event, and the `unplaced_stations`, whose arrivals couldn't be used for want of a position. Each of those has its `station`, `event_count` and `first_event_id` |
| | `GET /events/:id/coverage` | Optionally takes `default_reach`. Gives the same two counts, the compass gaps, and each station's distance, direction, `standing` (`counted`, `silent`, `outage` or `clock_fault`) and `hearing` (`in_reach`, `out_of_reach` or `unknown`) |
| | `GET /stations`, `GET /stations/:code` | The list, or one with its positions and faults |
| | `GET /events`, `GET /events/:id` | The list, or one with its arrivals |
| Technician | `POST /stations`, `DELETE /stations/:code` | `code`, `name` |
| | `POST /stations/:code/positions`, `PATCH` or `DELETE /positions/:id` | `latitude`, `longitude`, `starts_at`, and optionally `ends_at` and `reach`. To move a station, end its position and add another |
| | `POST /stations/:code/faults`, `PATCH` or `DELETE /faults/:id` | `kind` (`outage` or `clock`), `starts_at`, and optionally `ends_at`. To log a repair, set `ends_at` |
| Analyst | `POST /events`, `PATCH` or `DELETE /events/:id` | `origin_time`, `latitude`, `longitude`, and optionally `depth_km` and `magnitude`. An origin time that an arrival wouldn't fit is refused, and `error` says which |
| | `POST /events/:id/arrivals`, `DELETE /events/:id/arrivals/:station/:phase` | `arrivals`, each with `station`, `phase` and `time`. One bad pick refuses the batch, and `field` says which |
| Admin | `GET` or `POST /accounts` | `name`, `role` |
| | `POST /accounts/:id/token` | Gives a new token, and ends the account's last one. It's refused for account 1, whose token is ADMIN_TOKEN: change that and restart every copy of the server |

Times are RFC 3339. The lists of stations, events and accounts come in pages: pass a reply's `next`
as `after`, and set a page's size with `limit`. Only those lists, a selection and a coverage take a
query. Any other name in a query gets 400, with that name in `field`, on every route but
`GET /healthz`. A `DELETE` with a body gets 400 too. A write that's sent again within a day, with the
same `idempotency-key` header, isn't done twice, apart from making a token. NOTES.md has the finer
rules.

## What's proved, and what's tested
The proofs begin with the rows that the database returns, and end with the reply, before it's written
as JSON. They hold for any rows and any requirements, and say nothing of a request that fails or
panics. **That the right rows are fetched is only tested, and so are distances and directions.**

### Proved
Which stations count:
- Each position and fault is given to its own station, and each arrival to its own event.
- An event's faults are asked for from its origin time to its last arrival. Faults at other times
  would change nothing, and nor does joining a station's faults of one kind where they overlap.
- A fault or a position includes its start and not its end.
- A station is broken for an event exactly when a clock fault or an outage covers a moment from the
  origin time to its first arrival. If it has no arrival, only the origin time matters.
- A station counts exactly when it had a position at the origin time, has an arrival, and wasn't
  broken. It counts only once.
- `s_station_count` is the number of stations that count and have an S wave that wasn't timed during a
  fault, in a selection and a coverage alike. It's never more than `station_count`.

A coverage:
- It has each station that had a position, with its standing, distance, direction and hearing.
- Its gaps total exactly 360, and the largest is the widest arc with no counted station inside it.
- Its `unplaced_stations` are just those that have an arrival and had no position.

A selection:
- It keeps reading events until the database says that there are no more.
- It never works on several events at once that have over 100,000 arrivals between them, or as many
  faults, or as many pairs of an event and a station. That the database sends no more is only tested.
- It lists just the events that meet the four requirements, in the order read. Each has its own station
  counts, nearest station and largest gap.
- Tightening a requirement never adds an event, and counting one more station never spoils one.
- Its `silent_stations` are just those that were silent and in reach for an event that it read, with the
  right counts and the right first and last event. The most missed come first, and ties go by code.
- Its `unplaced_stations` are just those that were unplaced for an event that it read, in order of code,
  with the right count and first event.

The ranking:
- It has just the stations that had a position and were broken for an event that was read, and any
  others that have a rescue. The most rescues come first, and ties go by code.
- A broken station's near misses are the events that fail, and would pass if it had counted too. It's
  supposed to have given an S wave if it has one, or has no arrival at all.
- It's credited with just those near misses, less any that are out of its reach and that it has no
  arrival for. `out_of_reach_count` counts the ones taken away. `assumed_count` counts the rescues with
  unknown hearing and no arrival.
- A station that counts is credited exactly when it has S waves, faults spoiled them all, and the
  event lacks only one S station.
- With `min_s_stations` 0, an S wave is like any other wave for the selection and the ranking, and only
  broken stations are ranked.
- `is_still_broken` is true exactly when both a fault and a position of the station's cover the time
  that the server read from its clock.

Reaches:
- A station's hearing goes by the reach of its position at the origin time, or else by the request's
  default. It's `unknown` exactly when there's no reach or no magnitude. It's `in_reach` exactly when
  the distance is within the last step whose magnitude is at most the event's.
- A reach that takes in an event also takes in a larger or a nearer one.
- Reaches never change which stations count, or which events are selected.
- A station's `rescued_count` and `out_of_reach_count` add up to the rescues that it would have if
  there were no reaches.

Requests:
- Given the caller's role, the check for a technician passes just technicians and admins, and the check
  for an analyst just analysts and admins, unless the query is refused. That each route makes the right
  check is only tested.
- A selection, a coverage or a list only uses its query after a check for unknown names. Once the caller
  has signed in, no route reads or changes the stations' logs, the catalog or the accounts until that
  check has passed. That the check refuses them is only tested, with generated names on every route,
  and so is that a `DELETE` refuses a body.
- A selection only goes through the catalog once it has been given a turn. How many turns there are is
  only tested.

### Only tested
- Distances and directions. They're compared with known values and other formulas, and generated paths
  all over the globe are followed to their ends.
- That the right rows are fetched: every position, each event from `from` to `until` once, oldest
  first, with all of its arrivals, and the faults at those events' times and at present. Events are
  read in batches, so the tests' periods span several, which end in the middle of ties.
- That a selection's answer doesn't depend on how its events are split into batches.
- That faults at other times aren't fetched, even between two of a selection's events.
- That a selection reads one snapshot. A test corrects events and a fault between each of its reads
  and the next.
- That a valid request is answered, how its query is read and its JSON written, and that the clock is
  read when it arrives.
- The order of the coverage's `stations` and `unplaced_stations`, and its gaps other than the largest.
- That a write saves what was sent, its limits, retries, and writers who act at the same time.
- Which values of `min_s_stations` are refused, and that an empty one means 0.
- Which reaches and defaults are refused, and that a correction replaces, removes or keeps a reach.
- Which arrival is named when a batch or an origin time is refused, and that the refusal saves nothing.
- Signing in, and which role each route asks for. A search tries every route as each role, and finds
  no way to change another role's tables.
- That a token is never stored or logged, and that only an admin can tell that an account was added.
- That only an account's newest token signs in.
- That the selections' turns leave room for other requests, with up to 30 selections at once.
- That a selection's time grows about as the history does, that a selection's and a coverage's grow
  about as the stations do, and that a log of 1,461,300 faults keeps nobody from an answer. Those
  scripts, in test/, need `psql`.
- That a selection on a dense array is answered, even eight at once, or if the server stalls for 5 s.
  That takes about five minutes, so the gate leaves it out. After `stet build`, run
  `PROGRAM=tmp/main PORT=8099 DATA=$(mktemp -d) kit/bin/with-database slow/dense_selection.py`.

The selection and the coverage are compared, field by field, with two plain models. The one in
src/records.tests has generated worlds and ten crowded ones, whose stations move, lose their
positions and break in the future. The one in test/large_catalog.py has 2,200 events, and
stations whose first position was never logged. Both have reaches and S waves, and ask with and without
a default and `min_s_stations`.

### Checked on every write
The database checks that a station has one position at a time, that a position or a fault ends after
it starts, that an arrival is within an hour after its origin time, and that each time is in the years
0000 to 9999. Those aren't proved.

## Speed and limits
A selection reads every event in its period. With 100 stations, 370,000 faults, 100,000 events and
2 million arrivals, that took 3 to 8 s, depending on the machine, and the server used about 50 MB. A
reach of 30 steps on every position added up to a fifth to the time. One that takes over two minutes
fails with 504. One that needs over 256 MiB, as a list of a million events does, fails with 507. So
split a much larger catalog with `from` and `until`.

The service is known to handle 32,000 stations, where an event's coverage takes about 0.2 s. With 2,000
stations that each had a P and an S for 400 events, a selection took about 3 s, and eight at once
about 9 s.

The fault log may be of any length. A coverage or a selection only fetches the faults from each
event's origin time to its last arrival, and a selection those at present too. Those of one event are
read together, so a million separate faults within that time, which is an hour at most, would get 507.

Each copy of the server runs 8 selections at once, and 4 for one account. The rest wait, which counts
toward their two minutes. That leaves connections to the database for other requests, as long as
SQL_POOL is 12 or more. It's 16 unless you set it.
