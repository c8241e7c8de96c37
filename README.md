# Earthquakes Recorded Well Enough

A small earthquake can only be located well if stations recorded it from several sides. This HTTP
service, which keeps its data in Postgres, finds the earthquakes that were, and shows which station's
repair would have made the most others usable.

Technicians log where each station stood, and its faults, which are outages and bad clocks. Analysts
enter each earthquake as an *event*, with its *arrivals* or *picks*: the times at which its P and S waves
reached the stations. A researcher then asks for a *selection*, which lists the events that meet
their requirements, and ranks the repairs.

- A station *counts* for an event if it had a position, has an arrival, and had no fault from the
  event's origin time to its first arrival.
- A *gap* is the angle between two neighboring stations that count, as seen from the epicenter. An
  event's gaps total 360 degrees, so one of over 180 means that all of its stations were on one
  side.
- The *requirements* are the fewest stations that have to count, the farthest that the nearest of
  them may be, and the largest gap that you'll accept. You can also require S waves.
- A *near miss* is an event that fails the requirements, and would have met them if one station had
  had no fault. That station is credited with a *rescue*. If either of two repairs would do, both
  stations are credited, and if it takes both, neither is.

## Running it
You need Stet, Postgres 14 or later, curl 7.82 or later, and openssl. Run all of the commands on this
page in one shell, from the project's folder. These build the server, start it in the background on
a development database, and wait until it answers:

```sh
stet build
export ADMIN_TOKEN=$(openssl rand -hex 16)
kit/bin/with-database tmp/main > server.log 2>&1 &
curl -s --retry 60 --retry-delay 1 --retry-connrefused "127.0.0.1:${PORT:-8080}/healthz"; echo
```

The example needs an empty database. It logs three stations, one of them out, and an earthquake that
the other two recorded. It then asks for the events that three stations recorded, the nearest within
50 km, with no gap over 180 degrees:

```sh
api() { path=$1; shift; curl -s -H "Authorization: Bearer $ADMIN_TOKEN" "127.0.0.1:${PORT:-8080}$path" "$@"; echo; }
station() {
  api /stations --json '{"code": "'$1'", "name": "'$2'"}'
  api /stations/$1/positions --json '{"latitude": '$3', "longitude": '$4', "starts_at": "2024-01-01T00:00:00Z"}'
}
station AWSH Awash 8.99 40.17
station ANKE Ankober 9.59 39.73
station ADAM Adama 8.54 39.27
api /stations/ADAM/faults --json '{"kind": "outage", "starts_at": "2024-12-20T00:00:00Z"}'

api /events --json '{"origin_time": "2025-01-04T00:52:21Z", "latitude": 9.05, "longitude": 39.9, "magnitude": 2.1}'
api /events/1/arrivals --json '{"arrivals": [
  {"station": "AWSH", "phase": "P", "time": "2025-01-04T00:52:26.2Z"},
  {"station": "AWSH", "phase": "S", "time": "2025-01-04T00:52:30.0Z"},
  {"station": "ANKE", "phase": "P", "time": "2025-01-04T00:52:31.6Z"}]}'

api '/selection?min_stations=3&max_nearest_km=50&max_gap_degrees=180'
```

No event qualifies, but the last reply shows a near miss that Adama might have rescued:

    {"events_considered":1,"events":[],"repairs":[{"station":"ADAM","is_still_broken":true,"rescued_count":1,"rescued_event_ids":[1],"out_of_reach_count":0,"assumed_count":1}],"unplaced_stations":[],"silent_stations":[]}

`is_still_broken` is true if a fault covers the station now, and it has a position now. So it's false
for one that has been closed, which keeps its rescues and its place in the ranking. **A station that
has moved keeps the rescues of its old site.** To leave those out, set `from` to the time of the move.
A station's rescues also include those of faults that have since been mended.

### S waves
A study of depths also wants S waves, which are the arrivals whose phase begins with S. An event's
`s_station_count` is the number of stations that count and have one, and `min_s_stations` is the least
that you'll accept. It's 0 unless you give it. An S wave that was timed during a fault is left out,
even if the station counts by an earlier wave.

```sh
api '/selection?min_stations=2&max_nearest_km=50&max_gap_degrees=240&min_s_stations=2'
```

The event meets the other three requirements, but only Awash has an S wave, so the reply is the same
as above. **The ranking supposes that a broken station with no arrival would have given an S wave.**
One that has arrivals would have given just those, so with only a P wave it adds no S station. A
station that counts can be credited too, if its S wave was lost to a fault and the event lacks only
that.

### Reaches
Adama's `assumed_count` shows that it's only supposed to have heard the event. A position's
`reach` says how far it hears events of each size. **A reach is a technician's estimate. The service
doesn't work it out,** and never uses it to decide which stations count or which events qualify.
This says that Adama hears magnitude 1 up to 30 km, 2 up to 60 km and 3 up to 200 km. It then asks
again, with a default for the positions that have no reach:

```sh
api /positions/3 -X PATCH --json '{"reach": [
  {"magnitude": 1, "max_km": 30}, {"magnitude": 2, "max_km": 60}, {"magnitude": 3, "max_km": 200}]}'
api '/selection?min_stations=3&max_nearest_km=50&max_gap_degrees=180&default_reach=1:50,2:110'
```

The event had magnitude 2.1 and was 89 km away, so Adama is no longer credited with it:

    {"events_considered":1,"events":[],"repairs":[{"station":"ADAM","is_still_broken":true,"rescued_count":0,"rescued_event_ids":[],"out_of_reach_count":1,"assumed_count":0}],"unplaced_stations":[],"silent_stations":[]}

An arrival would have earned it the credit anyway. To find a reach that's too hopeful, or an outage
that nobody logged, look at `silent_stations`. It lists the stations that were working and in reach
of an event, and have no arrival for it. Each has its `station`, `missed_count`, `first_event_id` and
`last_event_id`, and the `in_reach_count` of events that it should have heard.

### Giving a colleague an account
ADMIN_TOKEN signs in as the first admin. An admin adds an account, and then makes a token for the `id`
in the reply, which is 2 here:

```sh
api /accounts --json '{"name": "Hirut Bekele", "role": "researcher"}'
api /accounts/2/token -X POST
```

Give your colleague the `token`, which is never shown again. They send it in an `Authorization: Bearer`
header, as `api` does. An account can't be closed or given another role, but each new token ends its
last one. **To shut someone out, make them a new token and throw it away.**

### Stopping it, and running it for real
`kill $!` stops the example's server. For real use, build it with `stet release`, which first runs the
proofs and the tests. Start `out/main` with DATABASE_URL set to `postgres://USER:PASSWORD@HOST/DATABASE`,
and ADMIN_TOKEN to a secret of at least 16 bytes. It makes its own tables, and listens on
127.0.0.1:8080 unless HOST or PORT says otherwise.

## Routes
Every request but `GET /healthz` needs a bearer token. An account's role is `researcher`,
`technician`, `analyst` or `admin`, and an admin may do everything.

| Who | Route | What it takes or gives |
|-|-|-|
| Any role | `GET /selection` | Takes `min_stations`, `max_nearest_km` and `max_gap_degrees`, and optionally `min_s_stations`, `from`, `until` and `default_reach`. Gives all of the qualifying `events`, oldest first and each with its `station_count` and `s_station_count`, the ranked `repairs`, the `silent_stations` that should have heard an event, and the `unplaced_stations`, whose arrivals couldn't be used for want of a position. Each of those has its `station`, `event_count` and `first_event_id` |
| | `GET /events/:id/coverage` | Optionally takes `default_reach`. Gives the event's *coverage*: the same two counts, the gaps, and each station's distance, direction, `standing` (`counted`, `silent`, `outage` or `clock_fault`) and `hearing` (`in_reach`, `out_of_reach` or `unknown`) |
| | `GET /stations`, `GET /stations/:code` | The list, or one with its positions and faults |
| | `GET /events`, `GET /events/:id` | The list, or one with its arrivals |
| Technician | `POST /stations`, `DELETE /stations/:code` | `code`, `name` |
| | `POST /stations/:code/positions`, `PATCH` or `DELETE /positions/:id` | `latitude`, `longitude`, `starts_at`, and optionally `ends_at` and `reach`. To move a station, end its position and add another |
| | `POST /stations/:code/faults`, `PATCH` or `DELETE /faults/:id` | `kind` (`outage` or `clock`), `starts_at`, and optionally `ends_at`. To log a repair, set `ends_at` |
| Analyst | `POST /events`, `PATCH` or `DELETE /events/:id` | `origin_time`, `latitude`, `longitude`, and optionally `depth_km` and `magnitude`. An origin time that an arrival wouldn't fit is refused, and `error` says which |
| | `POST /events/:id/arrivals`, `DELETE /events/:id/arrivals/:station/:phase` | `arrivals`, each with `station`, `phase` and `time`. One bad pick refuses the batch, and `field` says which |
| Admin | `GET` or `POST /accounts` | `name`, `role` |
| | `POST /accounts/:id/token` | Gives a new token, and ends the account's last one. It's refused for account 1, whose token is ADMIN_TOKEN: change that and restart every copy of the server |

Times are RFC 3339. A station's name has 1 to 200 characters, and an account's has 1 to 100.

The lists of stations, events and accounts come in pages of up to 500 `items`. To get the following
page, pass a reply's `next` as `after`. The last page has no `next`. For smaller pages, set `limit` to
a number from 1 to 500.

Only those lists, a selection and a coverage take a query. Any other name in a query gets 400, with
that name in `field`, on every route but `GET /healthz`. A `DELETE` with a body gets 400 too. A write
that's sent again within a day, with the same `idempotency-key` header, isn't done twice, apart from
making a token. NOTES.md has the finer rules.

## What's proved, and what's tested
### Proved
The proofs begin with the rows that the database returns, and end with the reply, before it's written
as JSON. They hold for any rows and any requirements, and say nothing of a request that fails or
panics. **That the right rows are fetched is only tested, and so are distances and directions.**

- **The right stations count.** A station counts exactly when this page says that it does, and only
  once for an event. An S wave that was timed during a fault never adds to `s_station_count`. A
  fault that ended before an event's origin time, or began after its last arrival, changes nothing.
- **A coverage is complete.** It shows each station that had a position, and names each that has an
  arrival and had none. Its gaps total exactly 360, and the largest is the widest arc with no
  counted station inside it.
- **A selection has just the events that meet the requirements,** each with its own figures, and
  reads on until the database has no more. Tightening a requirement never adds an event, and
  counting one more station never spoils one. Its silent and unplaced stations are just those of the
  events that it read, with the right counts.
- **A station is credited with just its near misses,** less those that were out of its reach and
  that it has no arrival for. The most rescues come first. `out_of_reach_count` and `assumed_count`
  are right, and so is `is_still_broken`, for the time that the server read from its clock.
- **Reaches never change which stations count, or which events are selected.** A rescue that one
  takes away is counted in `out_of_reach_count`. A station's hearing goes by its reach at the origin
  time, or else by the default. A reach that takes in an event also takes in a larger or a nearer
  one.
- **No route skips the check on its query.** Once the caller has signed in, none reaches the
  stations' logs, the catalog or the accounts until that check has passed.
- **The check for a technician or an analyst passes just that role and admins.**
- **A selection waits for its turn, and works in batches.** It never works on several events at once
  that have over 100,000 arrivals between them, or as many faults, or as many pairs of an event and
  a station.

### Only tested
- **Distances and directions** are compared with known values and with other formulas, all over the
  globe.
- **Fetching the right rows** is tested with batches of many sizes, with ties, and with corrections
  that are made during a selection, which has to see one snapshot. Faults at other times mustn't be
  fetched.
- **Requests and replies** are tested on a running server. That covers how a query is read, which
  names, values and bodies are refused, how JSON is written, the order of a coverage's lists, and
  its gaps other than the largest.
- **Writes** are tested at their limits, with retries, and with writers who act at the same time.
- **Signing in, and the role that each route asks for,** are tested by a search that tries every
  route as each role. Other tests check that only an account's newest token works, that none is
  stored or logged, and that only an admin can tell that an account was added.
- **Load** is tested with up to 30 selections at once, which have to leave room for other requests,
  and with long histories, 32,000 stations and a log of 1,461,300 faults.

Whole selections and coverages are also compared, field by field, with two separate plain models. The
one in src/model.tests is tried on small generated worlds, and the one in test/large_catalog.py on
2,200 events.

### Checked on every write
The database checks that a station has one position at a time, that a position or a fault ends after
it starts, that an arrival is within an hour after its origin time, and that each time is in the years
0000 to 9999. Those aren't proved.

### Running the checks
`stet prove` checks the proofs, and `stet test --scripts` runs the tests, some of which need `psql`. A
change has to pass both with `--thorough`. One more script asks for selections on a dense array, eight
at once and with the server stalled for 5 s. It takes about five minutes, so it's run by hand, after
`stet build`:

    PROGRAM=tmp/main PORT=8099 DATA=$(mktemp -d) kit/bin/with-database slow/dense_selection.py

## Speed and limits
A selection reads every event in its period. With 100 stations, 370,000 faults, 100,000 events and
2 million arrivals, that took 3 to 8 s, depending on the machine, and the server used about 50 MB. A
reach of 30 steps on every position added up to a fifth to the time. One that takes over two minutes
fails with 504. One that needs over 256 MiB, as a list of a million events does, fails with 507. So
split a much larger catalog with `from` and `until`.

The service is known to handle 32,000 stations, where an event's coverage takes about 0.2 s. With 2,000
stations that each had a P and an S for 400 events, a selection took about 3 s, and eight at once
about 9 s.

The fault log may be of any length. A coverage or a selection only fetches the faults from each
event's origin time to its last arrival, and a selection those at present too. Those of one event are
read together, so a million separate faults within that time, which is an hour at most, would get 507.

Each copy of the server runs 8 selections at once, and 4 for one account. The rest wait, which counts
toward their two minutes. That leaves connections to the database for other requests, as long as
SQL_POOL is 12 or more. It's 16 unless you set it.
