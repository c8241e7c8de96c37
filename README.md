# Earthquakes Recorded Well Enough

An HTTP service on Postgres that selects the earthquakes that were surrounded by enough working
stations, and shows which station's repair would have made the most other events usable.

## Running it
Build it with `stet release`. It needs Postgres 14 or later, and makes its own tables.

    export ADMIN_TOKEN=$(openssl rand -hex 16)
    DATABASE_URL=postgres://USER:PASSWORD@HOST/DATABASE out/main

It listens on 127.0.0.1:8080, unless HOST or PORT says otherwise. This logs three stations, one of
them out, and an earthquake that the other two recorded:

```sh
api() { path=$1; shift; curl -s -H "Authorization: Bearer $ADMIN_TOKEN" "127.0.0.1:${PORT:-8080}$path" "$@"; echo; }
station() {
  api /stations --json '{"code": "'$1'", "name": "'$2'"}'
  api /stations/$1/positions --json '{"latitude": '$3', "longitude": '$4', "starts_at": "2024-01-01T00:00:00Z"}'
}
station AWSH Awash 8.99 40.17
station ANKE Ankober 9.59 39.73
station ADAM Adama 8.54 39.27
api /stations/ADAM/faults --json '{"kind": "outage", "starts_at": "2024-12-20T00:00:00Z"}'

api /events --json '{"origin_time": "2025-01-04T00:52:21Z", "latitude": 9.05, "longitude": 39.9, "magnitude": 2.1}'
api /events/1/arrivals --json '{"arrivals": [
  {"station": "AWSH", "phase": "P", "time": "2025-01-04T00:52:26.2Z"},
  {"station": "AWSH", "phase": "S", "time": "2025-01-04T00:52:30.0Z"},
  {"station": "ANKE", "phase": "P", "time": "2025-01-04T00:52:31.6Z"}]}'

api '/selection?min_stations=3&max_nearest_km=50&max_gap_degrees=180'
```

The event misses, and the last reply says that Adama might have rescued it:

    {"events_considered":1,"events":[],"repairs":[{"station":"ADAM","is_still_broken":true,"rescued_count":1,"rescued_event_ids":[1]}]}

## Routes
Every request but `GET /healthz` needs a bearer token. An account's role is `researcher`,
`technician`, `analyst` or `admin`, and an admin may do everything.

| Who | Route | What it takes or gives |
|-|-|-|
| Any role | `GET /selection` | Takes `min_stations`, `max_nearest_km` and `max_gap_degrees`, and optionally `from` and `until`. Gives all of the qualifying `events`, oldest first, and the ranked `repairs` |
| | `GET /events/:id/coverage` | The compass gaps, and each station's distance, direction and `standing`: `counted`, `silent`, `outage` or `clock_fault` |
| | `GET /stations`, `GET /stations/:code` | The list, or one with its positions and faults |
| | `GET /events`, `GET /events/:id` | The list, or one with its arrivals |
| Technician | `POST /stations`, `DELETE /stations/:code` | `code`, `name` |
| | `POST /stations/:code/positions`, `PATCH` or `DELETE /positions/:id` | `latitude`, `longitude`, `starts_at`, and optionally `ends_at`. To move a station, end its position and add another |
| | `POST /stations/:code/faults`, `PATCH` or `DELETE /faults/:id` | `kind` (`outage` or `clock`), `starts_at`, and optionally `ends_at`. To log a repair, set `ends_at` |
| Analyst | `POST /events`, `PATCH` or `DELETE /events/:id` | `origin_time`, `latitude`, `longitude`, and optionally `depth_km` and `magnitude` |
| | `POST /events/:id/arrivals`, `DELETE /events/:id/arrivals/:station/:phase` | `arrivals`, each with `station`, `phase` and `time` |
| Admin | `GET` or `POST /accounts` | `name`, `role` |
| | `POST /accounts/:id/token` | Gives a new token, and ends the account's last one |

Times are RFC 3339. The lists of stations, events and accounts come in pages: pass a reply's `next`
as `after`. A write that's sent again with the same `idempotency-key` header isn't done twice, apart
from making a token. NOTES.md has the finer rules, and the questions that the spec leaves open.

## What's proved, and what's tested
These are proved of the functions that decide, for any stations, events and requirements:
- A station counts at most once for an event, and only if no clock fault or outage covers the origin
  time or the arrival that it counts by.
- The compass gaps total exactly 360, and the largest is the widest arc with no station inside it.
- An event is selected exactly when it meets all three requirements, and tightening any of them
  never adds an event.
- A station is credited with an event exactly when the event fails, the station was broken, and
  counting it too would make the event pass. Counting one more station never spoils an event.
- The ranking puts the stations with more rescues first.

These are only tested:
- Distances and directions, against known values and a second formula.
- Two definitions that the proofs take as given: a period includes its start and not its end, and
  "broken" means an outage or a clock fault.
- That a broken station with no rescues is still listed, and the order of ties.
- Reading the rows, going through them in batches, and writing the reply. The whole server is
  compared with a plain model on small generated worlds, and with another on 2,200 events.
- Who may use which route, retries, and writers who act at the same time.

The database checks on every write that a station has one position at a time, and that an arrival
follows its origin time.

A selection reads every event in its period. With 100 stations, 5,000 faults, 100,000 events and
2 million arrivals, that took about 12 s, and the server used under 100 MB. One that takes over a minute of
CPU time, or two minutes in all, fails, so split a much larger catalog with `from` and `until`.
