# Notes

## Open questions
- Should a `DELETE` with an empty `idempotency-key` be told that the key is at fault? It gets 400 with
  "This route doesn't take a body.", even if it has none.

## Rules that must always hold
1. A station counts once for an event, however many waves it recorded.
2. A station never counts while its clock was faulty or it was out, even if that's logged afterward.
3. The compass gaps around an event, in whole degrees, total exactly 360.
4. I get every event that meets my four requirements, and no other.
5. Tightening a requirement never adds an event to my selection.
6. A station is credited with just the events that its repair alone would have made usable, less any
   that were out of its reach and that it didn't record. Those are its `out_of_reach_count`. The
   station that's credited with the most comes first.
7. A reach never changes which stations count, or which events I get.
8. An event's `s_station_count` is the number of stations that count and timed an S wave outside any
   fault, in a selection and a coverage alike. With `min_s_stations` left out or 0, nothing else
   tells an S wave from any other.
9. A selection's `unplaced_stations` and `silent_stations` say just what the coverages of its period's
   events say, taken together, given the same default reach.
10. A station that has no position now is never shown as still broken.
11. Only technicians change the stations' logs, and only analysts change events and arrivals. An admin
    may do both.
12. Only an account's newest token signs in.
13. No request but `GET /healthz` is carried out with a name in my query ignored, and no `DELETE`
    with a body.
14. A request that's refused for its query, its body, one of its picks or its origin time saves nothing.
15. However many selections are asked for, other requests don't have to wait for them to end.
16. Faults that have no bearing on the events that I ask about never keep me from an answer.

## Other rules
### Which stations count
- A position, a fault and a selection's period each include their start and not their end, and have
  to end after they start. A station's faults may overlap, but its positions may not.
- A station is taken to be where it stood at the origin time. If it had no position then, it neither
  counts nor can rescue the event. It's unplaced if it has an arrival, and otherwise isn't listed.
- A fault spoils a record if it covers any moment from the event's origin time to the station's first
  arrival, both included. If the station has no arrival, only the origin time is looked at, so one
  that goes out a second later is `silent`, and isn't credited with the event.
- A station that has an arrival during an outage doesn't count: the technician's log is believed.
- A station that has both kinds of fault is shown as `outage`, and its repair mends both.
- Two codes at one site are two stations, so a vault with two sensors counts twice if each has a code.
- Only a phase's first letter makes it an S wave, so `Sg` and `Spike` are S waves, and `PmS` isn't.
  One counts with or without a P wave.

### Distances and gaps
- The nearest station and the gaps only take in the stations that count, by any wave.
- Distances are from the epicenter, along a sphere of radius 6,371 km, to the nearest meter. Depth
  and elevation play no part.
- Each direction is rounded to a whole degree before the gaps are taken. Two stations in the same
  direction have a gap of 0 between them. With one direction or none, the largest gap is 360.
- A station that's within half a meter of the epicenter counts, and has no direction.
- The coverage lists the stations clockwise from north, after any that have no direction, and ties go
  by code. Its gaps begin with the one that follows the first station that counts. Its
  `unplaced_stations` go by their first arrivals, and then by code.

### A selection
- A value that's exactly at a limit meets it. `min_stations` is at least 1, `max_nearest_km` is at least
  0 and has at most three decimals, and `max_gap_degrees` is a whole number from 0 to 360.
- `min_s_stations` is a whole number from 0 up, and may be larger than `min_stations`. Any other value,
  one that doesn't fit in 64 bits, or a second one gets 400 with `field` `min_s_stations`.
- An empty `min_s_stations`, `from`, `until` or `default_reach` is like one that's left out.
- The ranking has every station that had a position and was broken during an event in the period,
  even if it has no rescues or has since been mended. One whose faults only spoiled S waves is there
  only if it has a rescue. Ties go by code.
- `unplaced_stations` and `silent_stations` are always there, and the four requirements affect neither.
  A first or last event in them goes by origin time and then by id.
  - The unplaced go by code, whatever their faults. `event_count` counts events, and not phases.
  - Of the silent, the most missed come first, and ties go by code. An event counts as missed even if
    its arrivals haven't been entered yet. `in_reach_count` counts the period's events for which the
    station was `in_reach`, and `counted` or `silent`.

### Reaches
- A reach has 1 to 30 steps. Their magnitudes are from -10 to 10, and rise. Their distances are from
  0 to 20,100 km, have at most three decimals, and never fall. Any other gets 400, with a `field`
  that begins with `reach`.
- A correction that gives `reach` replaces it whole, `null` removes it, and any other keeps it. It
  applies to the position's whole period, past events included. A position with none is shown
  without `reach`.
- `default_reach` has the same limits. It never fills in below a position's own first step. A bad one,
  such as one with a space or a spare comma, or a second one, gets 400 with `field` `default_reach`.
- A station's `hearing` goes by its position at the origin time, and not by faults or arrivals. It's
  `unknown` if the event has no magnitude, or there's no reach to go by. It's `in_reach` if
  `distance_km` is at most the `max_km` of the last step whose magnitude is at most the event's, with
  nothing interpolated. Otherwise it's `out_of_reach`, as when the event is below the first step.
- A station whose hearing is `unknown` is credited from any distance. `assumed_count` is the number of
  such rescues that it has no arrival for.

### What's entered
- An earthquake that's entered twice counts twice, in a selection and in a station's rescues.
- A pick isn't checked against its distance or its station's other picks, so an S wave before its
  P wave is saved, and counts.
- A station's code is 1 to 16 capital letters or digits. It can only be deleted while it has no
  positions, faults or arrivals. Deleting an event deletes its arrivals.
- A phase is up to 8 letters that begin with P or S, so `Lg` and `pP` are refused. A station has one
  arrival of each phase for an event, so to correct one, delete it first.
- An arrival is at the origin time or up to an hour after it. Any other is refused, even from a
  faulty clock, and so is a change to the origin time that would make it so. Both get 409, with the
  `code` `arrival_out_of_time`, and an `error` that gives a station and a phase.
  - For a batch, that's its first such pick, and `field` is `arrivals[N].time`, counting from 0.
  - For an origin time, it's the earliest arrival that would no longer fit, and `field` is
    `origin_time`. Ties go by station code, and then by phase, with capitals before small letters.
- A time is kept to the microsecond, and any more digits are dropped. One that falls outside the years
  0000 to 9999 in UTC is refused.
- A depth is from -10 to 1,000 km, and a magnitude from -10 to 10.

### Requests
- A name that a route doesn't take is refused even with no value, and capitals matter. It's reported
  after a 401 or a 403, but ahead of any other fault in the query, and before the event or station in
  the path is looked for. Only a coverage whose id isn't a number gets its 404 first. A value with no
  name, as in `&=3`, is refused with no `field`. An empty query is like none.
- A request's body is at most 64 KiB. A `DELETE`'s has to have no bytes at all, so even `{}` or a space
  gets 400, after a 401 or a 403.
- A write that's wrong in two ways may be refused for either.
- `GET /healthz` says that the server is up, even while the database is down.
