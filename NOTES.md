# Notes

## Open questions
None.

## Rules that must always hold
1. A station counts once for an event, however many waves it recorded.
2. A station never counts while its clock was faulty or it was out, even if that's logged afterward.
   So an S wave that it timed during a fault never adds to `s_station_count`.
3. The compass gaps around an event, in whole degrees, total exactly 360.
4. I get every event that meets my four requirements, and no other.
5. Tightening a requirement never adds an event to my selection.
6. A station is credited with just the events that its repair alone would have made usable, apart
   from those that rule 13 takes from it, and the station with the most comes first.
7. Only technicians change the stations' logs, and only analysts change events and arrivals. An admin
   may do both.
8. Only an account's newest token signs in.
9. However many selections are asked for, other requests don't have to wait for them to end.
10. No request but `GET /healthz` is carried out with a name in my query ignored, and no `DELETE`
    with a body. One that's refused for that changes nothing.
11. A selection's `unplaced_stations` says just what the coverages of its period's events say, taken
    together.
12. A refused batch, or a refused change to an origin time, saves nothing.
13. A station is never credited with an event that's out of its reach and that it didn't record. Its
    `rescued_count` and `out_of_reach_count` add up to what it would be credited with if there were
    no reaches.
14. A reach never changes which stations count, or which events I get.
15. `silent_stations` says just what the coverages of the period's events say, taken together, given
    the same default.
16. With `min_s_stations` left out or 0, S waves are like any other: only `s_station_count` tells them
    apart.
17. An event's `s_station_count` is the same in a selection as in its coverage, and is never more than
    its `station_count`.
18. A station that has no position now is never shown as still broken.
19. Faults that have no bearing on the events that I ask about never keep me from an answer.

## Other rules
- A name that a route doesn't take is refused even with no value, and capitals matter. It's reported
  ahead of any other fault in the query, but after a 401 or a 403. A value with no name, as in `&=3`,
  is refused with no `field`. An empty query is like none, and an empty `from` or `until` means no
  limit. A query is checked before the event or station in the path is looked for. A write that's
  also wrong in another way may be refused for either.
- A `DELETE`'s body has to have no bytes at all, so even `{}` or a space gets 400, after a 401 or a 403.
- A value that's exactly at a limit meets it. `min_stations` is at least 1, and `max_nearest_km` has
  at most three decimals.
- `min_s_stations` is a whole number from 0 up, and may be larger than `min_stations`. An empty one
  means 0. Any other value, one that doesn't fit in 64 bits, or a second one gets 400 with `field`
  `min_s_stations`. A coverage doesn't take it.
- Two codes at one site are two stations, so a vault with two sensors counts twice if each has a code.
- A fault spoils a record if it covers any moment from the event's origin time to the station's first
  arrival, both included. One that begins after the P wave and before the S wave leaves the station
  counted. If the station has no arrival, only the origin time is looked at, so one that goes out a
  second later is `silent`, and isn't credited with the event.
- A station that has an arrival during an outage doesn't count: the technician's log is believed.
- An S wave is an arrival whose phase begins with S, so `Sg` is one and `PmS` isn't. `s_station_count`
  is always there. It's the number of stations that count and have an S wave at a moment that none of
  their faults covers, with or without a P wave. So one that's timed during a fault is left out, even
  if the fault began after the station's first arrival.
- The nearest station and the gaps only take in the stations that count, by any wave.
- Distances are from the epicenter, along a sphere of radius 6,371 km, to the nearest meter. Depth
  and elevation play no part.
- Each direction is rounded to a whole degree before the gaps are taken. Two stations in the same
  direction have a gap of 0 between them. With one direction or none, the only gap is 360.
- A station that's within half a meter of the epicenter counts, and has no direction.
- A position, a fault and a selection's period each include their start and not their end, and have
  to end after they start. A station's faults may overlap, but its positions may not.
- A station is taken to be where it stood at the origin time. If it had no position then, it neither
  counts nor can rescue the event. If it has an arrival, it's in the coverage's `unplaced_stations`.
- A selection's `unplaced_stations` is always there. It lists, by code, each station that has an
  arrival for an event in the period and had no position at its origin time. `event_count` counts
  those events, however many phases each has, and `first_event_id` is the first by origin time and
  then by id. Neither faults nor the four requirements affect the list. A station with no position
  and no arrival is taken as not installed, so it's neither listed nor ranked.
- The coverage lists the stations clockwise from north, after any that have no direction, and ties go
  by code. Its gaps begin with the one that follows the first station that counts. Its
  `unplaced_stations` go by their first arrivals, and then by code.
- A station that has both kinds of fault is shown as `outage`, and its repair mends both.
- A near miss is an event that fails the requirements, and would meet all four if one station that
  was broken at the time had counted. An event that needs two repairs is credited to neither station.
  One that either of two repairs would rescue is credited to both, if each could have heard it.
- A broken station with no arrival for an event is supposed to have given an S wave. One that has
  arrivals is supposed to have given just those.
- A station that counts, but timed all of its S waves during faults, is credited with an event that
  lacks only one more S station. Its `standing` stays `counted`.
- A reach has 1 to 30 steps. Their magnitudes are from -10 to 10, and rise. Their distances are from
  0 to 20,100 km, have at most three decimals, and never fall. Any other gets 400, with a `field`
  that begins with `reach`, and saves nothing.
- A correction that gives `reach` replaces it whole, `null` removes it, and any other keeps it. It
  applies to the position's whole period, past events included. A position with none is shown
  without `reach`.
- `default_reach` has the same limits, and stands in for that request wherever a position has no
  reach. It never fills in below a position's own first step. An empty one means none. A bad one,
  such as one with a space or a spare comma, or a second one, gets 400 with `field` `default_reach`.
- A station's `hearing` goes by its position at the origin time, and not by faults or arrivals. It's
  `unknown` if the event has no magnitude, or there's no reach to go by. It's `in_reach` if
  `distance_km` is at most the `max_km` of the last step whose magnitude is at most the event's, with
  nothing interpolated. Otherwise it's `out_of_reach`, as when the event is below the first step.
- A near miss that's `out_of_reach` goes to the station's `out_of_reach_count` and not its rescues,
  unless it has an arrival for it, whichever fault it had. `assumed_count` is the number of its
  rescues for which its hearing is `unknown` and it has no arrival.
- A selection's `silent_stations` is always there. It lists each station that was both `silent` and
  `in_reach` for an event in the period, even one whose arrivals haven't been entered yet.
  `missed_count` counts those events. The most come first, and ties go by code. `first_event_id` and
  `last_event_id` go by origin time and then by id. `in_reach_count` counts the period's events for
  which it was `in_reach`, and `counted` or `silent`. The four requirements don't affect the list.
- The ranking has every station that had a position and was broken during an event in the period,
  even if it has no rescues or has since been mended. One whose faults only spoiled S waves is there
  only if it has a rescue. Ties go by code. A station is still broken if, at the moment of the request,
  a fault covers it and it has a position. Closing or moving it changes neither its rescues nor its
  place.
- A station's code is 1 to 16 capital letters or digits. It can only be deleted while it has no
  positions, faults or arrivals. Deleting an event deletes its arrivals.
- A phase is up to 8 letters that begin with P or S. A station has one arrival of each phase for an
  event, so to correct one, delete it first. A batch of arrivals is saved whole or not at all, so one
  pick that can't be used refuses it, and so does an `Lg`.
- An arrival is at the origin time or up to an hour after it. Any other is refused, even from a
  faulty clock, and so is a change to the origin time that would make it so. Both get 409, with the
  `code` `arrival_out_of_time`, and an `error` that gives a station and a phase.
  - For a batch, that's its first such pick, and `field` is `arrivals[N].time`, counting from 0.
  - For an origin time, it's the earliest arrival that would no longer fit, and `field` is
    `origin_time`. Ties go by station code, and then by phase, with capitals before small letters.
  - A request that's also wrong in another way may be refused for either.
- A time is kept to the microsecond. One that falls outside the years 0000 to 9999 in UTC is refused.
- A depth is from -10 to 1,000 km, and a magnitude from -10 to 10. A request's body is at most 64 KiB.
- `GET /healthz` says that the server is up, even while the database is down.
