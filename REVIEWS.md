# Reviews

## 2027-01-08, at 30e60f3
I found no wrong answer and no lost data. There are two bugs, and both need a large network.

### What I tried
- README.md's examples, and 400 selections compared with a model of my own, on 1,800 events full of
  ties, moves, faults, reaches and S waves. All agreed.
- Odd and repeated query values, leap seconds, the years 0000 and 9999, parts of a microsecond, tiny
  floats, odd names, bad cursors, and corrections with nulls or unknown fields.
- A stranger and each role, repeated writes, and 32 callers who raced on one key, one station's
  positions, or an event's origin time and arrivals. I killed the server during 2,000 writes, and sent
  each again to two copies at once. Each was saved once.
- Up to 100,000 events, 2.2 million faults or 2,500 stations, loaded by `psql`. The figures below are
  from a release build on four cores, unless they say otherwise.

### Bugs
R is `/selection?min_stations=4&max_nearest_km=50&max_gap_degrees=180`. Each starts with empty tables.

**1. A long fault log stops every coverage and selection, and a shorter period doesn't help.** Here
100 stations drop out four times a day for ten years, which is 1,461,300 faults. There's one event, a
year after the last of them.

```sql
insert into station select 'R' || n, 'x' from generate_series(1, 100) n;
insert into station_position (station, latitude, longitude, starts_at)
  select code, 8 + 2 * random(), 39 + 2 * random(), '2000-01-01Z' from station;
insert into fault (station, kind, starts_at, ends_at)
  select code, 'outage', t, t + interval '10 minutes'
  from station, generate_series(timestamptz '2015-01-01Z', '2025-01-01Z', '6 hours') t;
insert into event (origin_time, latitude, longitude) values ('2026-01-01Z', 9, 40);
```

- Input: `GET /events/1/coverage`, and R with `&from=2026-01-01T00:00:00Z&until=2026-01-02T00:00:00Z`.
- Right answer: 200, with 100 silent stations, and with one event considered. No fault bears on the
  event. README.md's cure for a 507 is to split by `from` and `until`, and it gives no limit for a
  coverage or for the fault log.
- What it did: 507, "ask for less at a time", every time, even for a period with no events. There's
  nothing smaller to ask for. With 1,110,000 faults it still answered.

**2. On a dense array, a selection of a few hundred events fails within seconds.** Load stations and
positions as above, but 2,000 of them, and no faults. Each station has a P and an S for each event:

```sql
insert into event (origin_time, latitude, longitude)
  select timestamptz '2025-01-01Z' + n * interval '1 hour', 9, 40 from generate_series(1, 400) n;
insert into arrival select id, code, phase, origin_time + interval '5 seconds'
  from event, station, unnest(array['P', 'S']) phase;
```

- Input: R, on an idle server.
- Right answer: 200. README.md allows a selection two minutes, and this is fewer arrivals than the
  2 million that it says take 3 s and 100 MB.
- What it did: 503, "it can't be done now", after about 3.5 s, in three tries of four. The other
  answered in 6.4 s, so the size at which this begins will depend on the machine. With eight selections
  at once from two accounts, 10 of 24 got 503 at 1,500 stations, 2 of 24 at 1,000, and none at 500.
  Meanwhile `GET /stations/R1` took up to 3 s. With 2,500 stations and only 201 events, R got 507 in
  five tries of five. A period of one day worked at 2,000 stations.

### For the owner to decide
These follow NOTES.md or fall outside it, so I don't call them bugs, but each could hurt someone. The
first eight were tried on README.md's first example.

1. **Should two codes at one site count twice?** A second code at Awash's place, with a P wave, gets
   the event through `min_stations=3` (and a gap of 240) with only two sites.
2. **Should a station with no reach be credited from any distance?** A broken one 4,598 km from the
   magnitude 2.1 event gets the same entry as Adama, at 89 km, unless `default_reach` is given.
3. **Should an outage that begins before the wave could arrive earn credit?** If Adama's begins a
   second after the origin time, it isn't ranked at all. With `default_reach=1:200` it's in
   `silent_stations`, as if nobody had logged the outage.
4. **Should a station count if it's back before the wave arrives?** If Adama's outage ends a second
   after the origin time, its P wave 14 s later doesn't count, and the event isn't selected.
5. **Should a slow clock's pick be kept?** With a clock fault logged, Adama's pick 5 s before the
   origin time gets 409. So nothing shows that it heard the event, and `default_reach=2:60` takes the
   credit that a late pick would have kept.
6. **Should an S wave count if a fault began after the P wave?** This is NOTES.md's open question. With
   Awash's clock faulty from 00:52:28, `s_station_count` is 0, though Awash counts and has an S wave.
   That fits SPEC.md, but a coverage has no field that says why.
7. **Should an event with no picks yet count as missed?** One puts every working station in reach into
   `silent_stations`, so an analyst's backlog looks like broken equipment.
8. **Should an S wave before its station's P wave be refused?** Ankober's `S` at 00:52:22, over 9 s
   before its `P`, is saved, and gets the event through `min_s_stations=2`.
9. **Should depth phases such as `pP` be taken?** One gets 400, and that refuses its whole batch,
   though a study of depths may have them.
10. **Should coverages take turns, as selections do?** With README.md's 370,000 faults, 100 at once
    were all answered, but the server's memory peaked near 700 MB. Under `stet run`, 6 of the 100 got
    500 for their CPU time.

## 2027-01-08, at 45c3f49
A second review of the same code, which looks where the first didn't. I found no wrong answer. There's
one new bug, a minor one that needs about 6,000 stations. The two above are still open.

### What I tried
All on a release build on four cores, and all of it held, apart from the bug below.
- Cutting the database's connections at random, partway through its replies. Of 300 selections, 136
  gave the same answer as with no cuts, and the rest got 503. None gave part of an answer. 1,000 writes,
  retried under their keys, were each saved once. It also recovered once the database had been away.
- A dump and a restore, an upgrade from the build at 5c97c9d, and a database role with Ethiopia's time
  zone, day-first dates and shortened floats.
- 80 selections whose callers hung up, 8 whose replies were never read, and 900 at once. The turns came
  free, other requests took about 0.2 s at most, and a third account's selection about 6 s.
- Up to 32 callers who entered different events at once, corrections to different fields of one event
  at once, and arrivals that raced with the deletion of their station or event.
- One pick twice in a batch, an empty batch, batches just under and over 64 KiB, codes such as `007` and
  `NULL`, reaches with exponents, and pages of one item through tied times from the years 0000 to 9999.
- A million events, with and without a period (6 s, or README.md's 507 if all qualify), 52,000 positions
  (7 s), 100 broken stations over 100,000 near misses (5 s), 500 of 1,000 stations broken (9 s), and
  200 events spread over ten years of 1.1 million faults (1 s).

### Bug
**3. An event that about 6,000 stations or more recorded has no coverage.** Start with empty tables:

```sql
insert into station select 'R' || n, 'x' from generate_series(1, 7000) n;
insert into station_position (station, latitude, longitude, starts_at)
  select code, 8 + 2 * random(), 39 + 2 * random(), '2000-01-01Z' from station;
insert into event (origin_time, latitude, longitude) values ('2025-01-01 01:00Z', 9, 40);
insert into arrival select id, code, phase, origin_time + interval '5 seconds'
  from event, station, unnest(array['P', 'S']) phase;
```

- Input: `GET /events/1/coverage`, on an idle server.
- Right answer: 200, with `station_count` 7000, which R gives for the same event in half a second.
  README.md and NOTES.md set no limit on stations.
- What it did: 500, "this needs more CPU time than a request's limit of 250 ms: ask for less at a
  time", in ten tries of ten. There's nothing smaller to ask for. With 6,000 stations it failed in seven
  of ten, and with 5,000 in none. So only a very large array would meet it, and would meet bug 2 first.

### For the owner to decide
These follow NOTES.md or fall outside it. Each was tried on README.md's first example.

11. **Should a write refuse a query, as a selection refuses unknown names?** An analyst who means to
    delete one pick, and sends `DELETE /events/1?station=ANKE&phase=P`, gets 204. The event and all of
    its arrivals are gone, with no way back. And a fault that's posted with `?ends_at=…` in the query,
    and not the body, is saved with no end, so its station stops counting.
12. **Should a station that has been closed or moved be ranked as a repair?** End Adama's position on
    2025-02-01, or move it over 500 km north from then, and leave its outage open. Its entry doesn't
    change, with `is_still_broken` true, though there's nothing left to repair at that site.
13. **Should rescues from a fault that has been mended be told apart?** End Adama's outage on
    2025-01-10, and log a clock fault from 2027-01-08. It has `is_still_broken` true and the old rescue,
    which reads as if today's fault had cost that event.
14. **Should the same earthquake be taken twice?** Send event 1 and its picks again, with no
    `idempotency-key`, as a second analyst might. Both are kept, and Adama's `rescued_count` doubles.
15. **Should a pick count if it can't be this event's wave?** With its outage deleted, Adama's `P` at
    01:50:00, 57 minutes after an origin 89 km away, gets the event through `min_stations=3`. So does
    one at the origin time itself.
16. **Should any word that begins with S be an S wave?** Ankober's `Spike` is saved, and gets the event
    through `min_s_stations=2`.
17. **Should an admin be able to close an account, or change its role?** There's no route for either.
    The only way to shut someone out is to make them a new token and throw it away. README.md doesn't
    suggest that, and `GET /accounts` doesn't show that it was done.

## What became of these
Bugs 1 to 3 are fixed. The owner settled questions 11 and 12, and README.md has the rules: a query is
refused on every route that takes none, and a station with no position now isn't still broken. For
the other questions, the behavior that each describes stands.
