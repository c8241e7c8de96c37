# Reviews

## 2027-01-08, at 30e60f3
I found no wrong answer and no lost data. There are two bugs, and both need a large network.

### What I tried
- README.md's examples, and 400 selections compared with a model of my own, on 1,800 events full of
  ties, moves, faults, reaches and S waves. All agreed.
- Odd and repeated query values, leap seconds, the years 0000 and 9999, parts of a microsecond, tiny
  floats, odd names, bad cursors, and corrections with nulls or unknown fields.
- A stranger and each role, repeated writes, and 32 callers who raced on one key, one station's
  positions, or an event's origin time and arrivals. I killed the server during 2,000 writes, and sent
  each again to two copies at once. Each was saved once.
- Up to 100,000 events, 2.2 million faults or 2,500 stations, loaded by `psql`. The figures below are
  from a release build on four cores, unless they say otherwise.

### Bugs
R is `/selection?min_stations=4&max_nearest_km=50&max_gap_degrees=180`. Each starts with empty tables.

**1. A long fault log stops every coverage and selection, and a shorter period doesn't help.** Here
100 stations drop out four times a day for ten years, which is 1,461,300 faults. There's one event, a
year after the last of them.

```sql
insert into station select 'R' || n, 'x' from generate_series(1, 100) n;
insert into station_position (station, latitude, longitude, starts_at)
  select code, 8 + 2 * random(), 39 + 2 * random(), '2000-01-01Z' from station;
insert into fault (station, kind, starts_at, ends_at)
  select code, 'outage', t, t + interval '10 minutes'
  from station, generate_series(timestamptz '2015-01-01Z', '2025-01-01Z', '6 hours') t;
insert into event (origin_time, latitude, longitude) values ('2026-01-01Z', 9, 40);
```

- Input: `GET /events/1/coverage`, and R with `&from=2026-01-01T00:00:00Z&until=2026-01-02T00:00:00Z`.
- Right answer: 200, with 100 silent stations, and with one event considered. No fault bears on the
  event. README.md's cure for a 507 is to split by `from` and `until`, and it gives no limit for a
  coverage or for the fault log.
- What it did: 507, "ask for less at a time", every time, even for a period with no events. There's
  nothing smaller to ask for. With 1,110,000 faults it still answered.

**2. On a dense array, a selection of a few hundred events fails within seconds.** Load stations and
positions as above, but 2,000 of them, and no faults. Each station has a P and an S for each event:

```sql
insert into event (origin_time, latitude, longitude)
  select timestamptz '2025-01-01Z' + n * interval '1 hour', 9, 40 from generate_series(1, 400) n;
insert into arrival select id, code, phase, origin_time + interval '5 seconds'
  from event, station, unnest(array['P', 'S']) phase;
```

- Input: R, on an idle server.
- Right answer: 200. README.md allows a selection two minutes, and this is fewer arrivals than the
  2 million that it says take 3 s and 100 MB.
- What it did: 503, "it can't be done now", after about 3.5 s, in three tries of four. The other
  answered in 6.4 s, so the size at which this begins will depend on the machine. With eight selections
  at once from two accounts, 10 of 24 got 503 at 1,500 stations, 2 of 24 at 1,000, and none at 500.
  Meanwhile `GET /stations/R1` took up to 3 s. With 2,500 stations and only 201 events, R got 507 in
  five tries of five. A period of one day worked at 2,000 stations.

### For the owner to decide
These follow NOTES.md or fall outside it, so I don't call them bugs, but each could hurt someone. The
first eight were tried on README.md's first example.

1. **Should two codes at one site count twice?** A second code at Awash's place, with a P wave, gets
   the event through `min_stations=3` (and a gap of 240) with only two sites.
2. **Should a station with no reach be credited from any distance?** A broken one 4,598 km from the
   magnitude 2.1 event gets the same entry as Adama, at 89 km, unless `default_reach` is given.
3. **Should an outage that begins before the wave could arrive earn credit?** If Adama's begins a
   second after the origin time, it isn't ranked at all. With `default_reach=1:200` it's in
   `silent_stations`, as if nobody had logged the outage.
4. **Should a station count if it's back before the wave arrives?** If Adama's outage ends a second
   after the origin time, its P wave 14 s later doesn't count, and the event isn't selected.
5. **Should a slow clock's pick be kept?** With a clock fault logged, Adama's pick 5 s before the
   origin time gets 409. So nothing shows that it heard the event, and `default_reach=2:60` takes the
   credit that a late pick would have kept.
6. **Should an S wave count if a fault began after the P wave?** This is NOTES.md's open question. With
   Awash's clock faulty from 00:52:28, `s_station_count` is 0, though Awash counts and has an S wave.
   That fits SPEC.md, but a coverage has no field that says why.
7. **Should an event with no picks yet count as missed?** One puts every working station in reach into
   `silent_stations`, so an analyst's backlog looks like broken equipment.
8. **Should an S wave before its station's P wave be refused?** Ankober's `S` at 00:52:22, over 9 s
   before its `P`, is saved, and gets the event through `min_s_stations=2`.
9. **Should depth phases such as `pP` be taken?** One gets 400, and that refuses its whole batch,
   though a study of depths may have them.
10. **Should coverages take turns, as selections do?** With README.md's 370,000 faults, 100 at once
    were all answered, but the server's memory peaked near 700 MB. Under `stet run`, 6 of the 100 got
    500 for their CPU time.
