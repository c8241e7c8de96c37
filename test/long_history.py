#!/usr/bin/env python3
"""Times the built server's selections on a network whose stations lose power every night. The rows
go in by psql, since there are too many to enter one at a time."""
import json
import time

from served import run_sql, send, server

STATIONS, EVENTS_A_DAY, DAYS = 10, 8, 8000
GROWTH = 16
START = "timestamptz '2000-01-01Z'"


def add_stations():
    run_sql(f"""
        insert into station select 'R' || n, 'A station' from generate_series(1, {STATIONS}) n;
        insert into station_position (station, latitude, longitude, starts_at)
          select code, 9.1, 40, {START} from station""")


def add_events(days):
    """The first of each day's is at midnight. R1 records them all."""
    run_sql(f"""
        with added as (
          insert into event (origin_time, latitude, longitude)
          select {START} + n * interval '24 hours' / {EVENTS_A_DAY}, 9, 40
          from generate_series({days.start * EVENTS_A_DAY}, {days.stop * EVENTS_A_DAY - 1}) n
          returning *)
        insert into arrival select id, 'R1', 'P', origin_time + interval '2 seconds' from added;
        analyze event, arrival""")


def add_outages(days):
    """Each station is out for an hour from midnight."""
    run_sql(f"""
        insert into fault (station, kind, starts_at, ends_at)
        select code, 'outage', {START} + hours * interval '1 hour', {START} + (hours + 1) * interval '1 hour'
        from station, generate_series({days.start * 24}, {days.stop * 24 - 1}, 24) hours""")


def time_selection(events, rescues):
    """Gives the best of three, since other work may share the machine."""
    seconds = []
    for _ in range(3):
        began = time.monotonic()
        reply = send("GET", "/selection?min_stations=1&max_nearest_km=20&max_gap_degrees=360")
        seconds.append(time.monotonic() - began)
        answer = json.loads(reply)
        assert len(answer["events"]) == events
        assert [repair["rescued_count"] for repair in answer["repairs"]] == rescues
    return min(seconds)


def check():
    add_stations()
    early = range(DAYS // GROWTH)
    add_events(early)
    add_outages(early)
    part = time_selection(len(early) * (EVENTS_A_DAY - 1), [len(early)] * STATIONS)

    run_sql("delete from fault")
    add_events(range(early.stop, DAYS))
    no_faults = time_selection(DAYS * EVENTS_A_DAY, [])
    add_outages(range(DAYS))
    whole = time_selection(DAYS * (EVENTS_A_DAY - 1), [DAYS] * STATIONS)

    # The time grows about as the history does. If any two of its tables were compared row by row,
    # it would grow by the square of that.
    assert whole < 4 * GROWTH * part, f"{GROWTH} times the history took {whole / part:.0f} times as long"
    assert whole < 8 * no_faults, f"it took {no_faults:.2f} s with no faults, and {whole:.2f} s with them"


with server():
    check()
