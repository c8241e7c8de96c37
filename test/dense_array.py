#!/usr/bin/env python3
"""Asks the built server about events that thousands of stations recorded."""
import time

from served import R, get, load_array, run_sql, send, server

MOST_STATIONS, GROWTH = 32_000, 16


def check_coverage():
    load_array(10_000, 1)
    coverage = get("/events/1/coverage")
    assert coverage["station_count"] == coverage["s_station_count"] == 10_000
    assert [seen["standing"] for seen in coverage["stations"]] == ["counted"] * 10_000
    assert sum(coverage["gaps_degrees"]) == 360


def best_time(path):
    """Gives the best of five, since other work may share the machine."""
    seconds = []
    for _ in range(5):
        began = time.monotonic()
        send("GET", path)
        seconds.append(time.monotonic() - began)
    return min(seconds)


def time_reads(stations):
    """The stations take turns at being counted, silent, out, unplaced and short of an S wave."""
    load_array(stations, 1)
    turn = "substr(station, 2)::int % 5"
    run_sql(f"""
        delete from arrival where {turn} = 1;
        insert into fault (station, kind, starts_at)
          select station, 'outage', '2000-01-01Z' from station_position where {turn} = 2;
        delete from station_position where {turn} = 3;
        insert into fault (station, kind, starts_at)
          select station, 'clock', '2025-01-01 01:00:06Z' from station_position where {turn} = 4;
        update arrival set time = time + interval '2 seconds' where phase = 'S'""")
    missed = R.replace("=180", "=0")  # The event fails this, so each repair is tried.
    return {path: best_time(path) for path in [R, missed, "/events/1/coverage", "/events/1"]}


def check_growth():
    """If each station went through all of the arrivals or the stations, it would grow by the square."""
    part, whole = time_reads(MOST_STATIONS // GROWTH), time_reads(MOST_STATIONS)
    for path in whole:
        times = whole[path] / part[path]
        assert times < 4 * GROWTH, f"{path} took {times:.0f} times as long for {GROWTH} times the stations"


with server():
    check_growth()
    check_coverage()
