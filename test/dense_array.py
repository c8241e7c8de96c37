#!/usr/bin/env python3
"""Asks the built server about events that thousands of stations recorded."""
from served import get, run_sql, server

R = "/selection?min_stations=4&max_nearest_km=50&max_gap_degrees=180"


def load_array(stations, events):
    """Replaces all of the rows. Each station has a P and an S for each event."""
    run_sql(f"""
        delete from event; delete from fault; delete from station_position; delete from station;
        alter sequence event_id_seq restart;
        select setseed(0) \\gset
        insert into station select 'R' || n, 'x' from generate_series(1, {stations}) n;
        insert into station_position (station, latitude, longitude, starts_at)
          select code, 8 + 2 * random(), 39 + 2 * random(), '2000-01-01Z' from station;
        insert into event (origin_time, latitude, longitude)
          select timestamptz '2025-01-01Z' + n * interval '1 hour', 9, 40 from generate_series(1, {events}) n;
        insert into arrival select id, code, phase, origin_time + interval '5 seconds'
          from event, station, unnest(array['P', 'S']) phase""")


def check_coverage():
    load_array(10_000, 1)
    coverage = get("/events/1/coverage")
    assert coverage["station_count"] == coverage["s_station_count"] == 10_000
    assert [seen["standing"] for seen in coverage["stations"]] == ["counted"] * 10_000
    assert sum(coverage["gaps_degrees"]) == 360


with server():
    check_coverage()
