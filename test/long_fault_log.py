#!/usr/bin/env python3
"""Asks the built server about events in and after a log of 1,461,300 outages."""
from served import get, post, run_sql, server

Q = "/selection?min_stations=3&max_nearest_km=50&max_gap_degrees=180"
HUNDRED = sorted(f"R{n}" for n in range(1, 101))


def add_example():
    run_sql("""
        insert into station values ('AWSH', 'Awash'), ('ANKE', 'Ankober'), ('ADAM', 'Adama');
        insert into station_position (station, latitude, longitude, starts_at) values
          ('AWSH', 8.99, 40.17, '2024-01-01Z'), ('ANKE', 9.59, 39.73, '2024-01-01Z'), ('ADAM', 8.54, 39.27, '2024-01-01Z');
        insert into fault (station, kind, starts_at) values ('ADAM', 'outage', '2024-12-20Z');
        insert into event (origin_time, latitude, longitude, magnitude) values ('2025-01-04 00:52:21Z', 9.05, 39.9, 2.1);
        insert into arrival values
          (1, 'AWSH', 'P', '2025-01-04 00:52:26.2Z'), (1, 'AWSH', 'S', '2025-01-04 00:52:30Z'), (1, 'ANKE', 'P', '2025-01-04 00:52:31.6Z')""")


def add_long_log():
    run_sql("""
        insert into station select 'R' || n, 'x' from generate_series(1, 100) n;
        insert into station_position (station, latitude, longitude, starts_at)
          select code, 10, 41, '2000-01-01Z' from station where name = 'x';
        insert into fault (station, kind, starts_at, ends_at)
          select code, 'outage', t, t + interval '10 minutes'
          from station, generate_series(timestamptz '2015-01-01Z', '2025-01-01Z', '6 hours') t where name = 'x'""")


def standings(coverage):
    return {seen["station"]: seen["standing"] for seen in coverage["stations"]}


def credits(answer):
    return [(repair["station"], repair["rescued_event_ids"], repair["is_still_broken"]) for repair in answer["repairs"]]


def check_after_the_log(first_reply):
    coverage = get("/events/1/coverage")
    assert coverage["station_count"] == 2
    assert standings(coverage) == {"AWSH": "counted", "ANKE": "counted", "ADAM": "outage", **dict.fromkeys(HUNDRED, "silent")}
    assert get(f"{Q}&from=2025-01-04T00:00:00Z&until=2025-01-05T00:00:00Z") == first_reply
    assert get(f"{Q}&from=2026-01-01T00:00:00Z")["events_considered"] == 0


def check_faults_after_the_period():
    path = "/selection?min_stations=2&max_nearest_km=50&max_gap_degrees=240&from=2025-01-04T00:52:21Z&until=2025-01-04T00:52:22Z"

    def counts():
        return [(event["id"], event["station_count"], event["s_station_count"]) for event in get(path)["events"]]

    assert counts() == [(1, 2, 1)]
    post("/stations/AWSH/faults", kind="clock", starts_at="2025-01-04T00:52:29Z", ends_at="2025-01-04T00:52:31Z")
    assert counts() == [(1, 2, 0)]
    post("/stations/ANKE/faults", kind="clock", starts_at="2025-01-04T00:52:30Z", ends_at="2025-01-04T00:52:32Z")
    assert counts() == [] and credits(get(path)) == [("ADAM", [1], True), ("ANKE", [1], False)]
    post("/stations/ANKE/faults", kind="outage", starts_at="2026-06-01T00:00:00Z")
    assert credits(get(path)) == [("ADAM", [1], True), ("ANKE", [1], True)]


def check_within_the_log():
    assert post("/events", origin_time="2020-01-01T00:05:00Z", latitude=9.05, longitude=39.9)["id"] == 2
    coverage = get("/events/2/coverage")
    assert coverage["station_count"] == 0 and standings(coverage) == dict.fromkeys(HUNDRED, "outage")

    loose = "/selection?min_stations=1&max_nearest_km=200&max_gap_degrees=360"
    answer = get(f"{loose}&from=2020-01-01T00:01:00Z&until=2020-01-02T00:00:00Z")
    assert answer["events"] == [] and credits(answer) == [(code, [2], False) for code in HUNDRED]

    # Now the whole log is between the first event and the last.
    post("/events", origin_time="2014-01-01T00:00:00Z", latitude=9.05, longitude=39.9)
    answer = get(loose)
    assert answer["events_considered"] == 3 and [event["id"] for event in answer["events"]] == [1]
    assert credits(answer) == [(code, [2], False) for code in HUNDRED] + [("ADAM", [], True), ("ANKE", [], True)]


with server():
    add_example()
    reply = get(Q)
    add_long_log()
    check_after_the_log(reply)
    check_faults_after_the_period()
    check_within_the_log()
