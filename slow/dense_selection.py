#!/usr/bin/env python3
"""Asks the built server for selections whose events have a million rows or more between them.
README.md says how to run it."""
import os
import signal
import sys
import time
from concurrent.futures import ThreadPoolExecutor

sys.path.insert(0, os.path.join(os.path.dirname(__file__), "..", "test"))
from served import R, get, load_array, post, run_sql, server


def expect_all_selected(answer, stations, events):
    counts = [(event["id"], event["station_count"], event["s_station_count"]) for event in answer["events"]]
    assert counts == [(id, stations, stations) for id in range(1, events + 1)]
    assert answer["repairs"] == []


def check_one():
    load_array(2500, 201)
    expect_all_selected(get(R), 2500, 201)


def check_eight_at_once():
    load_array(2000, 400)
    accounts = [post("/accounts", name=name, role="researcher")["id"] for name in ("ann", "bo")]
    tokens = [post(f"/accounts/{id}/token")["token"] for id in accounts]
    with ThreadPoolExecutor(8) as clients:
        for answer in clients.map(lambda token: get(R, token), tokens * 4):
            expect_all_selected(answer, 2000, 400)


def check_pause(process):
    """A busy machine may leave a selection for seconds between two of its reads."""
    with ThreadPoolExecutor(1) as clients:
        answer = clients.submit(get, R)
        time.sleep(0.3)
        process.send_signal(signal.SIGSTOP)
        time.sleep(5)
        process.send_signal(signal.SIGCONT)
        expect_all_selected(answer.result(), 2000, 400)


def add_events(count):
    run_sql(f"""
        insert into event (origin_time, latitude, longitude)
        select timestamptz '2025-01-01Z' + n * interval '1 hour', 9, 40 from generate_series(1, {count}) n""")


def check_silent_stations():
    load_array(30_000, 0)
    add_events(200)
    answer = get(R)
    assert answer["events_considered"] == 200 and answer["events"] == []


def check_many_phases_after_none():
    load_array(100, 0)
    add_events(1200)
    run_sql("""
        insert into arrival select id, code, 'S' || chr(97 + n / 26) || chr(97 + n % 26), origin_time
        from event, station, generate_series(1, 60) n where id > 1000""")
    counts = [(event["id"], event["s_station_count"]) for event in get(R)["events"]]
    assert counts == [(id, 100) for id in range(1001, 1201)]


def check_faults_before_a_late_wave():
    """Every station drops out each minute, but only R1 has a wave that's late enough for it to matter."""
    load_array(100, 200)
    run_sql("""
        update arrival set time = time + interval '59 minutes' where station = 'R1';
        insert into fault (station, kind, starts_at, ends_at)
          select code, 'outage', origin_time + n * interval '50 s', origin_time + n * interval '50 s' + interval '1 s'
          from event, station, generate_series(1, 70) n""")
    answer = get(R)
    assert [event["station_count"] for event in answer["events"]] == [99] * 200
    assert [repair["station"] for repair in answer["repairs"]] == ["R1"]


with server() as process:
    check_one()
    check_eight_at_once()
    check_pause(process)
    check_silent_stations()
    check_many_phases_after_none()
    check_faults_before_a_late_wave()
