#!/usr/bin/env python3
"""Asks the built server for selections whose events have a million rows or more between them.
README.md says how to run it."""
import os
import sys
from concurrent.futures import ThreadPoolExecutor

sys.path.insert(0, os.path.join(os.path.dirname(__file__), "..", "test"))
from served import R, get, load_array, post, server


def expect_all_selected(answer, stations, events):
    counts = [(event["id"], event["station_count"], event["s_station_count"]) for event in answer["events"]]
    assert counts == [(id, stations, stations) for id in range(1, events + 1)]
    assert answer["repairs"] == []


def check_one():
    load_array(2500, 201)
    expect_all_selected(get(R), 2500, 201)


def check_eight_at_once():
    load_array(2000, 400)
    accounts = [post("/accounts", name=name, role="researcher")["id"] for name in ("ann", "bo")]
    tokens = [post(f"/accounts/{id}/token")["token"] for id in accounts]
    with ThreadPoolExecutor(8) as clients:
        for answer in clients.map(lambda token: get(R, token), tokens * 4):
            expect_all_selected(answer, 2000, 400)


with server():
    check_one()
    check_eight_at_once()
