#!/usr/bin/env python3
"""Enters a made-up catalog of the rift through the built server, from several clients at once, and
compares its selections with ones that are worked out here. It spans several of the server's batches,
and its events share origin times, so a batch can end in the middle of a tie."""
import http.client
import json
import math
import os
import random
import subprocess
import time
from concurrent.futures import ThreadPoolExecutor
from datetime import datetime, timezone

STATIONS, EVENTS = 40, 2200
TOKEN = "a token for this test alone"
START, DAY = 1_700_000_000, 86_400


def call(method, path, body=None):
    connection = http.client.HTTPConnection("127.0.0.1", int(os.environ["PORT"]), timeout=120)
    headers = {"authorization": f"Bearer {TOKEN}", "content-type": "application/json"}
    connection.request(method, path, body and json.dumps(body), headers)
    reply = connection.getresponse()
    text = reply.read()
    connection.close()
    assert reply.status < 300, (method, path, reply.status, text)
    return json.loads(text) if text else None


def wait_for_server():
    for _ in range(600):
        try:
            return call("GET", "/stations")
        except ConnectionError:
            time.sleep(0.1)
    raise SystemExit("the server didn't start")


def stamp(seconds):
    return datetime.fromtimestamp(seconds, timezone.utc).isoformat()


def somewhere(rng):
    return {"latitude": rng.uniform(7, 10), "longitude": rng.uniform(38, 41)}


def make_station(rng, number):
    """Each station is moved once, and has a few faults."""
    moved = START + rng.randrange(1, 365) * DAY
    faults = []
    for _ in range(rng.randrange(4)):
        start = START + rng.randrange(365) * DAY + rng.randrange(30)
        faults.append((rng.choice(["outage", "clock"]), start, start + rng.randrange(1, 90) * DAY))
    return {"code": f"R{number}", "moved": moved, "places": [somewhere(rng), somewhere(rng)], "faults": faults}


def make_event(rng, stations):
    origin = START + rng.randrange(365) * DAY
    heard = rng.sample(stations, rng.randrange(16))
    return {"origin": origin, "place": somewhere(rng), "p": {s["code"]: origin + rng.randrange(30) for s in heard}}


def enter_station(station):
    path = f"/stations/{station['code']}"
    call("POST", "/stations", {"code": station["code"], "name": "Somewhere in the rift"})
    first, second = station["places"]
    call("POST", f"{path}/positions", {**first, "starts_at": stamp(START), "ends_at": stamp(station["moved"])})
    call("POST", f"{path}/positions", {**second, "starts_at": stamp(station["moved"])})
    for kind, start, end in station["faults"]:
        call("POST", f"{path}/faults", {"kind": kind, "starts_at": stamp(start), "ends_at": stamp(end)})


def enter_event(event):
    event["id"] = call("POST", "/events", {**event["place"], "origin_time": stamp(event["origin"])})["id"]
    arrivals = [
        {"station": code, "phase": phase, "time": stamp(p_time + delay)}
        for code, p_time in event["p"].items()
        for phase, delay in [("P", 0), ("S", 9)]
    ]
    call("POST", f"/events/{event['id']}/arrivals", {"arrivals": arrivals})


def meters_and_azimuth(a, b):
    """By the haversine formula, which the server doesn't use."""
    lat_a, lat_b = math.radians(a["latitude"]), math.radians(b["latitude"])
    across = math.radians(b["longitude"] - a["longitude"])
    h = math.sin((lat_b - lat_a) / 2) ** 2 + math.cos(lat_a) * math.cos(lat_b) * math.sin(across / 2) ** 2
    north = math.cos(lat_a) * math.tan(lat_b) - math.sin(lat_a) * math.cos(across)
    azimuth = math.degrees(math.atan2(math.sin(across), north))
    return round(2 * 6_371_000 * math.asin(math.sqrt(h))), round(azimuth) % 360


def qualifies(paths, count, km, gap):
    if len(paths) < count or min(meters for meters, _ in paths) > km * 1000:
        return False
    around = sorted(azimuth for _, azimuth in paths)
    return all(b - a <= gap for a, b in zip(around, around[1:] + [around[0] + 360]))


def expected(stations, events, limits):
    selected, rescued = [], {}
    for event in sorted(events, key=lambda e: (e["origin"], e["id"])):
        counted, broken = [], {}
        for station in stations:
            code = station["code"]
            path = meters_and_azimuth(event["place"], station["places"][event["origin"] >= station["moved"]])
            heard_at = event["p"].get(code, event["origin"])
            if any(start <= heard_at and event["origin"] < end for _, start, end in station["faults"]):
                broken[code] = path
                rescued.setdefault(code, [])
            elif code in event["p"]:
                counted.append(path)
        if qualifies(counted, *limits):
            selected.append(event["id"])
            continue
        for code, path in broken.items():
            if qualifies(counted + [path], *limits):
                rescued[code].append(event["id"])
    return selected, sorted(rescued.items(), key=lambda item: (-len(item[1]), item[0]))


def check():
    rng = random.Random(1)
    stations = [make_station(rng, number) for number in range(STATIONS)]
    events = [make_event(rng, stations) for _ in range(EVENTS)]
    with ThreadPoolExecutor(4) as clients:
        list(clients.map(enter_station, stations))
        list(clients.map(enter_event, events))

    looser = {event["id"] for event in events}
    for limits in [(1, 1000, 360), (4, 100, 180), (4, 40, 180), (8, 40, 180), (8, 40, 110)]:
        answer = call("GET", "/selection?min_stations=%d&max_nearest_km=%d&max_gap_degrees=%d" % limits)
        selected = [event["id"] for event in answer["events"]]
        repairs = [(repair["station"], repair["rescued_event_ids"]) for repair in answer["repairs"]]
        assert answer["events_considered"] == EVENTS
        assert (selected, repairs) == expected(stations, events, limits), limits
        assert set() < set(selected) < looser and repairs[0][1], limits
        looser = set(selected)


server = subprocess.Popen([os.environ["PROGRAM"]], env={**os.environ, "ADMIN_TOKEN": TOKEN})
try:
    wait_for_server()
    check()
finally:
    server.terminate()
    server.wait()
