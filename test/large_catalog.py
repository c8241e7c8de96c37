#!/usr/bin/env python3
"""Enters a made-up catalog of the rift through the built server, from several clients at once, and
compares its selections and coverage with ones that are worked out here. It spans several of the
server's batches, and its events share origin times, so a batch can end in the middle of a tie."""
import math
import random
import time
from collections import Counter
from concurrent.futures import ThreadPoolExecutor
from datetime import datetime, timezone
from urllib.parse import quote

from served import get, post, server

STATIONS, EVENTS = 40, 2200
START, DAY = 1_700_000_000, 86_400
NOW = int(time.time())
DEFAULT_REACH = [{"magnitude": 0.5, "max_km": 60}, {"magnitude": 2, "max_km": 140.5}]


def stamp(seconds):
    return datetime.fromtimestamp(seconds, timezone.utc).isoformat()


def somewhere(rng):
    return {"latitude": rng.uniform(7, 10), "longitude": rng.uniform(38, 41)}


def make_station(rng, number):
    """Each station is moved once, and has a few faults. Some are out today, or will be tomorrow.
    Nobody logged where every eighth one stood before its move, and every fifth was closed yesterday."""
    moved = START + rng.randrange(1, 365) * DAY
    faults = []
    for _ in range(rng.randrange(4)):
        start = START + rng.randrange(365) * DAY + rng.randrange(30)
        faults.append((rng.choice(["outage", "clock"]), start, start + rng.randrange(1, 90) * DAY))
    if number % 3:
        start = NOW - DAY if number % 3 == 1 else NOW + DAY
        faults.append(("outage", start, start + 2 * DAY))
    first, second = somewhere(rng), somewhere(rng)
    places = [first if number % 8 else None, second]
    return {"code": f"R{number}", "moved": moved, "is_closed": number % 5 == 0, "places": places, "faults": faults}


def make_event(rng, stations):
    origin = START + rng.randrange(365) * DAY
    heard = rng.sample(stations, rng.randrange(16))
    return {"origin": origin, "place": somewhere(rng), "p": {s["code"]: origin + rng.randrange(30) for s in heard}}


def add_sizes(rng, stations, events):
    """Most positions get a reach, and most events a magnitude, which is often exactly a step's."""
    for place in [place for station in stations for place in station["places"] if place]:
        if rng.random() < 0.7:
            magnitudes = sorted(rng.sample(range(-10, 40), rng.randint(1, 30)))
            distances = sorted(rng.randrange(300_000) for _ in magnitudes)
            place["reach"] = [{"magnitude": m / 10, "max_km": d / 1000} for m, d in zip(magnitudes, distances)]
    for event in events:
        if rng.random() < 0.9:
            event["place"]["magnitude"] = rng.randrange(-10, 40) / 10


def add_later_waves(rng, events):
    """Most stations that have a P wave get a later one or two, which needn't be S waves."""
    for event in events:
        event["later"] = [
            (code, phase, p_time + rng.randrange(1, 20))
            for code, p_time in event["p"].items()
            for phase in rng.sample(["S", "Sg", "Sn", "PmS"], rng.randrange(3))
        ]


def enter_station(station):
    path = f"/stations/{station['code']}"
    post("/stations", code=station["code"], name="Somewhere in the rift")
    first, second = station["places"]
    if first:
        post(f"{path}/positions", **first, starts_at=stamp(START), ends_at=stamp(station["moved"]))
    closed_at = stamp(NOW - DAY) if station["is_closed"] else None
    post(f"{path}/positions", **second, starts_at=stamp(station["moved"]), ends_at=closed_at)
    for kind, start, end in station["faults"]:
        post(f"{path}/faults", kind=kind, starts_at=stamp(start), ends_at=stamp(end))


def enter_event(event):
    event["id"] = post("/events", **event["place"], origin_time=stamp(event["origin"]))["id"]
    waves = [(code, "P", p_time) for code, p_time in event["p"].items()] + event["later"]
    arrivals = [{"station": code, "phase": phase, "time": stamp(seconds)} for code, phase, seconds in waves]
    post(f"/events/{event['id']}/arrivals", arrivals=arrivals)


def meters_and_azimuth(a, b):
    """By the haversine formula, which the server doesn't use."""
    lat_a, lat_b = math.radians(a["latitude"]), math.radians(b["latitude"])
    across = math.radians(b["longitude"] - a["longitude"])
    h = math.sin((lat_b - lat_a) / 2) ** 2 + math.cos(lat_a) * math.cos(lat_b) * math.sin(across / 2) ** 2
    north = math.cos(lat_a) * math.tan(lat_b) - math.sin(lat_a) * math.cos(across)
    azimuth = math.degrees(math.atan2(math.sin(across), north))
    return round(2 * 6_371_000 * math.asin(math.sqrt(h))), round(azimuth) % 360


def gaps(paths):
    around = sorted(azimuth for _, azimuth in paths) or [0]
    return [b - a for a, b in zip(around, around[1:] + [around[0] + 360])]


def figures(event):
    paths = counted_paths(event)
    nearest = {"nearest_km": min(meters for meters, _ in paths) / 1000} if paths else {}
    return {"station_count": len(paths), "s_station_count": len(event["s"]), **nearest, "largest_gap_degrees": max(gaps(paths))}


def qualifies(paths, with_s, count, km, gap, s_count=0):
    if len(paths) < count or len(with_s) < s_count:
        return False
    return min(meters for meters, _ in paths) <= km * 1000 and max(gaps(paths)) <= gap


def fault_kinds(station, first, last):
    return {kind for kind, start, end in station["faults"] if start <= last and first < end}


def place_of(station, event):
    return station["places"][event["origin"] >= station["moved"]]


def unplaced(stations, event):
    codes = [station["code"] for station in stations if station["code"] in event["p"] and not place_of(station, event)]
    return sorted(codes, key=lambda code: (event["p"][code], code))


def sightings(stations, event):
    """Gives the code, standing and path of each station that had a position."""
    for station in stations:
        if not place_of(station, event):
            continue
        code, origin = station["code"], event["origin"]
        kinds = fault_kinds(station, origin, event["p"].get(code, origin))
        if kinds:
            standing = "outage" if "outage" in kinds else "clock_fault"
        else:
            standing = "counted" if code in event["p"] else "silent"
        yield code, standing, meters_and_azimuth(event["place"], place_of(station, event))


def s_stations(stations, event):
    """The stations that count, and that timed an S wave while they were working."""
    counted = {code for code, standing, _ in event["seen"] if standing == "counted"}
    return {
        station["code"]
        for station in stations
        for code, phase, seconds in event["later"]
        if code == station["code"] and code in counted and phase[0] == "S" and not fault_kinds(station, seconds, seconds)
    }


def would_give_s(event, code):
    return code not in event["p"] or any(own == code and phase[0] == "S" for own, phase, _ in event["later"])


def hearing(event, code, meters, default):
    reach, magnitude = event["reaches"][code] or default, event["place"].get("magnitude")
    if reach is None or magnitude is None:
        return "unknown"
    limits = [step["max_km"] for step in reach if step["magnitude"] <= magnitude]
    return "in_reach" if limits and meters / 1000 <= limits[-1] else "out_of_reach"


def counted_paths(event):
    return [path for _, standing, path in event["seen"] if standing == "counted"]


def expected_answer(stations, events, limits, default=None):
    selected, rescued, unused = [], {}, {}
    out_of_reach, assumed = Counter(), Counter()
    for event in sorted(events, key=lambda e: (e["origin"], e["id"])):
        counted = counted_paths(event)
        is_usable = qualifies(counted, event["s"], *limits)
        if is_usable:
            origin_time = stamp(event["origin"]).replace("+00:00", ".000Z")
            selected.append({"id": event["id"], "origin_time": origin_time, **event["place"], **figures(event)})
        for code in event["unplaced"]:
            unused.setdefault(code, []).append(event["id"])
        for code, standing, path in event["seen"]:
            if standing in ("outage", "clock_fault"):
                rescued.setdefault(code, [])
                with_s = event["s"] | ({code} if would_give_s(event, code) else set())
                if not is_usable and qualifies(counted + [path], with_s, *limits):
                    heard = "recorded" if code in event["p"] else hearing(event, code, path[0], default)
                    out_of_reach[code] += heard == "out_of_reach"
                    assumed[code] += heard == "unknown"
                    if heard != "out_of_reach":
                        rescued[code].append(event["id"])
            elif standing == "counted" and would_give_s(event, code):
                if not is_usable and qualifies(counted, event["s"] | {code}, *limits):
                    rescued.setdefault(code, []).append(event["id"])
    broken_now = {s["code"] for s in stations if fault_kinds(s, NOW, NOW) and not s["is_closed"]}
    repairs = [
        {
            "station": code,
            "is_still_broken": code in broken_now,
            "rescued_count": len(ids),
            "rescued_event_ids": ids,
            "out_of_reach_count": out_of_reach[code],
            "assumed_count": assumed[code],
        }
        for code, ids in sorted(rescued.items(), key=lambda item: (-len(item[1]), item[0]))
    ]
    listed = [{"station": code, "event_count": len(ids), "first_event_id": ids[0]} for code, ids in sorted(unused.items())]
    return {
        "events_considered": len(events),
        "events": selected,
        "repairs": repairs,
        "unplaced_stations": listed,
        "silent_stations": expected_silent(events, default),
    }


def expected_silent(events, default):
    """What the events' coverages say, taken together."""
    missed, in_reach = {}, Counter()
    for event in sorted(events, key=lambda e: (e["origin"], e["id"])):
        for seen in expected_coverage(event, default)["stations"]:
            if seen["hearing"] == "in_reach" and seen["standing"] in ("counted", "silent"):
                in_reach[seen["station"]] += 1
                if seen["standing"] == "silent":
                    missed.setdefault(seen["station"], []).append(event["id"])
    return [
        {
            "station": code,
            "missed_count": len(ids),
            "first_event_id": ids[0],
            "last_event_id": ids[-1],
            "in_reach_count": in_reach[code],
        }
        for code, ids in sorted(missed.items(), key=lambda item: (-len(item[1]), item[0]))
    ]


def expected_coverage(event, default):
    counted = counted_paths(event)
    stations = [
        {
            "station": code,
            "standing": standing,
            "distance_km": meters / 1000,
            "azimuth_degrees": azimuth,
            "hearing": hearing(event, code, meters, default),
        }
        for code, standing, (meters, azimuth) in event["seen"]
    ]
    stations.sort(key=lambda station: (station["azimuth_degrees"], station["station"]))
    return {**figures(event), "gaps_degrees": gaps(counted), "stations": stations, "unplaced_stations": event["unplaced"]}


def short_form(reach):
    return ",".join(f"{step['magnitude']}:{step['max_km']}" for step in reach or [])


def ask(limits, period=""):
    names = ["min_stations", "max_nearest_km", "max_gap_degrees", "min_s_stations"]
    return get("/selection?" + "&".join(f"{name}={limit}" for name, limit in zip(names, limits)) + period)


def check_tightening(stations, events, ever_tighter):
    looser = {event["id"] for event in events}
    for limits in ever_tighter:
        answer = ask(limits)
        assert answer == expected_answer(stations, events, limits), limits
        selected = {event["id"] for event in answer["events"]}
        assert set() < selected < looser and answer["repairs"][0]["rescued_event_ids"], limits
        assert {repair["is_still_broken"] for repair in answer["repairs"]} == {True, False}
        assert len(answer["unplaced_stations"]) > 1 and len(answer["silent_stations"]) > 1
        looser = selected


def check_periods(stations, events):
    """Each period has over a thousand events, and each of its ends is an origin time."""
    origins = sorted(event["origin"] for event in events)
    early, late, limits = origins[300], origins[-300], (4, 100, 180)
    for period in [{"from": early}, {"until": late}, {"from": early, "until": late}]:
        inside = [e for e in events if period.get("from", 0) <= e["origin"] < period.get("until", math.inf)]
        query = "".join(f"&{name}={quote(stamp(seconds))}" for name, seconds in period.items())
        assert ask(limits, query) == expected_answer(stations, inside, limits), period


def check_default(stations, events):
    """A default moves credit out of reach, and changes neither its total nor the events."""
    limits = (4, 100, 180)
    plain, answer = ask(limits), ask(limits, f"&default_reach={short_form(DEFAULT_REACH)}")
    assert answer == expected_answer(stations, events, limits, DEFAULT_REACH)
    assert answer["events"] == plain["events"] and answer["repairs"] != plain["repairs"]
    totals = [{r["station"]: r["rescued_count"] + r["out_of_reach_count"] for r in a["repairs"]} for a in (plain, answer)]
    assert totals[0] == totals[1]


def check():
    rng = random.Random(1)
    stations = [make_station(rng, number) for number in range(STATIONS)]
    events = [make_event(rng, stations) for _ in range(EVENTS)]
    add_sizes(rng, stations, events)
    add_later_waves(rng, events)
    with ThreadPoolExecutor(4) as clients:
        list(clients.map(enter_station, stations))
        list(clients.map(enter_event, events))

    for event in events:
        event["seen"] = list(sightings(stations, event))
        event["s"] = s_stations(stations, event)
        event["unplaced"] = unplaced(stations, event)
        event["reaches"] = {s["code"]: place_of(s, event).get("reach") for s in stations if place_of(s, event)}
    check_tightening(stations, events, [(1, 1000, 360), (4, 100, 180), (4, 40, 180), (8, 40, 180), (8, 40, 110)])
    check_tightening(stations, events, [(4, 100, 180, s_count) for s_count in (0, 1, 3, 6)])
    check_periods(stations, events)
    check_default(stations, events)
    for event in events[::10]:
        path = f"/events/{event['id']}/coverage"
        assert get(path) == expected_coverage(event, None), path
        assert get(f"{path}?default_reach={short_form(DEFAULT_REACH)}") == expected_coverage(event, DEFAULT_REACH), path


with server():
    check()
