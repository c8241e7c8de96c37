"""Helpers for the scripts that run the built server, and load rows into its database."""
import json
import os
import subprocess
import time
from contextlib import contextmanager
from urllib.error import HTTPError, URLError
from urllib.request import ProxyHandler, Request, build_opener

TOKEN = "a token for this test alone"
CLIENT = build_opener(ProxyHandler({}))
R = "/selection?min_stations=4&max_nearest_km=50&max_gap_degrees=180"


def send(method, path, body=None, token=TOKEN):
    """Gives the bytes of the reply, which has to be a success."""
    headers = {"authorization": f"Bearer {token}", "content-type": "application/json"}
    request = Request(f"http://127.0.0.1:{os.environ['PORT']}{path}", body, headers, method=method)
    try:
        with CLIENT.open(request, timeout=130) as reply:
            return reply.read()
    except HTTPError as refusal:
        raise AssertionError(f"{method} {path} got {refusal.code}: {refusal.read().decode()}") from None


def get(path, token=TOKEN):
    return json.loads(send("GET", path, token=token))


def post(path, **fields):
    """Gives the reply's JSON, or None if it has no body."""
    reply = send("POST", path, json.dumps(fields).encode())
    return json.loads(reply) if reply else None


def run_sql(statements):
    command = ["psql", "-Xq", "-v", "ON_ERROR_STOP=1", os.environ["DATABASE_URL"]]
    subprocess.run(command, input=statements, text=True, check=True)


def load_array(stations, events):
    """Replaces all of the rows. Each station has a P and an S for each event."""
    run_sql(f"""
        delete from event; delete from fault; delete from station_position; delete from station;
        alter sequence event_id_seq restart;
        select setseed(0) \\gset
        insert into station select 'R' || n, 'x' from generate_series(1, {stations}) n;
        insert into station_position (station, latitude, longitude, starts_at)
          select code, 8 + 2 * random(), 39 + 2 * random(), '2000-01-01Z' from station;
        insert into event (origin_time, latitude, longitude)
          select timestamptz '2025-01-01Z' + n * interval '1 hour', 9, 40 from generate_series(1, {events}) n;
        insert into arrival select id, code, phase, origin_time + interval '5 seconds'
          from event, station, unnest(array['P', 'S']) phase""")


def wait_for_server():
    for _ in range(600):
        try:
            return get("/stations")
        except URLError:
            time.sleep(0.1)
    raise SystemExit("the server didn't start")


@contextmanager
def server():
    process = subprocess.Popen([os.environ["PROGRAM"]], env={**os.environ, "ADMIN_TOKEN": TOKEN})
    try:
        wait_for_server()
        yield process
    finally:
        process.terminate()
        process.wait()
