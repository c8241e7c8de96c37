"""Helpers for the scripts that run the built server on rows that psql loads."""
import json
import os
import subprocess
import time
from contextlib import contextmanager
from urllib.error import HTTPError, URLError
from urllib.request import ProxyHandler, Request, build_opener

TOKEN = "a token for this test alone"


def send(method, path, body=None, token=TOKEN):
    """Gives the bytes of the reply, which has to be a success."""
    headers = {"authorization": f"Bearer {token}", "content-type": "application/json"}
    request = Request(f"http://127.0.0.1:{os.environ['PORT']}{path}", body, headers, method=method)
    try:
        with build_opener(ProxyHandler({})).open(request, timeout=130) as reply:
            return reply.read()
    except HTTPError as refusal:
        raise AssertionError(f"{method} {path} got {refusal.code}: {refusal.read().decode()}") from None


def get(path, token=TOKEN):
    return json.loads(send("GET", path, token=token))


def post(path, **fields):
    return json.loads(send("POST", path, json.dumps(fields).encode()))


def run_sql(statements):
    command = ["psql", "-Xq", "-v", "ON_ERROR_STOP=1", os.environ["DATABASE_URL"]]
    subprocess.run(command, input=statements, text=True, check=True)


def wait_for_server():
    for _ in range(600):
        try:
            return get("/stations")
        except URLError:
            time.sleep(0.1)
    raise SystemExit("the server didn't start")


@contextmanager
def server():
    process = subprocess.Popen([os.environ["PROGRAM"]], env={**os.environ, "ADMIN_TOKEN": TOKEN})
    try:
        wait_for_server()
        yield
    finally:
        process.terminate()
        process.wait()
