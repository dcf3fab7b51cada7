"""Helpers for scripts that run the built server beside an empty database."""
import json
import os
import subprocess
import time
import urllib.error
import urllib.request

TOKEN = "an-admin-token-for-scripts"
PSQL = ["psql", os.environ["DATABASE_URL"], "-XAtq"]
MAX_SECONDS = 15  # The largest request should take about one.


def call(status, method, path, body=None, token=TOKEN, key=None, max_seconds=MAX_SECONDS):
    data = None if body is None else json.dumps(body).encode()
    headers = {"Authorization": f"Bearer {token}", "Content-Type": "application/json"}
    if key:
        headers["Idempotency-Key"] = key
    request = urllib.request.Request(os.environ["URL"] + path, data, headers, method=method)
    started = time.monotonic()
    try:
        reply = urllib.request.urlopen(request, timeout=120)
    except urllib.error.HTTPError as refusal:
        reply = refusal
    text = reply.read()
    seconds = time.monotonic() - started
    print(f"{seconds:6.2f} s {len(text):10} bytes  {method} {path}", flush=True)
    assert reply.status == status, (reply.status, text[:300])
    assert seconds < max_seconds, f"{method} {path} took {seconds:.0f} s"
    return json.loads(text) if text else None


def wait_for_server():
    for _ in range(300):
        try:
            return urllib.request.urlopen(os.environ["URL"] + "/healthz").close()
        except OSError:
            time.sleep(0.1)
    raise SystemExit("The server didn't start.")


def side(leaf, face="front"):
    return {"leaf": leaf, "face": face}


def sql(statements):
    return subprocess.check_output([*PSQL, "-c", statements], text=True).strip()


def with_server(scene):
    server = subprocess.Popen([os.environ["PROGRAM"]], env={**os.environ, "ADMIN_TOKEN": TOKEN})
    try:
        wait_for_server()
        scene()
    finally:
        server.terminate()
        server.wait()
