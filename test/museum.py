"""Helpers for scripts that run the built server beside an empty database."""
import json
import os
import subprocess
import time
import urllib.error
import urllib.request

TOKEN = "an-admin-token-for-scripts"
PSQL = ["psql", os.environ["DATABASE_URL"], "-XAtq"]
MAX_SECONDS = 15  # The largest request should take about one.


def call(status, method, path, body=None, token=TOKEN, key=None, max_seconds=MAX_SECONDS):
    data = None if body is None else json.dumps(body).encode()
    headers = {"Authorization": f"Bearer {token}", "Content-Type": "application/json"}
    if key:
        headers["Idempotency-Key"] = key
    request = urllib.request.Request(os.environ["URL"] + path, data, headers, method=method)
    started = time.monotonic()
    try:
        reply = urllib.request.urlopen(request, timeout=120)
    except urllib.error.HTTPError as refusal:
        reply = refusal
    text = reply.read()
    seconds = time.monotonic() - started
    print(f"{seconds:6.2f} s {len(text):10} bytes  {method} {path}", flush=True)
    assert reply.status == status, (reply.status, text[:300])
    assert seconds < max_seconds, f"{method} {path} took {seconds:.0f} s"
    return json.loads(text) if text else None


def wait_for_server():
    for _ in range(300):
        try:
            return urllib.request.urlopen(os.environ["URL"] + "/healthz").close()
        except OSError:
            time.sleep(0.1)
    raise SystemExit("The server didn't start.")


def side(leaf, face="front"):
    return {"leaf": leaf, "face": face}


def sql(statements):
    return subprocess.check_output([*PSQL, "-c", statements], text=True).strip()


class Volume:
    """Adds a volume with this many leaves."""

    def __init__(self, leaves):
        self.id = call(201, "POST", "/volumes", {"title": "Herbal"})["id"]
        self.path = f"/volumes/{self.id}"
        self.leaves = call(201, "POST", f"{self.path}/leaves", {"count": leaves})["leaves"]

    def open_session(self):
        return call(201, "POST", f"{self.path}/sessions", {"name": "Monday"})["id"]


def mislead_planner(sessions):
    """Leaves Postgres with statistics and saved plans that know only of one small volume.

    That's how a new volume finds them. The small one's captures are spread over this many
    sessions. Its ids are negative, so that a script's own still count from 1.
    """
    sql(f"""
        insert into volume (id, title) values (-1, 'Bestiary');
        insert into session (id, volume_id, name)
          select -n, -1, 'Monday' from generate_series(1, {sessions}) n;
        insert into leaf (id, volume_id, place, numbering)
          select n, -1, n, '{{"type": "continues"}}' from generate_series(-300, -1) n;
        insert into capture (id, volume_id, session, leaf, face, image)
          select n - 599, -1, -1 - n % {sessions}, n / 2 - 300, (array['front', 'back'])[n % 2 + 1],
            'wolf.tif'
          from generate_series(0, 598) n;
        insert into transcription (volume_id, leaf, face, text)
          select -1, id, 'front', 'Lupus' from leaf;
        insert into entry (id, volume_id, title, first_leaf, first_face, last_leaf, last_face)
          select id, -1, 'Wolf', id, 'front', id, 'back' from leaf
        """)
    for table in ["session", "leaf", "capture", "transcription", "entry", "shift"]:
        sql(f"alter table {table} set (autovacuum_enabled = false); analyze {table}")

    # Postgres saves a statement's plan once it has run a few times.
    whole = {"from": -599, "to": int(sql("select max(id) from capture where session = -1"))}
    for by in [1, -1] * 5:
        call(200, "POST", "/volumes/-1/sessions/-1/shift", {**whole, "by": by})


def with_server(scene):
    server = subprocess.Popen([os.environ["PROGRAM"]], env={**os.environ, "ADMIN_TOKEN": TOKEN})
    try:
        wait_for_server()
        scene()
    finally:
        server.terminate()
        server.wait()
