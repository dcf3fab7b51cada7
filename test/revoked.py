#!/usr/bin/env python3
"""A write that waits for its volume is refused if its token is revoked meanwhile.

This is a script because a scene's own transaction can't wait while it holds a lock.
"""
import subprocess
import time
from concurrent.futures import ThreadPoolExecutor

from museum import PSQL, Volume, call, side, sql, with_server

PATH = "/volumes/1/leaves/1/front/transcription"
WAITERS = """
    select count(*) from pg_stat_activity
    where datname = current_database() and wait_event_type = 'Lock'
    """


def revoke_during(role, method, path, body):
    account = call(201, "POST", "/accounts", {"name": "eve", "role": role})["id"]
    token = call(201, "POST", f"/accounts/{account}/token")["token"]

    holder = subprocess.Popen(PSQL, stdin=subprocess.PIPE, stdout=subprocess.PIPE, text=True)
    with ThreadPoolExecutor() as pool, holder:  # The lock ends with this block.
        print("begin; select id from volume for update;", file=holder.stdin, flush=True)
        assert holder.stdout.readline() == "1\n"
        write = pool.submit(call, 401, method, path, body, token)
        while sql(WAITERS) == "0":
            assert not write.done()
            time.sleep(0.05)
        call(204, "DELETE", f"/accounts/{account}/token")

    write.result()


def exercise():
    Volume(leaves=1).open_session()

    revoke_during("curator", "PUT", PATH, {"text": "Rosa"})
    call(404, "GET", PATH)

    run = {"first": side(1), "images": ["p"]}
    revoke_during("operator", "POST", "/volumes/1/sessions/1/runs", run)
    assert call(200, "GET", "/volumes/1/captures")["items"] == []


with_server(exercise)
