#!/usr/bin/env python3
"""Lists the delivery of the longest book, unshot and then with every side shot five times."""
from museum import call, side, with_server

VOLUME = "/volumes/1"
PAGES = range(1, 10_001)


def publish_run(day):
    session = call(201, "POST", f"{VOLUME}/sessions", {"name": day})["id"]
    run = {"first": side(1), "images": [f"{day}/{n}.tif" for n in PAGES]}
    ids = call(201, "POST", f"{VOLUME}/sessions/{session}/runs", run)["captures"]
    call(200, "POST", f"{VOLUME}/sessions/{session}/accept", {"from": ids[0], "to": ids[-1]})
    call(204, "POST", f"{VOLUME}/merge", {"sessions": [session]})


def delivery():
    return call(200, "GET", f"{VOLUME}/delivery", max_seconds=10)


def unshot(n):
    own_side = side((n + 1) // 2, "front" if n % 2 else "back")
    return {"position": n, "side": own_side, "label": str(n), "status": "never_shot"}


def exercise():
    call(201, "POST", "/volumes", {"title": "Herbal"})
    call(201, "POST", f"{VOLUME}/leaves", {"count": 5000})
    assert delivery() == {"files": [], "missing": [unshot(n) for n in PAGES]}

    for day in ["mon", "tue", "wed", "thu", "fri"]:
        publish_run(day)

    files = [{"name": f"{n:05}.tif", "image": f"fri/{n}.tif", "label": str(n)} for n in PAGES]
    assert delivery() == {"files": files, "missing": []}


with_server(exercise)
