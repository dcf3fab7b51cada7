#!/usr/bin/env python3
"""Lists the delivery of the longest book, unshot and then with every side shot five times."""
from museum import Volume, call, side, with_server

PAGES = range(1, 10_001)


def publish_run(volume, day):
    session = volume.open_session()
    run = {"first": side(1), "images": [f"{day}/{n}.tif" for n in PAGES]}
    ids = call(201, "POST", f"{volume.path}/sessions/{session}/runs", run)["captures"]
    call(200, "POST", f"{volume.path}/sessions/{session}/accept", {"from": ids[0], "to": ids[-1]})
    call(204, "POST", f"{volume.path}/merge", {"sessions": [session]})


def delivery(volume):
    return call(200, "GET", f"{volume.path}/delivery", max_seconds=10)


def unshot(n):
    own_side = side((n + 1) // 2, "front" if n % 2 else "back")
    return {"position": n, "side": own_side, "label": str(n), "status": "never_shot"}


def exercise():
    volume = Volume(leaves=5000)
    assert delivery(volume) == {"files": [], "missing": [unshot(n) for n in PAGES]}

    for day in ["mon", "tue", "wed", "thu", "fri"]:
        publish_run(volume, day)

    files = [{"name": f"{n:05}.tif", "image": f"fri/{n}.tif", "label": str(n)} for n in PAGES]
    assert delivery(volume) == {"files": files, "missing": []}


with_server(exercise)
