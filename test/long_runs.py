#!/usr/bin/env python3
"""Registers, previews, accepts and shifts the longest runs and ranges, in volumes that are full."""
from museum import call, side, sql, with_server


def new_session(leaves):
    """Returns the path of a new volume's only session, and that volume's first front."""
    volume = f"/volumes/{call(201, 'POST', '/volumes', {'title': 'Herbal'})['id']}"
    first = call(201, "POST", f"{volume}/leaves", {"count": leaves})["leaves"][0]
    session = call(201, "POST", f"{volume}/sessions", {"name": "Monday"})["id"]
    return f"{volume}/sessions/{session}", side(first)


def register(session, first, images, last=None, **options):
    run = {"first": first, "images": images, "last": last}
    return call(201, "POST", f"{session}/runs", run, **options)["captures"]


def mislead_planner():
    """Leaves Postgres with statistics and saved plans that know only of a small volume."""
    session, first = new_session(300)
    ids = register(session, first, ["wolf.tif"] * 599)
    for table in ["session", "leaf", "capture", "shift"]:
        sql(f"alter table {table} set (autovacuum_enabled = false); analyze {table}")
    for by in [1, -1] * 5:
        call(200, "POST", f"{session}/shift", {"from": ids[0], "to": ids[-1], "by": by})


def last_run_of_a_volume():
    session, first = new_session(5000)
    names = [f"{n}.tif" for n in range(10_000)]
    for count in [10_000, 10_000, 10_000, 9_999]:
        register(session, first, names[:count])

    last = side(first["leaf"] + 4999, "back")
    ids = register(session, first, names, last, key="last", max_seconds=10)
    assert register(session, first, names, last, key="last") == ids
    pictures = [{"id": id, "image": name} for id, name in zip(ids, names)]
    preview = call(200, "GET", f"{session}/preview", max_seconds=10)
    assert [page["capture"] for page in preview["pages"]] == pictures

    whole = {"from": ids[0], "to": ids[-1]}
    assert call(200, "POST", f"{session}/accept", whole, max_seconds=10) == {"accepted": 10_000}
    shift = {"from": ids[0], "to": ids[-2], "by": 1}
    assert call(200, "POST", f"{session}/shift", shift, max_seconds=10) == {"moved": 9_999}
    preview = call(200, "GET", f"{session}/preview")
    assert [page["capture"] for page in preview["pages"][1:-1]] == pictures[:-2]

    two_more = {"first": first, "images": names[:2]}
    assert call(409, "POST", f"{session}/runs", two_more)["code"] == "volume_full"
    astray = {**two_more, "last": last}
    assert call(409, "POST", f"{session}/runs", astray)["code"] == "run_ends_elsewhere"
    assert sql(f"select count(*) from capture where id > {ids[-1]}") == "0"
    register(session, first, [None, "room for one"])


def longest_images_and_range():
    """JSON spells chr(1) in six bytes, the worst case."""
    session, first = new_session(5000)
    all_but_blank = ["\n" * 999 + "p"] * 9_999
    run = {"first": first, "images": all_but_blank + ["\n" * 1000]}
    assert "must not be blank" in call(400, "POST", f"{session}/runs", run)["error"]

    ids = []
    for count in [9_999] * 5 + [5]:
        ids += register(session, first, ["\x01" * 1000] * count)

    whole = {"from": ids[0], "to": ids[-1]}
    assert call(200, "POST", f"{session}/accept", whole) == {"accepted": 50_000}
    sql(f"""
        update session set state = 'merged';
        update capture set is_pinned = true where id between {ids[0]} and {ids[9_998]}
        """)
    shift = {**whole, "by": 1}  # This takes about four seconds, as the database checks each move.
    assert call(200, "POST", f"{session}/shift", shift, max_seconds=30) == {"moved": 50_000}
    preview = call(200, "GET", f"{session}/preview")
    assert [page["capture"]["id"] for page in preview["pages"][1:]] == ids[:9_999]

    clash = call(409, "POST", f"{session}/shift", {"from": ids[0], "to": ids[4_998], "by": 4_999})
    assert clash["code"] == "pins_clash" and clash["error"].startswith(f"Capture {ids[0]} ")


def exercise():
    mislead_planner()
    last_run_of_a_volume()
    longest_images_and_range()


with_server(exercise)
