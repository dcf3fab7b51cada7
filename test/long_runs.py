#!/usr/bin/env python3
"""Registers, previews, accepts and shifts the longest runs and ranges, in volumes that are full."""
from museum import Volume, call, mislead_planner, side, sql, with_server


def new_session():
    """Returns the path of a new volume's only session, and that volume's first front."""
    volume = Volume(leaves=5000)
    return f"{volume.path}/sessions/{volume.open_session()}", side(volume.leaves[0])


def register(session, first, images, last=None, **options):
    run = {"first": first, "images": images, "last": last}
    return call(201, "POST", f"{session}/runs", run, **options)["captures"]


def last_run_of_a_volume():
    session, first = new_session()
    names = [f"{n}.tif" for n in range(10_000)]
    for count in [10_000, 10_000, 10_000, 9_999]:
        register(session, first, names[:count])

    last = side(first["leaf"] + 4999, "back")
    ids = register(session, first, names, last, key="last", max_seconds=10)
    assert register(session, first, names, last, key="last") == ids
    pictures = [{"id": id, "image": name} for id, name in zip(ids, names)]
    preview = call(200, "GET", f"{session}/preview", max_seconds=10)
    assert [page["capture"] for page in preview["pages"]] == pictures

    whole = {"from": ids[0], "to": ids[-1]}
    assert call(200, "POST", f"{session}/accept", whole, max_seconds=10) == {"accepted": 10_000}
    shift = {"from": ids[0], "to": ids[-2], "by": 1}
    assert call(200, "POST", f"{session}/shift", shift, max_seconds=10) == {"moved": 9_999}
    preview = call(200, "GET", f"{session}/preview")
    assert [page["capture"] for page in preview["pages"][1:-1]] == pictures[:-2]

    two_more = {"first": first, "images": names[:2]}
    assert call(409, "POST", f"{session}/runs", two_more)["code"] == "volume_full"
    astray = {**two_more, "last": last}
    assert call(409, "POST", f"{session}/runs", astray)["code"] == "run_ends_elsewhere"
    assert sql(f"select count(*) from capture where id > {ids[-1]}") == "0"
    register(session, first, [None, "room for one"])


def refuse_a_blank_final_image(session, first):
    """Each image before it is blank until its last byte, so all of them are read in full."""
    all_but_blank = ["\n" * 999 + "p"] * 9_999
    run = {"first": first, "images": all_but_blank + ["\n" * 1000]}
    assert "must not be blank" in call(400, "POST", f"{session}/runs", run)["error"]


def fill_with_longest_images(session, first):
    """Leaves the last side unshot. JSON spells chr(1) in six bytes, the worst case."""
    ids = []
    for count in [9_999] * 5 + [5]:
        ids += register(session, first, ["\x01" * 1000] * count)
    return ids


def accept_pin_and_shift_all(session, ids):
    """Pins the first run's captures, so every side that's shot has a pin to move."""
    whole = {"from": ids[0], "to": ids[-1]}
    assert call(200, "POST", f"{session}/accept", whole) == {"accepted": 50_000}
    sql(f"""
        update session set state = 'merged';
        update capture set is_pinned = true where id between {ids[0]} and {ids[9_998]}
        """)
    shift = {**whole, "by": 1}  # This takes about four seconds, as the database checks each move.
    assert call(200, "POST", f"{session}/shift", shift, max_seconds=30) == {"moved": 50_000}
    preview = call(200, "GET", f"{session}/preview")
    assert [page["capture"]["id"] for page in preview["pages"][1:]] == ids[:9_999]


def refuse_clashing_pins(session, ids):
    """Half of the pinned captures would land on the other half."""
    clash = call(409, "POST", f"{session}/shift", {"from": ids[0], "to": ids[4_998], "by": 4_999})
    assert clash["code"] == "pins_clash" and clash["error"].startswith(f"Capture {ids[0]} ")


def exercise():
    mislead_planner(sessions=1)
    last_run_of_a_volume()

    session, first = new_session()
    refuse_a_blank_final_image(session, first)
    ids = fill_with_longest_images(session, first)
    accept_pin_and_shift_all(session, ids)
    refuse_clashing_pins(session, ids)


with_server(exercise)
