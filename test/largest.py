#!/usr/bin/env python3
"""Fills one volume to every limit, and sends the built server each kind of request about it."""
from museum import Volume, call, mislead_planner, side, sql, with_server

VOLUME = "/volumes/1"


def fill():
    """Leaves room for one more of each thing. JSON spells chr(1) in six bytes, the worst case."""
    sql("""
        insert into session (volume_id, name) select 1, 'Reshoot' from generate_series(2, 50000);
        insert into capture (volume_id, session, leaf, face, image, verdict)
          select 1, n % 1000 + 1, n / 2 % 4999 + 1, (array['front', 'back'])[n % 2 + 1],
            repeat(chr(1), 1000), 'accepted'
          from generate_series(1, 49999) n;
        insert into transcription (volume_id, leaf, face, text)
          select 1, n, 'front', repeat(chr(1), 100000) from generate_series(1, 319) n;
        insert into entry (volume_id, title, first_leaf, first_face, last_leaf, last_face)
          select 1, repeat(chr(1), 500), n, 'front', 4999, 'back' from generate_series(1, 4999) n
        """)


def exercise():
    mislead_planner(sessions=300)
    Volume(leaves=4999).open_session()
    fill()

    # The last of each fits, and the one after it doesn't.
    for path, body in [
        ("sessions/1/leaves", {"before": 1}),
        ("sessions/1/captures", {"side": side(1), "image": "last.tif"}),
        ("contents", {"title": "Last", "first": side(1), "last": side(2)}),
    ]:
        call(201, "POST", f"{VOLUME}/{path}", body)
        assert call(409, "POST", f"{VOLUME}/{path}", body)["code"] == "volume_full"
    for _ in range(2):
        call(204, "PUT", f"{VOLUME}/leaves/1/back/transcription", {"text": "\x01" * 100_000})
    call(409, "PUT", f"{VOLUME}/leaves/2/back/transcription", {"text": "x"})

    gaps = call(200, "GET", f"{VOLUME}/shooting-list")
    assert len(gaps["waiting"]) == 9998 and len(gaps["found"]) == 2
    assert len(call(200, "GET", f"{VOLUME}/sessions/1/preview")["pages"]) == 10_000
    call(204, "POST", f"{VOLUME}/merge", {"sessions": list(range(1, 1001))})
    call(204, "POST", f"{VOLUME}/captures/50000/accept")
    call(204, "PUT", f"{VOLUME}/captures/50000/pin")
    call(204, "POST", f"{VOLUME}/captures/1/reject", {"reason": "blurred"})

    book = call(200, "GET", VOLUME)
    assert [page["label"] for page in book["pages"]] == [str(n) for n in range(1, 10_001)]
    assert book["pages"][2]["capture"] == {"id": 50_000, "image": "last.tif"}
    assert len(book["contents"]) == 5000 and book["contents"][0]["first"]["label"] == "3"
    assert len(call(200, "GET", f"{VOLUME}/shooting-list")["to_shoot"]) == 2
    delivery = call(200, "GET", f"{VOLUME}/delivery", max_seconds=10)
    assert [page["position"] for page in delivery["missing"]] == [1, 2]
    files = delivery["files"]
    shown = [page["capture"]["image"] for page in book["pages"] if page["capture"]]
    assert len(files) == 9998 and [file["image"] for file in files] == shown
    assert files[0] == {"name": "00003.tif", "image": "last.tif", "label": "3"}
    assert len(call(200, "GET", f"{VOLUME}/leaves")["items"]) == 5000
    assert len(call(200, "GET", f"{VOLUME}/captures")["items"]) == 500
    assert len(call(200, "GET", f"{VOLUME}/sessions")["items"]) == 100

    call(204, "POST", f"{VOLUME}/leaves/4999/fold", {"into": 4998})
    call(204, "DELETE", f"{VOLUME}/leaves/5000")


with_server(exercise)
