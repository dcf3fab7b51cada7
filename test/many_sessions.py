#!/usr/bin/env python3
"""A volume with many sessions can be read before Postgres has any statistics about it."""
from museum import call, sql, with_server


def exercise():
    for _ in range(2):
        call(201, "POST", "/volumes", {"title": "Herbal"})
    call(201, "POST", "/volumes/1/leaves", {"count": 300})
    sql("""
        alter table leaf set (autovacuum_enabled = false);
        alter table session set (autovacuum_enabled = false);
        insert into session (volume_id, name) select 1, 'Monday' from generate_series(1, 60);
        analyze leaf, session
        """)

    call(201, "POST", "/volumes/2/leaves", {"count": 5000})
    sql("insert into session (volume_id, name) select 2, 'Monday' from generate_series(1, 100000)")
    assert len(call(200, "GET", "/volumes/2")["pages"]) == 10_000


with_server(exercise)
