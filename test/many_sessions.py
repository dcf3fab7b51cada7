#!/usr/bin/env python3
"""A volume with many sessions can be read before Postgres has any statistics about it."""
from museum import Volume, call, mislead_planner, sql, with_server


def exercise():
    mislead_planner(sessions=60)
    volume = Volume(leaves=5000)
    sql(f"""
        insert into session (volume_id, name)
          select {volume.id}, 'Monday' from generate_series(1, 100000)
        """)
    assert len(call(200, "GET", volume.path)["pages"]) == 10_000


with_server(exercise)
