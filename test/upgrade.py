#!/usr/bin/env python3
"""Starts the built server on data from before reports could be narrowed or summed up.

older_data/ was written by the build of d9208bc. Ann asked it for a report of the concert in
src/scenes.tests, with all six rows, and read a page of two. It's a script because a password that
the real server hashed doesn't sign in to a scene.
"""
from harness import log_in, running_server

report = "/reports/06647c4b243f88f194b774ee357ca025"
cursor = "06647c4b243f88f194b774ee357ca025.0.1.0.1"
frequencies = [503_300_000, 498_000_000, 499_000_000, 497_700_000, 503_000_000, 498_700_000]


def row_numbers(client, query):
    rows = client.call("GET", f"{report}/rows?{query}")["rows"]
    return [frequencies.index(row["frequency_hz"]) + 1 for row in rows]


with running_server("older_data"):
    ann = log_in("ann")
    assert "max_order_by_contributors" not in ann.call("GET", report)
    assert row_numbers(ann, "limit=2") == [1, 2]
    assert row_numbers(ann, f"cursor={cursor}") == [3, 4, 5, 6]
    assert row_numbers(ann, "receiver=Q") == [3, 6]
    ann.expect_refused("GET", f"{report}/rows?receiver=Q&cursor={cursor}", 400, "bad_request")

    receivers = ann.call("GET", f"{report}/summary")["receivers"]
    assert [(each["name"], each["row_count"]) for each in receivers] == list(zip("PRQS", [2, 2, 2, 0]))
