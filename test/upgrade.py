#!/usr/bin/env python3
"""Starts the built server on data from before reports could be narrowed or summed up.

older_data/ was written by the build of d9208bc. Ann asked it for a report of the concert in
src/scenes.tests, with all six rows, and read a page of two. It's a script because a password that
the real server hashed doesn't sign in to a scene.
"""
import os, shutil, urllib.error

import large
from large import call, fetch, start

report = "/reports/06647c4b243f88f194b774ee357ca025"
cursor = "06647c4b243f88f194b774ee357ca025.0.1.0.1"
frequencies = [503_300_000, 498_000_000, 499_000_000, 497_700_000, 503_000_000, 498_700_000]


def row_numbers(query):
    rows = call("GET", f"{report}/rows?{query}")["rows"]
    return [frequencies.index(row["frequency_hz"]) + 1 for row in rows]


shutil.copytree(os.path.join(os.path.dirname(__file__), "older_data"), "data")
server = start()
try:
    large.token = call("POST", "/login", {"name": "ann", "password": "a long password"})["token"]
    assert "max_order_by_contributors" not in call("GET", report)
    assert row_numbers("limit=2") == [1, 2]
    assert row_numbers(f"cursor={cursor}") == [3, 4, 5, 6]
    assert row_numbers("receiver=Q") == [3, 6]
    try:
        fetch("GET", f"{report}/rows?receiver=Q&cursor={cursor}")
        raise AssertionError("a cursor was taken with another receiver")
    except urllib.error.HTTPError as refusal:
        assert refusal.code == 400

    receivers = call("GET", f"{report}/summary")["receivers"]
    assert [(each["name"], each["row_count"]) for each in receivers] == list(zip("PRQS", [2, 2, 2, 0]))
finally:
    server.kill()
    server.wait()
