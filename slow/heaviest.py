#!/usr/bin/env python3
"""Runs the longest search and the longest rows through the built server, at the same time.

Run it in an empty folder, with the program's path in PROGRAM, a free port in PORT, and that port's
http address in URL.
"""
import os, random, sys

sys.path.insert(0, os.path.join(os.path.dirname(__file__), "..", "test"))
from large import call, channel, fetch, finished, promptly, sign_up, start

rng = random.Random(1)


def ask(transmitters, receivers, max_order, margin_hz, limits=None):
    def channels(count):
        return [channel(f"{i}-", rng.randrange(470_000_000, 700_000_000), 0) for i in range(count)]

    plan = {"name": "Site", "transmitters": channels(transmitters), "receivers": channels(receivers)}
    path = f"/plans/{call('POST', '/plans', plan)['id']}/reports"
    criteria = {"max_order": max_order, "margin_hz": margin_hz, "max_order_by_contributors": limits}
    return call("POST", path, criteria)


def check(report):
    row_count = finished(report)["row_count"]
    assert row_count > 500_000, row_count
    assert len(call("GET", f"/reports/{report['id']}/rows?limit=5000")["rows"]) == 5000
    assert fetch("GET", f"/reports/{report['id']}/rows.csv").count(b"\n") == row_count + 1

    worst = promptly(f"/reports/{report['id']}/summary")["transmitters"][0]
    query = f"transmitter={worst['name']}"
    page = promptly(f"/reports/{report['id']}/rows?{query}&limit=5000")
    assert page["row_count"] == worst["row_count"]
    sheet = fetch("GET", f"/reports/{report['id']}/rows.csv?{query}")
    assert sheet.count(b"\n") == worst["row_count"] + 1


server = start()
try:
    sign_up("ann")
    most_products = ask(93, 1000, 5, 300)  # 94 transmitters would be over the limit.
    most_terms = ask(9, 1, 15, 55_000_000)
    most_chosen = ask(720, 1000, 5, 800, [5, 5, 4])  # And so would 721 here.
    check(most_terms)
    check(most_products)
    check(most_chosen)
finally:
    server.kill()
    server.wait()
