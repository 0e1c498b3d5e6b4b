#!/usr/bin/env python3
"""Runs the longest search and the longest rows through the built server, at the same time.

Run it in an empty folder, with the program's path in PROGRAM, a free port in PORT, and that port's
http address in URL.
"""
import os, random, sys

sys.path.insert(0, os.path.join(os.path.dirname(__file__), "..", "test"))
from harness import promptly, running_server, sign_up
from samples import plan_of, scattered

rng = random.Random(1)


def site(transmitter_count, receiver_count):
    return plan_of(scattered(transmitter_count, rng), scattered(receiver_count, rng))


def check(client, report):
    row_count = client.finished(report)["row_count"]
    assert row_count > 500_000, row_count
    assert len(client.call("GET", f"{report}/rows?limit=5000")["rows"]) == 5000
    assert client.fetch("GET", f"{report}/rows.csv").count(b"\n") == row_count + 1

    worst = promptly(client.call, "GET", f"{report}/summary")["transmitters"][0]
    query = f"transmitter={worst['name']}"
    page = promptly(client.call, "GET", f"{report}/rows?{query}&limit=5000")
    assert page["row_count"] == worst["row_count"]
    sheet = client.fetch("GET", f"{report}/rows.csv?{query}")
    assert sheet.count(b"\n") == worst["row_count"] + 1


with running_server():
    ann = sign_up("ann")
    # One more transmitter would put the first or the last over the limit on products.
    most_products = ann.upload_and_ask(site(93, 1000), 5, 300)
    most_terms = ann.upload_and_ask(site(9, 1), 15, 55_000_000)
    most_chosen = ann.upload_and_ask(site(720, 1000), 5, 800, max_order_by_contributors=[5, 5, 4])
    for report in [most_terms, most_products, most_chosen]:
        check(ann, report)
