#!/usr/bin/env python3
"""Checks on the built server that other work holds up a report no more than it should."""
import concurrent.futures, contextlib, os, random, socket, time

from harness import promptly, running_server, sign_up
from samples import gala, plan_of, scattered, spaced

os.environ["STET_MEMORY"] = "2G"  # as README.md advises
rng = random.Random(1)


def site(transmitter_count):
    return plan_of(scattered(transmitter_count, rng), [600_000_000])


def long_report(client):
    """Returns the path of a report of 24,000 long rows, which no socket's buffers can hold."""
    report = client.upload_and_ask(site(7), 7, 5_000_000_000)
    client.finished(report)
    return report


def expect_large_report(client):
    shown = client.finished(client.upload_and_ask(site(9), 15, 50_000_000), seconds=60)
    assert shown["row_count"] > 500_000, shown


def stall(client, path):
    """Sends a request, and never reads its response."""
    connection = socket.socket()
    connection.setsockopt(socket.SOL_SOCKET, socket.SO_RCVBUF, 4096)
    connection.connect(("127.0.0.1", int(os.environ["PORT"])))
    headers = f"host: 127.0.0.1\r\nauthorization: {client.auth['authorization']}\r\n"
    connection.sendall(f"GET {path} HTTP/1.1\r\n{headers}\r\n".encode())
    time.sleep(0.01)  # The server would turn most of a burst away.
    return connection


def check_stalled_readers(coordinator_count):
    """However 400 unread responses are shared out, there's memory left for a large report."""
    with running_server():
        readers = [sign_up(f"ann{i}") for i in range(coordinator_count)]
        reports = [(reader, long_report(reader)) for reader in readers]
        for turn, rows in enumerate(["rows.csv", "rows?limit=5000"]):
            with contextlib.ExitStack() as stalled:
                for i in range(400):
                    reader, report = reports[i % coordinator_count]
                    stalled.enter_context(stall(reader, f"{report}/{rows}"))

                expect_large_report(sign_up(f"bob{turn}"))


def check_turns():
    """Four downloads make their owner's others wait, but nobody else's, and none is refused."""
    with running_server(), concurrent.futures.ThreadPoolExecutor(20) as pool:
        bob, ann = sign_up("bob"), sign_up("ann")
        bobs, anns = f"{long_report(bob)}/rows.csv", f"{long_report(ann)}/rows.csv"
        whole = ann.fetch("GET", anns)
        with contextlib.ExitStack() as stalled:
            for _ in range(4):
                assert stalled.enter_context(stall(ann, anns)).recv(12) == b"HTTP/1.1 200"

            waiting = [pool.submit(ann.fetch, "GET", anns) for _ in range(20)]
            assert not concurrent.futures.wait(waiting, timeout=2).done
            assert bob.fetch("GET", bobs)

        assert all(download.result() == whole for download in waiting)


def ask_for_long_searches(client):
    """Each tries almost a billion products, which takes far longer than `expect_ready_soon` allows."""
    reports = [client.upload_and_ask(site(13), 13, 0) for _ in range(2)]
    time.sleep(0.5)  # for their jobs to start
    return reports


def ask_for_small_report(client):
    return client.upload_and_ask(site(2), 3, 0)


def ask_for_short_search(client):
    """This is quick, but too large to be computed without a worker."""
    return client.upload_and_ask(site(300), 2, 0)


def expect_ready_soon(client, report):
    assert client.finished(report, seconds=5)["status"] == "ready"


def delete_reports(client, reports):
    for report in reports:
        client.fetch("DELETE", report)


def check_deleted_searches():
    with running_server():
        ann = sign_up("ann")
        delete_reports(ann, ask_for_long_searches(ann))
        expect_ready_soon(ann, ask_for_small_report(ann))
        expect_ready_soon(ann, ask_for_short_search(ann))  # This one needs a place that they had.


def check_workers_are_freed(remove):
    """Ann's and Bob's searches take every worker, and one is left waiting, until they're removed."""
    with running_server():
        ann, bob, cat = map(sign_up, ["ann", "bob", "cat"])
        anns, bobs = ask_for_long_searches(ann), ask_for_long_searches(bob)
        needs_worker = ask_for_short_search(cat)
        remove(ann, anns)
        remove(bob, bobs)
        expect_ready_soon(cat, needs_worker)


def check_deleted_while_waiting():
    """Cat's searches are deleted before they get a worker, so her next report is ahead of Dan's."""
    with running_server():
        ann, bob, cat, dan = map(sign_up, ["ann", "bob", "cat", "dan"])
        ask_for_long_searches(ann)
        bobs = ask_for_long_searches(bob)
        delete_reports(cat, ask_for_long_searches(cat))
        expect_ready_soon(cat, ask_for_small_report(cat))
        needs_worker = ask_for_short_search(cat)
        time.sleep(2)  # for its job to start
        ask_for_long_searches(dan)

        delete_reports(bob, bobs)
        expect_ready_soon(cat, needs_worker)


def ask_for_longest_searches(client, count):
    for _ in range(count):
        client.upload_and_ask(plan_of(spaced(93, 1_000_000), [777_777_777]), 5, 0)


def compute_small_report(client, plan, max_order, margin_hz, row_count):
    report = client.upload_and_ask(plan, max_order, margin_hz)
    assert client.finished(report, seconds=10)["row_count"] == row_count


def check_gala_behind_forty():
    with running_server():
        for i in range(40):
            ask_for_longest_searches(sign_up(f"ann{i}"), 2)

        time.sleep(1)
        promptly(compute_small_report, sign_up("bob"), gala, 3, 50_000, 1)


def check_small_reports_in_any_crowd():
    """A crowd grows to 300 long searches. Its last member and an outsider ask at every stage."""
    small_reports = [
        (gala, 3, 50_000, 1),
        (plan_of(spaced(50, 1000), [1] * 20), 2, 2_000_000_000, 50_000),
        (plan_of(spaced(4, 1000), [3_000_000_000_000]), 15, 0, 0),  # 19,516 products
    ]
    with running_server():
        outsider = sign_up("bob")
        for i in range(150):
            member = sign_up(f"ann{i}")
            ask_for_longest_searches(member, 3 - i % 3)
            if i % 7 == 0:
                for client in [member, outsider]:
                    promptly(compute_small_report, client, *rng.choice(small_reports))

        for report in small_reports:
            promptly(compute_small_report, outsider, *report)


check_gala_behind_forty()
check_small_reports_in_any_crowd()
check_deleted_searches()
check_workers_are_freed(delete_reports)
check_workers_are_freed(lambda client, _: client.fetch("DELETE", "/me"))
check_deleted_while_waiting()
check_turns()
check_stalled_readers(1)
check_stalled_readers(40)
