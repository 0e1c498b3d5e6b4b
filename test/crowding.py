#!/usr/bin/env python3
"""Checks on the built server that other work holds up a report no more than it should."""
import concurrent.futures, contextlib, os, random, socket, tempfile, time

import large
from large import call, channel, fetch, finished, gala, sign_up, spaced_plan, start

os.environ["STET_MEMORY"] = "2G"  # as README.md advises
rng = random.Random(1)


@contextlib.contextmanager
def new_server():
    with tempfile.TemporaryDirectory(dir=".") as folder:
        os.environ["DATA"] = folder
        large.token = ""
        server = start()
        try:
            yield
        finally:
            server.kill()
            server.wait()


def ask(transmitter_count, max_order, margin_hz):
    centres = [rng.randrange(470_000_000, 700_000_000) for _ in range(transmitter_count)]
    transmitters = [channel(f"T{i}", centre_hz, 0) for i, centre_hz in enumerate(centres)]
    plan = {"name": "Site", "transmitters": transmitters, "receivers": [channel("R", 600_000_000, 0)]}
    path = f"/plans/{call('POST', '/plans', plan)['id']}/reports"
    return call("POST", path, {"max_order": max_order, "margin_hz": margin_hz})


def long_report():
    """Returns the path of a report of 24,000 long rows, which no socket's buffers can hold."""
    return f"/reports/{finished(ask(7, 7, 5_000_000_000))['id']}"


def expect_large_report():
    report = finished(ask(9, 15, 50_000_000), seconds=60)
    assert report["row_count"] > 500_000, report


def stall(path):
    """Sends a request, and never reads its response."""
    connection = socket.socket()
    connection.setsockopt(socket.SOL_SOCKET, socket.SO_RCVBUF, 4096)
    connection.connect(("127.0.0.1", int(os.environ["PORT"])))
    headers = f"host: 127.0.0.1\r\nauthorization: Bearer {large.token}\r\n"
    connection.sendall(f"GET {path} HTTP/1.1\r\n{headers}\r\n".encode())
    time.sleep(0.01)  # The server would turn most of a burst away.
    return connection


def check_stalled_readers(coordinator_count):
    """However 400 unread responses are shared out, there's memory left for a large report."""
    with new_server():
        reports = []
        for i in range(coordinator_count):
            sign_up(f"ann{i}")
            reports.append((long_report(), large.token))

        for turn, rows in enumerate(["rows.csv", "rows?limit=5000"]):
            with contextlib.ExitStack() as stalled:
                for i in range(400):
                    report, large.token = reports[i % coordinator_count]
                    stalled.enter_context(stall(f"{report}/{rows}"))

                sign_up(f"bob{turn}")
                expect_large_report()


def check_turns():
    """Four downloads make their owner's others wait, but nobody else's, and none is refused."""
    with new_server(), concurrent.futures.ThreadPoolExecutor(20) as pool:
        sign_up("bob")
        bobs, bob = f"{long_report()}/rows.csv", large.token
        sign_up("ann")
        anns = f"{long_report()}/rows.csv"
        whole = fetch("GET", anns)
        with contextlib.ExitStack() as stalled:
            for _ in range(4):
                assert stalled.enter_context(stall(anns)).recv(12) == b"HTTP/1.1 200"

            waiting = [pool.submit(fetch, "GET", anns) for _ in range(20)]
            assert not concurrent.futures.wait(waiting, timeout=2).done
            large.token = bob
            assert fetch("GET", bobs)

        assert all(download.result() == whole for download in waiting)


def ask_for_long_searches():
    """Each tries almost a billion products, which takes far longer than `expect_prompt` allows."""
    reports = [ask(13, 13, 0) for _ in range(2)]
    time.sleep(0.5)  # for their jobs to start
    return reports


def expect_prompt(report):
    assert finished(report, seconds=5)["status"] == "ready"


def delete(reports):
    for report in reports:
        fetch("DELETE", f"/reports/{report['id']}")


def check_deleted_searches():
    with new_server():
        sign_up("ann")
        delete(ask_for_long_searches())
        expect_prompt(ask(2, 3, 0))
        expect_prompt(ask(300, 2, 0))  # This one needs a place that they had.


def check_workers_are_freed(remove):
    """Ann's and Bob's searches take every worker, and one is left waiting, until they're removed."""
    with new_server():
        asked = []
        for name in ["ann", "bob"]:
            sign_up(name)
            asked.append((ask_for_long_searches(), large.token))

        sign_up("cat")
        needs_worker, cat = ask(300, 2, 0), large.token
        for reports, large.token in asked:
            remove(reports)

        large.token = cat
        expect_prompt(needs_worker)


def check_deleted_while_waiting():
    """Cat's searches are deleted before they get a worker, so her next report is ahead of Dan's."""
    with new_server():
        asked = {}
        for name in ["ann", "bob", "cat"]:
            sign_up(name)
            asked[name] = (ask_for_long_searches(), large.token)

        reports, cat = asked["cat"]
        delete(reports)
        expect_prompt(ask(2, 3, 0))
        needs_worker = ask(300, 2, 0)
        time.sleep(2)  # for its job to start
        sign_up("dan")
        ask_for_long_searches()

        reports, large.token = asked["bob"]
        delete(reports)
        large.token = cat
        expect_prompt(needs_worker)


def ask_about(plan, max_order, margin_hz):
    path = f"/plans/{call('POST', '/plans', plan)['id']}/reports"
    return call("POST", path, {"max_order": max_order, "margin_hz": margin_hz})


def ask_for_longest_search():
    return ask_about(spaced_plan(93, 1_000_000, 777_777_777), 5, 0)


def expect_at_once(plan, max_order, margin_hz, row_count):
    """Other scripts share this machine, so the best of three tries has to take under two seconds."""
    for _ in range(3):
        began = time.monotonic()
        assert finished(ask_about(plan, max_order, margin_hz), seconds=10)["row_count"] == row_count
        if time.monotonic() - began < 2:
            return
    raise AssertionError("a small report was slow")


def check_gala_behind_forty():
    with new_server():
        for i in range(40):
            sign_up(f"ann{i}")
            for _ in range(2):
                ask_for_longest_search()

        time.sleep(1)
        sign_up("bob")
        expect_at_once(gala, 3, 50_000, row_count=1)


def check_small_reports_in_any_crowd():
    """A crowd grows to 300 long searches. Its last member and an outsider ask at every stage."""
    largest = spaced_plan(50, 1000, 1) | {"receivers": [channel(f"R{i}-", 1, 0) for i in range(20)]}
    small_reports = [
        (gala, 3, 50_000, 1),
        (largest, 2, 2_000_000_000, 50_000),
        (spaced_plan(4, 1000, 3_000_000_000_000), 15, 0, 0),  # 19,516 products
    ]
    with new_server():
        sign_up("bob")
        outsider = large.token
        for i in range(150):
            sign_up(f"ann{i}")
            for _ in range(3 - i % 3):
                ask_for_longest_search()

            if i % 7 == 0:
                for large.token in [large.token, outsider]:
                    expect_at_once(*rng.choice(small_reports))

        for report in small_reports:
            expect_at_once(*report)


check_gala_behind_forty()
check_small_reports_in_any_crowd()
check_deleted_searches()
check_workers_are_freed(delete)
check_workers_are_freed(lambda _: fetch("DELETE", "/me"))
check_deleted_while_waiting()
check_turns()
check_stalled_readers(1)
check_stalled_readers(40)
