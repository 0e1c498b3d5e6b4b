#!/usr/bin/env python3
"""Runs the largest plan, and a report with the most rows allowed, through the built server."""
import collections, concurrent.futures, csv, http.client, io, time

from harness import promptly, running_server, sign_up
from samples import festival, plan_of, spaced

transmitters, receivers = festival["transmitters"], festival["receivers"]
by_name = {each["name"]: each for each in transmitters}
row_count = 1_000_000


def check_pages(ann, report):
    """Switches ranking at every page, and works out each row again. Returns each channel's gaps."""
    seen, cursor, turn, gaps = set(), "", 0, collections.defaultdict(list)
    while cursor is not None:
        query = f"sort={['closeness', 'order'][turn % 2]}&limit=5000&cursor={cursor}"
        page = ann.call("GET", f"{report}/rows?{query}")
        for row in page["rows"]:
            terms = [(term["coefficient"], by_name[term["transmitter"]]) for term in row["terms"]]
            assert row["frequency_hz"] == sum(k * each["centre_hz"] for k, each in terms)
            assert row["width_hz"] == sum(abs(k) * each["bandwidth_hz"] for k, each in terms)
            key = str([(k, each["bandwidth_hz"]) for k, each in terms])  # No two share a bandwidth.
            assert key not in seen, "a row came twice"
            seen.add(key)
            for name in [row["receiver"]] + [each["name"] for _, each in terms]:
                gaps[name].append(row["gap_hz"])
        cursor, turn = page["next"], turn + 1
    assert len(seen) == row_count, "a row was skipped"
    return gaps


def check_summary(ann, report, gaps):
    summary = promptly(ann.call, "GET", f"{report}/summary")
    assert summary["row_count"] == row_count
    assert len(summary["receivers"]) == len(summary["transmitters"]) == 1000
    for entry in summary["receivers"] + summary["transmitters"]:
        own = gaps[entry["name"]]
        assert (entry["row_count"], entry["hit_count"]) == (len(own), own.count(0))
        assert entry["smallest_gap_hz"] == min(own, default=None)


def check_narrowed(ann, report, gaps):
    """These have every row, no row, and a few rows from all over the report."""
    cases = [("receiver", receivers[0]), ("receiver", receivers[1]), ("transmitter", transmitters[7])]
    for kind, each in cases:
        own = sorted(gaps[each["name"]])
        page = promptly(ann.call, "GET", f"{report}/rows?{kind}={each['name']}&limit=5000")
        assert page["row_count"] == len(own) and (page["next"] is None) == (len(own) <= 5000)
        assert [row["gap_hz"] for row in page["rows"]] == own[:5000]


def check_many_passes(ann, report):
    """Each of Ann's requests reads a million rows. None is stopped for that, or holds up Bob."""
    narrowed = f"transmitter={transmitters[7]['name']}"
    bob = sign_up("bob")
    duo = bob.upload({"name": "Duo", "transmitters": transmitters[:2], "receivers": receivers[:1]})
    with concurrent.futures.ThreadPoolExecutor(12) as pool:
        passes = [
            pool.submit(ann.fetch, "GET", f"{report}/{path}")
            for path in ["summary", f"rows?{narrowed}", f"rows.csv?{narrowed}"] * 12
        ]
        concurrent.futures.wait(passes, return_when="FIRST_COMPLETED")
        bobs = bob.ask(duo, 2, 2_000_000_000)
        bob.finished(bobs)
        assert bob.call("GET", f"{bobs}/summary")["row_count"] == 4
        assert sum(each.done() for each in passes) < 24, "Bob waited for Ann"
        assert len({each.result() for each in passes}) == 3


def check_download(ann, report):
    content = io.BytesIO(ann.fetch("GET", f"{report}/rows.csv"))
    sheet = csv.reader(io.TextIOWrapper(content, "utf-8-sig", newline=""))
    gap_column = next(sheet).index("gap_hz")
    gaps = [int(cells[gap_column]) for cells in sheet]
    assert len(gaps) == row_count and gaps == sorted(gaps)


def check_failed(ann, report):
    """A failed report shows none of its rows."""
    shown = ann.finished(report)
    assert shown["status"] == "failed" and "row_count" not in shown
    for path in ["rows", "rows.csv", "summary"]:
        ann.expect_refused("GET", f"{report}/{path}", 409, "report_failed")


def check_deletion_during_download(ann, report):
    """A download that's cut short mustn't look like a whole one."""
    with ann.send("GET", f"{report}/rows.csv") as reply:
        assert reply.read(1000)  # The rest is far more than the socket's buffers hold.
        ann.fetch("DELETE", report)
        try:
            reply.read()
            raise AssertionError("the download ended as if it were whole")
        except (http.client.IncompleteRead, ConnectionResetError):
            pass


def check_chosen_mixes(ann):
    """Products that are left out count towards neither the billion nor the million."""
    forty = ann.upload(plan_of(spaced(40, 1000), [500_000_000]))
    check_failed(ann, ann.ask(forty, 5, 3_000_000_000))
    chosen = ann.ask(forty, 5, 3_000_000_000, max_order_by_contributors=[5, 5, 3])
    assert ann.finished(chosen)["row_count"] == 55_280

    largest = plan_of(spaced(720, 1000), [500_000_000])
    ann.fetch("DELETE", ann.upload_and_ask(largest, 5, 0, max_order_by_contributors=[5, 5, 4]))


def main():
    with running_server() as server:
        ann = sign_up("ann")
        plan = ann.upload(festival)
        full, too_large = ann.ask(plan, 2, 2_000_000_000), ann.ask(plan, 2, 3_000_000_000)

        # Both were accepted, so a crash mustn't lose them.
        time.sleep(1)
        server.kill()
        server.start()

        check_failed(ann, too_large)
        assert ann.finished(full)["row_count"] == row_count
        gaps = check_pages(ann, full)
        check_summary(ann, full, gaps)
        check_narrowed(ann, full, gaps)
        check_many_passes(ann, full)
        check_download(ann, full)
        check_deletion_during_download(ann, full)
        check_chosen_mixes(ann)


main()
