#!/usr/bin/env python3
"""Takes back uploads on the built server: an older build's, the largest, and at the quota.

older_revisions/ was written by the build of 7e1a497. Ann gave it a plan with the revisions "One",
"Two" and "Three", and asked for a report on each of the first two.
"""
import concurrent.futures

from harness import log_in, running_server, sign_up
from samples import festival, plan_of


def check_older_plan():
    ann = log_in("ann")
    [listed] = ann.call("GET", "/plans")["plans"]
    plan = f"/plans/{listed['id']}"
    one, two = (ann.call("GET", f"{plan}/revisions/{revision}") for revision in [1, 2])
    reports = ann.call("GET", f"{plan}/reports")["reports"]
    first, second = (f"/reports/{report['id']}" for report in reports)

    ann.fetch("DELETE", f"{plan}/revisions/3")
    assert ann.call("GET", plan) == two
    assert [ann.call("GET", report)["is_outdated"] for report in [first, second]] == [True, False]
    ann.expect_refused("DELETE", f"{plan}/revisions/2", 409, "has_reports")

    ann.fetch("DELETE", second)
    ann.fetch("DELETE", f"{plan}/revisions/2")
    assert ann.call("GET", plan) == one
    assert ann.call("GET", "/plans")["plans"] == [listed | {"name": "One", "revision": 1}]
    assert not ann.call("GET", first)["is_outdated"]
    assert [row["gap_hz"] for row in ann.call("GET", f"{first}/rows")["rows"]] == [50_000]
    ann.expect_refused("DELETE", f"{plan}/revisions/1", 409, "only_revision")


def check_largest_plan():
    """Its report has too many rows, and keeps its revision as any other does."""
    bob = sign_up("bob")
    plan = bob.upload(festival)
    before = bob.call("GET", plan)
    bob.call("PUT", plan, festival | {"name": "Wrong file", "receivers": festival["transmitters"]})
    report = bob.ask(plan, 2, 3_000_000_000)
    assert bob.finished(report)["status"] == "failed"
    bob.expect_refused("DELETE", f"{plan}/revisions/2", 409, "has_reports")

    bob.fetch("DELETE", report)
    bob.fetch("DELETE", f"{plan}/revisions/2")
    assert bob.call("GET", plan) == before


def check_quota():
    cat, solo = sign_up("cat"), plan_of([1], [1])
    plan = cat.upload(solo)
    with concurrent.futures.ThreadPoolExecutor(16) as pool:
        revisions = pool.map(lambda _: cat.call("PUT", plan, solo)["revision"], range(9_999))
        assert sorted(revisions) == list(range(2, 10_001))

    assert cat.refusal("PUT", plan, solo).status == 409
    cat.fetch("DELETE", f"{plan}/revisions/10000")
    assert cat.call("PUT", plan, solo)["revision"] == 10_000
    assert cat.refusal("PUT", plan, solo).status == 409


with running_server("older_revisions"):
    check_older_plan()
    check_largest_plan()
    check_quota()
