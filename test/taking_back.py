#!/usr/bin/env python3
"""Takes back uploads on the built server: an older build's, the largest, and at the quota.

older_revisions/ was written by the build of 7e1a497. Ann gave it a plan with the revisions "One",
"Two" and "Three", and asked for a report on each of the first two.
"""
import concurrent.futures, json, os, shutil, urllib.error

import large
from large import call, channel, fetch, finished, sign_up, start


def refusal(method, path, body=None):
    try:
        fetch(method, path, body)
    except urllib.error.HTTPError as error:
        return error.code, json.load(error)["error"]
    raise AssertionError(f"{method} {path} wasn't refused")


def check_older_plan():
    large.token = call("POST", "/login", {"name": "ann", "password": "a long password"})["token"]
    [listed] = call("GET", "/plans")["plans"]
    plan = f"/plans/{listed['id']}"
    one, two = (call("GET", f"{plan}/revisions/{revision}") for revision in [1, 2])
    first, second = (f"/reports/{each['id']}" for each in call("GET", f"{plan}/reports")["reports"])

    fetch("DELETE", f"{plan}/revisions/3")
    assert call("GET", plan) == two
    assert [call("GET", report)["is_outdated"] for report in [first, second]] == [True, False]
    assert refusal("DELETE", f"{plan}/revisions/2") == (409, "has_reports")

    fetch("DELETE", second)
    fetch("DELETE", f"{plan}/revisions/2")
    assert call("GET", plan) == one
    assert call("GET", "/plans")["plans"] == [listed | {"name": "One", "revision": 1}]
    assert not call("GET", first)["is_outdated"]
    assert [row["gap_hz"] for row in call("GET", f"{first}/rows")["rows"]] == [50_000]
    assert refusal("DELETE", f"{plan}/revisions/1") == (409, "only_revision")


def check_largest_plan():
    """Its report has too many rows, and keeps its revision as any other does."""
    sign_up("bob")
    plan = f"/plans/{call('POST', '/plans', large.plan)['id']}"
    before = call("GET", plan)
    call("PUT", plan, large.plan | {"name": "Wrong file", "receivers": large.transmitters})
    report = call("POST", f"{plan}/reports", {"max_order": 2, "margin_hz": 3_000_000_000})
    assert finished(report)["status"] == "failed"
    assert refusal("DELETE", f"{plan}/revisions/2") == (409, "has_reports")

    fetch("DELETE", f"/reports/{report['id']}")
    fetch("DELETE", f"{plan}/revisions/2")
    assert call("GET", plan) == before


def check_quota():
    sign_up("cat")
    upload = {"name": "Solo", "transmitters": [channel("A", 1, 0)], "receivers": [channel("R", 1, 0)]}
    plan = f"/plans/{call('POST', '/plans', upload)['id']}"
    with concurrent.futures.ThreadPoolExecutor(16) as pool:
        revisions = pool.map(lambda _: call("PUT", plan, upload)["revision"], range(9_999))
        assert sorted(revisions) == list(range(2, 10_001))

    assert refusal("PUT", plan, upload)[0] == 409
    fetch("DELETE", f"{plan}/revisions/10000")
    assert call("PUT", plan, upload)["revision"] == 10_000
    assert refusal("PUT", plan, upload)[0] == 409


shutil.copytree(os.path.join(os.path.dirname(__file__), "older_revisions"), "data")
server = start()
try:
    check_older_plan()
    check_largest_plan()
    check_quota()
finally:
    server.kill()
    server.wait()
