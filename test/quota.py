#!/usr/bin/env python3
"""Deletes a plan at the limit of 10,000 revisions, while the sweeper has deleted reports to clear."""
import concurrent.futures, json, urllib.error

from large import call, fetch, finished, gala, million, million_criteria, sign_up, start


def upload(_=None):
    """Returns the refusal's message, or None if Gala was accepted."""
    try:
        fetch("POST", "/plans", gala)
    except urllib.error.HTTPError as refusal:
        assert refusal.code == 409
        return json.load(refusal)["message"]


def check_deletion_makes_room():
    sign_up("ann")
    kept, deleted = (f"/plans/{call('POST', '/plans', plan)['id']}" for plan in [gala, million])
    with concurrent.futures.ThreadPoolExecutor(16) as pool:
        list(pool.map(lambda plan: call("PUT", plan, gala), [kept] * 9_996 + [deleted] * 2))
        message = upload()

        criteria = million_criteria | {"revision": 1}
        reports = [call("POST", f"{deleted}/reports", criteria) for _ in range(30)]
        assert all(finished(report)["row_count"] == 1_000_000 for report in reports)
        for report in reports:
            fetch("DELETE", f"/reports/{report['id']}")

        fetch("DELETE", deleted)
        replies = list(pool.map(upload, range(4)))

    assert replies.count(None) == 3 and message in replies, replies
    assert "Delete a plan" in message and "take back an upload" in message, message

    # This plan takes the sweeper 500 batches.
    fetch("DELETE", kept)
    assert upload() is None


server = start()
try:
    check_deletion_makes_room()
finally:
    server.kill()
    server.wait()
