#!/usr/bin/env python3
"""Deletes a plan at the limit of 10,000 revisions, while the sweeper has deleted reports to clear."""
import concurrent.futures

from harness import running_server, sign_up
from samples import gala, plan_of, spaced


def try_upload(client):
    """Returns the refusal, or None if Gala was accepted."""
    return client.refusal("POST", "/plans", gala)


with running_server(), concurrent.futures.ThreadPoolExecutor(16) as pool:
    ann = sign_up("ann")
    kept, deleted = ann.upload(gala), ann.upload(plan_of(spaced(1000, 1000), [600_000_000]))
    list(pool.map(lambda plan: ann.call("PUT", plan, gala), [kept] * 9_996 + [deleted] * 2))
    refusal = try_upload(ann)
    assert refusal and refusal.status == 409, refusal
    assert "Delete a plan" in refusal.message and "take back an upload" in refusal.message, refusal

    reports = [ann.ask(deleted, 2, 2_000_000_000, revision=1) for _ in range(30)]
    assert all(ann.finished(report)["row_count"] == 1_000_000 for report in reports)
    for report in reports:
        ann.fetch("DELETE", report)

    ann.fetch("DELETE", deleted)
    replies = list(pool.map(try_upload, [ann] * 4))
    assert replies.count(None) == 3 and refusal in replies, replies

    # This plan takes the sweeper 500 batches.
    ann.fetch("DELETE", kept)
    assert try_upload(ann) is None
