#!/usr/bin/env python3
"""Starts the built server on data whose reports were pending when an older build was killed.

older_pending/ was written by the build of 9ae2c77, which had one queue for all reports. Ann asked
it for two reports of a million rows, and then for one on Gala.
"""
from harness import log_in, running_server

with running_server("older_pending"):
    ann = log_in("ann")
    reports = [
        f"/reports/{report['id']}"
        for plan in ann.call("GET", "/plans")["plans"]
        for report in ann.call("GET", f"/plans/{plan['id']}/reports")["reports"]
    ]
    assert [ann.finished(report)["row_count"] for report in reports] == [1_000_000, 1_000_000, 1]
    assert ann.fetch("GET", f"{reports[0]}/rows.csv").count(b"\n") == 1_000_001
