#!/usr/bin/env python3
"""Starts the built server on data whose reports were pending when an older build was killed.

older_pending/ was written by the build of 9ae2c77, which had one queue for all reports. Ann asked
it for two reports of a million rows, and then for one on Gala.
"""
import os, shutil

import large
from large import call, fetch, finished, start

shutil.copytree(os.path.join(os.path.dirname(__file__), "older_pending"), "data")
server = start()
try:
    large.token = call("POST", "/login", {"name": "ann", "password": "a long password"})["token"]
    reports = [
        finished(report)
        for plan in call("GET", "/plans")["plans"]
        for report in call("GET", f"/plans/{plan['id']}/reports")["reports"]
    ]
    assert [report["row_count"] for report in reports] == [1_000_000, 1_000_000, 1]
    assert fetch("GET", f"/reports/{reports[0]['id']}/rows.csv").count(b"\n") == 1_000_001
finally:
    server.kill()
    server.wait()
