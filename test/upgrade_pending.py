#!/usr/bin/env python3
"""Starts the built server on data whose reports were pending when an older build was killed."""
from harness import log_in, running_server


def all_reports(client):
    return [
        f"/reports/{report['id']}"
        for plan in client.call("GET", "/plans")["plans"]
        for report in client.call("GET", f"/plans/{plan['id']}/reports")["reports"]
    ]


def check_single_queue():
    """older_pending/ was written by the build of 9ae2c77, which had one queue for all reports.

    Ann asked it for two reports of a million rows, and then for one on Gala.
    """
    with running_server("older_pending"):
        ann = log_in("ann")
        reports = all_reports(ann)
        assert [ann.finished(report)["row_count"] for report in reports] == [1_000_000, 1_000_000, 1]
        assert ann.fetch("GET", f"{reports[0]}/rows.csv").count(b"\n") == 1_000_001


def check_small_reports_and_narrowed_cursor():
    """older_grids/ was written by the build of a72e678, which had a queue for small reports.

    Ann asked it for README.md's report on Concert, and read the first of B's rows near P. Then she
    asked for four reports on Grid, which is in src/scenes.tests.
    """
    cursor = "066480ff318d8916df37e16821e1701a~r0~t1.0.0.0.1"
    with running_server("older_grids"):
        ann = log_in("ann")
        concert, *grids = all_reports(ann)
        assert [ann.finished(report)["row_count"] for report in grids] == [50_000] * 4

        narrowed = f"{concert}/rows?receiver=P&transmitter=B"
        first = ann.call("GET", f"{narrowed}&limit=1")
        rest = ann.call("GET", f"{narrowed}&cursor={cursor}")
        assert [row["frequency_hz"] for row in first["rows"]] == [498_000_000]
        assert [row["frequency_hz"] for row in rest["rows"]] == [497_700_000]
        assert (first["next"], rest["next"]) == (cursor, None)


check_single_queue()
check_small_reports_and_narrowed_cursor()
