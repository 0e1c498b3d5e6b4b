#!/usr/bin/env python3
"""Runs the largest plan, and a report with the most rows allowed, through the built server."""
import collections, concurrent.futures, csv, gzip, http.client, io, json, os, subprocess, time
import urllib.error, urllib.request

token = ""


def start():
    server = subprocess.Popen([os.environ["PROGRAM"]], stdout=subprocess.PIPE)
    assert server.stdout.readline(), "the server didn't start"
    return server


def fetch(method, path, body=None, as_token=None):
    headers = {"content-type": "application/json", "accept-encoding": "gzip"}
    if token:
        headers["authorization"] = f"Bearer {as_token or token}"
    data = body and json.dumps(body).encode()
    request = urllib.request.Request(os.environ["URL"] + path, data, headers, method=method)
    with urllib.request.urlopen(request, timeout=120) as reply:
        content = reply.read()
        is_packed = reply.headers["content-encoding"] == "gzip"
    assert is_packed or len(content) < 1024, f"{path} wasn't compressed"
    return gzip.decompress(content) if is_packed else content


def call(method, path, body=None):
    return json.loads(fetch(method, path, body))


def sign_up(name):
    global token
    token = call("POST", "/join", {"name": name, "password": "a long password"})["token"]


def finished(report, seconds=300):
    deadline = time.monotonic() + seconds
    while report["status"] == "pending":
        assert time.monotonic() < deadline, "the report wasn't finished"
        time.sleep(0.1)
        report = call("GET", f"/reports/{report['id']}")
    return report


def channel(name, centre_hz, bandwidth_hz):
    return {"name": name.ljust(100, "x"), "centre_hz": centre_hz, "bandwidth_hz": bandwidth_hz}


def spaced_plan(transmitter_count, step_hz, receiver_hz):
    spaced = [channel(f"T{i}-", 500_000_000 + step_hz * i, 0) for i in range(transmitter_count)]
    return {"name": "Show", "transmitters": spaced, "receivers": [channel("R", receiver_hz, 0)]}


# These plans are for the other scripts.
gala = {
    "name": "Gala",
    "transmitters": [channel("A", 500_000_000, 200_000), channel("B", 500_400_000, 200_000)],
    "receivers": [channel("Desk", 500_000_000, 100_000)],
}
million = spaced_plan(1000, 1000, 600_000_000)
million_criteria = {"max_order": 2, "margin_hz": 2_000_000_000}

# 1,000 transmitters have 1,000,000 products of order 2, and all are within 2 GHz of the first
# receiver. The others are much further away.
transmitters = [channel(f"T{i}", 470_000_000 + i * i * 7919 % 200_000_000, i) for i in range(1000)]
receivers = [channel(f"R{i}", 600_000_000 + i * 2_900_000_000, 25_000) for i in range(1000)]
plan = {"name": "Festival", "transmitters": transmitters, "receivers": receivers}
by_name = {each["name"]: each for each in transmitters}
row_count = 1_000_000


def check_pages(report):
    """Switches ranking at every page, and works out each row again. Returns each channel's gaps."""
    seen, cursor, turn, gaps = set(), "", 0, collections.defaultdict(list)
    while cursor is not None:
        query = f"sort={['closeness', 'order'][turn % 2]}&limit=5000&cursor={cursor}"
        page = call("GET", f"/reports/{report['id']}/rows?{query}")
        for row in page["rows"]:
            terms = [(term["coefficient"], by_name[term["transmitter"]]) for term in row["terms"]]
            assert row["frequency_hz"] == sum(k * each["centre_hz"] for k, each in terms)
            assert row["width_hz"] == sum(abs(k) * each["bandwidth_hz"] for k, each in terms)
            key = str([(k, each["bandwidth_hz"]) for k, each in terms])  # No two share a bandwidth.
            assert key not in seen, "a row came twice"
            seen.add(key)
            for name in [row["receiver"]] + [each["name"] for _, each in terms]:
                gaps[name].append(row["gap_hz"])
        cursor, turn = page["next"], turn + 1
    assert len(seen) == row_count, "a row was skipped"
    return gaps


def promptly(path):
    """Other scripts share this machine, so the best of three tries has to take under two seconds."""
    for _ in range(3):
        began = time.monotonic()
        reply = call("GET", path)
        if time.monotonic() - began < 2:
            return reply
    raise AssertionError(f"{path} was slow")


def check_summary(report, gaps):
    summary = promptly(f"/reports/{report['id']}/summary")
    assert summary["row_count"] == row_count
    assert len(summary["receivers"]) == len(summary["transmitters"]) == 1000
    for entry in summary["receivers"] + summary["transmitters"]:
        own = gaps[entry["name"]]
        assert (entry["row_count"], entry["hit_count"]) == (len(own), own.count(0))
        assert entry["smallest_gap_hz"] == min(own, default=None)


def check_narrowed(report, gaps):
    """These have every row, no row, and a few rows from all over the report."""
    cases = [("receiver", receivers[0]), ("receiver", receivers[1]), ("transmitter", transmitters[7])]
    for kind, each in cases:
        own = sorted(gaps[each["name"]])
        page = promptly(f"/reports/{report['id']}/rows?{kind}={each['name']}&limit=5000")
        assert page["row_count"] == len(own) and (page["next"] is None) == (len(own) <= 5000)
        assert [row["gap_hz"] for row in page["rows"]] == own[:5000]


def check_many_passes(report):
    """Each of these requests reads a million rows. None is stopped for that, or holds up Bob."""
    global token
    ann, narrowed = token, f"transmitter={transmitters[7]['name']}"
    sign_up("bob")
    small = {"name": "Duo", "transmitters": transmitters[:2], "receivers": receivers[:1]}
    reports = f"/plans/{call('POST', '/plans', small)['id']}/reports"
    with concurrent.futures.ThreadPoolExecutor(12) as pool:
        passes = [
            pool.submit(fetch, "GET", f"/reports/{report['id']}/{path}", as_token=ann)
            for path in ["summary", f"rows?{narrowed}", f"rows.csv?{narrowed}"] * 12
        ]
        concurrent.futures.wait(passes, return_when="FIRST_COMPLETED")
        bobs = finished(call("POST", reports, {"max_order": 2, "margin_hz": 2_000_000_000}))
        assert call("GET", f"/reports/{bobs['id']}/summary")["row_count"] == 4
        assert sum(each.done() for each in passes) < 24, "Bob waited for Ann"
        assert len({each.result() for each in passes}) == 3
    token = ann


def check_download(report):
    content = io.BytesIO(fetch("GET", f"/reports/{report['id']}/rows.csv"))
    sheet = csv.reader(io.TextIOWrapper(content, "utf-8-sig", newline=""))
    gap_column = next(sheet).index("gap_hz")
    gaps = [int(cells[gap_column]) for cells in sheet]
    assert len(gaps) == row_count and gaps == sorted(gaps)


def check_failed(report):
    """A failed report shows none of its rows."""
    assert report["status"] == "failed" and "row_count" not in report
    for path in ["rows", "rows.csv", "summary"]:
        try:
            fetch("GET", f"/reports/{report['id']}/{path}")
            raise AssertionError("a failed report was served")
        except urllib.error.HTTPError as refusal:
            assert refusal.code == 409 and json.load(refusal)["error"] == "report_failed"


def check_deletion_during_download(report):
    """A download that's cut short mustn't look like a whole one."""
    path = f"/reports/{report['id']}"
    headers = {"authorization": f"Bearer {token}"}
    request = urllib.request.Request(f"{os.environ['URL']}{path}/rows.csv", headers=headers)
    with urllib.request.urlopen(request, timeout=120) as reply:
        assert reply.read(1000)  # The rest is far more than the socket's buffers hold.
        fetch("DELETE", path)
        try:
            reply.read()
            raise AssertionError("the download ended as if it were whole")
        except (http.client.IncompleteRead, ConnectionResetError):
            pass


def check_chosen_mixes():
    """Products that are left out count towards neither the billion nor the million."""
    def reports_of(count):
        upload = spaced_plan(count, 1000, 500_000_000)
        return f"/plans/{call('POST', '/plans', upload)['id']}/reports"

    forty, criteria = reports_of(40), {"max_order": 5, "margin_hz": 3_000_000_000}
    check_failed(finished(call("POST", forty, criteria)))
    chosen = finished(call("POST", forty, criteria | {"max_order_by_contributors": [5, 5, 3]}))
    assert chosen["row_count"] == 55_280

    criteria = {"max_order": 5, "margin_hz": 0, "max_order_by_contributors": [5, 5, 4]}
    fetch("DELETE", f"/reports/{call('POST', reports_of(720), criteria)['id']}")


def main():
    server = start()
    try:
        sign_up("ann")
        reports = f"/plans/{call('POST', '/plans', plan)['id']}/reports"
        full = call("POST", reports, {"max_order": 2, "margin_hz": 2_000_000_000})
        too_large = call("POST", reports, {"max_order": 2, "margin_hz": 3_000_000_000})

        # Both were accepted, so a crash mustn't lose them.
        time.sleep(1)
        server.kill()
        server.wait()
        server = start()

        check_failed(finished(too_large))
        assert finished(full)["row_count"] == row_count
        gaps = check_pages(full)
        check_summary(full, gaps)
        check_narrowed(full, gaps)
        check_many_passes(full)
        check_download(full)
        check_deletion_during_download(full)
        check_chosen_mixes()
    finally:
        server.kill()
        server.wait()


if __name__ == "__main__":
    main()
