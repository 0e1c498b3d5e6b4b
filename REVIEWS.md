# Reviews

## 2027-01-07, of 24237ff
No new bug. This review looked where the one below didn't. The code hasn't changed since, so that one's bug and questions still stand.

### For the owner to decide
- **On a nearly full disk, what's deleted isn't erased in a day,** though NOTES.md's rule 10 makes no exception. Ask for large reports until one stays pending, and then delete a plan, which gets 204. Its receiver's name was still in the data files 48 hours later, although uploads had been accepted again since hour 16. Only the log said so: "removed data hasn't been erased yet". It was gone within hours of adding room, or of deleting eight reports. The full disk and the hours were simulated, as described below.
- **Paging through a narrowed report is slow,** since each page reads the whole report, as NOTES.md says. Take 1,000 transmitters, 1 kHz apart from 500 MHz, one receiver R at 600 MHz, and `{"max_order": 2, "margin_hz": 2000000000}`. The million rows take 14 s in pages of 100. With `receiver=R` they're the same rows, but the first 200 pages took 19 s, so all 10,000 would take about 16 minutes. With `limit=5000` they take 26 s, and as CSV 1 s.
- **An unknown name in a query is ignored,** though one in a body gets 400. So `rows?reciever=X` gives every row, and `POST /plans/:id/reports?revision=7` reports on the latest revision. The replies do show the real receivers and revision.

### What was tried, on the built server
For the first three, a wrapper failed the server's writes at a rough size limit, or moved its clocks. No real disk was filled.
- **A full disk,** during a report and then a crash. Reads and logins went on. Deletions did too, until the ninth in a row got 507. Uploads worked again 50 s after the deletions. The pending report was finished once there was room, and its download matched an undisturbed one's.
- **Erasure,** beside 20 million rows. A deleted plan left the files within six hours of running. A server that's only run for 30 s at a time hadn't erased it after two days.
- **The clock set back a day** during a report, which was still finished.
- **The limits:** 10,000 revisions of the largest plan, with a take-back, a restart and a deletion that freed the space. Also 10,000 plans, listed page by page, and then deleting their account with 100 reports.
- **Reading while the store is rewritten:** 1,300 pages, summaries and downloads of order 15 from 12 clients, while 185 reports of 642,000 rows were computed and 144 deleted. Each reply matched the one from an idle server.
- **The largest replies:** pages of 10 MB, 32 at once, with 100-byte names that compress badly or are all escapes.
- **Downloads cut short** by a deletion, a shutdown or a kill, over HTTP/1.0 and 1.1. None ended as if it were whole. Also `HEAD`, ranges and refusing gzip.
- **One to four cores,** with every worker busy. Small reports, summaries and logins stayed prompt.

Not tried: backups, and the 429 after a download has waited ten minutes.

## 2027-01-07, of f3d34f7
One small bug. No wrong row, lost data or panic turned up, and nobody could reach another's data.

### Bug: a deleted plan's revisions still count towards the 10,000 for a moment
**Input.** As a new coordinator:
1. Upload a plan with 1,000 transmitters, 1 kHz apart from 500 MHz, and one receiver at 600 MHz, all with a bandwidth of 0. `PUT` README.md's Gala over it 9,999 times.
2. Ask for 30 reports with `{"max_order": 2, "margin_hz": 2000000000, "revision": 1}`, and wait for them. Each has a million rows.
3. Delete the reports, and then the plan, which gets 204.
4. At once, `POST /plans` with Gala.

**Right answer.** 201. NOTES.md lets a coordinator keep 10,000 revisions, and this one now has none. Deleting a plan is just what the limit's message asks for.

**What it did.** 409, "Your plans have 10,000 revisions between them. Delete a plan first.", while `GET /plans` listed no plans. That lasted 1.9 s. With 3 reports it lasted 0.08 s, and with none only the first try was refused. It also lasted 1.8 s when the 30 deleted reports were another coordinator's. It clears by itself, but someone who has other plans and believes the message would delete one for nothing.

### For the owner to decide
- **A late repeat of a take-back removes the right upload.** Upload "Wrong" as revision 2, take it back, and upload "Right", which is revision 2 too. The same `DELETE` then gets 204 again, and "Right" is gone for good. That follows from reusing numbers, as the ticket asks. An `idempotency-key` prevents it, but README.md doesn't tell users to send one.
- **A frequency that you've run a report on can't be taken back** until that report is deleted (409 `has_reports`). This is NOTES.md's open question.
- **Reports can wait longer than NOTES.md says.** Long searches keep their turn, as you settled, so perhaps only its words should change. Each long search here had 93 transmitters at order 5.
  - "Can wait a minute": 30 transmitters and 12 receivers at order 3 take 0.03 s alone. They took 152 s behind eight coordinators with two long searches each.
  - "Computed at once": Gala's one-row report took 26 to 32 s behind 40 coordinators with two each, or 64 with one. Behind 36 with two, it took 0.03 s.
- **A transmitter that sits directly on a receiver gives no warning.** With A and Desk both at 500 MHz and B at 600 MHz, a report at order 3 has no rows, and the summary shows Desk as clear. You settled that products start at order 2. Until this review, README.md didn't say so.

### What was tried, on the built server
- 400 random plans against an independent model, with 47,200 rows in all: pages that switch ranking and size, every kind of narrowing, the CSV's numbers, and summaries. They had many ties, half-hertz edges, products at 0 Hz, frequencies up to 3 THz, and names that look like formulas, numbers, `null` or parts of a URL.
- Malformed bodies, cursors and revision numbers, the largest upload, another coordinator's ids, repeated and reused idempotency keys, signing up again under a deleted name, and 120 requests for reports from 16 clients, of which just 100 were accepted.
- Eight clients uploading, taking back and asking for reports on one plan for 20 s, and then a crash. Each report matched its revision, and the history had no holes.
- 14 kills and shutdowns in a row during one search. Its download was the same as an undisturbed one's.
- With 2 GB of memory: 16 of the heaviest reports from four coordinators, while a fifth read and uploaded, and then 140 large reads at once. None was refused or cut short.
- Data files cut in half, and a second server on the same folder. The server refused to start each time.

Not tried: a full disk, and waiting a day for deleted data to be erased.
