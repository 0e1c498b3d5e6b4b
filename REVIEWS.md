# Reviews

## 2027-01-07, of f3d34f7
One small bug. No wrong row, lost data or panic turned up, and nobody could reach another's data.

### Bug: a deleted plan's revisions still count towards the 10,000 for a moment
**Input.** As a new coordinator:
1. Upload a plan with 1,000 transmitters, 1 kHz apart from 500 MHz, and one receiver at 600 MHz, all with a bandwidth of 0. `PUT` README.md's Gala over it 9,999 times.
2. Ask for 30 reports with `{"max_order": 2, "margin_hz": 2000000000, "revision": 1}`, and wait for them. Each has a million rows.
3. Delete the reports, and then the plan, which gets 204.
4. At once, `POST /plans` with Gala.

**Right answer.** 201. NOTES.md lets a coordinator keep 10,000 revisions, and this one now has none. Deleting a plan is just what the limit's message asks for.

**What it did.** 409, "Your plans have 10,000 revisions between them. Delete a plan first.", while `GET /plans` listed no plans. That lasted 1.9 s. With 3 reports it lasted 0.08 s, and with none only the first try was refused. It also lasted 1.8 s when the 30 deleted reports were another coordinator's. It clears by itself, but someone who has other plans and believes the message would delete one for nothing.

### For the owner to decide
- **A late repeat of a take-back removes the right upload.** Upload "Wrong" as revision 2, take it back, and upload "Right", which is revision 2 too. The same `DELETE` then gets 204 again, and "Right" is gone for good. That follows from reusing numbers, as the ticket asks. An `idempotency-key` prevents it, but README.md doesn't tell users to send one.
- **A frequency that you've run a report on can't be taken back** until that report is deleted (409 `has_reports`). This is NOTES.md's open question.
- **Reports can wait longer than NOTES.md says.** Long searches keep their turn, as you settled, so perhaps only its words should change. Each long search here had 93 transmitters at order 5.
  - "Can wait a minute": 30 transmitters and 12 receivers at order 3 take 0.03 s alone. They took 152 s behind eight coordinators with two long searches each.
  - "Computed at once": Gala's one-row report took 26 to 32 s behind 40 coordinators with two each, or 64 with one. Behind 36 with two, it took 0.03 s.
- **A transmitter that sits directly on a receiver gives no warning.** With A and Desk both at 500 MHz and B at 600 MHz, a report at order 3 has no rows, and the summary shows Desk as clear. You settled that products start at order 2. Until this review, README.md didn't say so.

### What was tried, on the built server
- 400 random plans against an independent model, with 47,200 rows in all: pages that switch ranking and size, every kind of narrowing, the CSV's numbers, and summaries. They had many ties, half-hertz edges, products at 0 Hz, frequencies up to 3 THz, and names that look like formulas, numbers, `null` or parts of a URL.
- Malformed bodies, cursors and revision numbers, the largest upload, another coordinator's ids, repeated and reused idempotency keys, signing up again under a deleted name, and 120 requests for reports from 16 clients, of which just 100 were accepted.
- Eight clients uploading, taking back and asking for reports on one plan for 20 s, and then a crash. Each report matched its revision, and the history had no holes.
- 14 kills and shutdowns in a row during one search. Its download was the same as an undisturbed one's.
- With 2 GB of memory: 16 of the heaviest reports from four coordinators, while a fifth read and uploaded, and then 140 large reads at once. None was refused or cut short.
- Data files cut in half, and a second server on the same folder. The server refused to start each time.

Not tried: a full disk, and waiting a day for deleted data to be erased.
