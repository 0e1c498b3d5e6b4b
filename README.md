# Near-miss product reports

An HTTP service for frequency coordinators. Upload a plan of transmitters and receivers, choose the highest product order and a safety margin, and get a ranked report of every mixing product that comes within that margin of a receiver. Reports are computed in the background, and summed up, read page by page or downloaded as CSV.

## Running it

    stet build && tmp/main

It listens on `HOST`:`PORT` (127.0.0.1:8080), and keeps its data in the folder `DATA` (data/). Allow it 2 GB of memory, and about 150 MB of disk for each million rows.

**Erasing needs room.** What you delete is gone from the data files within about a day of the server running with room on its disk. To erase it, the server writes new files before it removes the old ones. So keep as much space free as `DATA` takes, and 350 MB more, which the server may set aside as a reserve. On a full disk, deleted data stays in the files, though no route shows it, and the log says:

    store: removed data hasn't been erased yet, because compaction failed. The store will try again.

Make room, and it goes by itself within about a day. A plan's name can take a day longer, if its upload had an `idempotency-key`.

**The server belongs on a trusted network.** Anyone who can reach it may sign up, and its limits are for each account, so strangers could fill its disk or keep its workers busy.

    curl 127.0.0.1:8080/join --json '{"name": "ann", "password": "a long password"}'
    auth="Authorization: Bearer TOKEN"    # with the token from that reply

    curl 127.0.0.1:8080/plans -H "$auth" --json '{"name": "Gala",
      "transmitters": [{"name": "A", "centre_hz": 500000000, "bandwidth_hz": 200000},
                       {"name": "B", "centre_hz": 500400000, "bandwidth_hz": 200000}],
      "receivers": [{"name": "Desk", "centre_hz": 500000000, "bandwidth_hz": 100000}]}'

    curl 127.0.0.1:8080/plans/PLAN_ID/reports -H "$auth" --json '{"max_order": 3, "margin_hz": 50000}'
    curl 127.0.0.1:8080/reports/REPORT_ID -H "$auth"    # until its status is "ready"
    curl 127.0.0.1:8080/reports/REPORT_ID/rows -H "$auth"
    curl 127.0.0.1:8080/reports/REPORT_ID/rows.csv -H "$auth" --compressed

That report has one row, for 2A − B:

    {"receiver": "Desk",
     "terms": [{"transmitter": "A", "coefficient": 2}, {"transmitter": "B", "coefficient": -1}],
     "order": 3, "frequency_hz": 499600000, "width_hz": 600000, "offset_hz": -400000, "gap_hz": 50000}

`offset_hz` is from the receiver's centre to the product's. `gap_hz` is the space between their bands, rounded up to a whole hertz, and is 0 if they touch or overlap.

## Finding which transmitter to move

This plan has four transmitters and four receivers:

    curl 127.0.0.1:8080/plans -H "$auth" --json '{"name": "Concert",
      "transmitters": [{"name": "A", "centre_hz": 500000000, "bandwidth_hz": 0},
                       {"name": "B", "centre_hz": 501000000, "bandwidth_hz": 0},
                       {"name": "C", "centre_hz": 504300000, "bandwidth_hz": 0},
                       {"name": "D", "centre_hz": 77777777, "bandwidth_hz": 0}],
      "receivers": [{"name": "P", "centre_hz": 498000000, "bandwidth_hz": 0},
                    {"name": "Q", "centre_hz": 499020000, "bandwidth_hz": 0},
                    {"name": "R", "centre_hz": 503300000, "bandwidth_hz": 0},
                    {"name": "S", "centre_hz": 700000000, "bandwidth_hz": 0}]}'

**1. Choose the mixes.** `[5, 5, 3]` allows order 5 for products of one or two transmitters, order 3 for those of three, and none of four or more. Here that leaves out 3B − A − C, and five rows remain.

    curl 127.0.0.1:8080/plans/PLAN_ID/reports -H "$auth" \
      --json '{"max_order": 5, "margin_hz": 400000, "max_order_by_contributors": [5, 5, 3]}'

The list has 1 to 15 whole numbers, each from 2 to `max_order`, and none above the one before it. Products that it leaves out take no time, and count towards no limit.

**2. Sum it up,** once it's ready.

    curl 127.0.0.1:8080/reports/REPORT_ID/summary -H "$auth"

The reply has `revision` 1, `row_count` 5, and these entries:

| List | `name` | `row_count` | `hit_count` | `lowest_order` | `smallest_gap_hz` | `clears` |
|-|-|-|-|-|-|-|
| `receivers` | P | 2 | 1 | 3 | 0 | |
| | R | 2 | 1 | 3 | 0 | |
| | Q | 1 | 0 | 3 | 20000 | |
| | S | 0 | 0 | null | null | |
| `transmitters` | B | 5 | 2 | 3 | 0 | ["P", "Q", "R"] |
| | A | 4 | 2 | 3 | 0 | ["Q", "R"] |
| | C | 2 | 1 | 3 | 0 | [] |
| | D | 0 | 0 | null | null | [] |

A receiver's rows are those that land near it, and a transmitter's are those that it contributes to. A hit is a row with a gap of 0. Each list has the most hits first, then the most rows, and then goes by name. `clears` names the receivers that have rows now, and would have none with that transmitter switched off. So B is the one to move.

**3. Look closer,** at a transmitter, a receiver or both.

    curl "127.0.0.1:8080/reports/REPORT_ID/rows?transmitter=B" -H "$auth"    # all five rows
    curl "127.0.0.1:8080/reports/REPORT_ID/rows.csv?transmitter=B&receiver=P" -H "$auth"

That download has what B does to P:

    revision,receiver,product,order,frequency_hz,width_hz,offset_hz,gap_hz
    1,P,"3*A - 2*B","5","498000000","0","0","0"
    1,P,"2*B - C","3","497700000","0","-300000","300000"

A name has to be exactly as it is in the report's revision. A page's `row_count` counts all the matching rows. Send the same `receiver` and `transmitter` with its cursor.

## Taking back an upload

If revision 2 was the wrong file:

    curl -X DELETE 127.0.0.1:8080/plans/PLAN_ID/revisions/2 -H "$auth" -H "idempotency-key: undo-1"

The plan is then as it was before that upload, and revision 1's reports are no longer outdated. The next upload gets the number 2, and the one that you took back no longer counts towards your 10,000 revisions. You can go on in this way, back to revision 1.

**Send a new `idempotency-key` with each take-back, and the same one if you retry it.** Since the next upload gets the same number, the server can't otherwise tell a late repeat from a take-back that you mean. For a day after a take-back, a repeat with its key gets 204 and removes nothing, even after a restart. After that day, or without a key, it's a new request, and would take back your new revision 2 for good.

| Refusal | Why |
|-|-|
| 404 | You have no such plan or revision, or have taken it back and not uploaded since |
| 409 `not_latest` | The plan has a later revision |
| 409 `only_revision` | It's the plan's only one. Delete the plan instead |
| 409 `has_reports` | You asked for a report on that revision. Delete the report first |
| 409 `key_reused` | You used that key for a different request in the last day |

## Routes

| Route | What it does |
|-|-|
| `POST /join`, `POST /login`, `POST /logout`, `DELETE /me` | Accounts |
| `POST /plans`, `PUT /plans/:id` | Uploads a plan, or its next revision |
| `GET /plans?cursor=&limit=` | Lists your plans |
| `GET /plans/:id`, `GET /plans/:id/revisions/:revision` | Shows the latest revision, or any other |
| `DELETE /plans/:id/revisions/:revision` | Takes back the latest upload |
| `POST /plans/:id/reports` | Asks for a report, given `max_order`, `margin_hz` and optionally `max_order_by_contributors` or a `revision` other than the latest |
| `GET /plans/:id/reports`, `GET /reports/:id` | Shows `status` (`pending`, `ready` or `failed`), `row_count` or `failure`, `revision` and `is_outdated` |
| `GET /reports/:id/summary` | Sums up the rows of each receiver and transmitter |
| `GET /reports/:id/rows?sort=&cursor=&limit=&receiver=&transmitter=` | A page of 100 rows, or up to 5,000. Send its `next` as the cursor, until that's null |
| `GET /reports/:id/rows.csv?sort=&receiver=&transmitter=` | The whole report, or all of its matching rows |
| `DELETE /reports/:id`, `DELETE /plans/:id` | Deletes a report, or a plan that has no reports |
| `GET /healthz` | Says whether the server is up |

A route for plans or reports takes only the names that its query has above. Any other gets 400 `unknown_name`, with that name as `field`, and changes nothing. So does an unknown name in the body of a `POST` or a `PUT`, and any name in the body of a `DELETE`, which should be empty or `{}`.

`sort=closeness`, the default, ranks by gap and then order, and `sort=order` by order and then gap. You may change `sort` between pages and keep the cursor: the next page has the best of the rows that you haven't had yet. Pages and downloads are gzipped for clients that accept it.

Frequencies are whole hertz, up to 3 THz. A plan has up to 1,000 transmitters and 1,000 receivers, and `max_order` is 2 to 15. A report that would have to try over a billion products is refused, which allows 1,000 transmitters at order 3, 93 at order 5, or 720 at order 5 with `[5, 5, 4]`. One with over a million rows fails, and is never cut short. NOTES.md has the smaller rules.

## What's proved, and what isn't

The proofs trust the store and sign-in. They don't rule out a panic, or a refusal except where they say so.

They also stop short of HTTP. It's only tested that a route passes on what you sent, such as a plan's channels, a report's settings, a revision's number or a cursor, and that it turns the answer into the right JSON, CSV or gzip.

Proved about computing a report:
- Putting an upload's channels in order of name loses none, and is refused just when two share a name.
- A report's job loads that report's own revision and settings.
- A search that finishes lists each near miss exactly once for each receiver that it's near, and nothing else. No row breaks the chosen limits on order and contributors, or is beyond the margin, and each has the right frequency, width, offset and gap.
- A search fails only if the plan has over a million near misses.
- Sorting the rows for storage loses and repeats none. No two rows tie in either ranking.
- A batch of rows is saved at the place that it's given.

Products start at order 2, so a transmitter that sits directly on a receiver isn't a near miss. src/definition.stet has the exact meaning. It's only tested that the job joins these steps up, so that the rows it saves, and their count, are those of the plan and settings that it loaded.

Proved about reading a report, provided that its rows were saved correctly:
- A report is read along with its own revision of the plan.
- A name picks out just the receiver or transmitter that has it, and is refused only if the plan has none.
- Paging gives you each matching row exactly once, and nothing else, even if you change ranking on the way.
- Each page has the best of the rows that you haven't had yet, in ranked order. It has as many as you asked for, unless it's the last.
- A page's cursor takes you on from where that page ended, and no cursor can point outside the report.
- In a summary, each channel's `row_count`, `hit_count`, `lowest_order` and `smallest_gap_hz` are those of its rows. A transmitter clears just the receivers that have rows, and would have none without it.

The names on rows and on a summary's entries, the order of those entries, and the total `row_count` of a page or a summary are only tested.

Proved about taking back an upload:
- It's allowed just when the revision is your plan's latest, has another before it and has no reports. It's then gone, and the one before it is the latest. A refusal changes nothing.
- Uploading a revision and taking it straight back leaves every saved plan, revision and report as it was. †
- No route or job leaves a plan without its latest revision, or listed under another name than that revision's. †

Which refusal you get, and what the other routes show afterwards, are only tested.

Proved of every route and job, and checked again on every change to the data:
- Only its owner can add, edit or delete a plan or a report.
- A revision is never edited. It's kept until it's taken back or its plan is deleted.
- A plan or a revision is kept while it has reports, so a report's revision is always there. †
- A report keeps its revision and its settings. Once it's finished, its outcome and its rows stay as they are until it's deleted.

Proved about privacy:
- What's in a plan, a revision or a report can only be read on its owner's behalf. That doesn't cover their ids, or how many there are.
- Looking up a plan, a revision or a report by its id gives the same answer, or the same refusal, whatever plans, revisions and reports anyone else has. That doesn't cover lists, reading a report's rows, writes, or how long a reply takes.

Checked at run time:
- A report is only marked ready once it has every row that its count promises. Its rows are checked for gaps as they're saved. It's proved that those checks are enough, and that no route or job gets round them. †
- The limits of 100 reports and 10,000 revisions.

† The proof shows that this holds in a new data folder, and that this version keeps it true. Data that an earlier version saved is assumed to be sound, and isn't checked.

Only tested:
- That a valid request is accepted and a bad list of orders isn't, that a report of over a million rows fails, and the count of products that decides whether a report is refused.
- That every route for plans and reports refuses a name that it doesn't take.
- Paging through a whole report and downloading it, from end to end, including on a million rows. Also that a cursor is refused with another report, receiver or transmitter, and that the order of an upload makes no difference.
- That a report and a cursor from before summaries and narrowing still work.
- That an upload is taken back whole or not at all despite crashes and other requests at the same time, that this frees its place among the 10,000, and that it works on an older build's plans.
- That the limit of 10,000 revisions counts just the plans that you can see, so that deleting one makes room at once.
- That for a day, a take-back's repeat with its key removes nothing, even after a crash or a power failure.
- That a summary or a narrowed page of a million rows takes under two seconds, and that one coordinator's don't hold up another's.
- That an accepted report is finished despite crashes, power failures and a full disk, including a crash between two batches of its rows, and so is one that an older build left pending.
- That a report which couldn't have over 50,000 rows takes under two seconds, with up to 300 long searches pending.
- That no route lets an outsider tell that a coordinator has a plan, a second revision or a report.
- That a deleted plan's revisions, an upload that was taken back and a deleted report's rows leave the disk, and that a download breaks off if its report is deleted.
- That a plan which was deleted before the disk filled up is erased within a day of there being room again.
- That a CSV row's receiver and product can be read back, whatever the names are.
- That downloads and pages which nobody reads leave enough memory for a large report, with up to 40 coordinators holding them open, and that a deleted report's search holds up no other.
