# Near-miss product reports

When radio transmitters are on together, their signals mix and make new frequencies, such as twice A's less B's, or 2A − B. One of these *products* can interfere with a receiver that it lands on or near. This HTTP service finds those near misses for the people who coordinate frequencies at an event or on a shared site.

You upload a *plan* of your transmitters and receivers, and choose a safety margin and the highest *order* of product to consider. A product's order is the sum of the sizes of its coefficients, so that of 2A − B is 3. The service then computes a ranked report of every product that comes within the margin of a receiver. You can read it page by page, have it summed up, or download it as CSV.

Products start at order 2, and include harmonics such as 2A. So a report doesn't warn you of a transmitter that sits directly on a receiver.

## Your first report

Build the server, and start it:

    stet build && tmp/main

Then paste this into another terminal. It needs `curl` and `jq`. It signs up as Ann, uploads a plan called Gala, asks for a report, waits for that to be computed, and reads its rows.

    token=$(curl -s 127.0.0.1:8080/join --json '{"name": "ann", "password": "a long password"}' | jq -r .token)
    auth="Authorization: Bearer $token"

    plan=$(curl -s 127.0.0.1:8080/plans -H "$auth" --json '{"name": "Gala",
      "transmitters": [{"name": "A", "centre_hz": 500000000, "bandwidth_hz": 200000},
                       {"name": "B", "centre_hz": 500400000, "bandwidth_hz": 200000}],
      "receivers": [{"name": "Desk", "centre_hz": 500000000, "bandwidth_hz": 100000}]}' | jq -r .id)

    report=$(curl -s 127.0.0.1:8080/plans/$plan/reports -H "$auth" \
      --json '{"max_order": 3, "margin_hz": 50000}' | jq -r .id)
    while curl -s 127.0.0.1:8080/reports/$report -H "$auth" | grep -q pending; do sleep 1; done

    curl -s 127.0.0.1:8080/reports/$report/rows -H "$auth" | jq '.rows[]'

That report has one row, for 2A − B:

    {"receiver": "Desk",
     "terms": [{"transmitter": "A", "coefficient": 2}, {"transmitter": "B", "coefficient": -1}],
     "order": 3, "frequency_hz": 499600000, "width_hz": 600000, "offset_hz": -400000, "gap_hz": 50000}

`offset_hz` is from the receiver's centre to the product's. `gap_hz` is the space between their bands, rounded up to a whole hertz, and is 0 if they touch or overlap.

The examples below carry on in the same terminal. To come back as Ann later, use `/login` in place of `/join`.

## Finding which transmitter to move

This plan has four transmitters and four receivers:

    plan=$(curl -s 127.0.0.1:8080/plans -H "$auth" --json '{"name": "Concert",
      "transmitters": [{"name": "A", "centre_hz": 500000000, "bandwidth_hz": 0},
                       {"name": "B", "centre_hz": 501000000, "bandwidth_hz": 0},
                       {"name": "C", "centre_hz": 504300000, "bandwidth_hz": 0},
                       {"name": "D", "centre_hz": 77777777, "bandwidth_hz": 0}],
      "receivers": [{"name": "P", "centre_hz": 498000000, "bandwidth_hz": 0},
                    {"name": "Q", "centre_hz": 499020000, "bandwidth_hz": 0},
                    {"name": "R", "centre_hz": 503300000, "bandwidth_hz": 0},
                    {"name": "S", "centre_hz": 700000000, "bandwidth_hz": 0}]}' | jq -r .id)

**1. Choose the mixes.** `[5, 5, 3]` allows order 5 for products of one or two transmitters, order 3 for those of three, and none of four or more. Here that leaves out 3B − A − C, and five rows remain.

    report=$(curl -s 127.0.0.1:8080/plans/$plan/reports -H "$auth" \
      --json '{"max_order": 5, "margin_hz": 400000, "max_order_by_contributors": [5, 5, 3]}' | jq -r .id)

The list has 1 to 15 whole numbers, each from 2 to `max_order`, and none above the one before it. Products that it leaves out take no time, and count towards no limit.

**2. Sum it up,** once it's ready.

    while curl -s 127.0.0.1:8080/reports/$report -H "$auth" | grep -q pending; do sleep 1; done
    curl -s 127.0.0.1:8080/reports/$report/summary -H "$auth" | jq .

The reply has `revision` 1, `row_count` 5, and these entries:

| List | `name` | `row_count` | `hit_count` | `lowest_order` | `smallest_gap_hz` | `clears` |
|-|-|-|-|-|-|-|
| `receivers` | P | 2 | 1 | 3 | 0 | |
| | R | 2 | 1 | 3 | 0 | |
| | Q | 1 | 0 | 3 | 20000 | |
| | S | 0 | 0 | null | null | |
| `transmitters` | B | 5 | 2 | 3 | 0 | ["P", "Q", "R"] |
| | A | 4 | 2 | 3 | 0 | ["Q", "R"] |
| | C | 2 | 1 | 3 | 0 | [] |
| | D | 0 | 0 | null | null | [] |

A receiver's rows are those that land near it, and a transmitter's are those that it contributes to. A hit is a row with a gap of 0. Each list has the most hits first, then the most rows, and then goes by name. `clears` names the receivers that have rows now, and would have none with that transmitter switched off. So B is the one to move.

**3. Look closer,** at a transmitter, a receiver or both.

    curl "127.0.0.1:8080/reports/$report/rows?transmitter=B" -H "$auth"
    curl "127.0.0.1:8080/reports/$report/rows.csv?transmitter=B&receiver=P" -H "$auth"

That page has all five rows, and the download has what B does to P:

    revision,receiver,product,order,frequency_hz,width_hz,offset_hz,gap_hz
    1,P,"3*A - 2*B","5","498000000","0","0","0"
    1,P,"2*B - C","3","497700000","0","-300000","300000"

A name has to be exactly as it is in the report's revision. A page's `row_count` counts all the matching rows. Send the same `receiver` and `transmitter` with its cursor.

## Taking back an upload

Each `PUT` of a plan adds a *revision*, and a report stays with the one that it was computed from. This uploads the wrong file as revision 2, and then takes it back:

    curl -X PUT 127.0.0.1:8080/plans/$plan -H "$auth" --json '{"name": "Wrong file",
      "transmitters": [{"name": "X", "centre_hz": 600000000, "bandwidth_hz": 0}],
      "receivers": [{"name": "Y", "centre_hz": 700000000, "bandwidth_hz": 0}]}'
    curl -X DELETE 127.0.0.1:8080/plans/$plan/revisions/2 -H "$auth" -H "idempotency-key: undo-1"

The plan is then as it was before that upload, and revision 1's reports are no longer outdated. The next upload gets the number 2, and the one that you took back no longer counts towards your 10,000 revisions. You can go on in this way, back to revision 1.

**Send a new `idempotency-key` with each take-back, and the same one if you retry it.** Since the next upload gets the same number, the server can't otherwise tell a late repeat from a take-back that you mean. For a day after a take-back, a repeat with its key gets 204 and removes nothing, even after a restart. After that day, or without a key, it's a new request, and would take back your new revision 2 for good.

| Refusal | Why |
|-|-|
| 404 | You have no such plan or revision, or have taken it back and not uploaded since |
| 409 `not_latest` | The plan has a later revision |
| 409 `only_revision` | It's the plan's only one. Delete the plan instead |
| 409 `has_reports` | You asked for a report on that revision. Delete the report first |
| 409 `key_reused` | You used that key for a different request in the last day |

## Routes

| Route | What it does |
|-|-|
| `POST /join`, `POST /login`, `POST /logout`, `DELETE /me` | Accounts |
| `POST /plans`, `PUT /plans/:id` | Uploads a plan, or its next revision |
| `GET /plans?cursor=&limit=` | Lists your plans, a page at a time |
| `GET /plans/:id`, `GET /plans/:id/revisions/:revision` | Shows the latest revision, or any other |
| `DELETE /plans/:id/revisions/:revision` | Takes back the latest upload |
| `POST /plans/:id/reports` | Asks for a report, given `max_order`, `margin_hz` and optionally `max_order_by_contributors` or a `revision` other than the latest |
| `GET /plans/:id/reports`, `GET /reports/:id` | Shows `status` (`pending`, `ready` or `failed`), `row_count` or `failure`, `revision` and `is_outdated` |
| `GET /reports/:id/summary` | Sums up the rows of each receiver and transmitter |
| `GET /reports/:id/rows?sort=&cursor=&limit=&receiver=&transmitter=` | Shows a page of 100 rows, or up to 5,000 |
| `GET /reports/:id/rows.csv?sort=&receiver=&transmitter=` | Downloads the whole report, or all of its matching rows |
| `DELETE /reports/:id`, `DELETE /plans/:id` | Deletes a report, or a plan that has no reports |
| `GET /healthz` | Says whether the server is up |

A route for plans or reports takes only the names that its query has above. Any other gets 400 `unknown_name`, with that name as `field`, and changes nothing. So does an unknown name in the body of a `POST` or a `PUT`, and any name in the body of a `DELETE`, which should be empty or `{}`.

`GET /plans` lists 50 plans, or from 1 to 200 if you give a `limit`. To get the rest, send the reply's `next` as the `cursor`, until `next` is null. A report's rows are paged in the same way.

`sort=closeness`, the default, ranks by gap and then order, and `sort=order` by order and then gap. You may change `sort` between pages and keep the cursor: the next page has the best of the rows that you haven't had yet. Pages and downloads are gzipped for clients that accept it.

A `receiver` or a `transmitter` *narrows* a report to the matching rows. The server reads the whole report for each narrowed page, so the quick way to get all of those rows is `limit=5000`, or the CSV.

## Limits

Frequencies are whole hertz, up to 3 THz. A plan has up to 1,000 transmitters and 1,000 receivers, and `max_order` is 2 to 15. A report that would have to try over a billion products is refused, which allows 1,000 transmitters at order 3, 93 at order 5, or 720 at order 5 with `[5, 5, 4]`. One with over a million rows fails, and is never cut short. You may keep 100 reports and 10,000 revisions. NOTES.md has the smaller rules.

## Running the server

The server listens on `HOST`:`PORT` (127.0.0.1:8080), and keeps its data in the folder `DATA` (data/). Allow it 2 GB of memory, and about 150 MB of disk for each million rows.

**Erasing needs room.** What you delete is gone from the data files within about a day of the server running with room on its disk. To erase it, the server writes new files before it removes the old ones. So keep as much space free as `DATA` takes, and 350 MB more, which the server may set aside as a reserve. On a full disk, deleted data stays in the files, though no route shows it, and the log says:

    store: removed data hasn't been erased yet, because compaction failed. The store will try again.

Make room, and it goes by itself within about a day. A plan's name can take a day longer, if its upload had an `idempotency-key`.

**The server belongs on a trusted network.** Anyone who can reach it may sign up, and its limits are for each account, so strangers could fill its disk or keep its workers busy.

## What's proved, and what's only tested

`stet prove` checks the proofs, which cover every input. `stet test --scripts` runs the tests, which cover only the cases that they try.

The proofs trust the store and sign-in. They don't rule out a panic, or a refusal except where they say so. They also stop short of HTTP. It's only tested that a route passes on what you sent, such as a plan's channels or a cursor, and that it turns the answer into the right JSON, CSV or gzip.

A † marks what's proved to hold in a new data folder, and to be kept true by this version. Data that an earlier version saved is assumed to be sound, and isn't checked.

### A report has every near miss, and nothing else

These are proved:
- Putting an upload's channels in order of name loses none, and is refused just when two share a name.
- A report's job loads that report's own revision and settings.
- A search that finishes lists each near miss exactly once for each receiver that it's near, and nothing else. No row breaks your limits on order and contributors, or is beyond the margin, and each has the right frequency, width, offset and gap. src/definition.stet has the exact meaning.
- A search fails only if the plan has over a million near misses.
- Sorting the rows loses and repeats none, and each batch of them is saved at the place that it's given.

As a report is saved, the server checks that its rows have no gaps, and that there are as many as its count says. It's proved that a report which is ready therefore lacks none of them, and that no route or job gets round those checks. †

These are only tested:
- The job joins those steps up, so that the rows it saves, and their count, are those of the plan and settings that it loaded.
- A report of over a million rows fails, and one of over a billion products is refused.
- The order of the channels in an upload makes no difference.

### Pages, summaries and downloads agree with the report

These are proved, provided that the report's rows were saved correctly:
- A report is read along with its own revision of the plan.
- A name picks out just the receiver or transmitter that has it, and is refused only if the plan has none.
- Paging gives you each matching row exactly once, and nothing else, even if you change ranking on the way.
- Each page has the best of the rows that you haven't had yet, in ranked order, and no two rows tie. It has as many as you asked for, unless it's the last.
- A page's cursor takes you on from where that page ended, and no cursor can point outside the report.
- In a summary, each channel's `row_count`, `hit_count`, `lowest_order` and `smallest_gap_hz` are those of its rows. A transmitter clears just the receivers that have rows, and would have none without it.

These are only tested:
- Rows and a summary's entries have the right names, those entries are in order, and the total `row_count` of a page or a summary is right.
- A whole report can be paged through and downloaded, even with a million rows.
- A cursor is refused with another report, receiver or transmitter.
- A CSV row's receiver and product can be read back, whatever the names are.
- A download breaks off if its report is deleted.

### Your plans and reports are kept

These are proved of every route and job, and checked again on every change to the data:
- A revision is never edited. It's kept until it's taken back or its plan is deleted.
- A plan or a revision is kept while it has reports, so a report's revision is always there. †
- A report keeps its revision and its settings. Once it's finished, its outcome and its rows stay as they are until it's deleted.

These are only tested:
- A report that was accepted is finished despite crashes, power failures and a full disk, even with a crash between two batches of its rows.
- Reports and cursors from older builds still work, and a report that one left pending is finished.

### You can take back an upload, and delete your data

These are proved:
- Taking back is allowed just when the revision is your plan's latest, has another before it and has no reports. It's then gone, and the one before it is the latest. A refusal changes nothing.
- Uploading a revision and taking it straight back leaves every saved plan, revision and report as it was. †
- No route or job leaves a plan without its latest revision, or listed under another name than that revision's. †

These are only tested:
- You get the right refusal, and the other routes show the plan as it was after a take-back.
- An upload is taken back whole or not at all, despite crashes and other requests at the same time. That works on an older build's plans too.
- For a day, a take-back's repeat with its key removes nothing, even after a crash or a power failure.
- A deleted plan's revisions, an upload that was taken back and a deleted report's rows leave the disk. A plan that was deleted before the disk filled up is erased within a day of there being room again.

### Nobody else can see or change your data

These are proved:
- Only its owner can add, edit or delete a plan or a report. That's also checked on every change to the data.
- What's in a plan, a revision or a report can only be read on its owner's behalf. That doesn't cover their ids, or how many there are.
- Looking up a plan, a revision or a report by its id gives the same answer, or the same refusal, whatever plans, revisions and reports anyone else has. That doesn't cover lists, reading a report's rows, writes, or how long a reply takes.

It's only tested that no route lets an outsider tell that you have a plan, a second revision or a report.

### A request is refused only for a good reason

The limits of 100 reports and 10,000 revisions are checked as each change is saved, and aren't proved. These are only tested:
- A valid request is accepted, and a bad list of orders isn't.
- Every route for plans and reports refuses a name that it doesn't take.
- The limit of 10,000 revisions counts just the plans that you can see, so deleting a plan or taking back an upload makes room at once.

### Small jobs stay quick on a busy server

Nothing about speed or memory is proved. These are only tested:
- A report that couldn't have over 50,000 rows takes under two seconds, with up to 300 long searches pending.
- A summary or a narrowed page of a million rows takes under two seconds, and one coordinator's don't hold up another's.
- Downloads and pages that nobody reads leave enough memory for a large report, with up to 40 coordinators holding them open.
- A deleted report's search holds up no other.

A larger report does wait its turn behind other people's, as NOTES.md describes.
