# Near-miss product reports

An HTTP service for frequency coordinators. Upload a plan of transmitters and receivers, choose the highest product order and a safety margin, and get a ranked report of every mixing product that comes within that margin of a receiver. Reports are computed in the background, and read page by page or downloaded as CSV.

## Running it

    stet build && tmp/main

It listens on `HOST`:`PORT` (127.0.0.1:8080), and keeps its data in the folder `DATA` (data/). Allow it 2 GB of memory, and about 150 MB of disk for each million rows.

    curl 127.0.0.1:8080/join --json '{"name": "ann", "password": "a long password"}'
    auth="Authorization: Bearer TOKEN"    # with the token from that reply

    curl 127.0.0.1:8080/plans -H "$auth" --json '{"name": "Gala",
      "transmitters": [{"name": "A", "centre_hz": 500000000, "bandwidth_hz": 200000},
                       {"name": "B", "centre_hz": 500400000, "bandwidth_hz": 200000}],
      "receivers": [{"name": "Desk", "centre_hz": 500000000, "bandwidth_hz": 100000}]}'

    curl 127.0.0.1:8080/plans/PLAN_ID/reports -H "$auth" --json '{"max_order": 3, "margin_hz": 50000}'
    curl 127.0.0.1:8080/reports/REPORT_ID -H "$auth"    # until its status is "ready"
    curl 127.0.0.1:8080/reports/REPORT_ID/rows -H "$auth"
    curl 127.0.0.1:8080/reports/REPORT_ID/rows.csv -H "$auth" --compressed

That report has one row, for 2A − B:

    {"receiver": "Desk",
     "terms": [{"transmitter": "A", "coefficient": 2}, {"transmitter": "B", "coefficient": -1}],
     "order": 3, "frequency_hz": 499600000, "width_hz": 600000, "offset_hz": -400000, "gap_hz": 50000}

`offset_hz` is from the receiver's centre to the product's. `gap_hz` is the space between their bands, rounded up to a whole hertz, and is 0 if they touch or overlap.

## Routes

| Route | What it does |
|-|-|
| `POST /join`, `POST /login`, `POST /logout`, `DELETE /me` | Accounts |
| `POST /plans`, `PUT /plans/:id` | Uploads a plan, or its next revision |
| `GET /plans?cursor=&limit=` | Lists your plans |
| `GET /plans/:id`, `GET /plans/:id/revisions/:revision` | Shows the latest revision, or any other |
| `POST /plans/:id/reports` | Asks for a report, given `max_order`, `margin_hz` and optionally a `revision` other than the latest |
| `GET /plans/:id/reports`, `GET /reports/:id` | Shows `status` (`pending`, `ready` or `failed`), `row_count` or `failure`, `revision` and `is_outdated` |
| `GET /reports/:id/rows?sort=&cursor=&limit=` | A page of 100 rows, or up to 5,000. Send its `next` as the cursor, until that's null |
| `GET /reports/:id/rows.csv?sort=` | The whole report |
| `DELETE /reports/:id`, `DELETE /plans/:id` | Deletes a report, or a plan that has no reports |
| `GET /healthz` | Says whether the server is up |

`sort=closeness`, the default, ranks by gap and then order, and `sort=order` by order and then gap. You may change `sort` between pages and keep the cursor: the next page has the best of the rows that you haven't had yet. Pages and downloads are gzipped for clients that accept it.

Frequencies are whole hertz, up to 3 THz. A plan has up to 1,000 transmitters and 1,000 receivers, and `max_order` is 2 to 15. A report that would have to try over a billion products is refused, which allows 1,000 transmitters at order 3, or 93 at order 5. One with over a million rows fails, and is never cut short. NOTES.md has the smaller rules, and the open questions.

## What's proved, and what isn't

The proofs cover calls that return, so they don't rule out a panic. They trust the store and sign-in.

Proved about computing a report:
- Putting an upload's channels in order of name loses none, and is refused just when two share a name.
- A report's job loads that report's own revision and settings.
- A search that finishes lists each near miss exactly once for each receiver that it's near, and nothing else. No row is above the chosen order or beyond the margin, and each has the right frequency, width, offset and gap. src/definition.stet says what that means.
- A search fails only if the plan has over a million near misses.
- Grouping and sorting the rows for storage loses and repeats none, and leaves each group in ranked order. Each ranking is a total order on products and receivers, so no two rows tie.
- A batch of rows is saved at the place that it's given.

That the job searches what it loaded, gives each batch the right place and records the right sizes is only tested.

Proved about reading one, provided that the saved rows are those that were computed:
- At the start, every near miss is unread. A page takes its rows from those that are unread, and leaves just the rest, so none is skipped or repeated, whichever rankings you use on the way.
- A page is in ranked order, and no unread row ranks ahead of any on it. It has as many rows as you asked for unless it's the last, and the last leaves none unread.
- A cursor's text reads back as the same place, and no text gives a place outside the report.
- A report is read along with its own revision of the plan.

These stop at `Ready.page` in src/rows.stet. That the routes pass it the request's cursor, ranking and limit, and the JSON, CSV and gzip that they make of its rows, are only tested.

Proved of every route and job, and checked again on every change to the data:
- Only its owner can add, edit or delete a plan or a report.
- A revision is never edited, and is kept for as long as its plan is. A plan is kept while it has reports, so a report's revision is always there.
- A report keeps its revision and its settings. Once it's finished, its outcome and its rows stay as they are until it's deleted.

Proved about privacy:
- A saved row can only be opened for its owner, or by the store's own rules.
- Looking up a plan, a revision or a report by its id gives the same answer, or the same refusal, whatever plans, revisions and reports anyone else has. That leaves out lists, chunks of rows, writes and timing.

Checked at run time:
- A report is only marked ready once it has every row that its count promises. Each batch is tested for a gap, and each group's end before the report is marked. It's proved that those tests are enough, and that no route or job gets round them.
- The limits of 100 reports and 10,000 revisions.

That a report's revision is there, and that it has every row, are proved for data that began as an empty folder. Nothing goes back over what an earlier version saved.

Only tested:
- That a valid request is accepted, that a report of over a million rows fails, and the count of products that decides whether a report is refused.
- Paging through a whole report and downloading it, from end to end, including on a million rows. Also that another report's cursor is refused, and that the order of an upload makes no difference.
- That an accepted report is finished despite crashes, power failures and a full disk, including a crash between two batches of its rows.
- That no route lets an outsider tell that a coordinator has a plan, a second revision or a report.
- That a deleted plan's revisions and a deleted report's rows leave the disk, and that a download breaks off if its report is deleted.
- That a CSV row's receiver and product can be read back, whatever the names are.
- That downloads and pages which nobody reads leave enough memory for a large report, with up to 40 coordinators holding them open, and that a deleted report's search holds up no other.
