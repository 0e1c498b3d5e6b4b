# Near-miss product reports

An HTTP service for frequency coordinators. Upload a plan of transmitters and receivers, choose the highest product order and a safety margin, and get a ranked report of every mixing product that comes within that margin of a receiver. Reports are computed in the background, and read page by page or downloaded as CSV.

## Running it

    stet build && tmp/main

It listens on `HOST`:`PORT` (127.0.0.1:8080), and keeps its data in the folder `DATA` (data/). Allow it 2 GB of memory, and about 150 MB of disk for each million rows.

    curl 127.0.0.1:8080/join --json '{"name": "ann", "password": "a long password"}'
    auth="Authorization: Bearer TOKEN"    # with the token from that reply

    curl 127.0.0.1:8080/plans -H "$auth" --json '{"name": "Gala",
      "transmitters": [{"name": "A", "centre_hz": 500000000, "bandwidth_hz": 200000},
                       {"name": "B", "centre_hz": 500400000, "bandwidth_hz": 200000}],
      "receivers": [{"name": "Desk", "centre_hz": 500000000, "bandwidth_hz": 100000}]}'

    curl 127.0.0.1:8080/plans/PLAN_ID/reports -H "$auth" --json '{"max_order": 3, "margin_hz": 50000}'
    curl 127.0.0.1:8080/reports/REPORT_ID -H "$auth"    # until its status is "ready"
    curl 127.0.0.1:8080/reports/REPORT_ID/rows -H "$auth"
    curl 127.0.0.1:8080/reports/REPORT_ID/rows.csv -H "$auth" --compressed

That report has one row, for 2A − B:

    {"receiver": "Desk",
     "terms": [{"transmitter": "A", "coefficient": 2}, {"transmitter": "B", "coefficient": -1}],
     "order": 3, "frequency_hz": 499600000, "width_hz": 600000, "offset_hz": -400000, "gap_hz": 50000}

`offset_hz` is from the receiver's centre to the product's. `gap_hz` is the space between their bands, rounded up to a whole hertz, and is 0 if they touch or overlap.

## Routes

| Route | What it does |
|-|-|
| `POST /join`, `POST /login`, `POST /logout`, `DELETE /me` | Accounts |
| `POST /plans`, `PUT /plans/:id` | Uploads a plan, or its next revision |
| `GET /plans?cursor=&limit=` | Lists your plans |
| `GET /plans/:id`, `GET /plans/:id/revisions/:revision` | Shows the latest revision, or any other |
| `POST /plans/:id/reports` | Asks for a report, given `max_order`, `margin_hz` and optionally a `revision` other than the latest |
| `GET /plans/:id/reports`, `GET /reports/:id` | Shows `status` (`pending`, `ready` or `failed`), `row_count` or `failure`, `revision` and `is_outdated` |
| `GET /reports/:id/rows?sort=&cursor=&limit=` | A page of 100 rows, or up to 5,000. Send its `next` as the cursor, until that's null |
| `GET /reports/:id/rows.csv?sort=` | The whole report |
| `DELETE /reports/:id`, `DELETE /plans/:id` | Deletes a report, or a plan that has no reports |
| `GET /healthz` | Says whether the server is up |

`sort=closeness`, the default, ranks by gap and then order, and `sort=order` by order and then gap. You may change `sort` between pages and keep the cursor: the next page has the best of the rows that you haven't had yet. Pages and downloads are gzipped for clients that accept it.

Frequencies are whole hertz, up to 3 THz. A plan has up to 1,000 transmitters and 1,000 receivers, and `max_order` is 2 to 15. A report that would have to try over a billion products is refused, which allows 1,000 transmitters at order 3, or 93 at order 5. One with over a million rows fails, and is never cut short. NOTES.md has the smaller rules, and the open questions.

## What's proved, and what isn't

Proved:
- A search that finishes lists each near miss exactly once for each receiver that it's near, and nothing else. No row is above the chosen order or beyond the margin, and each has the right frequency, width, offset and gap. src/definition.stet says what that means.
- Each ranking is a total order on products and receivers, so no two rows tie.
- Grouping and sorting the rows for storage loses and repeats none.
- In either ranking, a page has exactly the rows that its cursor moves past, out of those that were read from storage for it.
- A saved row can only be opened for its owner, or by the store's own rules. This trusts sign-in.

Checked on every change to the data: only its owner can change a plan or a report; a revision is never edited; a report keeps its revision and its settings; a finished report's rows never change; a plan is kept while it has reports.

Only tested:
- That a search fails just when it has too many rows, and the count of products that decides whether it's refused.
- That rows come out in ranked order, whatever the order of the upload.
- Saving rows and reading them back, a cursor's text, and the JSON, CSV and gzip that are sent. So paging through a whole report is tested from end to end, including on a million rows.
- That an accepted report is finished despite crashes, power failures and a full disk.
- That no route leaks one coordinator's data to another, and that deleted data is removed.
