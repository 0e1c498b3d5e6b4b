# Notes

## Rules that must always hold
1. A report that's ready has every product that my limits on order and contributors allow and that comes within the margin of a receiver, once for each such receiver, and nothing else. A report fails only if it really has too many rows.
2. A product's width is the sum of |k| times each contributor's bandwidth.
3. Paging gives me each matching row exactly once, and nothing else, even if I switch ranking or come back later. Each page has the best of those that I haven't had yet, in ranked order.
4. Every figure in a summary agrees with the report's rows.
5. A report stays with the plan revision that it was computed from, and never changes once it's finished.
6. A report that was accepted gets finished, even if the server crashes or is upgraded while it's pending.
7. Once an upload is taken back, the plan reads just as it did before that upload.
8. Nobody else can see or change my plans and reports.
9. What I delete is gone from the disk within about a day of the server running with room on that disk.
10. A request that's refused changes nothing.
11. No route for plans or reports ignores a name in my query.
12. I'm refused for having 10,000 revisions only when the plans that I can see have that many. So a deleted plan's revisions stop counting as soon as it gets its 204.

## Other rules

### Products
- A product's band reaches half of its width to each side of its frequency, as a channel's does.
- A product and its negative are one product. It's shown with the signs that make its frequency positive, or at 0 Hz with its first coefficient positive.
- A product exactly at the margin is listed.
- Rows that tie on gap and order go by the size of their offset, then by their receiver's name, and then by their terms.

### Plans
- A name has 1 to 100 bytes of printable text. No two transmitters may share a name, and nor may two receivers. A bandwidth may be 0.
- A plan's channels are kept in order of name, so the order of an upload makes no difference. Names are compared byte by byte, there and in a summary.
- Every `PUT` adds a revision, even if nothing has changed.
- A take-back's refusals come in this order: 404, `not_latest`, `only_revision`, `has_reports`. A pending or failed report counts as one of the revision's reports, and taking back never deletes one.
- Deleting an account deletes its plans and reports.

### Requests
- A name in a query is percent-decoded and then has to match exactly. It counts even if it has no value, but a stray `&` isn't one. `unknown_name` comes after 401, and before 404 and 409.
- On a route for plans or reports, a `DELETE` whose body isn't blank, `{}` or `null` gets 400. That's `bad_request` if the body isn't a JSON object, such as `revision=3` or `[3]`.
- A refused request doesn't use up its `idempotency-key`, so its repeat is a new request.
- The reply to any write with an `idempotency-key` is kept for a day. Repeating an upload with its key gets that reply, and doesn't bring back a revision that has been removed.
- A `max_order_by_contributors` of null is the same as none, and a report that has none doesn't show the field.

### Computing a report
- A report is small if it couldn't have over 50,000 rows, even if every product were near every receiver. It's computed at once, however many long searches anyone has pending.
- A coordinator has two small reports and two larger ones computed at a time.
- Larger reports share three workers in turn, and a search that has begun isn't interrupted. So however quick one is, its wait depends on how many searches are ahead of it and how long they take, and has no fixed limit. Those are my own earlier large reports, and about two for each other coordinator who has some pending. It waits about a third of their total time: behind eight coordinators with two searches of 20 seconds each, nearly two minutes.
- Deleting a pending report stops its search within about a second.

### Reading a report
- A report's rows and summary get 409 while it's pending or if it failed. A `receiver` or a `transmitter` is only looked up after that, so 404 and 409 come before its 400.
- A cursor never expires. It gets 400 from any other report, and unless `receiver` and `transmitter` are as they were on its page.
- A summary, or a narrowed page or download, needs a turn to read the whole report. Three of those reads run at a time, and at most two for one coordinator. Others wait, and get 429 after 25 seconds.
- A coordinator has four downloads sent at a time. Others wait their turn, and get 429 after ten minutes.
- If a report is deleted during its download, the download breaks off.
- In a CSV, a product is written as `2*A + C - B`. A transmitter's name is in double quotes there, with its own doubled, if it has a `*` or a lone `+` or `-`, or begins with a quote: `2*"Vocal - Lead" - B`. A cell that a spreadsheet would run or change has a `'` before it.
