# Notes

## Open questions
- **Should a `DELETE` with some other body, such as `revision=3` or `[3]`, be refused?** The ticket only speaks of names in a JSON body. Ignoring these could cost me a plan in the same way, so for now they get 400 `bad_request`. A blank body, `{}` and `null` are accepted.

## Rules that must always hold
1. No near miss is left out. A report has every product that my limits on order and contributors allow and that comes within the margin of a receiver, once for each such receiver, or else it says that it failed.
2. Nothing else is listed: no product beyond the margin, and none that my limits on order and contributors rule out.
3. A product's width is the sum of |k| times each contributor's bandwidth.
4. Paging gives me every row exactly once, even if I switch ranking or come back later. Narrowed paging gives me each matching row exactly once, and nothing else.
5. A report stays with the plan revision that it was computed from, and never changes once it's finished.
6. A report that was accepted gets finished, even if the server crashes or is upgraded while it's pending.
7. Nobody else can see or change my plans and reports.
8. Each page has the best of the matching rows that I haven't had yet, in ranked order.
9. A report fails only if it really has too many rows, and one that's ready has all of its rows.
10. What I delete is gone from the disk within about a day of the server running with room on that disk.
11. Every figure in a summary agrees with the report's rows.
12. Once an upload is taken back, the plan reads just as it did before that upload.
13. A request that's refused changes nothing.
14. No route for plans or reports ignores a name in my query.
15. I'm refused for having 10,000 revisions only when the plans that I can see have that many.

## Other rules
- A product's band reaches half of its width to each side of its frequency, as a channel's does.
- Products start at order 2, harmonics included. So a report doesn't warn of a transmitter that sits directly on a receiver.
- A product and its negative are one product. It's shown with the signs that make its frequency positive, or at 0 Hz with its first coefficient positive.
- A product exactly at the margin is listed.
- A `max_order_by_contributors` of null is the same as none, and a report that has none doesn't show the field.
- Rows that tie on gap and order go by the size of their offset, then by their receiver's name, and then by their terms.
- A plan's channels are kept in order of name, so the order of an upload makes no difference. Names are compared byte by byte, there and in a summary. No two transmitters may share a name, and nor may two receivers. A name has 1 to 100 bytes of printable text. A bandwidth may be 0.
- A name in a query is percent-decoded and then has to match exactly. It counts even if it has no value, but a stray `&` isn't one. `unknown_name` comes after 401, and before 404 and 409.
- Every `PUT` adds a revision, even if nothing has changed.
- Only a plan's latest revision can be taken back, and the next upload gets its number. The refusals come in this order: 404, `not_latest`, `only_revision`, `has_reports`. A pending or failed report counts as one of the revision's reports, and taking back never deletes one.
- A refused request doesn't use up its `idempotency-key`, so its repeat is a new request.
- The reply to a write with an `idempotency-key` is kept for a day, and an upload's has the plan's name. So that name can stay on the disk for up to two days, even if the plan is deleted or the upload is taken back. Repeating an upload with its key gets that reply, and doesn't bring the revision back.
- A report's rows and summary get 409 while it's pending or if it failed. A `receiver` or a `transmitter` is only looked up after that, so 404 and 409 come before its 400.
- A cursor never expires. It gets 400 from any other report, and unless `receiver` and `transmitter` are as they were on its page.
- A report that couldn't have over 50,000 rows, even if every product were near every receiver, is computed at once, however many long searches anyone has pending.
- Larger reports share three workers in turn, and a search that has begun isn't interrupted. So however quick one is, its wait depends on how many searches are ahead of it and how long they take, and has no fixed limit. Those are my own earlier large reports, and about two for each other coordinator who has some pending. It waits about a third of their total time: behind eight coordinators with two searches of 20 seconds each, nearly two minutes.
- Deleting a pending report stops its search within about a second.
- A coordinator has four downloads sent at a time. Others wait their turn, and get 429 after ten minutes.
- A summary, or a narrowed page or download, first reads the whole report. Three of those reads run at a time, and at most two for one coordinator. Others wait their turn, and get 429 after 25 seconds.
- If a report is deleted during its download, the download breaks off.
- In a CSV, a product is written as `2*A + C - B`. A transmitter's name is in double quotes there, with its own doubled, if it has a `*` or a lone `+` or `-`, or begins with a quote: `2*"Vocal - Lead" - B`. A cell that a spreadsheet would run or change has a `'` before it.
- Anyone may sign up. A coordinator may keep 100 reports and 10,000 revisions, and has two small reports and two larger ones computed at a time. A deleted plan's revisions stop counting as soon as it gets its 204. Deleting an account deletes its plans and reports.
