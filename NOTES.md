# Notes

## Open questions
- **How far does a product's band reach?** SPEC.md says "its band, widened by that width". We take the width as the whole band, so it reaches half the width to each side of the product's frequency, as a channel's bandwidth does. If the whole width was meant on each side, reports list too little: the README's example, at a margin of 0, has no rows, and would have one.
- **Is a carrier a product?** We start at order 2, harmonics included. Order 1 would list every receiver against the transmitter that it's tuned to. So a report doesn't warn of a transmitter that sits directly on someone else's receiver.
- **What is "reordered"?** We cover both readings: a reader may switch ranking between two pages, and a plan may be uploaded with its channels in another order.
- **Should anyone be able to sign up?** They can, and every limit is for one account. An account can store over 10 GB, and about 70 that ask for the longest searches hold up everyone's reports, however small. If strangers can reach the server, it needs invitations or a limit on accounts.
- **Should a quick report go ahead of long ones?** Only one that couldn't have over 50,000 rows does. The rest share three workers in turn, so 30 transmitters and 30 receivers at order 3 can wait a minute behind two other coordinators' longest searches. The alternative is to keep a worker for short searches.

## Rules that must always hold
1. No near miss is left out. A report has every product that comes within the margin of a receiver, once for each such receiver, or else it says that it failed.
2. Nothing else is listed: no product beyond the margin, and none above the order that I chose.
3. A product's width is the sum of |k| times each contributor's bandwidth.
4. Paging gives me every row exactly once, even if I switch ranking or come back later.
5. A report stays with the plan revision that it was computed from, and never changes once it's finished.
6. A report that was accepted gets finished, even if the server crashes.
7. Nobody else can see or change my plans and reports.
8. Each page has the best of the rows that I haven't had yet, in ranked order.
9. A report fails only if it really has too many rows, and one that's ready has all of its rows.
10. What I delete is gone from the disk in about a day.

## Other rules
- A product and its negative are one product. It's shown with the signs that make its frequency positive, or at 0 Hz with its first coefficient positive.
- A product exactly at the margin is listed.
- Rows that tie on gap and order go by the size of their offset, then by their receiver's name, and then by their terms.
- A plan's channels are kept in order of name. No two transmitters may share a name, and nor may two receivers. A name has 1 to 100 bytes of printable text. A bandwidth may be 0.
- Every `PUT` adds a revision, even if nothing has changed.
- The reply to a write with an `idempotency-key` is kept for a day, and an upload's has the plan's name. So that name can stay on the disk for up to two days, even if the plan is deleted.
- A report's rows get 409 while it's pending or if it failed. A cursor never expires, and gets 400 from any other report.
- Deleting a pending report stops its search within about a second.
- A coordinator has four downloads sent at a time. Others wait their turn, and get 429 after ten minutes.
- If a report is deleted during its download, the download breaks off.
- In a CSV, a product is written as `2*A + C - B`. A transmitter's name is in double quotes there, with its own doubled, if it has a `*` or a lone `+` or `-`, or begins with a quote: `2*"Vocal - Lead" - B`. A cell that a spreadsheet would run or change has a `'` before it.
- Anyone may sign up. A coordinator may keep 100 reports and 10,000 revisions, and has two reports computed at a time. Deleting an account deletes its plans and reports.
