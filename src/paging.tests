import ./product { Criteria }
import ./ranking { into_runs }
import ./samples { SmallOrder, SmallPlan, SmallWidth }
import ./search

expect Cursor { positions: [0, 12] }.to_text("r") == "r.0.12"
expect Cursor.parse("r.0.12", "r", [3, 12]) == Cursor { positions: [0, 12] }
expect Cursor.parse("", "r", [3, 12]) == Cursor { positions: [0, 0] }

expect Cursor.parse(each("s.0.1", "r", "r.0", "r.0.1.2", "r.0.13", "r.-1.0", "r.0.x"), "r", [3, 12])
  is none

type SmallLimit = Int where 1 <= it <= 20
type Requests = List<(Ranking, SmallLimit)> where it.size >= 1

test "each page has the best of the unread rows, however the ranking and the limit change" (
  small: SmallPlan,
  max_order: SmallOrder,
  margin_hz: SmallWidth,
  requests: Requests,
) {
  var unread = search.near_misses(small.plan(), Criteria { max_order, margin_hz }, 10_000)
  runs = into_runs(unread, max_order)
  sizes = runs.map(run => Size(run.size))
  var text = "", turn = 0
  loop {
    (by, limit) = requests[turn % requests.size]
    cursor = Cursor.parse(text, "r", sizes) else panic("a page's cursor was refused")
    windows = List.filled_by(runs.size, run => {
      (from, to) = cursor.window(sizes, run, limit)
      copy runs[run][from..to]
    })

    page = cursor.page(sizes, windows, by, limit)

    unread.sort_with((a, b) => by.precedes(a, b))
    expect page.rows == unread.first_items(limit)
    unread.remove_range(0, page.rows.size)
    expect (page.next is none) == unread.is_empty()
    text = (page.next else break).to_text("r")
    turn += 1
  }
}
