// Reads a report a page at a time.
//
// Either ranking takes each run's rows from the front (see ranking.stet). So a count for each run
// says exactly which rows a reader has had, whichever rankings they used on the way.
part proofs/paging

import ./definition { is_ranked, ranks_before, times_listed }
import ./product { NearMiss }
import ./ranking { Merged, Ranking, are_ahead_of_rest, are_ranked, is_split_by_order, rows_of_run }

// How many of each run's rows have been read.
pub data Cursor { positions: List<Size> }

spec fn Cursor.is_spelled(self, text: [u8], scope: [u8]) -> Bool {
  text.starts_with(scope + ".")
    and text[scope.size + 1..].parts('.') == @positions.map(position => signed_decimal(position))
}

// `scope` names the report and its filter, so that the text can't skip rows under any other.
pub fn Cursor.to_text(self, scope: Str) -> Text {
  claim if @positions.size > 0 { @is_spelled(result, scope) }

  "{scope}.{@positions.map(position => "{position}").join(".")}"
}

// Whether this is a place in a report whose runs have these sizes.
pub spec fn Cursor.fits(self, run_sizes: [Size]) -> Bool {
  @positions.size == run_sizes.size
    and every run in 0..run_sizes.size { @positions[run] <= run_sizes[run] }
}

pub fn Cursor.start(run_sizes: [Size]) -> Cursor {
  claim result.fits(run_sizes) and every position in result.positions { position == 0 }

  Cursor { positions: run_sizes.map(_ => Size(0)) }
}

// Returns none unless `text` is a place in this scope. An empty text is its start.
pub fn Cursor.parse(text: Str, scope: Str, run_sizes: [Size]) -> Cursor? {
  claim if result is some(cursor) { cursor.fits(run_sizes) }
  claim if text.is_empty() { result == Cursor.start(run_sizes) }
  claim every cursor: Cursor {
    if run_sizes.size > 0 and cursor.fits(run_sizes) and cursor.is_spelled(text, scope) {
      result == cursor
    }
  }

  if text.is_empty() { return Cursor.start(run_sizes) }
  parts = (try text.strip_prefix("{scope}.")).split('.').list()
  if parts.size != run_sizes.size { return none }

  var positions = List<Size>()
  for run, part in parts {
    position = try part.to_int()
    if not (0 <= position <= run_sizes[run]) { return none }
    positions.push(position)
  }

  Cursor { positions }
}

// `next` is none after the report's last row.
pub data Page { rows: List<NearMiss>, next: Cursor? }

// Where a reader is in one run after this page.
spec fn Page.position(self, run_sizes: [Size], run: Int) -> Int {
  if @next is some(next) { next.positions.get(run) else 0 } else { run_sizes.get(run) else 0 }
}

pub spec fn has_sizes(runs: [List<NearMiss>], run_sizes: [Size]) -> Bool {
  runs.size == run_sizes.size and every run in 0..runs.size { runs[run].size == run_sizes[run] }
}

// How often `row` is still to come for a reader at `cursor`, which is none after the last page.
pub spec fn times_unread(runs: [List<NearMiss>], cursor: Cursor?, row: NearMiss) -> Int {
  rows = runs.get(row.order - 2) else return 0
  from = cursor?.positions.get(row.order - 2) else return 0
  if from <= rows.size { times_listed(rows[from..], row) } else { 0 }
}

// Whether this page is the one for a reader of `runs` who is at `cursor`.
pub spec fn Page.follows(self, runs: [List<NearMiss>], cursor: Cursor, ranking: Ranking) -> Bool {
  // Each unread row is either on the page or left for later, and nothing else is.
  (every row: NearMiss {
    times_unread(runs, cursor, row) == times_listed(@rows, row) + times_unread(runs, @next, row)
  })
    // The page is in order, and nothing that's left should have come before any of it.
    and is_ranked(ranking, @rows)
    and every row in @rows {
      every left: NearMiss {
        if times_unread(runs, @next, left) > 0 { not ranks_before(ranking, left, row) }
      }
    }
}

// Whether the page is full and there's more to read, or else it's the last. So paging comes to an
// end.
pub spec fn Page.is_filled(self, run_sizes: [Size], limit: Int) -> Bool {
  next = @next else return @rows.size <= limit
  @rows.size == limit and next.fits(run_sizes) and next.positions != run_sizes
}

// Returns the range of one run that the next page may need. It can't need more than `limit` rows.
pub fn Cursor.window(self, run_sizes: [Size], run: Size, limit: Size) -> (Size, Size) {
  (@positions[run], min(@positions[run] + limit, run_sizes[run]))
}

pub spec fn Cursor.has_windows(
  self,
  runs: [List<NearMiss>],
  windows: [List<NearMiss>],
  limit: Int,
) -> Bool {
  windows.size == runs.size and @positions.size == runs.size and every run in 0..runs.size {
    from = @positions[run]
    from <= runs[run].size and windows[run] == runs[run][from..min(from + limit, runs[run].size)]
  }
}

// Returns the first `limit` rows, by `ranking`, of those that haven't been read. `windows` has the
// rows in each run's `window`.
pub fn Cursor.page(
  self,
  run_sizes: [Size],
  windows: [List<NearMiss>],
  ranking: Ranking,
  limit: Size,
) -> Page {
  require windows.size == @positions.size

  claim every runs: List<List<NearMiss>> {
    if has_sizes(runs, run_sizes)
        and @has_windows(runs, windows, limit)
        and is_split_by_order(runs)
        and are_ranked(ranking, runs) {
      result.follows(runs, self, ranking)
    }
  }

  claim every runs: List<List<NearMiss>> {
    if has_sizes(runs, run_sizes) and @has_windows(runs, windows, limit) {
      result.is_filled(run_sizes, limit)
    }
  }

  // `follows` is only claimed of runs that were saved in ranked order, and no proof shows that the
  // store's were. Even if they weren't, no row is skipped or repeated, since the page has exactly
  // the rows that the cursor moves past.
  claim if is_split_by_order(windows) {
    every run in 0..windows.size {
      moved = result.position(run_sizes, run) - @positions[run]
      0 <= moved <= windows[run].size and rows_of_run(result.rows, run) == windows[run][..moved]
    }
  }

  Merged { rows, taken } = ranking.merge(windows, limit)
  positions = List.filled_by(@positions.size, run => Size(@positions[run] + taken[run]))
  page = Page { rows, next: if positions == run_sizes { none } else { Cursor { positions } } }

  prove every runs: List<List<NearMiss>> {
    if has_sizes(runs, run_sizes)
        and @has_windows(runs, windows, limit)
        and is_split_by_order(runs)
        and are_ranked(ranking, runs) {
      page.follows(runs, self, ranking)
    }
  } by {
    page.is_due(runs, windows, self, taken, ranking, limit)
  }

  page
}
