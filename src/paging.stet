// Reads a report a page at a time.
//
// Either ranking takes each run's rows from the front (see ranking.stet). So a count for each run
// says exactly which rows a reader has had, whichever rankings they used on the way.
import ./product { NearMiss }
import ./ranking { Ranking, is_split_by_order, rows_of_run }

// How many of each run's rows have been read.
pub data Cursor { positions: List<Size> }

spec fn Cursor.is_spelled(self, text: [u8], report_id: [u8]) -> Bool {
  text.starts_with(report_id + ".")
    and text[report_id.size + 1..].parts('.')
      == @positions.map(position => signed_decimal(position))
}

// The text names its report, so that it can't skip rows in another one.
pub fn Cursor.to_text(self, report_id: Str) -> Text {
  claim if @positions.size > 0 { @is_spelled(result, report_id) }

  "{report_id}.{@positions.map(position => "{position}").join(".")}"
}

// Whether this is a place in a report whose runs have these sizes.
pub spec fn Cursor.fits(self, run_sizes: [Size]) -> Bool {
  @positions.size == run_sizes.size
    and every run in 0..run_sizes.size { @positions[run] <= run_sizes[run] }
}

pub fn Cursor.start(run_sizes: [Size]) -> Cursor {
  claim result.fits(run_sizes) and every position in result.positions { position == 0 }

  Cursor { positions: run_sizes.map(_ => Size(0)) }
}

// Returns none unless `text` is a place in this report. An empty text is its start.
pub fn Cursor.parse(text: Str, report_id: Str, run_sizes: [Size]) -> Cursor? {
  claim if result is some(cursor) { cursor.fits(run_sizes) }
  claim if text.is_empty() { result == Cursor.start(run_sizes) }
  claim every cursor: Cursor {
    if run_sizes.size > 0 and cursor.fits(run_sizes) and cursor.is_spelled(text, report_id) {
      result == cursor
    }
  }

  if text.is_empty() { return Cursor.start(run_sizes) }
  parts = (try text.strip_prefix("{report_id}.")).split('.').list()
  if parts.size != run_sizes.size { return none }

  var positions = List<Size>()
  for run, part in parts {
    position = try part.to_int()
    if not (0 <= position <= run_sizes[run]) { return none }
    positions.push(position)
  }

  Cursor { positions }
}

// A reader who sends back a page's cursor goes on from the same place.
pub proof fn Cursor.reads_back(self, report_id: Str, run_sizes: [Size]) {
  require run_sizes.size > 0, @fits(run_sizes)
  claim Cursor.parse(@to_text(report_id), report_id, run_sizes) == self
}

// `next` is none after the report's last row.
pub data Page { rows: List<NearMiss>, next: Cursor? }

// Returns the first `limit` rows, by `ranking`, of those that haven't been read.
// `read_run(run, from, to)` has to return that range of a run's rows.
pub fn Cursor.page<E>(
  self,
  run_sizes: [Size],
  ranking: Ranking,
  limit: Size,
  read_run: fn(Size, Size, Size) -> List<NearMiss> fails E,
) -> Page fails E {
  // A page can't need more than `limit` rows from any one run.
  var windows = List<List<NearMiss>>()
  for run, from in @positions {
    windows.push(read_run(run, from, min(from + limit, run_sizes[run])))
  }

  @advance(run_sizes, windows, ranking, limit)
}

// Where a reader is in one run after this page.
spec fn Page.position(self, run_sizes: [Size], run: Int) -> Int {
  if @next is some(next) { next.positions.get(run) else 0 } else { run_sizes.get(run) else 0 }
}

// Makes a page from `windows`, which has each run's next unread rows.
fn Cursor.advance(
  self,
  run_sizes: [Size],
  windows: [List<NearMiss>],
  ranking: Ranking,
  limit: Size,
) -> Page {
  require windows.size == @positions.size

  // The page has exactly the rows that the cursor moves past, so none is skipped or repeated.
  claim if is_split_by_order(windows) {
    every run in 0..windows.size {
      moved = result.position(run_sizes, run) - @positions[run]
      0 <= moved <= windows[run].size and rows_of_run(result.rows, run) == windows[run][..moved]
    }
  }

  // A page is only short if it has all that was left in the windows.
  claim result.rows.size <= limit
  claim if result.rows.size < limit {
    every run in 0..windows.size {
      result.position(run_sizes, run) == @positions[run] + windows[run].size
    }
  }

  merged = ranking.merge(windows, limit)
  positions = List.filled_by(@positions.size, run => Size(@positions[run] + merged.taken[run]))
  Page {
    rows: take merged.rows,
    next: if positions == run_sizes { none } else { Cursor { positions } },
  }
}
