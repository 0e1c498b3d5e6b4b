// Why narrowed runs can be paged like any others, and give a reader just the matching rows.
part of filter

// A reader at the start has each matching row to come as often as the report has it, and no other.
pub proof fn leaves_just_matches(
  filter: Filter,
  runs: [List<NearMiss>],
  narrowed: [List<NearMiss>],
  start: Cursor,
  row: NearMiss,
) {
  require narrows(filter, runs, narrowed), start.positions.all(at => at == 0)
  claim times_unread(narrowed, start, row)
    == if is_match(filter, row) { times_unread(runs, start, row) } else { 0 }
}

// Narrowed runs have what paging needs.
pub proof fn keeps_order(
  filter: Filter,
  runs: [List<NearMiss>],
  narrowed: [List<NearMiss>],
  ranking: Ranking,
) {
  require narrows(filter, runs, narrowed), is_split_by_order(runs), are_ranked(ranking, runs)
  claim is_split_by_order(narrowed) and are_ranked(ranking, narrowed)
}
