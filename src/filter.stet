// Narrows a report to one receiver's rows, one transmitter's, or those of both.
part proofs/filter

import error
import ./definition { is_ranked, is_match, times_listed, matching_rows }
import ./paging { Cursor, times_unread }
import ./plan { Channel, Plan }
import ./product { NearMiss }
import ./ranking { Ranking, are_ranked, is_split_by_order }

// A choice of receiver and transmitter, in which none means any. A request chooses by name, with a
// `Filter<Text>`. A plain `Filter` has their positions in the report's revision, as a row does.
pub data Filter<Id = Size> { receiver: Id?, transmitter: Id? }

pub fn Filter.is_empty(self) -> Bool { @receiver is none and @transmitter is none }

// Fails with 400 if the plan has no such channel.
pub fn look_up(plan: Plan, names: Filter<Text>) -> Filter {
  claim if succeeds {
    is_named(plan.receivers, result.receiver, names.receiver)
      and is_named(plan.transmitters, result.transmitter, names.transmitter)
  }

  claim succeeds
    == (is_known(plan.receivers, names.receiver) and is_known(plan.transmitters, names.transmitter))

  Filter {
    receiver: position_of("receiver", plan.receivers, names.receiver),
    transmitter: position_of("transmitter", plan.transmitters, names.transmitter),
  }
}

spec fn is_named(channels: [Channel], position: Size?, name: Text?) -> Bool {
  at = position else return name is none
  at < channels.size and name is some(given) and channels[at].name == given
}

spec fn is_known(channels: [Channel], name: Text?) -> Bool {
  if name is some(given) { channels.any(channel => channel.name == given) }
}

fn position_of(field: Str, channels: [Channel], name: Text?) -> Size? {
  given = try name
  found = channels.find_where(channel => channel.name == given)
  some(error.check_field(field, found, "isn't in this report's revision"))
}

pub fn keeps(filter: Filter, row: NearMiss) -> Bool {
  claim result == is_match(filter, row)

  if filter.receiver is some(receiver) and row.receiver != receiver { return false }
  transmitter = filter.transmitter else return true
  row.terms.any(term => term.transmitter == transmitter)
}

// Whether `narrowed` has the matching rows of each of `runs`.
pub spec fn narrows(filter: Filter, runs: [List<NearMiss>], narrowed: [List<NearMiss>]) -> Bool {
  narrowed.size == runs.size
    and every run in 0..runs.size { narrowed[run] == matching_rows(filter, runs[run]) }
}

// Returns what a cursor begins with, which differs for each report and filter. Without a filter
// it's the report's id, as in cursors that were given out before there were filters.
pub fn cursor_scope(filter: Filter, report_id: Str) -> Text {
  var scope = Text(report_id)
  if filter.receiver is some(receiver) { scope.add("~r{receiver}") }
  if filter.transmitter is some(transmitter) { scope.add("~t{transmitter}") }
  scope
}
