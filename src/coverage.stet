// Says quickly whether a band touches any of a set of others. Nearly every product misses every
// receiver, so this spares the search from comparing it with each.

// Both edges are part of the band.
pub data Band { low: Int, high: Int }

// `bands` is in order of low edge, and `reach[i]` is the highest edge of `bands[..=i]`.
pub type Coverage { bands: List<Band>, reach: List<Int> }

pub fn Coverage.new(bands: [Band]) -> Coverage {
  sorted = bands.sorted_by(band => band.low)
  var reach = List<Int>()
  for band in sorted { reach.push(max(band.high, reach.last() else band.high)) }
  Coverage { bands: sorted, reach }
}

pub fn Coverage.touches(self, other: Band) -> Bool {
  begun = @bands.partition_point(band => band.low <= other.high)
  begun > 0 and @reach[begun - 1] >= other.low
}
