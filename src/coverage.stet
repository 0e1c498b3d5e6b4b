// Says quickly whether a band touches any of a set of others. Nearly every product misses every
// receiver, so this spares the search from comparing it with each.

// Both edges are part of the band.
pub data Band { low: Int, high: Int }

// `bands` is in order of low edge, and `reach[i]` is the highest edge of `bands[..=i]`.
pub type Coverage { pub readonly bands: List<Band>, reach: List<Int> }
  claim @reach.size == @bands.size
  claim every i in 0..@bands.size {
    every j in 0..=i {
      @bands[j].low <= @bands[i].low and @bands[j].high <= @reach[i]
    }
  }

pub fn Coverage.new(bands: [Band]) -> Coverage {
  claim every band in bands { result.bands.has(band) }

  sorted = bands.sorted_by(band => band.low)
  var reach = List<Int>()
  for band in sorted { reach.push(max(band.high, reach.last() else band.high)) }

  Coverage { bands: sorted, reach }
}

pub fn Coverage.touches(self, other: Band) -> Bool {
  claim every band in @bands {
    if band.low <= other.high and other.low <= band.high { result }
  }

  begun = @bands.partition_point(band => band.low <= other.high)
  begun > 0 and @reach[begun - 1] >= other.low
}
