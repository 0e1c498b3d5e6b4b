test "a wide band is found behind narrower ones that begin later" {
  coverage = Coverage([Band { low: 20, high: 21 }, Band { low: 10, high: 90 }])
  expect coverage.touches(Band { low: 90, high: 95 })
  expect not coverage.touches(Band { low: 91, high: 95 })
}

test "it agrees with trying each band" (edges: List<(u8, u8)>, low: u8, size: u8) {
  bands = edges.map(((start, width)) => Band { low: start, high: Int(start) + width / 8 })
  other = Band { low, high: Int(low) + size / 8 }
  expect Coverage(bands).touches(other)
    == bands.any(band => band.low <= other.high and other.low <= band.high)
}
