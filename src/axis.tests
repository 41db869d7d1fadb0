type Small = Int where 1 <= it <= 300

test "a grid divides each decade into equal ratios" {
  expect grid(Range { low: 900, high: 10_000 }, 4).currents == [1000, 1778, 3162, 5623, 10_000]
  expect grid(Range { low: 1001, high: 1777 }, 4).currents.is_empty()
  expect grid(Range { low: 1, high: 5 }, 1000).currents == [1, 2, 3, 4, 5]
  expect grid(Range { low: 1, high: 1_000_000_000_000 }, 1).size() == 13
}

test "an axis has the grid, the corners and the ends, once each and in order" (
  one_end: Small,
  other_end: Small,
  corners: List<Small>,
) {
  range = Range { low: min(one_end, other_end), high: max(one_end, other_end) }
  base = grid(Range { low: 1, high: 300 }, 10)
  var expected = List<Microamps>()
  for current in range.low..=range.high {
    is_end = current == range.low or current == range.high
    if is_end or base.currents.has(current) or corners.any(corner => corner == current) {
      expected.push(current)
    }
  }

  merged = base.with_corners(range, corners.map(corner => Microamps(corner)))
  expect merged.currents == expected
  expect merged.logs == expected.map(current => F64(current).log2())
}

expect of([30, 10, 30, 20]).currents == [10, 20, 30]
