test "touching, nearly touching and missing times" {
  no_trip = F32.infinity()
  expect is_apart(1.0, 1.001, 0.0)
  expect not is_apart(1.0, 1.0, 0.0) and not is_apart(1.0, 1.00005, 0.0)
  expect is_apart(0.05, 0.16, 0.1) and not is_apart(0.05, 0.15, 0.1)
  expect is_apart(1.0, no_trip, 0.0) and is_apart(no_trip, no_trip, 0.0)
  expect not is_apart(no_trip, F32.max_value(), 0.0) and not is_apart(0.000001, 0.0, 0.0)
  expect not is_apart(F32.nan(), 1.0, 0.0) and not is_apart(1.0, F32.nan(), 0.0)
}

test "the runs hold just the indexes that clash, and don't touch each other" (
  clashing: List<Bool>,
) {
  first = clashing.map(clashes_here => if clashes_here { F32(3.0) } else { F32(1.0) })
  second = List.filled(first.size, F32(2.0))
  runs = clashes(first, second, 0.0)
  for i, clashes_here in clashing {
    expect runs.any(run => run.start <= i < run.end) == clashes_here
  }

  for i in 1..runs.size { expect runs[i - 1].end < runs[i].start }
  expect runs.is_empty() == not clashing.has(true)
}

test "one clash is found in any lane" {
  at = each(0..70)
  first = List.filled_by(70, i => if i == at { F32(2.0) } else { F32(1.0) })
  expect clashes(first, List.filled(70, F32(2.0)), 0.0) == [Run { start: at, end: at + 1 }]
}
