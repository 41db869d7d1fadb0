import ./sweep { Line, Rule }

const fine_range = Range { low: 1_000_000, high: 1_200_000 }

// Returns a span whose first time falls at this slope from 4 s, against a second that's 2 s.
fn sloping(slope: F64) -> Span {
  first = Rule.line(Line { x: axis.log_of(fine_range.low), y: 2.0, slope })
  point = Point { current: 1, log: 0.0, first: 0.0, second: 0.0, ratio: 0.0, is_tested: false }
  Span { low: point, high: point, first, second: :fixed(2.0), margin: 0.0 }
}

test "the worst clash is the first of its ratio, in any lane and up to the grid's end" {
  fine = Grid(fine_range, 1000)
  start = each(0, 5, 40)
  end = each(start + 1..fine.size() + 1)
  expect sweep_block(sloping(1.0), fine, start, end).at == end - 1
  expect sweep_block(sloping(-1.0), fine, start, end).at == start
  expect sweep_block(sloping(0.0), fine, start, end) == Peak { at: start, ratio: 2.0 }
  expect sweep_block(Span { ..sloping(0.0), second: :fixed(5.0) }, fine, start, end).ratio == 0.0
}
