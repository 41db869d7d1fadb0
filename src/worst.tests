import ./sweep { Line, Rule }

const fine_range = Range { low: 1_000_000, high: 1_200_000 }

// Returns a span whose first time falls at this slope from 4 s, against a second that's fixed.
fn sloping(slope: F64, second: F32 = 2.0) -> Span {
  first = Rule.line(Line { x: axis.log_of(fine_range.low), y: 2.0, slope })
  Span(span.Mark(fine_range.low), span.Mark(fine_range.high), first, :fixed(second), 0.0)
}

test "the worst clash is the first of its ratio, in any lane and up to the grid's end" {
  fine = Grid(fine_range, 1000)
  start = each(0, 5, 40)
  end = each(start + 1..fine.size() + 1)
  expect sweep_block(sloping(1.0), fine, start, end).at == end - 1
  expect sweep_block(sloping(-1.0), fine, start, end).at == start
  expect sweep_block(sloping(0.0), fine, start, end) == Peak { at: start, ratio: 2.0 }
  expect sweep_block(sloping(0.0, 5.0), fine, start, end).ratio == 0.0
}
