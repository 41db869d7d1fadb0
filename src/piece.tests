import random
import ./samples

test "the pieces cover a range, and give exactly the times of a sweep" (seed: u64, edge: Edge) {
  var rng = random.new(seed), pieces = List<Piece>()
  shape = samples.any_curve(edit rng)
  corners = shape.corners.map(corner => Int(corner.current))
  ends = [samples.any_amount(edit rng, corners), samples.any_amount(edit rng, corners)]
  range = Range { low: min(ends[0], ends[1]), high: max(ends[0], ends[1]) }
  add_edge(edit pieces, shape, edge, range)

  expect pieces[0].low.current == range.low and pieces.last()?.high.current == range.high
  for i, piece in pieces {
    expect i == 0 or piece.low.current == pieces[i - 1].high.current + 1
    for end in [piece.low, piece.high] {
      expect end.time == sweep.trip_times(shape, edge, axis.of([end.current]))[0]
      expect not end.is_corner or corners.has(end.current)
    }
  }

  tested = samples.axis_around(shape).with_corners(range, [])
  for i, time in sweep.trip_times(shape, edge, tested) {
    piece = try pieces.first_where(found => tested.currents[i] <= found.high.current)
    expect piece.rule.time(tested.currents[i], tested.logs[i]) == time
  }
}
