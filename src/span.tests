import random
import ./samples

test "two curves clash only within stretches, and all through a sure one" (seed: u64) {
  var rng = random.new(seed), first = List<Piece>(), second = List<Piece>()
  (lower, upper) = samples.close_curves(edit rng)
  margin = F32(units.to_float(samples.any_margin(edit rng, upper)))
  range = Range { low: 1, high: 1_000_000_000_000 }
  piece.add_edge(edit first, lower, :latest, range)
  piece.add_edge(edit second, upper, :earliest, range)

  var spans = List<Span>(), stretches = List<Stretch>()
  find(first, second, margin, Mark(range.low), Mark(range.high), edit spans)
  for span in spans { span.divide(edit stretches) }
  for i in 1..stretches.size { expect stretches[i - 1].range.high < stretches[i].range.low }

  // The currents most likely to be misjudged are those at and beside a stretch's ends.
  var near = List<Microamps>()
  for stretch in stretches {
    for end in [stretch.range.low, stretch.range.high] {
      near.append([-1, 0, 1].filter_map(offset => Microamps.of(end + offset)))
    }
  }

  tested =
    samples.axis_around(lower).with_corners(range, near + samples.axis_around(upper).currents)
  latest = sweep.trip_times(lower, :latest, tested)
  earliest = sweep.trip_times(upper, :earliest, tested)
  for i, current in tested.currents {
    is_apart = gap.is_apart(latest[i], earliest[i], margin)
    match stretches.first_where(stretch => stretch.range.low <= current <= stretch.range.high) {
      some(stretch) => expect not (stretch.is_sure and is_apart)
      none => expect is_apart
    }
  }
}

test "the rounding in a ratio of two lines' times is within half of the noise" (seed: u64) {
  var rng = random.new(seed)
  for _ in 0..500 {
    // A trip time is within 20 octaves of a second, and a cable's within 120.
    (trip, cable) = ((rng.float() - 0.5) * 40.0, (rng.float() - 0.5) * 240.0)
    times = [trip, cable].map(y => Rule.line(Line { x: 0.0, y, slope: 0.0 }).time(1, 0.0))
    error = F64(times[0]) / F64(times[1]) / (trip - cable).exp2() - 1.0
    expect error.abs() + 3.0 * F64(F32.epsilon()) < F64(noise) / 2.0
  }
}
