import random
import ./samples

test "two curves clash only within stretches, and all through a sure one" (seed: u64) {
  var rng = random.new(seed), first = List<Piece>(), second = List<Piece>()
  (lower, upper) = samples.close_curves(edit rng)
  margin = F32(units.to_float(samples.any_margin(edit rng, upper)))
  range = Range { low: 1, high: 1_000_000_000_000 }
  piece.add_edge(edit first, lower, :latest, range)
  piece.add_edge(edit second, upper, :earliest, range)

  var spans = List<Span>(), stretches = List<Stretch>()
  find(first, second, margin, Mark(range.low), Mark(range.high), edit spans)
  divide_all(spans, edit stretches)
  for i in 1..stretches.size { expect stretches[i - 1].range.high < stretches[i].range.low }

  // The currents most likely to be misjudged are those at and beside a stretch's ends.
  var near = List<Microamps>()
  for stretch in stretches {
    for end in [stretch.range.low, stretch.range.high] {
      near.append([-1, 0, 1].filter_map(offset => Microamps.of(end + offset)))
    }
  }

  tested =
    samples.axis_around(lower).with_corners(range, near + samples.axis_around(upper).currents)
  latest = sweep.trip_times(lower, :latest, tested)
  earliest = sweep.trip_times(upper, :earliest, tested)
  for i, current in tested.currents {
    is_apart = gap.is_apart(latest[i], earliest[i], margin)
    match stretches.first_where(stretch => stretch.range.low <= current <= stretch.range.high) {
      some(stretch) => expect not (stretch.is_sure and is_apart)
      none => expect is_apart
    }
  }
}

// Returns the most that a ratio could be off by, where the times are this many octaves from a
// second.
fn rounding(first: F64, second: F64) -> F64 {
  times = [first, second].map(y => Rule.line(Line { x: 0.0, y, slope: 0.0 }).time(1, 0.0))
  (F64(times[0]) / F64(times[1]) / (first - second).exp2() - 1.0).abs() + 3.0 * F64(F32.epsilon())
}

test "the rounding in a ratio of two lines' times is within half of the noise" (seed: u64) {
  var rng = random.new(seed)
  for _ in 0..300 {
    // A trip time is within 20 octaves of a second, and a cable's within 120.
    (one, other) = (rng.float() * 2.0 - 1.0, rng.float() * 2.0 - 1.0)
    expect rounding(one * 20.0, other * 120.0) < F64(noise) / 2.0
    expect rounding(one * 16.0, other * 16.0) < F64(usual_noise) / 2.0
  }
}
