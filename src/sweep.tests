import random
import ./plain
import ./samples

const top = 1_000_000_000_000

fn curve_of(corners: [(Int, Int)]) -> Curve {
  Curve { corners: corners.map(((current, time)) => Corner { current, time }) }
}

fn expect_plain_times(shape: Curve, tested: Axis) {
  for edge in Edge.all {
    for i, time in trip_times(shape, edge, tested) {
      exact = plain.trip_time(shape, edge, tested.currents[i])
      expect plain.agrees(time, exact)
      expect plain.agrees(
        time,
        exact,
        if exact.log2().abs() <= 16.0 { usual_rounding } else { trip_rounding },
      )
    }
  }
}

test "times that were worked out by hand" {
  // From 100 s at 10 A, the time falls with the square of the current. It drops at 100 A.
  shape = curve_of([
    (10_000_000, 100_000_000),
    (100_000_000, 1_000_000),
    (100_000_000, 10_000),
    (1_000_000_000, 10_000),
  ])
  tested = axis.of([9, 10, 20, 50, 100, 101, 1000, 1001].map(amps => Microamps(amps * 1_000_000)))
  no_trip = F64.infinity()
  earliest = [no_trip, 100.0, 25.0, 4.0, 0.01, 0.01, 0.01, 0.0]
  latest = [no_trip, 100.0, 25.0, 4.0, 1.0, 0.01, 0.01, no_trip]
  for i, time in trip_times(shape, :earliest, tested) { expect plain.agrees(time, earliest[i]) }
  for i, time in trip_times(shape, :latest, tested) { expect plain.agrees(time, latest[i]) }
}

test "the times of any curve match the plain version's" (seed: u64) {
  var rng = random.new(seed)
  shape = samples.any_curve(edit rng)
  expect_plain_times(shape, samples.axis_around(shape))
}

test "the widest, steepest and upright curves match the plain version's" {
  width = each(0, 1, 4, 1000, 27_000_000, 28_000_000, 1_000_000_000, top - 1)
  shape = curve_of([(top - width, top), (top, 1)])
  expect_plain_times(shape, samples.axis_around(shape))
}

test "exp2 is accurate over its whole range" {
  for step in -12_600..=12_700 {
    y = F32(step) / 100.0
    expect (F64(exp2(y)) / F64(y).exp2() - 1.0).abs() < 4e-7
  }
}
