import random
import ./plain

const top = 1_000_000_000_000

fn curve_of(corners: [(Int, Int)]) -> Curve {
  Curve { corners: corners.map(((current, time)) => Corner { current, time }) }
}

fn expect_plain_times(shape: Curve, tested: Axis) {
  for edge in Edge.all {
    for i, time in trip_times(shape, edge, tested) {
      expect plain.agrees(time, plain.trip_time(shape, edge, tested.currents[i]))
    }
  }
}

// A coarse grid over every current, with each corner and the two currents on either side of it.
fn axis_around(shape: Curve) -> Axis {
  everything = axis.Range { low: 1, high: top }
  var near = List<Microamps>()
  for corner in shape.corners {
    for offset in -2..=2 {
      if Microamps.of(corner.current + offset) is some(current) { near.push(current) }
    }
  }

  axis.grid(everything, 20).with_corners(everything, near)
}

test "times that were worked out by hand" {
  // From 100 s at 10 A, the time falls with the square of the current. It drops at 100 A.
  shape = curve_of([
    (10_000_000, 100_000_000),
    (100_000_000, 1_000_000),
    (100_000_000, 10_000),
    (1_000_000_000, 10_000),
  ])
  tested = axis.of([9, 10, 20, 50, 100, 101, 1000, 1001].map(amps => Microamps(amps * 1_000_000)))
  no_trip = F64.infinity()
  earliest = [no_trip, 100.0, 25.0, 4.0, 0.01, 0.01, 0.01, 0.0]
  latest = [no_trip, 100.0, 25.0, 4.0, 1.0, 0.01, 0.01, no_trip]
  for i, time in trip_times(shape, :earliest, tested) { expect plain.agrees(time, earliest[i]) }
  for i, time in trip_times(shape, :latest, tested) { expect plain.agrees(time, latest[i]) }
}

// Returns a number of any magnitude. It's often the same as an earlier one, or very near it.
fn draw(edit rng: random.Rng, earlier: [Int]) -> Int {
  if rng.chance(0.4) and rng.choice(earlier) is some(other) {
    gaps = [0, 0, 1, 5, 1000, other / 50_000]
    return min(other + gaps[rng.below(gaps.size)], top)
  }

  10.0.pow(rng.float() * 12.0).to_int_clamped(1, top)
}

test "the times of any curve match the plain version's" (seed: u64) {
  var rng = random.new(seed), currents = List<Int>(), times = List<Int>()
  for _ in 0..rng.between(2, 9) {
    currents.push(draw(edit rng, currents))
    times.push(draw(edit rng, times))
  }

  currents.sort()
  times.sort()
  times.reverse()
  shape = curve_of(List.filled_by(currents.size, i => (currents[i], times[i])))
  expect_plain_times(shape, axis_around(shape))
}

test "the widest, steepest and upright curves match the plain version's" {
  width = each(0, 1, 4, 1000, 27_000_000, 28_000_000, 1_000_000_000, top - 1)
  shape = curve_of([(top - width, top), (top, 1)])
  expect_plain_times(shape, axis_around(shape))
}

test "exp2 is accurate over its whole range" {
  for step in -12_600..=12_700 {
    y = F32(step) / 100.0
    expect (F64(exp2(y)) / F64(y).exp2() - 1.0).abs() < 4e-7
  }
}
