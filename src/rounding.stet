// Shows that `span.noise`, `span.usual_noise` and `heat.leeway` leave enough room for rounding.
//
// The F32s here are what the vector code works out, and the F64s stand for the exact times. Each
// lemma takes it that they're within sweep.stet's bounds of each other, which is only tested. The
// lemmas go from a measured current to its exact ratio, and from an exact ratio back to the verdict
// at a current that was passed over. The step between, that the exact ratio is convex on log-log
// paper, is algebra that's left to the reader.
import ./gap
import ./heat
import ./span
import ./sweep

spec fn is_within(value: F64, exact: F64, share: F64) -> Bool {
  exact * (1.0 - share) <= value <= exact * (1.0 + share)
}

spec fn is_near(time: F32, exact: F64, rounding: F64) -> Bool {
  is_within(F64(time), exact, rounding)
}

// A breaker's time and a margin, from a microsecond to a million seconds, against a finite limit
// that may be a cable's.
spec fn are_times(
  first: F32,
  exact_first: F64,
  second: F32,
  exact_second: F64,
  margin: F32,
) -> Bool {
  0.9e-6 <= exact_first <= 1.1e6
    and 1e-30 <= exact_second <= 1e30
    and 0.0 <= margin <= 1e6
    and is_near(first, exact_first, sweep.trip_rounding)
    and is_near(second, exact_second, sweep.cable_rounding)
}

// Exact ratios that are half of the noise from where two times start to touch.
const exactly_apart = (1.0 - F64(span.noise) / 2.0) / F64(gap.clearance)
const exactly_clashing = (1.0 + F64(span.noise) / 2.0) / F64(gap.clearance)

pub proof fn sure_ratios_are_so_exactly(
  first: F32,
  exact_first: F64,
  second: F32,
  exact_second: F64,
  margin: F32,
) {
  require are_times(first, exact_first, second, exact_second, margin)

  claim if (first + margin) / second <= span.surely_apart {
    exact_first + F64(margin) <= exact_second * exactly_apart
  }

  claim if first + margin <= second * span.surely_apart {
    exact_first + F64(margin) <= exact_second * exactly_apart
  }

  claim if (first + margin) / second >= span.surely_clashing {
    exact_first + F64(margin) >= exact_second * exactly_clashing
  }
}

pub proof fn a_sweep_agrees_with_them(
  first: F32,
  exact_first: F64,
  second: F32,
  exact_second: F64,
  margin: F32,
) {
  require are_times(first, exact_first, second, exact_second, margin)

  claim if exact_first + F64(margin) <= exact_second * exactly_apart {
    gap.is_apart(first, second, margin)
  }

  claim if exact_first + F64(margin) >= exact_second * exactly_clashing {
    not gap.is_apart(first, second, margin)
  }
}

// So two ratios that differ by more than the noise are in the same order as their exact ones.
pub proof fn a_ratio_is_within_half_the_noise(
  first: F32,
  exact_first: F64,
  second: F32,
  exact_second: F64,
  margin: F32,
) {
  require are_times(first, exact_first, second, exact_second, margin)

  spec sum = exact_first + F64(margin)
  spec scaled = F64((first + margin) / second) * exact_second

  claim is_within(scaled, sum, F64(span.noise) / 2.0)
  claim if is_near(first, exact_first, sweep.usual_rounding)
      and is_near(second, exact_second, sweep.usual_rounding) {
    is_within(scaled, sum, F64(span.usual_noise) / 2.0)
  }

  ratio = F64((first + margin) / second)
  measured = F64(first) + F64(margin)
  prove is_within(measured, sum, sweep.trip_rounding + 1e-12)
  prove if is_near(first, exact_first, sweep.usual_rounding) {
    is_within(measured, sum, sweep.usual_rounding + 1e-12)
  }

  prove 1e-37 <= ratio <= 1e37
  prove measured * (1.0 - 1.3e-7) <= ratio * F64(second) <= measured * (1.0 + 1.3e-7)
  prove ratio * exact_second * (1.0 - sweep.cable_rounding - 1e-12) <= ratio * F64(second)
  prove ratio * F64(second) <= ratio * exact_second * (1.0 + sweep.cable_rounding + 1e-12)
  prove if is_near(second, exact_second, sweep.usual_rounding) {
    ratio * exact_second * (1.0 - sweep.usual_rounding - 1e-12) <= ratio * F64(second)
      and ratio * F64(second) <= ratio * exact_second * (1.0 + sweep.usual_rounding + 1e-12)
  }
}

// `squared` is the current's square, so `limit / squared` is the cable's exact time.
pub proof fn heat_leaves_room(time: F32, exact: F64, squared: F64, limit: F64, measured: F64) {
  require 0.9e-6 <= exact <= 1.1e6, 1e-12 <= squared <= 1e12, 1e-24 <= limit <= 1e24
  require is_near(time, exact, sweep.trip_rounding)
  require 1e-19 <= measured <= 1e19, (measured - F64(time) * squared).abs() <= measured * 1e-14

  claim if heat.is_tolerated(measured, limit) { exact <= limit / squared * exactly_apart }
  claim if measured / heat.leeway > limit { exact >= limit / squared * exactly_clashing }
}
