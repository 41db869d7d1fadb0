// The vector code that works out a curve's time at every current of an axis.
import cpu/simd512
import ./axis { Axis }
import ./curve { Corner, Curve, Edge }
import ./units { Microamps }

// The most by which a time may differ from the exact one, as a fraction of it.
pub const tolerance = 1e-5

// The error is really within these, for a breaker's time, a cable's, and any that's within 16
// octaves of a second. Most of it comes from rounding the time's logarithm to an F32.
pub const trip_rounding = 1e-6
pub const cable_rounding = 3e-6
pub const usual_rounding = 7e-7

// A line multiplies the rounding in a current's logarithm, about 1e-14, by its slope. Up to this
// slope that's far inside the tolerance.
const max_vector_slope = 1e6

// A straight line on log-log paper: log2(seconds) = y + slope * (log2(microamps) - x).
pub data Line { x: F64, y: F64, slope: F64 }

// Returns 2 to the power of y, for y from -126 to 127, in a form that can be vectorized.
inline fn exp2(y: F32) -> F32 {
  // A float near 1.5 * 2^23 has no fraction, so this sum rounds y to a whole number. That's left in
  // the low bits, with the 127 that a float's exponent needs.
  shift = F32(12_582_912.0 + 127.0)
  shifted = y + shift
  whole_power = F32.from_bits(shifted.bits() <<% 23)

  // The Taylor series of 2^f, which is within 2e-7 for f from -0.5 to 0.5.
  f = y - (shifted - shift)
  series = f
    .mul_add(1.540353e-4, 1.3333558e-3)
    .mul_add(f, 9.618129e-3)
    .mul_add(f, 5.550411e-2)
    .mul_add(f, 0.2402265)
    .mul_add(f, 0.6931472)
    .mul_add(f, 1.0)
  whole_power * series
}

// The subtraction needs an F64's digits. The rest runs in F32 lanes, of which twice as many fit.
inline fn Line.time(self, log: F64) -> F32 { exp2(F32(@slope.mul_add(log - @x, @y))) }

simd fn fill_line(line: Line, logs: [F64], edit times: [F32]) {
  require logs.size == times.size
  claim every i, log in logs { identical(times[i], line.time(log)) }

  simd512.enable()
  for i in 0..times.size { times[i] = line.time(logs[i]) }
}

// Returns ln(to / from), accurately even if they're nearly equal.
fn log_ratio(from: Int, to: Int) -> F64 {
  if to >= from {
    (F64(to - from) / F64(from)).log1p()
  } else {
    -(F64(from - to) / F64(to)).log1p()
  }
}

// How the time follows from the current, between two corners.
pub type Rule = fixed(F32) | line(Line) | steep(from: Corner, slope: F64)

pub fn Rule.between(from: Corner, to: Corner) -> Rule {
  seconds = units.to_float(from.time)
  if from.time == to.time { return :fixed(F32(seconds)) }

  slope = log_ratio(from.time, to.time) / log_ratio(from.current, to.current)
  if slope.abs() > max_vector_slope { return :steep(from, slope) }
  :line(Line { x: axis.log_of(from.current), y: seconds.log2(), slope })
}

// The time is (one_second_amps / amps)².
pub fn Rule.inverse_square(one_second_amps: F64) -> Rule {
  require 0.99e-12 <= one_second_amps <= 1.01e12  // This keeps exp2 inside its range.

  :line(Line { x: (one_second_amps * 1e6).log2(), y: 0.0, slope: -2.0 })
}

fn steep_time(from: Corner, slope: F64, current: Microamps) -> F32 {
  F32(units.to_float(from.time) * (slope * log_ratio(from.current, current)).exp())
}

// Returns just what `fill` would, for one current and its logarithm.
pub inline fn Rule.time(self, current: Microamps, log: F64) -> F32 {
  match self {
    :fixed(time) => time
    :line(line) => line.time(log)
    :steep(from, slope) => steep_time(from, slope, current)
  }
}

// Returns the times at one vector of logarithms, for a rule that isn't steep.
pub inline fn Rule.times<lanes>(self, logs: [F64]) -> [F32; lanes] {
  require logs.size == lanes

  match self {
    :fixed(time) => [time; lanes]
    :line(line) => {
      var times = [F32(0.0); lanes]
      for k in 0..lanes { times[k] = line.time(logs[k]) }
      times
    }
    :steep(_, _) => panic("a steep rule needs the currents themselves")
  }
}

// Works out a time for each of these logarithms. A steep rule needs the currents themselves.
pub inline fn Rule.fill(self, logs: [F64], current_at: fn(Size) -> Microamps, edit times: [F32]) {
  require logs.size == times.size

  match self {
    :fixed(time) => times.fill(time)
    :line(line) => fill_line(line, logs, edit times)
    :steep(from, slope) => {
      for i, edit time in times { time = steep_time(from, slope, current_at(i)) }
    }
  }
}

// The rule for the currents that come after just this many of a curve's corners.
pub spec fn rule_after(passed: Int, shape: Curve, edge: Edge, current: Int) -> Rule {
  if 0 < passed < shape.corners.size {
    return Rule.between(shape.corners[passed - 1], shape.corners[passed])
  }

  end = if passed == 0 { shape.corners[0] } else { shape.corners[shape.corners.size - 1] }
  if current == end.current { return :fixed(F32(units.to_float(end.time))) }
  if passed > 0 and edge is :earliest { :fixed(0.0) } else { :fixed(F32.infinity()) }
}

// How many of a curve's corners a current comes after.
pub spec fn corners_passed(shape: Curve, edge: Edge, current: Int) -> Int {
  opaque

  claim 0 <= result <= shape.corners.size
  claim every i, corner in shape.corners {
    (i < result) == curve.is_past(corner, edge, current)
  } by {
    shape.is_ordered()
  }

  shape.corners.find_where(corner => not curve.is_past(corner, edge, current))
    else shape.corners.size
}

// The rule that gives a curve's time at a current.
pub spec fn rule_at(shape: Curve, edge: Edge, current: Int) -> Rule {
  rule_after(corners_passed(shape, edge, current), shape, edge, current)
}

// The time that a rule gives, as the vector code works it out.
pub spec fn Rule.at(self, current: Microamps) -> F32 { @time(current, axis.log_of(current)) }

// Returns how many tested currents come before a corner.
fn count_before(corner: Corner, edge: Edge, tested: Axis) -> Size {
  claim result <= tested.size()
  claim every i, current in tested.currents {
    (i >= result) == curve.is_past(corner, edge, current)
  }

  match edge {
    :earliest => tested.count_below(corner.current)
    :latest => tested.count_up_to(corner.current)
  }
}

// Returns the trip time in seconds at each tested current, which is infinite if there's no trip.
pub fn trip_times(shape: Curve, edge: Edge, tested: Axis) -> List<F32> {
  claim result.size == tested.size()
  claim every i, current in tested.currents {
    identical(result[i], rule_at(shape, edge, current).at(current))
  }

  var times = List.filled(tested.size(), F32.infinity())
  var start = count_before(shape.first(), edge, tested)
  for i in 1..shape.corners.size {
    invariant every k, current in tested.currents {
      (k >= start) == curve.is_past(shape.corners[i - 1], edge, current)
    }

    invariant every k, current in tested.currents {
      if 0 < corners_passed(shape, edge, current) < i {
        identical(times[k], rule_at(shape, edge, current).at(current))
      } else {
        identical(times[k], F32.infinity())
      }
    }

    end = count_before(shape.corners[i], edge, tested)

    if start < end {
      Rule.between(shape.corners[i - 1], shape.corners[i])
        .fill(tested.logs[start..end], at => tested.currents[start + at], edit times[start..end])
    }

    start = end
  }

  // The segments leave out the corner at one end.
  left_out = if edge is :earliest { shape.last() } else { shape.first() }
  past_left_out = tested.count_up_to(left_out.current)
  times[tested.count_below(left_out.current)..past_left_out].fill(
    F32(units.to_float(left_out.time))
  )
  if edge is :earliest { times[past_left_out..].fill(0.0) }
  times
}

// Returns (one_second_amps / amps)² at each tested current.
pub fn inverse_square_times(one_second_amps: F64, tested: Axis) -> List<F32> {
  require 0.99e-12 <= one_second_amps <= 1.01e12
  claim result.size == tested.size()
  claim every i, current in tested.currents {
    identical(result[i], Rule.inverse_square(one_second_amps).at(current))
  }

  var times = List.filled(tested.size(), F32(0.0))
  Rule.inverse_square(one_second_amps).fill(tested.logs, i => tested.currents[i], edit times)
  times
}
