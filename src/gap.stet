// The vector code that compares two rows of times, of which the first should always come first.
import ./sweep

// Times within 1 part in 10,000 count as touching. That's more than the errors in two of them.
pub const clearance = F32(1.0001)

// Whether the first time is at least the margin before the second. An infinite second time stands
// for a breaker that doesn't trip, which is clear of anything.
pub inline fn is_apart(first: F32, second: F32, margin: F32) -> Bool {
  // A pass still holds if each time is off by twice the tolerance in the worst direction. The
  // bounds are wider than a study's times, and keep the arithmetic finite.
  claim if result and 1e-7 <= first <= 1e7 and 0.0 <= margin <= 1e7 and 0.0 <= second <= 1e38 {
    (F64(first) + F64(margin)) * (1.0 + 2.0 * sweep.tolerance)
      < F64(second) * (1.0 - 2.0 * sweep.tolerance)
  }

  (first + margin) * clearance <= second
}

pub spec fn stay_apart(first: [F32], second: [F32], margin: F32) -> Bool {
  first.size == second.size and every i in 0..first.size { is_apart(first[i], second[i], margin) }
}

// Returns the first index from `start` at which `is_apart` is as wanted, or else the size.
simd fn find(wanted: Bool, first: [F32], second: [F32], margin: F32, start: Size) -> Size {
  require first.size == second.size, start <= first.size
  claim start <= result <= first.size
  claim every i in start..result { is_apart(first[i], second[i], margin) != wanted }
  claim if result < first.size { is_apart(first[result], second[result], margin) == wanted }

  for i in start..first.size {
    if is_apart(first[i], second[i], margin) == wanted { return i }
  }

  first.size
}

// The indexes start..end.
pub data Run { start: Size, end: Size } where start < end

// Returns each run of indexes at which the times aren't apart.
pub fn clashes(first: [F32], second: [F32], margin: F32) -> List<Run> {
  require first.size == second.size
  claim result.is_empty() == stay_apart(first, second, margin)

  claim every i in 0..first.size {
    is_apart(first[i], second[i], margin) or any run in result { run.start <= i < run.end }
  }

  claim every run in result { run.end <= first.size }

  var runs = List<Run>(), start = find(false, first, second, margin, 0)
  while start < first.size {
    end = find(true, first, second, margin, start + 1)
    runs.push(Run { start, end })
    start = find(false, first, second, margin, end)
  }

  runs
}

// Returns how far the first time and the margin overshoot the second, or 0 if they're apart.
pub inline fn clash_ratio(first: F32, second: F32, margin: F32) -> F32 {
  if is_apart(first, second, margin) { 0.0 } else { (first + margin) / second }
}
