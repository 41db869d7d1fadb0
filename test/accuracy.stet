// Tries the two things that the proofs take for granted, on more inputs than a test can afford: the
// rounding in a line's time, and that the fast grid is the plain one.
import parallel
import /src/axis { Range, StepsPerDecade }
import /src/grid { Grid }
import /src/sweep { Line, Rule }

// Returns how far the vector code's 2^y is from the exact one, as a fraction of it.
fn error_at(y: F64) -> F64 {
  time = Rule.line(Line { x: 0.0, y, slope: 0.0 }).time(1, 0.0)
  (F64(time) / y.exp2() - 1.0).abs()
}

// Returns the greatest error for a logarithm from 2^octave up to twice that, of either sign. It's
// first rounded to an F32, so this tries every F32 at both ends of what rounds to it.
fn greatest_error(octave: Int, limit: F64) -> F64 {
  (start, half_step) = (2.0.powi(octave), 2.0.powi(octave - 24))
  errors = parallel.filled_by(1 << 10, block => {
    var greatest = 0.0
    for at in block << 13..(block + 1) << 13 {
      halfway = start + F64(2 * at + 1) * half_step
      if halfway > limit { break }
      for y in [halfway - half_step * 1e-6, halfway + half_step * 1e-6] {
        greatest = max(greatest, max(error_at(y), error_at(-y)))
      }
    }

    greatest
  })

  errors.max() else panic("there are blocks")
}

// A line's slope multiplies the rounding in two currents' logarithms, which adds up to this much.
const slope_error = 2e-8

fn is_rounding_bounded() -> Bool {
  // Nearer to 0, a logarithm's own rounding no longer counts, and the series is at its best.
  (every octave in -8..4 {
    greatest_error(octave, 16.0) + slope_error <= sweep.usual_rounding
  })
    and greatest_error(4, 20.0) + slope_error <= sweep.trip_rounding
    and every octave in 4..7 {
      greatest_error(octave, 120.0) + slope_error <= sweep.cable_rounding
    }
}

// Compares every step, and where the grid puts each one, its neighbors and the middle of each gap.
fn is_plain_grid(range: Range, steps: StepsPerDecade) -> Bool {
  (fast, plain) = (Grid(range, steps), axis.grid(range, steps))
  if fast.logs != plain.logs { return false }

  for index, current in plain.currents {
    if fast.current(index) != current { return false }

    next = plain.currents.get(index + 1) else range.high
    for near in [current - 1, current, current + 1, (current + next) / 2] {
      if near < range.low or near > range.high { continue }
      if fast.window(near, near) != plain.window(Range { low: near, high: near }) { return false }
    }
  }

  true
}

fn are_grids_plain() -> Bool {
  counts = List.filled_by(1000, at => at + 1) + [4096, 9999, 10_000, 65_536, 99_999, 100_000]
  verdicts = parallel.map(counts, steps => {
    // Where a grid starts decides which powers its currents are worked out from.
    [1, 7_300_001].all(low => is_plain_grid(Range { low, high: 1_000_000_000_000 }, steps))
  })

  not verdicts.has(false)
}

fn main() -> u8 {
  if not is_rounding_bounded() {
    Log.line("a time is further from the exact one than sweep.stet allows")
    return 1
  }

  if not are_grids_plain() {
    Log.line("a grid isn't the plain one")
    return 1
  }

  0
}
