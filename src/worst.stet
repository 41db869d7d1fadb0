// Finds the current at which a clash is worst. It's at an end of a span but for rounding, so only
// the currents that rounding could favor are swept.
import cpu/simd512
import ./axis { Range }
import ./currents { Currents }
import ./gap
import ./grid { Grid }
import ./span { Point, Span }
import ./zone { Sample }

// The lowest current that clashes with the greatest ratio, of those that have been offered.
data Worst { sample: Sample = Sample { current: 1, first: 0.0, second: 0.0 }, ratio: F32 = 0.0 }

inline fn Worst.keep(edit self, other: Worst) {
  if other.ratio > @ratio or (other.ratio == @ratio and other.sample.current < @sample.current) {
    self = other
  }
}

inline fn Worst.offer(edit self, point: Point, margin: F32) {
  if gap.is_apart(point.first, point.second, margin) { return }

  sample = Sample { current: point.current, first: point.first, second: point.second }
  @keep(Worst { sample, ratio: point.ratio })
}

const block_size = 256

// The grid's index of the worst current in a block, and its ratio, which is 0 if none clashes.
data Peak { at: Size, ratio: F32 }

const lanes = 16

// Returns the ratios at `lanes` of the grid's currents, with 0 for any that are apart. It's for two
// rules that aren't steep.
inline fn ratios_at(found: Span, logs: [F64]) -> [F32; lanes] {
  require logs.size == lanes

  (first, second) = (found.first.times<lanes>(logs), found.second.times<lanes>(logs))
  var ratios = [F32(0.0); lanes]
  for k in 0..lanes {
    ratios[k] = gap.clash_ratio(first[k], second[k], found.margin)
  }

  ratios
}

// Sweeps the grid's currents start..end. Each lane keeps its own peak, and the vector that it was
// in.
simd fn sweep_block(found: Span, fine: Grid, start: Size, end: Size) -> Peak {
  require start <= end <= start + block_size

  simd512.enable()
  var peak = Peak { at: start, ratio: 0.0 }
  if found.is_steep() or start + (end - start).round_up(lanes) > fine.size() {
    for at in start..end {
      point = found.point(fine.current(at), fine.logs[at], true)
      ratio = gap.clash_ratio(point.first, point.second, found.margin)
      if ratio > peak.ratio { peak = Peak { at, ratio } }
    }

    return peak
  }

  var greatest = [F32(0.0); lanes], offsets = [i32(0); lanes]
  for at in start..end by lanes {
    (ratios, offset, left) =
      (ratios_at(found, fine.logs[at..at + lanes]), i32(at - start), i32(end - at))
    for k in 0..lanes {
      is_greater = (ratios[k] > greatest[k]) & (i32(k) < left)
      offsets[k] = if is_greater { offset } else { offsets[k] }
      greatest[k] = if is_greater { ratios[k] } else { greatest[k] }
    }
  }

  // Positive floats are in the order of their bits, so one number ranks the lanes.
  var best: u64 = 0
  for k in 0..lanes {
    best = max(best, (u64(greatest[k].bits()) << 32) | u64(block_size - offsets[k] - k))
  }

  Peak { at: start + block_size - Size(best & 0xFFFF), ratio: F32.from_bits(u32(best >> 32)) }
}

// What has been swept for one comparison, since its arrangements mostly need the same currents.
// `latest` is the worst from `low` to `high`. Where two curves run side by side, much of a span has
// to be swept, so each whole block's peak is kept too, with the number of the comparison that it's
// from.
pub type Peaks {
  low: Int = 0,
  high: Int = 0,
  latest: Worst = Worst {},
  comparison: Int = 1,
  blocks: List<(Int, Peak)> = [],
}

pub fn Peaks.new() -> Peaks { Peaks {} }

pub fn Peaks.forget(edit self) { (@low, @comparison) = (0, @comparison + 1) }

// Returns the grid's index of the worst current in start..end.
fn Peaks.sweep_grid(edit self, found: Span, fine: Grid, start: Size, end: Size) -> Size {
  var best = Peak { at: start, ratio: 0.0 }
  for block in start / block_size..end.ceil_div(block_size) {
    (from, to) = (max(start, block * block_size), min(end, (block + 1) * block_size))
    peak = if to - from < block_size {
      sweep_block(found, fine, from, to)
    } else {
      @blocks.grow_to(block + 1, (0, best))
      if @blocks[block].0 != @comparison {
        @blocks[block] = (@comparison, sweep_block(found, fine, from, to))
      }

      @blocks[block].1
    }

    if peak.ratio > best.ratio { best = peak }
  }

  best.at
}

// Returns the worst of a span's tested currents from `low` to `high`.
inline fn Peaks.sweep(edit self, found: Span, low: Int, high: Int, tested: Currents) -> Worst {
  if low > high { return Worst {} }
  if low == @low and high == @high { return @latest }

  fine = tested.survey.grid
  var worst = Worst {}, (start, end) = fine.window(low, high)
  if end - start > 3 {
    start = @sweep_grid(found, fine, start, end)
    end = start + 1
  }

  for at in start..end {
    worst.offer(found.point(fine.current(at), fine.logs[at], true), found.margin)
  }

  tested.each_extra(low, high, extra => worst.offer(found.measure(extra, true), found.margin))
  (@low, @high, @latest) = (low, high, worst)
  worst
}

// Returns the first tested current of a fault at which the ratio is greatest. There has to be one
// that clashes.
pub simd fn find(spans: [Span], faults: Range, tested: Currents, edit peaks: Peaks) -> Sample {
  start = spans.find_where(found => found.high.current >= faults.low) else panic("one clashes")
  var end = start + 1
  while end < spans.size and spans[end].low.current <= faults.high { end += 1 }

  var worst = Worst {}, peak = F32(0.0)
  for found in spans[start..end] {
    for point in [found.low, found.high] {
      if not (faults.low <= point.current <= faults.high) { continue }
      peak = max(peak, point.ratio)
      if point.is_tested { worst.offer(point, found.margin) }
    }
  }

  // The outer two ends may be beyond the fault's. One only has to be moved in if it's above the
  // peak.
  var first = spans[start].low, last = spans[end - 1].high
  is_rising = first.ratio < last.ratio
  for is_last in [is_rising, not is_rising] {
    edit point = if is_last { last } else { first }
    if faults.low <= point.current <= faults.high { continue }

    point.is_tested = false
    if point.ratio < peak { continue }
    found = spans[if is_last { end - 1 } else { start }]
    point = found.measure(if is_last { faults.high } else { faults.low }, true)
    peak = max(peak, point.ratio)
    worst.offer(point, found.margin)
  }

  // Some tested current's ratio is the peak but for rounding, so the worst one's is at least this.
  reached = min(max(worst.ratio, peak * (1.0 - span.noise)), F32.max_value() * (1.0 - span.noise))
  for at in start..end {
    found = spans[at]
    low = if at == start { first } else { found.low }
    high = if at == end - 1 { last } else { found.high }
    if max(low.ratio, high.ratio) < reached * (1.0 - span.noise) { continue }

    if not found.is_level() {
      near = found.reaching(low, high, reached) else continue
      from = near.low + Int(near.low == low.current and low.is_tested)
      to = near.high - Int(near.high == high.current and high.is_tested)
      swept = peaks.sweep(found, max(from, faults.low), min(to, faults.high), tested)
      worst.keep(swept)
    } else if not low.is_tested and low.ratio >= worst.ratio {
      if low.ratio == worst.ratio and low.current > worst.sample.current { continue }
      current = tested.at_least(max(low.current, faults.low))
      if current <= high.current { worst.offer(found.measure(current, true), found.margin) }
    }
  }

  worst.sample
}
