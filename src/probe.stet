// Compares two curves over one breaker's zone. It finds just what `Zone.clashes` would, but only
// sweeps the tested currents where the spans' ends leave the answer open.
import ./axis { Range }
import ./currents { Currents }
import ./gap
import ./grid { Grid }
import ./piece { Piece }
import ./span { Mark, Point, Span, Stretch }
import ./survey { Survey }
import ./units { Microamps }
import ./zone { Sample }

// It holds one comparison at a time, and reuses its lists for the next. `runs` are worked out when
// they're first needed. Each goes from one tested current that clashes to another.
pub type Probe {
  pub readonly survey: read Survey,
  pub readonly tested: Currents,
  index: Size = 0,
  low: Mark = Mark(1),
  high: Mark = Mark(1),
  spans: List<Span> = [],
  stretches: List<Stretch> = [],
  runs: List<Range> = [],
  has_runs: Bool = false,
}

pub fn Probe.new(survey: Survey) -> Probe { Probe { survey, tested: Currents(survey) } }

pub fn Probe.move_to(edit self, index: Size) {
  @tested.move_to(index)
  @index = index
  @low = Mark(@tested.range.low)
  @high = Mark(@tested.range.high)
}

simd fn Probe.compare(edit self, position: Size, second: [Piece], margin: F32) {
  @spans.clear()
  @stretches.clear()
  @has_runs = false
  first = @survey.outline(@survey.site.breakers[@index].model).edge(position, :latest)
  span.find(first, second, margin, @low, @high, edit @spans)
  for found in @spans { found.divide(edit @stretches) }
}

// Compares one of the breaker's positions with one of a breaker above it.
pub fn Probe.against_breaker(edit self, position: Size, upstream: Size, upper_position: Size) {
  surveyed = @survey
  upper = surveyed.outline(surveyed.site.breakers[upstream].model)
  @compare(position, upper.edge(upper_position, :earliest), surveyed.site.margin_seconds())
}

// Returns the time by which this zone's faults have to be cleared.
pub fn Probe.deadline(self) -> Piece { piece.deadline(@survey.site.cable(@index), @tested.range) }

pub fn Probe.against_deadline(edit self, position: Size, deadline: Piece) {
  @compare(position, [deadline], 0.0)
}

inline fn meets(one: Range, other: Range) -> Bool {
  (one.low <= other.high) & (other.low <= one.high)
}

// Whether the curves clash at a tested current of one of the zone's faults.
//
// A sure stretch needn't hold a tested current. But within a span the ratio is greatest at an end,
// and that's a fault's end, a corner, or beside a corner at which it's no less.
pub inline fn Probe.clashes_in(edit self, faults: Range) -> Bool {
  var is_in_doubt = false
  for stretch in @stretches {
    if not meets(stretch.range, faults) { continue }
    if stretch.is_sure { return true }
    is_in_doubt = true
  }

  if not is_in_doubt { return false }
  @find_runs()
  @runs.any(run => meets(run, faults))
}

// Whether the curves are surely apart all through the zone.
pub fn Probe.is_clear(self) -> Bool { @stretches.is_empty() }

// Returns in how many of the zone's faults the curves clash.
pub fn Probe.count_clashes(edit self) -> Size {
  var count: Size = 0
  if @is_clear() { return count }

  for at in 0..@tested.faults.size {
    faults = copy @tested.faults[at].range
    count += Int(@clashes_in(faults))
  }

  count
}

// Whether one of the breaker's positions clears every fault in time.
pub fn Probe.meets_deadline(edit self, position: Size, deadline: Piece) -> Bool {
  @against_deadline(position, deadline)
  @count_clashes() == 0
}

// Adds a run, or lengthens the last one if no tested current lies between them.
fn add_run(edit runs: List<Range>, tested: Currents, low: Microamps, high: Microamps) {
  if edit runs.last() is some(last) and tested.at_least(last.high + 1) == low {
    last = Range { low: last.low, high }
  } else {
    runs.push(Range { low, high })
  }
}

const block_size = 256

// Works out both times at up to a block of the grid's currents, and returns how many there were.
inline fn sweep_block(
  found: Span,
  fine: Grid,
  start: Size,
  end: Size,
  edit first: [F32],
  edit second: [F32],
) -> Size {
  size = min(end - start, block_size)
  (steps, logs) = (fine.currents[start..start + size], fine.logs[start..start + size])
  found.first.fill(steps, logs, edit first[..size])
  found.second.fill(steps, logs, edit second[..size])
  size
}

// Goes through the tested currents in a range, in order. Each call of `visit` has the indexes
// start..end of some of the grid's currents, and then the extra current that follows them, if any.
inline fn each_tested(
  tested: Currents,
  fine: Grid,
  range: Range,
  visit: fn(Size, Size, Microamps?),
) {
  var from: Int = range.low
  while from <= range.high {
    extra = tested.next_extra(from)
    last = min(extra - 1, range.high)
    (start, end) = fine.window(from, last)
    visit(start, end, if extra <= range.high { Microamps(extra) } else { none })
    from = last + 2
  }
}

// Sweeps part of a span, and adds the runs that clash.
simd fn sweep_runs(
  found: Span,
  range: Range,
  tested: Currents,
  fine: Grid,
  edit runs: List<Range>,
) {
  each_tested(tested, fine, range, (start, end, extra) => {
    for at in start..end by block_size {
      var first = [F32(0.0); block_size], second = [F32(0.0); block_size]
      size = sweep_block(found, fine, at, end, edit first, edit second)
      for run in gap.clashes(first[..size], second[..size], found.margin) {
        add_run(edit runs, tested, fine.currents[at + run.start], fine.currents[at + run.end - 1])
      }
    }

    if extra is some(current) {
      sample = sample_at(found, current, axis.log_of(current))
      if not gap.is_apart(sample.first, sample.second, found.margin) {
        add_run(edit runs, tested, current, current)
      }
    }
  })
}

fn Probe.find_runs(edit self) {
  if @has_runs { return }

  @has_runs = true
  @runs.clear()
  for stretch in @stretches {
    (low, high) = (stretch.range.low, stretch.range.high)
    if stretch.is_sure {
      first = if stretch.is_low_tested { low } else { @tested.at_least(low) }
      last = if stretch.is_high_tested { high } else { @tested.at_most(high) }
      if first <= last { add_run(edit @runs, @tested, first, last) }
      continue
    }

    for found in @spans {
      (from, to) = (max(low, found.low.current), min(high, found.high.current))
      if from <= to {
        sweep_runs(found, Range { low: from, high: to }, @tested, @survey.grid, edit @runs)
      }
    }
  }
}

// Passes `visit` each range of a fault's currents that clashes, from one tested current to another.
pub inline fn Probe.each_range(edit self, faults: Range, visit: fn(Range)) {
  @find_runs()
  for run in @runs {
    if meets(run, faults) {
      visit(Range { low: max(run.low, faults.low), high: min(run.high, faults.high) })
    }
  }
}

inline fn sample_at(found: Span, current: Microamps, log: F64) -> Sample {
  Sample { current, first: found.first.time(current, log), second: found.second.time(current, log) }
}

// The first current that clashes with the greatest ratio, of those that have been offered in order.
data Worst { sample: Sample = Sample { current: 1, first: 0.0, second: 0.0 }, ratio: F32 = 0.0 }

inline fn Worst.offer(edit self, sample: Sample, margin: F32) {
  ratio = (sample.first + margin) / sample.second
  if ratio > @ratio and not gap.is_apart(sample.first, sample.second, margin) {
    (@sample, @ratio) = (sample, ratio)
  }
}

// Offers every tested current in part of a span.
simd fn Worst.sweep(edit self, found: Span, range: Range, tested: Currents, fine: Grid) {
  each_tested(tested, fine, range, (start, end, extra) => {
    if end - start <= 2 {
      for at in start..end {
        @offer(sample_at(found, fine.currents[at], fine.logs[at]), found.margin)
      }
    } else {
      @sweep_grid(found, fine, start, end)
    }

    if extra is some(current) {
      @offer(sample_at(found, current, axis.log_of(current)), found.margin)
    }
  })
}

simd fn Worst.sweep_grid(edit self, found: Span, fine: Grid, start: Size, end: Size) {
  var first = [F32(0.0); block_size], second = [F32(0.0); block_size]
  for at in start..end by block_size {
    size = sweep_block(found, fine, at, end, edit first, edit second)
    i = gap.find_worst(first[..size], second[..size], found.margin, @ratio) else continue
    @offer(
      Sample { current: fine.currents[at + i], first: first[i], second: second[i] },
      found.margin,
    )
  }
}

// Returns the ends of the part of a span that a fault's currents cover.
inline fn clip(found: Span, faults: Range) -> (Point, Point) {
  (
    if faults.low > found.low.current { at_fault_end(found, faults.low) } else { found.low },
    if faults.high < found.high.current { at_fault_end(found, faults.high) } else { found.high },
  )
}

inline fn at_fault_end(found: Span, current: Microamps) -> Point {
  if found.is_level() {
    Point { current, log: found.low.log, ratio: found.low.ratio, is_tested: true }
  } else {
    found.point(current, axis.log_of(current), true)
  }
}

// Returns the first tested current of a fault at which the ratio is greatest. There has to be one
// that clashes.
pub simd fn Probe.worst(self, faults: Range) -> Sample {
  start = @spans.find_where(found => found.high.current >= faults.low) else panic("one clashes")
  var end = start + 1
  while end < @spans.size and @spans[end].low.current <= faults.high { end += 1 }

  // Only the outer two can be cut short by the fault's ends.
  head = clip(@spans[start], faults)
  tail = if end == start + 1 { head } else { clip(@spans[end - 1], faults) }
  var peak = max(max(head.0.ratio, head.1.ratio), max(tail.0.ratio, tail.1.ratio))
  for at in start + 1..end - 1 {
    peak = max(peak, max(@spans[at].low.ratio, @spans[at].high.ratio))
  }

  // Some tested current's ratio is the peak but for rounding, so the worst one's is at least this.
  least = min(peak, F32.max_value()) * (1.0 - 2.0 * span.noise)
  var worst = Worst {}
  for at in start..end {
    found = @spans[at]
    (low, high) = if at == start {
      head
    } else if at == end - 1 {
      tail
    } else {
      (found.low, found.high)
    }

    if max(low.ratio, high.ratio) < least { continue }

    if not found.is_level() {
      worst.sweep(found, found.reaching(low, high, least), @tested, @survey.grid)
    } else if low.ratio > worst.ratio {
      current = if low.is_tested { low.current } else { @tested.at_least(low.current) }
      if current <= high.current {
        is_fixed = found.first is :fixed(_) and found.second is :fixed(_)
        log = if is_fixed { 0.0 } else { axis.log_of(current) }
        worst.offer(sample_at(found, current, log), found.margin)
      }
    }
  }

  worst.sample
}
