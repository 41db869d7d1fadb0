// Finds where two curves need a close look, from their times at the ends of their pieces.
//
// Where each curve follows one rule, the ratio (first + margin) / second is convex on log-log
// paper. So between two currents it's never above the straight line that joins its values there.
// Where it only rises or only falls, it's never below the lesser of them either.
import ./axis { Axis, Range }
import ./gap
import ./grid { Grid }
import ./piece { End, Piece }
import ./sweep { Line, Rule }
import ./units { Microamps }

// More than twice the rounding in a ratio, which is under 4.5e-6 of it even for a cable's time of
// 1e36 s. Two ratios that differ by less might be in either order.
pub const noise = F32(1e-5)

// Between these, only a sweep can say whether two times are apart.
pub const surely_apart = (1.0 - noise) / gap.clearance
pub const surely_clashing = (1.0 + noise) / gap.clearance

spec fn ratio_at(first: Rule, second: Rule, margin: F32, current: Microamps) -> F32 {
  (first.at(current) + margin) / second.at(current)
}

// Whether two rules' times are apart at a current, or surely apart on each side of it, at currents
// from `low` to `high`.
spec fn is_measured_apart(
  first: Rule,
  second: Rule,
  margin: F32,
  low: Int,
  high: Int,
  current: Microamps,
) -> Bool {
  gap.is_apart(first.at(current), second.at(current), margin)
    or ((any below: Microamps {
      low <= below <= current and ratio_at(first, second, margin, below) <= surely_apart
    })
      and any above: Microamps {
        current <= above <= high and ratio_at(first, second, margin, above) <= surely_apart
      })
}

// Whether there are grounds to pass two curves at a current. Either it's measured apart within the
// two pieces that hold it, or the slowest time of the one is surely apart from the other's fastest.
pub spec fn shows_apart(first: [Piece], second: [Piece], margin: F32, current: Microamps) -> Bool {
  any lower in first {
    any upper in second {
      low = max(lower.low.current, upper.low.current)
      high = min(lower.high.current, upper.high.current)
      low <= current <= high
        and (is_measured_apart(lower.rule, upper.rule, margin, low, high, current)
          or lower.low.time + margin <= upper.high.time * surely_apart)
    }
  }
}

// The two times and their ratio at one current. `is_tested` says that it's known to be tested.
pub data Point {
  current: Microamps,
  log: F64,
  first: F32,
  second: F32,
  ratio: F32,
  is_tested: Bool,
}

inline fn point_at(
  current: Microamps,
  log: F64,
  is_tested: Bool,
  lower: Rule,
  upper: Rule,
  margin: F32,
) -> Point {
  (first, second) = (lower.time(current, log), upper.time(current, log))
  Point { current, log, first, second, ratio: (first + margin) / second, is_tested }
}

// A current and its logarithm.
pub type Mark { pub readonly current: Microamps, pub readonly log: F64, is_tested: Bool }
  claim identical(@log, axis.log_of(@current))

// Marks the end of a fault.
pub inline fn Mark.new(current: Microamps) -> Mark {
  Mark { current, log: axis.log_of(current), is_tested: true }
}

inline fn mark_of(end: End) -> Mark {
  Mark { current: end.current, log: end.log, is_tested: end.is_corner }
}

// The currents from `low` to `high`, over which both curves keep to one rule.
pub type Span {
  pub readonly low: Point,
  pub readonly high: Point,
  pub readonly first: Rule,
  pub readonly second: Rule,
  pub readonly margin: F32,
}
  claim @low.current <= @high.current
  claim identical(@low.log, axis.log_of(@low.current)),
    identical(@high.log, axis.log_of(@high.current))
  claim @low.is_of(@first, @second, @margin), @high.is_of(@first, @second, @margin)

spec fn Point.is_of(self, first: Rule, second: Rule, margin: F32) -> Bool {
  identical(@first, first.at(@current))
    and identical(@second, second.at(@current))
    and identical(@ratio, ratio_at(first, second, margin, @current))
}

pub inline fn Span.new(low: Mark, high: Mark, first: Rule, second: Rule, margin: F32) -> Span {
  proved require low.current <= high.current

  Span {
    low: point_at(low.current, low.log, low.is_tested, first, second, margin),
    high: point_at(high.current, high.log, high.is_tested, first, second, margin),
    first,
    second,
    margin,
  }
}

pub spec fn Span.holds(self, current: Int) -> Bool { @low.current <= current <= @high.current }

// Whether a point was measured within the span.
pub spec fn Span.has(self, point: Point) -> Bool {
  @holds(point.current) and point.is_of(@first, @second, @margin)
}

// Whether a span has nothing against a current: it's outside the span, or measured apart in it.
pub spec fn Span.passes(self, current: Microamps) -> Bool {
  not @holds(current)
    or is_measured_apart(@first, @second, @margin, @low.current, @high.current, current)
}

pub spec fn all_pass(spans: [Span], current: Microamps) -> Bool {
  every found in spans { found.passes(current) }
}

pub inline fn Span.point(self, current: Microamps, log: F64, is_tested: Bool) -> Point {
  point_at(current, log, is_tested, @first, @second, @margin)
}

// The same, but it only works out the logarithm if the times depend on it.
pub inline fn Span.measure(self, current: Microamps, is_tested: Bool) -> Point {
  claim result.current == current and result.is_of(@first, @second, @margin)

  if @first is :fixed(_) and @second is :fixed(_) { return Point { ..@low, current, is_tested } }
  @point(current, axis.log_of(current), is_tested)
}

// Returns the span's first point among a fault's currents, which it has to meet.
pub inline fn Span.start_within(self, faults: Range) -> Point {
  if faults.low >= @low.current { @measure(faults.low, true) } else { @low }
}

pub inline fn Span.end_within(self, faults: Range) -> Point {
  if faults.high <= @high.current { @measure(faults.high, true) } else { @high }
}

// Works out both times at the grid's currents from `start` on.
pub inline fn Span.fill(self, fine: Grid, start: Size, edit first: [F32], edit second: [F32]) {
  claim every plain: Axis {
    if fine.matches(plain) {
      every i in 0..first.size {
        plain.currents.get(start + i) is some(current)
          and i < second.size
          and identical(first[i], @first.at(current))
          and identical(second[i], @second.at(current))
      }
    }
  }

  logs = fine.logs[start..start + first.size]
  @first.fill(logs, i => fine.current(start + i), edit first)
  @second.fill(logs, i => fine.current(start + i), edit second)
}

// Whether the ratio is exactly the same at every current.
pub inline fn Span.is_level(self) -> Bool {
  match (@first, @second) {
    (:fixed(_), :fixed(_)) => true
    (:fixed(time), _) => time == F32.infinity()
    (_, :fixed(time)) => time == 0.0
    else => false
  }
}

// A steep rule changes too much between two logarithms for them to say anything about it.
pub inline fn Span.is_steep(self) -> Bool { @first is :steep(_, _) or @second is :steep(_, _) }

// Lists the spans from `low` to `high` in which the first curve might not be apart from the second.
// Both rows of pieces have to cover those currents.
pub inline fn find(
  first: [Piece],
  second: [Piece],
  margin: F32,
  low: Mark,
  high: Mark,
  edit spans: List<Span>,
) {
  require max(first[0].low.current, second[0].low.current) <= low.current <= high.current
  proved require piece.are_joined(first), piece.are_joined(second)

  // No current is passed over without grounds.
  claim every current in low.current..=high.current {
    if all_pass(spans, current) { shows_apart(first, second, margin, current) }
  }

  spans.clear()
  var i: Size = 0, j: Size = 0
  while first[i].high.current < low.current {
    invariant i < first.size and first[i].low.current <= low.current or i == first.size

    i += 1
  }

  while second[j].high.current < low.current {
    invariant j < second.size and second[j].low.current <= low.current or j == second.size

    j += 1
  }

  spec var next: Int = low.current
  loop {
    invariant low.current <= next <= high.current
    invariant if i < first.size and j < second.size {
      first[i].holds(next)
        and second[j].holds(next)
        and next == max(max(first[i].low.current, second[j].low.current), low.current)
    }

    invariant every current in low.current..next {
      if all_pass(spans, current) { shows_apart(first, second, margin, current) }
    }

    (lower, upper) = (first[i], second[j])
    last = min(lower.high.current, upper.high.current)

    // Times never rise, so this is the most that the ratio could be.
    if not ((lower.low.time + margin) <= upper.high.time * surely_apart) {
      from = later(later(mark_of(lower.low), mark_of(upper.low)), low)
      to = sooner(high, sooner(mark_of(lower.high), mark_of(upper.high)))
      span = Span(from, to, lower.rule, upper.rule, margin)
      if not are_surely_apart(span.low, span.high) { spans.push(span) }
    }

    prove every current in next..=min(last, high.current) {
      if all_pass(spans, current) { shows_apart(first, second, margin, current) }
    }

    if last >= high.current { return }
    spec next = last + 1
    (i, j) = (i + Int(lower.high.current == last), j + Int(upper.high.current == last))
  }
}

// It's false if either ratio isn't a number.
pub inline fn are_surely_apart(one: Point, other: Point) -> Bool {
  (one.ratio <= surely_apart) & (other.ratio <= surely_apart)
}

inline fn later(one: Mark, other: Mark) -> Mark {
  if one.current > other.current { one } else { other }
}

inline fn sooner(one: Mark, other: Mark) -> Mark {
  if one.current <= other.current { one } else { other }
}

inline fn slope_of(rule: Rule) -> F64 {
  if rule is :line(line) { line.slope } else { 0.0 }
}

// Returns the slope of the ratio on log-log paper, where the first curve has this time.
inline fn Span.slope(self, first_time: F32) -> F64 {
  slope_of(@first) * F64(first_time / (first_time + @margin)) - slope_of(@second)
}

// Returns the current nearest to a logarithm, from one point to another.
inline fn current_at(log: F64, low: Point, high: Point) -> Microamps {
  log.exp2().to_int_clamped(low.current, high.current)
}

// Returns the current at which the ratio stops falling and starts to rise, if it does. That takes a
// first time that falls faster than the second, until the margin outweighs it.
inline fn Span.bottom(self) -> Microamps? {
  claim if result is some(current) { @low.current <= current < @high.current }

  (:line(first), :line(second)) = (@first, @second) else return none
  if @margin == 0.0 or first.slope >= second.slope { return none }

  seconds = F64(@margin) * second.slope / (first.slope - second.slope)
  log = first.x + (seconds.log2() - first.y) / first.slope
  if @low.log < log < @high.log {
    min(current_at(log, @low, @high), @high.current - 1)
  } else {
    none
  }
}

// Returns a guess at the logarithms on either side of where the ratio is in doubt, by Newton's
// method. The first is toward `weak`, which has the lesser ratio.
inline fn Span.guess_doubt(self, weak: Point, strong: Point) -> (F64, F64) {
  var log = strong.log, slope = 0.0
  if (@first, @second) is (:line(line), :fixed(limit)) and limit / gap.clearance > @margin {
    // The margin bends this ratio most, but it can be solved outright.
    seconds = limit / gap.clearance - @margin
    (log, slope) = (line.x + (F64(seconds).log2() - line.y) / line.slope, @slope(seconds))
    return around(log, slope)
  }

  for _ in 0..12 {
    first = @first.time(strong.current, log)
    ratio = F64((first + @margin) / @second.time(strong.current, log) * gap.clearance)
    slope = @slope(first)
    is_near = (ratio - 1.0).abs() < 1e-3
    next = log - (if is_near { (ratio - 1.0) * log2_e } else { ratio.log2() }) / slope
    log = next.clamp(min(weak.log, strong.log), max(weak.log, strong.log))
    if is_near { break }
  }

  around(log, slope)
}

inline fn around(log: F64, slope: F64) -> (F64, F64) {
  width = 1.3 * F64(noise) * log2_e / slope
  (log - width, log + width)
}

const log2_e = 1.4426950408889634

// Some currents at which two curves clash, or might. Each end says if it's known to be tested.
pub data Stretch { range: Range, is_sure: Bool, is_low_tested: Bool, is_high_tested: Bool }

pub spec fn is_within(stretches: [Stretch], current: Int) -> Bool {
  any stretch in stretches { stretch.range.holds(current) }
}

// Adds a stretch, or lengthens the last one if it's of the same kind.
inline fn add(edit stretches: List<Stretch>, next: Stretch) {
  claim every current: Microamps {
    if is_within(old stretches, current) or next.range.holds(current) {
      is_within(stretches, current)
    }
  }

  if edit stretches.last() is some(last)
      and last.is_sure == next.is_sure
      and last.range.high + 1 == next.range.low {
    last.range = Range { low: last.range.low, high: next.range.high }
    last.is_high_tested = next.is_high_tested
  } else {
    stretches.push(next)
  }
}

// Adds the stretches between two points, where the ratio only rises or only falls.
simd fn Span.divide_slope(self, low: Point, high: Point, edit stretches: List<Stretch>) {
  proved require @has(low), @has(high), low.current <= high.current
  claim every current: Microamps {
    if is_within(old stretches, current)
        or (low.current <= current <= high.current and not @passes(current)) {
      is_within(stretches, current)
    }
  }

  if are_surely_apart(low, high) { return }

  is_rising = low.ratio < high.ratio
  (weak, strong) = if is_rising { (low, high) } else { (high, low) }

  // The ratio is surely apart up to `apart`, and surely clashing from `clashing` on, counting from
  // the weak end. The guess only saves time, since each of those is measured before it's believed.
  toward_strong = if is_rising { 1 } else { -1 }
  var apart = weak.current - toward_strong, clashing = strong.current + toward_strong
  if weak.ratio >= surely_clashing {
    clashing = weak.current
  } else if not @is_level() and not @is_steep() {
    (before, after) = @guess_doubt(weak, strong)
    if weak.ratio <= surely_apart {
      near = current_at(before, low, high)
      is_right = @measure(near, false).ratio <= surely_apart
      apart = if is_right { near } else { weak.current }
    }

    if strong.ratio >= surely_clashing {
      near = current_at(after, low, high)
      is_right = @measure(near, false).ratio >= surely_clashing
      clashing = if is_right { near } else { strong.current }
    }
  }

  prove every current in low.current..=high.current {
    if (if is_rising { current <= apart } else { current >= apart }) { @passes(current) }
  }

  for is_sure in [not is_rising, is_rising] {
    (from, to) = if is_sure {
      (Int(clashing), Int(strong.current))
    } else {
      (apart + toward_strong, clashing - toward_strong)
    }

    (first, last) = if is_rising { (from, to) } else { (to, from) }
    if first > last { continue }
    add(edit stretches, Stretch {
      range: Range { low: first, high: last },
      is_sure,
      is_low_tested: first == low.current and low.is_tested,
      is_high_tested: last == high.current and high.is_tested,
    })
  }
}

// Adds the span's stretches in order.
inline fn Span.divide(self, edit stretches: List<Stretch>) {
  claim every current: Microamps {
    if is_within(old stretches, current) or not @passes(current) { is_within(stretches, current) }
  }

  is_clashing = min(@low.ratio, @high.ratio) >= surely_clashing
  if @is_steep() and not @is_level() {
    add(edit stretches, @whole(false))
  } else if @bottom() is some(bottom) {
    @divide_slope(@low, @measure(bottom, false), edit stretches)
    @divide_slope(@measure(bottom + 1, false), @high, edit stretches)
  } else if is_clashing {
    add(edit stretches, @whole(true))
  } else {
    @divide_slope(@low, @high, edit stretches)
  }
}

// Lists the stretches of some spans. Every current that clashes is in one of them, and every
// current of a sure one clashes.
pub inline fn divide_all(spans: [Span], edit stretches: List<Stretch>) {
  claim every current: Microamps { all_pass(spans, current) or is_within(stretches, current) }

  stretches.clear()
  for found in spans { found.divide(edit stretches) }
}

inline fn Span.whole(self, is_sure: Bool) -> Stretch {
  Stretch {
    range: Range { low: @low.current, high: @high.current },
    is_sure,
    is_low_tested: @low.is_tested,
    is_high_tested: @high.is_tested,
  }
}

// Most times are within 16 octaves of a second. Then twice the rounding in a ratio is under this.
pub const usual_noise = F32(3.5e-6)

// Returns the part of the currents from `low` to `high` in which the ratio could come out as high
// as `reached`.
pub inline fn Span.reaching(self, low: Point, high: Point, reached: F32) -> Range? {
  is_usual = max(low.first, low.second) < 65_000.0 and min(high.first, high.second) > 1.6e-5
  least = reached * (1.0 - (if is_usual { usual_noise } else { noise }))
  (weak, strong) = (F64(min(low.ratio, high.ratio)), F64(max(low.ratio, high.ratio)))
  if strong < F64(least) { return none }

  whole = Range { low: low.current, high: high.current }
  if weak >= F64(least) or @is_steep() { return whole }

  // This overstates ln(strong / least) / ln(strong / weak), which is how far the straight line
  // runs.
  share = (strong - F64(least)) * (strong + weak) / (2.0 * F64(least) * (strong - weak))
  octaves = share * (high.log - low.log)
  if not (octaves < 0.1) { return whole }

  // For up to a tenth of an octave, 2^x is within 0.72x of 1.
  if low.ratio > high.ratio {
    end = (F64(low.current) * (1.0 + 0.72 * octaves) + 1.0).to_int_clamped(
      low.current, high.current,
    )
    Range { low: low.current, high: end }
  } else {
    start = (F64(high.current) * (1.0 - 0.72 * octaves)).to_int_clamped(low.current, high.current)
    Range { low: start, high: high.current }
  }
}
