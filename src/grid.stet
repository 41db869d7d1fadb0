// The fine grid of currents that all of a station's zones share.
import ./axis { Axis, Range, StepsPerDecade }
import ./units { Microamps }

// It has the same currents and logarithms as `axis.grid` gives. Step n's current is the nearest to
// 10^(n / steps), so the currents are worked out as they're needed, and a logarithm says where one
// is.
//
// Where steps are under a microamp apart, two can round to one current. So those of up to `steps`
// microamps are listed in `head`, and each index after those is the step that's `offset` more.
pub type Grid {
  pub readonly logs: List<F64> = [],
  pub readonly range: Range,
  steps: StepsPerDecade,
  head: List<Microamps>,
  offset: Int,
  bases: List<F64>,   // The power for every `batch_size` indexes.
  ratios: List<F64>,  // What to multiply one of those by for the indexes that follow it.
  steps_per_octave: F64,
  blur: F64,  // How many steps a rough logarithm may be from that of a step's exact power.
}

// Whether it has the currents and logarithms of a plain list, and finds any current of its range in
// that list. It does for `axis.grid`, but that rests on the accuracy of powers and logarithms, so
// it's only tested. Each claim that needs it has it as a condition.
pub spec fn Grid.matches(self, plain: Axis) -> Bool {
  identical(@logs, plain.logs)
    and (every index, listed in plain.currents {
      @current(index) returns _ and @current(index) == listed
    })
    and every current in @range.low..=@range.high {
      if @locate(current) returns (below, is_on) {
        below <= @logs.size
          and (every index, listed in plain.currents { (index < below) == (listed < current) })
          and is_on == (plain.currents.get(below) == current)
          and (plain.currents.get(below + 1) != current)
      }
    }
}

// Whether a current is in any plain list that the grid matches.
pub spec fn Grid.has_step(self, current: Microamps) -> Bool {
  every plain: Axis {
    if @matches(plain) { plain.currents.has(current) }
  }
}

const batch_size = 512

fn power(step: Int, steps: StepsPerDecade) -> F64 { 10.0.pow(F64(step) / F64(steps)) }

fn nearest(step: Int, steps: StepsPerDecade) -> Int {
  power(step, steps).round().to_int() else panic("it's near the range")
}

// Returns the first step whose current is above this one.
fn step_above(current: Int, steps: StepsPerDecade) -> Int {
  var step = ((F64(current) + 0.5).log10() * F64(steps)).floor().to_int() else panic("it's small")
  while nearest(step, steps) > current { step -= 1 }
  while nearest(step, steps) <= current { step += 1 }
  step
}

pub fn Grid.new(range: Range, steps: StepsPerDecade) -> Grid {
  claim result.range == range
  tested claim result.logs == axis.grid(range, steps).logs
  tested claim List.filled_by(result.size(), index => result.current(index))
    == axis.grid(range, steps).currents

  head = if range.low > steps {
    List<Microamps>()
  } else {
    axis.grid(Range { low: range.low, high: min(range.high, steps) }, steps).currents
  }

  lowest = max(range.low, steps + 1)
  offset = step_above(lowest - 1, steps) - head.size
  size = max(step_above(range.high, steps) - offset, head.size)
  steps_per_octave = F64(steps) / 10.0.log2()
  var fine = Grid {
    range,
    steps,
    head,
    offset,
    bases: List.filled_by(size.ceil_div(batch_size), at => power(offset + at * batch_size, steps)),
    ratios: List.filled_by(min(size, batch_size), step => power(step, steps)),
    steps_per_octave,
    blur: (rough_log_error + 1.0 / F64(lowest)) * steps_per_octave,
  }

  var logs = List.filled(size, 0.0)
  logs.parallel_chunks(8 * batch_size, (start, edit batch) => fine.fill_logs(start, edit batch))
  fine.logs = logs
  fine
}

simd fn Grid.fill_logs(self, start: Size, edit logs: [F64]) {
  for i, edit log in logs { log = axis.log_of(@current(start + i)) }
}

pub fn Grid.size(self) -> Size { @logs.size }

// A power costs far more than a product, which is within 1e-14 of it. So the power is only needed
// when the product is too near a half to say which way it rounds.
pub inline fn Grid.current(self, index: Size) -> Microamps {
  if index < @head.size { return @head[index] }

  near = @bases[index / batch_size] * @ratios[index % batch_size]
  whole = near.floor()
  if (near - whole - 0.5).abs() <= near * 1e-13 { return nearest(index + @offset, @steps) }
  (near + 0.5).to_int() else panic("it's in the range")
}

const rough_log_error = 1e-7

// Returns log2 of a current, in a quarter of the steps that the exact one takes.
inline fn rough_log(current: Int) -> F64 {
  // This splits it into a power of two and a factor from √½ to √2.
  bits = F64(current).bits()
  exponent = (Int(bits) - 0x3FE6_A09E_667F_3BCD) >> 52
  factor = F64.from_bits(u64(Int(bits) - (exponent << 52)))
  odd = (factor - 1.0) / (factor + 1.0)
  even = odd * odd
  even
    .mul_add(0.412_198_6, 0.577_078)
    .mul_add(even, 0.961_796_7)
    .mul_add(even, 2.885_390_08)
    .mul_add(odd, F64(exponent))
}

// Returns how many of the grid's currents are below one that's in its range, and whether the next
// one is that current.
inline fn Grid.locate(self, current: Microamps) -> (Size, Bool) {
  if current <= @steps {
    below = @head.partition_point(other => other < current)
    return (below, @head.get(below) == current)
  }

  // Only the nearest step can be in doubt, and only if it's very near.
  place = rough_log(current).mul_add(@steps_per_octave, -F64(@offset))
  closest = (place + 0.5).floor()
  index = closest.to_int() else panic("a current's log is small")
  if (place - closest).abs() > @blur { return (index + Int(place > closest), false) }
  if index < @head.size or index >= @size() { return (index.clamp(@head.size, @size()), false) }

  step_current = @current(index)
  (index + Int(step_current < current), step_current == current)
}

pub inline fn Grid.count_below(self, current: Microamps) -> Size {
  claim every plain: Axis {
    if @matches(plain) and @range.holds(current) {
      result <= @size()
        and every index, listed in plain.currents { (index < result) == (listed < current) }
    }
  }

  @locate(current).0
}

pub inline fn Grid.count_up_to(self, current: Microamps) -> Size {
  claim every plain: Axis {
    if @matches(plain) and @range.holds(current) {
      result <= @size()
        and every index, listed in plain.currents { (index < result) == (listed <= current) }
    }
  }

  (below, is_on) = @locate(current)
  below + Int(is_on)
}

pub inline fn Grid.has(self, current: Microamps) -> Bool {
  claim if result and @range.holds(current) { @has_step(current) }

  @locate(current).1
}

// Returns the indexes start..end of the currents from `low` to `high`.
pub inline fn Grid.window(self, low: Microamps, high: Microamps) -> (Size, Size) {
  (@count_below(low), @count_up_to(high))
}
