// The fine grid of currents that all of a station's zones share.
import ./axis { Range, StepsPerDecade }
import ./units { Microamps }

// The same currents and logarithms as `axis.grid` gives. They're evenly spread, so a current's
// logarithm says where to look for it.
pub type Grid {
  pub readonly currents: List<Microamps>,
  pub readonly logs: List<F64>,
  pub readonly range: Range,
  pub readonly steps: StepsPerDecade,
  steps_per_octave: F64,
} where currents.size == logs.size

const batch_size = 2048

fn power(step: Int, steps: StepsPerDecade) -> F64 { 10.0.pow(F64(step) / F64(steps)) }

fn nearest(current: F64) -> Int { current.round().to_int() else panic("it's near the range") }

// Returns the first step whose current is above this one.
fn step_above(current: Int, steps: StepsPerDecade) -> Int {
  var step = ((F64(current) + 0.5).log10() * F64(steps)).floor().to_int() else panic("it's small")
  while nearest(power(step, steps)) > current { step -= 1 }
  while nearest(power(step, steps)) <= current { step += 1 }
  step
}

// A power costs far more than a product, which is within 1e-14 of it. So the power is only needed
// when the product is too near a half to say which way it rounds.
simd fn fill_steps(first: Int, steps: StepsPerDecade, ratios: [F64], edit currents: [Microamps]) {
  require currents.size <= ratios.size

  base = power(first, steps)
  for i, edit current in currents {
    near = base * ratios[i]
    is_clear = (near - near.floor() - 0.5).abs() > near * 1e-13
    current = if is_clear {
      (near + 0.5).to_int() else panic("it's in the range")
    } else {
      nearest(power(first + i, steps))
    }
  }
}

pub fn Grid.new(range: Range, steps: StepsPerDecade) -> Grid {
  tested claim result.currents == axis.grid(range, steps).currents
  tested claim result.logs == axis.grid(range, steps).logs

  first = step_above(range.low - 1, steps)
  count = step_above(range.high, steps) - first
  ratios = List.filled_by(min(count, batch_size), step => power(step, steps))
  var currents = List<Microamps>.filled(count, 1)
  currents.parallel_chunks(batch_size, (start, edit batch) => {
    fill_steps(first + start, steps, ratios, edit batch)
  })

  // Only where the steps are less than a microamp apart can two of them round to one current.
  if range.low <= steps { currents.dedup() }

  var logs = List.filled(currents.size, 0.0)
  logs.parallel_chunks(batch_size, (start, edit batch) => {
    for i, edit log in batch { log = axis.log_of(currents[start + i]) }
  })

  Grid { currents, logs, range, steps, steps_per_octave: F64(steps) / 10.0.log2() }
}

// Returns log2 of a current to within 1e-7, in a quarter of the steps that the exact one takes.
inline fn rough_log(current: Int) -> F64 {
  // This splits it into a power of two and a factor from √½ to √2.
  bits = F64(current).bits()
  power = (Int(bits) - 0x3FE6_A09E_667F_3BCD) >> 52
  factor = F64.from_bits(u64(Int(bits) - (power << 52)))
  odd = (factor - 1.0) / (factor + 1.0)
  even = odd * odd
  even
    .mul_add(0.412_198_6, 0.577_078)
    .mul_add(even, 0.961_796_7)
    .mul_add(even, 2.885_390_08)
    .mul_add(odd, F64(power))
}

pub inline fn Grid.count_below(self, current: Int) -> Size {
  require current >= 1

  size = @currents.size
  if size == 0 { return 0 }

  // A current on the grid is within half a microamp of its step, and isn't below itself.
  steps_left =
    (@logs[size - 1] - rough_log(current)).mul_add(@steps_per_octave, @steps_per_octave * 1e-7)
  guess = (F64(size) - steps_left).to_int_clamped(0, size)
  is_enough = guess == size or @currents[guess] >= current
  if is_enough and (guess == 0 or @currents[guess - 1] < current) { return guess }
  @search(current, guess)
}

fn Grid.search(self, current: Int, guess: Size) -> Size {
  var start = max(guess - 2, 0), end = min(guess + 2, @currents.size)
  if start > 0 and @currents[start - 1] >= current { start = 0 }
  if end < @currents.size and @currents[end] < current { end = @currents.size }
  start + @currents[start..end].partition_point(other => other < current)
}

pub inline fn Grid.has(self, current: Microamps) -> Bool {
  @currents.get(@count_below(current)) == current
}

// Returns the indexes start..end of the currents from `low` to `high`. It's quickest if they're
// few.
pub inline fn Grid.window(self, low: Microamps, high: Int) -> (Size, Size) {
  start = @count_below(low)
  for end in start..start + 3 {
    if end == @currents.size or @currents[end] > high { return (start, end) }
  }

  (start, @count_below(high + 1))
}
