// The currents at which curves are tested.
import ./units { Microamps }

pub type StepsPerDecade = Int where 1 <= it <= 100_000

pub data Range { low: Microamps, high: Microamps } where low <= high

pub spec fn Range.holds(self, current: Int) -> Bool { @low <= current <= @high }

pub spec fn Range.covers(self, other: Range) -> Bool { @low <= other.low and other.high <= @high }

pub fn Range.join(self, other: Range) -> Range {
  Range { low: min(@low, other.low), high: max(@high, other.high) }
}

// Currents in rising order. A logarithm costs far more than a trip time does, so each is worked out
// once for the whole station and kept beside its current.
pub type Axis { pub readonly currents: List<Microamps> = [], pub readonly logs: List<F64> = [] }
  where currents.size == logs.size
  claim @currents.is_sorted()
  claim every i, current in @currents { identical(@logs[i], log_of(current)) }

pub fn log_of(current: Microamps) -> F64 { F64(current).log2() }

// Returns the currents in a range that divide each decade into equal ratios. They're the same
// currents whatever the range is.
pub fn grid(range: Range, steps: StepsPerDecade) -> Axis {
  var axis = Axis {}
  first = (F64(range.low).log10() * F64(steps)).to_int() else panic("a current's log is small")
  var step = first, previous = 0
  loop {
    invariant every earlier in axis.currents { earlier <= previous }

    current = 10.0.pow(F64(step) / F64(steps)).round().to_int() else panic("it's near the range")
    if current > range.high { return axis }
    if current >= range.low and current > previous {
      axis.push(current)
      previous = current
    }

    step += 1
  }
}

// Returns an axis of just these currents.
pub fn of(currents: [Microamps]) -> Axis {
  var axis = Axis {}, rising = currents.sorted()
  rising.dedup()
  for current in rising { axis.push(current) }

  axis
}

fn Axis.push(edit self, current: Microamps) {
  proved require every earlier in @currents { earlier <= current }

  @currents.push(current)
  @logs.push(log_of(current))
}

fn Axis.extend(edit self, from: Axis, start: Size, end: Size) {
  require start <= end <= from.size()
  proved require every earlier in @currents {
    every i in start..end { earlier <= from.currents[i] }
  }

  @currents.extend(from.currents[start..end])
  @logs.extend(from.logs[start..end])
}

pub fn Axis.size(self) -> Size { @currents.size }

pub fn Axis.count_below(self, current: Microamps) -> Size {
  claim result <= @size() and every i, other in @currents { (i < result) == (other < current) }

  @currents.partition_point(other => other < current)
}

pub fn Axis.count_up_to(self, current: Microamps) -> Size {
  claim result <= @size() and every i, other in @currents { (i < result) == (other <= current) }

  @currents.partition_point(other => other <= current)
}

// Returns the indexes start..end of the currents in a range.
pub fn Axis.window(self, range: Range) -> (Size, Size) {
  claim result.0 <= result.1 <= @size()
  claim every i, current in @currents {
    (result.0 <= i < result.1) == (range.low <= current <= range.high)
  }

  (@count_below(range.low), @count_up_to(range.high))
}

// Returns this axis's currents in a range, along with the range's ends and the corners inside it.
pub fn Axis.with_corners(self, range: Range, corners: [Microamps]) -> Axis {
  claim result.currents.has(range.low) and result.currents.has(range.high)
  claim every corner in corners {
    if range.low <= corner <= range.high { result.currents.has(corner) }
  }

  claim every current in @currents {
    if range.low <= current <= range.high { result.currents.has(current) }
  }

  var stops = corners.filter(corner => range.low <= corner <= range.high)
  stops.push(range.low)
  stops.push(range.high)
  stops.sort()

  var merged = Axis {}, next = @count_below(range.low)
  for done, stop in stops {
    invariant every earlier in stops[..done] { merged.currents.has(earlier) }
    invariant every earlier in merged.currents {
      every later in stops[done..] { earlier <= later }
    }

    invariant every i in 0..next {
      if range.low <= @currents[i] { merged.currents.has(@currents[i]) }
    }

    invariant every earlier in merged.currents {
      every i in next..@size() { earlier < @currents[i] }
    }

    if merged.currents.last() == stop { continue }
    merged.extend(self, next, @count_below(stop))
    merged.push(stop)
    next = @count_up_to(stop)
  }

  merged
}
