// The breaker tree, and the faults that each generator arrangement can deliver.
import ./axis { Range }
import ./equipment { Cable, Position }
import ./units { Microamps }

// The currents of a fault anywhere between a breaker and the next ones down, or its load.
pub data Fault { arrangement: Size, range: Range }

// `parent` indexes the station's breakers, and `setting` this one's positions. `faults` has an
// entry for each arrangement in which it's live, in their order.
pub data Breaker {
  name: Text,
  parent: Size?,
  positions: Frozen<List<Position>>,
  setting: Size,
  load: Microamps?,
  cable: Cable?,
  faults: List<Fault>,
} where setting < positions.size

pub fn Breaker.position(self) -> read Position { @positions[@setting] }

// Returns the range that covers its faults in every arrangement.
pub fn Breaker.fault_range(self) -> Range {
  claim every fault in @faults {
    result.low <= fault.range.low and fault.range.high <= result.high
  }

  first = @faults.first() else panic("the reader refuses a breaker that's never live")
  var range = first.range
  for fault in @faults { range = range.join(fault.range) }
  range
}

// A breaker always comes after its parent. `margin` is the least number of microseconds that has to
// be left between two bands.
pub data Station { margin: Size, breakers: List<Breaker>, arrangements: List<Text> }
  where every i, breaker in breakers {
    if breaker.parent is some(parent) { parent < i } else { true }
  }

pub fn Station.margin_seconds(self) -> F32 { F32(units.to_float(@margin)) }

// Returns the breakers above this one, nearest first. Each carries its fault current too.
pub fn Station.above(self, index: Size) -> List<Size> {
  require index < @breakers.size
  claim every upstream in result { upstream < @breakers.size }
  claim result.first() == @breakers[index].parent
  claim every i, upstream in result { result.get(i + 1) == @breakers[upstream].parent }

  var chain = List<Size>(), at = index
  while @breakers[at].parent is some(parent) {
    invariant at == (chain.last() else index)

    chain.push(parent)
    at = parent
  }

  chain
}

// How many live circuits go dark when a breaker trips, and how many there are in the station. A
// circuit is a live breaker with no live breaker below it.
pub data Loss { dark: Size, total: Size }

pub fn Loss.is_blackout(self) -> Bool { @dark == @total }

// Returns what each breaker's trip would cost, indexed by arrangement and then by breaker.
pub fn Station.losses(self) -> List<List<Loss>> {
  var dark = List.filled(@arrangements.size, List.filled(@breakers.size, Size(0)))
  var totals = List.filled(@arrangements.size, Size(0))
  for index, breaker in reverse @breakers {
    for fault in breaker.faults {
      edit counts = dark[fault.arrangement]
      if counts[index] == 0 {
        counts[index] = 1
        totals[fault.arrangement] += 1
      }

      if breaker.parent is some(parent) { counts[parent] += counts[index] }
    }
  }

  List.filled_by(dark.size, at => dark[at].map(count => Loss { dark: count, total: totals[at] }))
}
