// The breaker tree, and the faults that each generator arrangement can deliver.
import ./axis { Range }
import ./equipment { Cable, Model, Overload, Position }
import ./units { Microamps, Microseconds }

// The currents of a fault anywhere between a breaker and the next ones down, or its load.
pub data Fault { arrangement: Size, range: Range }

// `parent`, `model` and `cable` index the station's lists, and `setting` its model's positions.
pub data Breaker {
  name: Text,
  parent: Size?,
  model: Size,
  setting: Size,
  load: Microamps?,
  cable: Size?,
}

// A current that flows through a breaker for a time, as when a motor starts.
pub data Start { breaker: Size, current: Microamps, time: Microseconds }

// A breaker on a start's way, and the current through it. With a load added that may be more than
// any study can write, and then the reader refuses it.
pub data Passage { carrier: Size, current: Int }

// The two ends of a range, or two zeros. It takes two thirds of the room that a `Range?` does.
data Ends { low: Int, high: Int }
  where high == 0 or 1 <= low <= high <= units.million * units.million

// Each breaker's range of faults in one arrangement, or none if it's off.
pub type Faults { ends: List<Ends> }

// They all start as off.
pub fn Faults.new(breakers: Size) -> Faults {
  Faults { ends: List.filled(breakers, Ends { low: 0, high: 0 }) }
}

pub inline fn Faults.set(edit self, index: Size, range: Range) {
  @ends[index] = Ends { low: range.low, high: range.high }
}

pub inline fn Faults.of(self, index: Size) -> Range? {
  ends = @ends[index]
  if ends.high == 0 { none } else { Range { low: ends.low, high: ends.high } }
}

pub spec fn Faults.is_live(self, index: Int) -> Bool {
  @ends.get(index) is some(ends) and ends.high > 0
}

// Whether a breaker is off, or its faults are within a range.
pub spec fn Faults.is_within(self, index: Int, range: Range?) -> Bool {
  ends = @ends.get(index) else return true
  ends.high == 0 or (range is some(whole) and whole.low <= ends.low and ends.high <= whole.high)
}

// A rare arrangement is judged like any other, but its overlaps don't count when settings are
// compared. The others are everyday ones.
pub data Arrangement { name: Text, faults: Faults, is_rare: Bool = false }

// Whether a breaker is set to one of its model's listed positions.
fn Breaker.is_listed(self, models: [Model]) -> Bool {
  @model < models.size and @setting < models[@model].positions.size
}

// A breaker always comes after its parent, and is at a listed position. `margin` is the least
// number of microseconds that has to be left between two bands. The starts are in the study's
// order.
pub data Station {
  margin: Size,
  models: List<Model>,
  cables: List<Cable>,
  breakers: List<Breaker>,
  arrangements: List<Arrangement>,
  starts: List<Start> = [],
}
  where every i, breaker in breakers {
    breaker.is_listed(models) and if breaker.parent is some(parent) { parent < i } else { true }
  }

pub fn Station.positions(self, index: Size) -> [Position] {
  @models[@breakers[index].model].positions
}

// Returns the position that a breaker is set to.
pub fn Station.position(self, index: Size) -> read Position {
  @positions(index)[@breakers[index].setting]
}

// Whether there's a listed position for each breaker.
pub spec fn Station.lists(self, settings: [Size]) -> Bool {
  settings.size == @breakers.size and every index, breaker in @breakers {
    settings[index] < @models[breaker.model].positions.size
  }
}

pub fn Station.settings(self) -> List<Size> {
  claim @lists(result) and every index, breaker in @breakers { result[index] == breaker.setting }

  @breakers.map(breaker => breaker.setting)
}

pub fn Station.cable(self, index: Size) -> read Cable? { @cables[try @breakers[index].cable] }

// The same, for claims to use.
pub spec fn Station.cable_of(self, index: Int) -> Cable? {
  breaker = @breakers.get(index) else return none
  cable = breaker.cable else return none
  @cables.get(cable)
}

// A fault below a breaker flows through its own cable and every one above it. This returns the
// current up to which it's harmless to `owner`'s. A cable further up can carry its rating for ever,
// but for the breaker's own sake even the weakest fault has to be cleared.
pub inline fn Station.harmless_current(self, index: Size, owner: Size) -> Int {
  claim every current: Microamps { (current > result) == @threatens(index, owner, current) }

  if owner == index { return 0 }
  @cable(owner)?.rating else units.million * units.million
}

// Whether a fault of this current has to be cleared in time for `owner`'s cable.
pub spec fn Station.threatens(self, index: Size, owner: Size, current: Int) -> Bool {
  owner == index or (@cable_of(owner) is some(cable) and current > cable.rating)
}

// Returns how an overload could overheat a breaker's cable, if it's at this position.
pub fn Station.overload(self, index: Size, position: Size) -> Overload? {
  (try @cable(index)).overload(@positions(index)[position])
}

pub inline fn Station.is_everyday(self, fault: Fault) -> Bool {
  not @arrangements[fault.arrangement].is_rare
}

// Returns a fault for each arrangement in which a breaker is live, in their order.
pub fn Station.faults(self, index: Size) -> List<Fault> {
  claim every at, arrangement in @arrangements {
    if arrangement.faults.of(index) is some(range) { result.has(Fault { arrangement: at, range }) }
  }

  claim every fault in result {
    fault.arrangement < @arrangements.size
      and @arrangements[fault.arrangement].faults.of(index) == fault.range
  }

  claim every current: Int {
    if @can_fault(index, current) {
      any fault in result { fault.range.holds(current) }
    }
  }

  claim every current: Int {
    if @ends_fault(index, current) {
      any fault in result { current == fault.range.low or current == fault.range.high }
    }
  }

  var faults = List<Fault>()
  for at, arrangement in @arrangements {
    if arrangement.faults.of(index) is some(range) { faults.push(Fault { arrangement: at, range }) }
  }

  faults
}

// Whether a fault below a breaker can have this current, in some arrangement.
pub spec fn Station.can_fault(self, index: Size, current: Int) -> Bool {
  any arrangement in @arrangements {
    arrangement.faults.ends.get(index) is some(ends)
      and 0 < ends.high
      and ends.low <= current <= ends.high
  }
}

// Whether it's the least or the most current of such a fault.
pub spec fn Station.ends_fault(self, index: Size, current: Int) -> Bool {
  any arrangement in @arrangements {
    arrangement.faults.ends.get(index) is some(ends)
      and 0 < ends.high
      and (current == ends.low or current == ends.high)
  }
}

pub spec fn Station.has_faults_within(self, index: Int, range: Range?) -> Bool {
  every arrangement in @arrangements { arrangement.faults.is_within(index, range) }
}

// Returns the range that covers all of these faults.
pub fn joined(faults: [Fault]) -> Range {
  claim every fault in faults {
    result.low <= fault.range.low and fault.range.high <= result.high
  }

  claim any fault in faults { fault.range.low == result.low }
  claim any fault in faults { fault.range.high == result.high }

  first = faults.first() else panic("the reader refuses a breaker that's never live")
  var range = first.range
  for fault in faults { range = range.join(fault.range) }
  range
}

pub fn Station.margin_seconds(self) -> F32 {
  claim (F64(result) * 1e6 - F64(@margin)).abs() <= F64(@margin) * 1e-7

  F32(units.to_float(@margin))
}

// Returns the breakers above this one, nearest first. Each carries its fault current too.
pub fn Station.above(self, index: Size) -> List<Size> {
  require index < @breakers.size
  claim every upstream in result { upstream < @breakers.size }
  claim result.first() == @breakers[index].parent
  claim every i, upstream in result { result.get(i + 1) == @breakers[upstream].parent }
  claim result == @upstreams(index)

  var chain = List<Size>(), at = index
  while @breakers[at].parent is some(parent) {
    invariant at == (chain.last() else index) and chain + @upstreams(at) == @upstreams(index)

    chain.push(parent)
    at = parent
  }

  chain
}

// The same as `above`, for claims to use.
pub spec fn Station.upstreams(self, index: Int) -> [Size] {
  decreases max(index, 0)

  breaker = @breakers.get(index) else return []
  parent = breaker.parent else return []
  [parent] + @upstreams(parent)
}

// Whether a breaker is `upper`, or is anywhere below it.
pub spec fn Station.feeds(self, upper: Int, index: Int) -> Bool {
  decreases max(index, 0)

  breaker = @breakers.get(index) else return false
  index == upper or (breaker.parent is some(parent) and @feeds(upper, parent))
}

// Whether a start is a breaker's own, or that of one below it.
pub spec fn Station.carries_start(self, carrier: Size, start: Start) -> Bool {
  carrier == start.breaker or @upstreams(start.breaker).has(carrier)
}

spec fn Station.load_of(self, index: Int) -> Int {
  breaker = @breakers.get(index) else return 0
  breaker.load else 0
}

// The largest load from one breaker up to another.
spec fn Station.largest_load_up_to(self, index: Int, carrier: Int) -> Int {
  decreases max(index, 0)

  breaker = @breakers.get(index) else return 0
  parent = breaker.parent else return @load_of(index)
  if index == carrier { return @load_of(index) }
  max(@load_of(index), @largest_load_up_to(parent, carrier))
}

pub spec fn Station.current_through(self, carrier: Size, start: Start) -> Int {
  start.current + @largest_load_up_to(start.breaker, carrier) - @load_of(start.breaker)
}

// Returns each breaker that carries a start, beginning with its own. The rest of a breaker's load
// goes on running during the start, and that's taken to be no less than the load of one below it.
pub fn Station.passages(self, start: Start) -> List<Passage> {
  claim every carrier: Size {
    if @carries_start(carrier, start) {
      any passage in result { passage.carrier == carrier }
    }
  }

  claim every passage in result { passage.current == @current_through(passage.carrier, start) }

  own = @breakers[start.breaker].load else 0
  var passages = List<Passage>(), largest = 0, next: Size? = start.breaker
  while next is some(carrier) {
    invariant every upper: Size {
      if @carries_start(upper, start) {
        (any passage in passages { passage.carrier == upper })
          or (next is some(at) and (upper == at or @upstreams(at).has(upper)))
      }
    }

    invariant if next is some(at) {
      largest >= 0 and every upper in 0..=at {
        @largest_load_up_to(start.breaker, upper) == max(largest, @largest_load_up_to(at, upper))
      }
    }

    largest = max(largest, @breakers[carrier].load else 0)
    passages.push(Passage { carrier, current: start.current + largest - own })
    next = @breakers[carrier].parent
  }

  passages
}
