// How many circuits go dark when a breaker trips, which decides whether an overlap is a blackout.
part proofs/losses

import parallel
import ./station { Faults, Station }

spec fn has_live_child(site: Station, faults: Faults, parent: Int, from: Int) -> Bool {
  any child, breaker in site.breakers {
    child >= from and faults.is_live(child) and breaker.parent is some(above) and above == parent
  }
}

// A circuit is a live breaker with no live breaker below it.
pub spec fn is_circuit(site: Station, faults: Faults, index: Int) -> Bool {
  faults.is_live(index) and not has_live_child(site, faults, index, 0)
}

// Whether one breaker's current comes through another, or they're the same one.
pub spec fn is_fed_by(site: Station, faults: Faults, index: Int, upstream: Int) -> Bool {
  decreases max(index, 0)
  claim if result { index >= upstream }

  breaker = site.breakers.get(index) else return false
  faults.is_live(index)
    and (index == upstream
      or (breaker.parent is some(parent) and is_fed_by(site, faults, parent, upstream)))
}

// How many of the breakers before `end` are circuits that one breaker feeds.
spec fn count_fed(site: Station, faults: Faults, upstream: Int, end: Int) -> Int {
  range_list(0, end)
    .count(index => is_circuit(site, faults, index) and is_fed_by(site, faults, index, upstream))
}

spec fn count_circuits(site: Station, faults: Faults, start: Int, end: Int) -> Int {
  range_list(start, end).count(index => is_circuit(site, faults, index))
}

// Whether a breaker's trip leaves no circuit running.
pub spec fn cuts_off_all(site: Station, faults: Faults, upstream: Int) -> Bool {
  every index in 0..site.breakers.size {
    if is_circuit(site, faults, index) { is_fed_by(site, faults, index, upstream) }
  }
}

// How many live circuits go dark when a breaker trips, and how many there are in the station.
pub data Loss { dark: Size, total: Size }

pub fn Loss.is_blackout(self) -> Bool { @dark == @total }

// One arrangement's circuits below each breaker, and in all.
data Circuits { below: List<u32>, total: Size }

spec fn Circuits.are_of(self, site: Station, faults: Faults) -> Bool {
  @below.size == site.breakers.size
    and @total == count_circuits(site, faults, 0, @below.size)
    and every index, dark in @below {
      if faults.is_live(index) {
        dark == count_fed(site, faults, index, @below.size)
          and (dark == @total) == cuts_off_all(site, faults, index)
      }
    }
}

fn Circuits.new(site: Station, faults: Faults) -> Circuits {
  claim result.are_of(site, faults)

  spec size = site.breakers.size
  var below = List.filled(site.breakers.size, u32(0)), total: Size = 0
  for index, breaker in reverse site.breakers {
    invariant below.size == size and total == count_circuits(site, faults, index, size)
    invariant every upper in 0..index {
      below[upper] == count_reached(site, faults, upper, index, size)
        and (below[upper] > 0) == has_live_child(site, faults, upper, index)
    }

    invariant every lower in index..size {
      if faults.is_live(lower) { below[lower] == count_fed(site, faults, lower, size) }
    }

    prove every upper in 0..index {
      count_reached(site, faults, upper, index, size)
        == count_reached(site, faults, upper, index + 1, size)
          + if passes_to(site, faults, index, upper) {
            gathered(site, faults, index, size)
          } else {
            0
          }
    } by {
      all_are_passed_up(site, faults, index, upper, size)
    }

    if faults.of(index) is none { continue }

    proof gathered_are_fed(site, faults, index, size)
    prove is_circuit(site, faults, index) == (below[index] == 0)
    if below[index] == 0 { (below[index], total) = (1, total + 1) }
    if breaker.parent is some(parent) { below[parent] += below[index] }
  }

  prove every index in 0..size {
    (count_fed(site, faults, index, size) == total) == cuts_off_all(site, faults, index)
  } by {
    equal_counts_leave_none(site, faults, index, size)
  }

  Circuits { below, total }
}

// What each breaker's trip would cost in each arrangement.
pub type Losses { arrangements: List<Circuits>, blacks_out: List<Bool> }
  claim every circuits in @arrangements {
    circuits.below.size == @blacks_out.size and every index, dark in circuits.below {
      if dark == circuits.total { @blacks_out[index] }
    }
  }

pub fn Losses.new(site: Station) -> Losses {
  // A live breaker's trip is a blackout exactly when it feeds every circuit of the arrangement.
  claim every at, arrangement in site.arrangements {
    every index in 0..site.breakers.size {
      if arrangement.faults.is_live(index) {
        result.of(at, index).is_blackout() == cuts_off_all(site, arrangement.faults, index)
      }
    }
  }

  // And the numbers in "3 of 7 circuits" are the true ones.
  claim every at, arrangement in site.arrangements {
    every index in 0..site.breakers.size {
      if arrangement.faults.is_live(index) {
        result.of(at, index).dark == count_fed(site, arrangement.faults, index, site.breakers.size)
          and result.of(at, index).total
            == count_circuits(site, arrangement.faults, 0, site.breakers.size)
      }
    }
  }

  arrangements = parallel.map(site.arrangements, arrangement => Circuits(site, arrangement.faults))
  var blacks_out = List.filled(site.breakers.size, false)
  for circuits in arrangements {
    for index, dark in circuits.below { blacks_out[index] |= Size(dark) == circuits.total }
  }

  Losses { arrangements, blacks_out }
}

// Whether a breaker's trip is a blackout in any arrangement.
pub inline fn Losses.may_black_out(self, index: Size) -> Bool { @blacks_out[index] }

pub inline fn Losses.of(self, arrangement: Size, index: Size) -> Loss {
  claim result.is_blackout() == @is_blackout(arrangement, index)

  Loss { dark: @arrangements[arrangement].below[index], total: @arrangements[arrangement].total }
}

pub spec fn Losses.is_blackout(self, arrangement: Int, index: Int) -> Bool {
  @arrangements.get(arrangement) is some(circuits)
    and circuits.below.get(index) is some(dark)
    and dark == circuits.total
}
