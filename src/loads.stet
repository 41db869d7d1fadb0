// The largest load that each breaker feeds, which is its own or that of any breaker below it. Every
// breaker is live in some arrangement, and so are those above it, so no load is left out.
import ./station { Station }
import ./units { Microamps }

pub data Load { breaker: Size, current: Microamps }

pub type Loads { largest: List<Load?> }

// Whether a load is that of a breaker which `upper` feeds.
spec fn is_fed(site: Station, upper: Int, load: Load) -> Bool {
  site.feeds(upper, load.breaker) and site.breakers.get(load.breaker)?.load == load.current
}

spec fn current_of(load: Load?) -> Int { load?.current else 0 }

// Whether each breaker has a load that it feeds, and feeds none that's larger.
pub spec fn Loads.are_of(self, site: Station) -> Bool {
  opaque
  @largest.size == site.breakers.size and every upper, largest in @largest {
    (if largest is some(load) { is_fed(site, upper, load) } else { true })
      and every lower, fed in site.breakers {
        if site.feeds(upper, lower) { (fed.load else 0) <= current_of(largest) }
      }
  }
}

// Whether one load is named in place of another. In a tie, it's the first in the study.
inline fn Load.outranks(self, other: Load?) -> Bool {
  rival = other else return true
  @current > rival.current or (@current == rival.current and @breaker < rival.breaker)
}

pub fn Loads.new(site: Station) -> Loads {
  claim result.are_of(site)

  var largest = List.filled_by(site.breakers.size, index => {
    site.breakers[index].load.map(current => Load { breaker: index, current })
  })

  for index, breaker in reverse site.breakers {
    invariant largest.size == site.breakers.size and every upper, found in largest {
      current_of(found) >= (site.breakers[upper].load else 0)
        and if found is some(load) { is_fed(site, upper, load) } else { true }
    }

    invariant are_passed_up(site, largest, index)

    parent = breaker.parent else continue
    load = copy largest[index] else continue
    proof feeds_through(site, parent, index, load.breaker)
    if load.outranks(largest[parent]) { largest[parent] = load }
  }

  prove every upper in 0..largest.size {
    every lower in 0..largest.size {
      if site.feeds(upper, lower) { current_of(largest[lower]) <= current_of(largest[upper]) }
    }
  } by {
    rises_upward(site, largest, upper, lower)
  }

  Loads { largest }
}

pub inline fn Loads.of(self, index: Size) -> Load? { @largest[index] }

// Whether each breaker from `done` on has no larger load than its parent.
spec fn are_passed_up(site: Station, largest: [Load?], done: Int) -> Bool {
  largest.size == site.breakers.size and every index, breaker in site.breakers {
    if index >= done and breaker.parent is some(parent) {
      current_of(largest[index]) <= current_of(largest[parent])
    }
  }
}

proof fn feeds_through(site: Station, parent: Size, index: Size, lower: Size) {
  require site.breakers.get(index)?.parent == parent, site.feeds(index, lower)
  decreases lower
  claim site.feeds(parent, lower)

  if lower != index and site.breakers[lower].parent is some(above) {
    feeds_through(site, parent, index, above)
  }
}

proof fn rises_upward(site: Station, largest: [Load?], upper: Size, lower: Size) {
  require are_passed_up(site, largest, 0), upper < largest.size, lower < largest.size
  decreases lower
  claim if site.feeds(upper, lower) { current_of(largest[lower]) <= current_of(largest[upper]) }

  if site.breakers[lower].parent is some(parent) { rises_upward(site, largest, upper, parent) }
}
