// The currents that are tested for a fault just below one breaker.
import ./axis { Axis, Range, StepsPerDecade }
import ./equipment { Band, Model, Position }
import ./gap
import ./station { Fault, Station }
import ./sweep
import ./units { Microamps }

// Returns the range that covers every fault of a station.
fn whole_range(site: Station) -> Range {
  claim every index in 0..site.breakers.size {
    every fault in site.faults(index) { result.covers(fault.range) }
  }

  var range = station.joined(site.faults(0))
  for index in 0..site.breakers.size { range = range.join(station.joined(site.faults(index))) }

  range
}

// Returns the fine grid that all of a station's zones share.
pub fn grid_for(site: Station, steps: StepsPerDecade) -> Axis {
  axis.grid(whole_range(site), steps)
}

pub spec fn has_corner(model: Model, current: Int) -> Bool {
  any position in model.positions {
    any corner in position.band.earliest.corners + position.band.latest.corners {
      corner.current == current
    }
  }
}

// Whether this breaker or one above it has a corner at a current, in any of its positions.
pub spec fn is_corner(site: Station, index: Int, current: Int) -> Bool {
  decreases max(index, 0)

  breaker = site.breakers.get(index) else return false
  has_corner(site.models[breaker.model], current)
    or (breaker.parent is some(parent) and is_corner(site, parent, current))
}

// Whether a current has to be tested below a breaker: a fault can have it, and it's an end of a
// fault, a corner or a step of the grid.
pub spec fn is_tested(site: Station, index: Size, grid: Axis, current: Int) -> Bool {
  site.can_fault(index, current)
    and (site.ends_fault(index, current)
      or is_corner(site, index, current)
      or grid.currents.has(current))
}

// One axis covers the faults of all arrangements, so that each curve is evaluated only once.
pub data Zone { tested: Axis, faults: List<Fault> }

// Whether each of a band's corners is tested, if a fault can have that current.
spec fn Zone.tests_corners_of(self, band: Band) -> Bool {
  every corner in band.earliest.corners + band.latest.corners {
    if any fault in @faults { fault.range.low <= corner.current <= fault.range.high } {
      @tested.currents.has(corner.current)
    }
  }
}

spec fn has_corners_of(currents: [Microamps], positions: [Position]) -> Bool {
  every position in positions {
    every corner in position.band.earliest.corners + position.band.latest.corners {
      currents.has(corner.current)
    }
  }
}

fn corners_of(positions: [Position]) -> List<Microamps> {
  claim has_corners_of(result, positions)

  positions.flat_map(position => position.band.corner_currents())
}

// The axis has the corners of every listed position, and not just of those in use, so that a check
// and a search for better settings test the same currents.
pub fn Zone.new(site: Station, index: Size, grid: Axis) -> Zone {
  require index < site.breakers.size
  claim result.faults == site.faults(index)
  claim every fault in result.faults {
    result.tested.currents.has(fault.range.low) and result.tested.currents.has(fault.range.high)
  }

  claim every fault in result.faults {
    every step in grid.currents {
      if fault.range.low <= step <= fault.range.high { result.tested.currents.has(step) }
    }
  }

  claim every position in site.positions(index) { result.tests_corners_of(position.band) }

  claim every upstream in site.above(index) {
    every position in site.positions(upstream) { result.tests_corners_of(position.band) }
  }

  claim every current: Microamps {
    if is_tested(site, index, grid, current) { result.tested.currents.has(current) }
  }

  faults = site.faults(index)
  var corners = faults.flat_map(fault => [fault.range.low, fault.range.high])
  corners.append(corners_of(site.positions(index)))
  above = site.above(index)
  for done, upstream in above {
    invariant every fault in faults {
      corners.has(fault.range.low) and corners.has(fault.range.high)
    }

    invariant has_corners_of(corners, site.positions(index))
    invariant every earlier in above[..done] { has_corners_of(corners, site.positions(earlier)) }

    invariant every current: Microamps {
      if is_corner(site, index, current) {
        corners.has(current) or (above.get(done) is some(next) and is_corner(site, next, current))
      }
    }

    corners.append(corners_of(site.positions(upstream)))
  }

  Zone { tested: grid.with_corners(station.joined(faults), corners), faults }
}

pub fn Zone.earliest(self, position: Position) -> List<F32> {
  sweep.trip_times(position.band.earliest, :earliest, @tested)
}

pub fn Zone.latest(self, position: Position) -> List<F32> {
  sweep.trip_times(position.band.latest, :latest, @tested)
}

// Two times at one current, of which the first should have come first.
pub data Sample { current: Microamps, first: F32, second: F32 }

// Where two times aren't apart in one arrangement. Each range runs from one failing tested current
// to another.
pub data Clash { arrangement: Size, ranges: List<Range>, worst: Sample }

// Whether two rows of times are apart at every tested current that this fault can have.
pub spec fn Zone.keeps_apart(self, fault: Fault, first: [F32], second: [F32], margin: F32) -> Bool {
  first.size == @tested.currents.size
    and second.size == first.size
    and every i, current in @tested.currents {
      if fault.range.low <= current <= fault.range.high {
        gap.is_apart(first[i], second[i], margin)
      }
    }
}

fn Zone.clash(self, fault: Fault, first: [F32], second: [F32], margin: F32) -> Clash? {
  require first.size == @tested.size(), second.size == @tested.size()
  claim (result is none) == @keeps_apart(fault, first, second, margin)

  (start, end) = @tested.window(fault.range)
  runs = gap.clashes(first[start..end], second[start..end], margin)
  var worst = start + (try runs.first()).start, worst_ratio = F32(0.0), ranges = List<Range>()
  for run in runs {
    (from, to) = (start + run.start, start + run.end)
    ranges.push(Range { low: @tested.currents[from], high: @tested.currents[to - 1] })
    for i in from..to {
      ratio = (first[i] + margin) / second[i]
      if ratio > worst_ratio { (worst, worst_ratio) = (i, ratio) }
    }
  }

  sample = Sample { current: @tested.currents[worst], first: first[worst], second: second[worst] }
  Clash { arrangement: fault.arrangement, ranges, worst: sample }
}

// Returns a clash for each arrangement in which the two rows of times don't stay apart.
pub fn Zone.clashes(self, first: [F32], second: [F32], margin: F32) -> List<Clash> {
  require first.size == @tested.size(), second.size == @tested.size()
  claim result.is_empty() == every fault in @faults { @keeps_apart(fault, first, second, margin) }

  @faults.filter_map(fault => @clash(fault, first, second, margin))
}
