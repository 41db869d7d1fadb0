// The currents that are tested for a fault just below one breaker.
import ./axis { Axis, Range, StepsPerDecade }
import ./equipment { Position }
import ./gap
import ./station { Fault, Station }
import ./sweep
import ./units { Microamps }

// Returns the fine grid that all of a station's zones share.
pub fn grid_for(site: Station, steps: StepsPerDecade) -> Axis {
  first = site.breakers.first() else panic("the reader refuses a study with no breakers")
  var range = first.fault_range()
  for breaker in site.breakers { range = range.join(breaker.fault_range()) }
  axis.grid(range, steps)
}

// One axis covers the faults of all arrangements, so that each curve is evaluated only once.
pub data Zone { tested: Axis, faults: List<Fault> }

// The axis has the corners of every listed position, and not just of those in use, so that a check
// and a search for better settings test the same currents.
pub fn Zone.new(site: Station, index: Size, grid: Axis) -> Zone {
  breaker = site.breakers[index]
  var corners = breaker.faults.flat_map(fault => [fault.range.low, fault.range.high])
  for carrier in [index] + site.above(index) {
    for position in site.breakers[carrier].positions.value {
      corners.append(position.band.corner_currents())
    }
  }

  Zone { tested: grid.with_corners(breaker.fault_range(), corners), faults: breaker.faults }
}

pub fn Zone.earliest(self, position: Position) -> List<F32> {
  sweep.trip_times(position.band.earliest, :earliest, @tested)
}

pub fn Zone.latest(self, position: Position) -> List<F32> {
  sweep.trip_times(position.band.latest, :latest, @tested)
}

// Two times at one current, of which the first should have come first.
pub data Sample { current: Microamps, first: F32, second: F32 }

// Where two times aren't apart in one arrangement. Each range runs from one failing tested current
// to another.
pub data Clash { arrangement: Size, ranges: List<Range>, worst: Sample }

fn Zone.clash(self, fault: Fault, first: [F32], second: [F32], margin: F32) -> Clash? {
  (start, end) = @tested.window(fault.range)
  runs = gap.clashes(first[start..end], second[start..end], margin)
  var worst = start + (try runs.first()).start, worst_ratio = F32(0.0), ranges = List<Range>()
  for run in runs {
    (from, to) = (start + run.start, start + run.end)
    ranges.push(Range { low: @tested.currents[from], high: @tested.currents[to - 1] })
    for i in from..to {
      ratio = (first[i] + margin) / second[i]
      if ratio > worst_ratio { (worst, worst_ratio) = (i, ratio) }
    }
  }

  sample = Sample { current: @tested.currents[worst], first: first[worst], second: second[worst] }
  Clash { arrangement: fault.arrangement, ranges, worst: sample }
}

// Returns a clash for each arrangement in which the two rows of times don't stay apart.
pub fn Zone.clashes(self, first: [F32], second: [F32], margin: F32) -> List<Clash> {
  @faults.filter_map(fault => @clash(fault, first, second, margin))
}
