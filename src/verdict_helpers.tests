// Judges stations by sweeping every tested current, and holds a probe to the same answers.
import ./axis { Axis, Range }
import ./full_sweep { Verdict }
import ./equipment { Position }
import ./gap
import ./plain
import ./probe { Probe }
import ./station { Start, Station }
import ./survey { Survey }
import ./sweep
import ./units { Microamps }
import ./zone { Clash }

// Returns a verdict for each breaker.
pub fn judge_all(site: Station, grid: Axis) -> List<Verdict> {
  List.filled_by(site.breakers.size, index => full_sweep.judge(site, index, grid))
}

pub fn is_clear(verdict: Verdict) -> Bool {
  verdict.protection.is_complete()
    and verdict.pairs.all(pair => pair.is_passed() and pair.exposures.is_empty())
}

// Returns the current through a breaker and a position's earliest time, if it may trip on a start.
pub fn trip_on(
  site: Station,
  start: Start,
  carrier: Size,
  position: Position,
) -> (Microamps, F32)? {
  current = Microamps(try plain.carried(site, start, carrier))
  earliest = sweep.trip_times(position.band.earliest, :earliest, axis.of([current]))[0]
  if gap.is_apart(F32(F64(start.time) / 1e6), earliest, 0.0) { none } else { (current, earliest) }
}

// Returns how many unwanted trips a breaker would have at a position.
pub fn count_unwanted(site: Station, index: Size, position: Position) -> Int {
  Int(position.rating < plain.largest_load_fed(site, index).1)
    + site.starts.count(start => trip_on(site, start, index, position) is not none)
}

fn clashes(edit probe: Probe, floor: Int = 0) -> List<Clash> {
  var found = List<Clash>()
  for fault in copy probe.tested.faults {
    part = probe.tested.part_above(fault.range, floor) else continue
    if not probe.clashes_in(part) { continue }
    probe.find_runs()
    var ranges = List<Range>()
    probe.each_range(part, range => ranges.push(range))
    found.push(Clash { arrangement: fault.arrangement, ranges, worst: probe.worst(part) })
  }

  found
}

// Expects every clash to be the one that a sweep of all the tested currents finds, to the last bit.
pub fn expect_plain_clashes(site: Station, steps: axis.StepsPerDecade) {
  (surveyed, fine) = (Survey(site, steps), zone.grid_for(site, steps))
  var probe = Probe(surveyed)
  for index, breaker in site.breakers {
    verdict = full_sweep.judge(site, index, fine)
    probe.move_to(index)
    expect probe.count_exposures(breaker.setting, index) == verdict.protection.exposures.size
    expect probe.clears_in_time(breaker.setting) == verdict.protection.exposures.is_empty()
    probe.against_cable(breaker.setting, index)
    expect clashes(edit probe) == verdict.protection.exposures
    for pair in verdict.pairs {
      probe.against_breaker(breaker.setting, pair.upstream, site.breakers[pair.upstream].setting)
      expect clashes(edit probe) == pair.overlaps
      expect probe.count_exposures(breaker.setting, pair.upstream) == pair.exposures.size
      probe.against_cable(breaker.setting, pair.upstream)
      expect clashes(edit probe, site.harmless_current(index, pair.upstream)) == pair.exposures
    }
  }
}
