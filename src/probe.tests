import ./check
import ./reader
import ./samples
import ./station { Station }
import ./zone { Clash }

fn clashes(edit probe: Probe) -> List<Clash> {
  var found = List<Clash>()
  for fault in copy probe.tested.faults {
    if not probe.clashes_in(fault.range) { continue }
    var ranges = List<Range>()
    probe.each_range(fault.range, range => ranges.push(range))
    found.push(Clash { arrangement: fault.arrangement, ranges, worst: probe.worst(fault.range) })
  }

  found
}

// Expects every clash to be the one that a sweep of all the tested currents finds, to the last bit.
fn expect_plain_clashes(site: Station, steps: axis.StepsPerDecade) {
  (surveyed, fine) = (Survey(site, steps), zone.grid_for(site, steps))
  var probe = Probe(surveyed)
  for index, breaker in site.breakers {
    verdict = check.judge(site, index, fine)
    probe.move_to(index)
    probe.against_deadline(breaker.setting, probe.deadline())
    expect clashes(edit probe) == verdict.protection.exposures
    for pair in verdict.pairs {
      probe.against_breaker(breaker.setting, pair.upstream, site.breakers[pair.upstream].setting)
      expect clashes(edit probe) == pair.overlaps
    }
  }
}

test "an ordinary station's clashes are those of a full sweep" (seed: Int, is_fine: Bool) {
  expect_plain_clashes(reader.read(samples.study(seed)), if is_fine { 200 } else { 1 })
}

test "so are those of extreme curves that cross, touch and run together" (seed: u64) {
  (site, steps) = samples.extreme_station(seed)
  expect_plain_clashes(site, steps)
}

test "so are the example's" {
  expect_plain_clashes(reader.read(samples.polar_base), each(1, 1000, 20_000))
}
