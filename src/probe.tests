import ./check
import ./reader
import ./samples
import ./station { Station }
import ./zone { Clash }

fn clashes(edit probe: Probe) -> List<Clash> {
  var found = List<Clash>()
  for fault in copy probe.tested.faults {
    if not probe.clashes_in(fault.range) { continue }
    probe.find_runs()
    var ranges = List<Range>()
    probe.each_range(fault.range, range => ranges.push(range))
    found.push(Clash { arrangement: fault.arrangement, ranges, worst: probe.worst(fault.range) })
  }

  found
}

// Expects every clash to be the one that a sweep of all the tested currents finds, to the last bit.
fn expect_plain_clashes(site: Station, steps: axis.StepsPerDecade) {
  (surveyed, fine) = (Survey(site, steps), zone.grid_for(site, steps))
  var probe = Probe(surveyed)
  for index, breaker in site.breakers {
    verdict = check.judge(site, index, fine)
    probe.move_to(index)
    expect probe.count_exposures(breaker.setting) == verdict.protection.exposures.size
    expect probe.clears_in_time(breaker.setting) == verdict.protection.exposures.is_empty()
    probe.against_cable(breaker.setting)
    expect clashes(edit probe) == verdict.protection.exposures
    for pair in verdict.pairs {
      probe.against_breaker(breaker.setting, pair.upstream, site.breakers[pair.upstream].setting)
      expect clashes(edit probe) == pair.overlaps
    }
  }
}

test "an ordinary station's clashes are those of a full sweep" (seed: Int, is_fine: Bool) {
  expect_plain_clashes(reader.read(samples.study(seed)), if is_fine { 200 } else { 1 })
}

test "so are those of extreme curves that cross, touch and run together" (seed: u64) {
  (site, steps) = samples.extreme_station(seed)
  expect_plain_clashes(site, steps)
}

test "so are the example's" {
  expect_plain_clashes(reader.read(samples.polar_base), each(1, 1000, 20_000))
}

// Both curves fall with the square of the current, as the cable's limit does, so it's rounding that
// decides where each clash is worst.
const parallel_lines = """
  curve c
    earliest 1x 100s, 100x 10ms
    latest 1x 400s, 100x 40ms
  model m
    position low curve=c rating=10A
    position high curve=c rating=15A
  cable wire size=1mm2 k=115 rating=20A
  breaker main model=m set=high
  breaker heater under=main model=m set=low cable=wire
  arrangement one
    fault main 100A 101A
    fault heater 100A 130A
  arrangement two
    fault main 100A 101A
    fault heater 110A 150A
  """

test "so are those of parallel lines, over many blocks of the grid" {
  study = parallel_lines.replace("40ms", each("40ms", "40.003ms", "39.99ms"))
  expect_plain_clashes(reader.read(study), each(1000, 30_000))
}
