// Counts what a check finds at some settings, without working out the details.
import ./chart { Charts }
import ./probe { Probe }
import ./safety
import ./sieve { Sieve }
import ./survey { Survey }
import ./units { Microamps }
import ./unwanted { Trips }

pub table Section | title: Str {
  blackouts       | "Blackouts"
  overlaps        | "Other overlaps"
  unprotected     | "Unprotected"
  further_up      | "Unprotected further up"
  unwanted        | "Unwanted trips"
}

// One breaker's findings in each section, its pairs, and how many of those are passed.
pub data Count { findings: [u32; 5] = [0; 5], pairs: u32 = 0, passed: u32 = 0 }

pub fn Count.of(self, section: Section) -> Size { @findings[Int(section)] }

pub fn Count.is_clear(self) -> Bool {
  claim result == every section: Section { @of(section) == 0 }

  @findings == [0; 5]
}

// Whether there are grounds to pass a pair at every tested current of every arrangement's faults.
pub spec fn stays_apart(survey: Survey, settings: [Size], index: Size, upstream: Size) -> Bool {
  opaque
  position = settings.get(index) else return false
  upper_position = settings.get(upstream) else return false
  every current: Microamps {
    if survey.must_test(index, current) {
      survey.shows_apart(index, position, upstream, upper_position, current)
    }
  }
}

// Whether a count has a pair for each breaker above this one, and passes none without grounds. A
// pair that isn't passed is a finding.
pub spec fn Count.judges_pairs(self, survey: Survey, settings: [Size], index: Size) -> Bool {
  above = survey.site.upstreams(index)
  @pairs == above.size
    and @passed <= above.count(upstream => stays_apart(survey, settings, index, upstream))
    and (@passed == @pairs) == (@of(:blackouts) + @of(:overlaps) == 0)
}

// Whether a breaker meets both overload rules, and there are grounds to say that it clears a fault
// in time at every tested current.
pub spec fn protects_cable(survey: Survey, settings: [Size], index: Size) -> Bool {
  position = settings.get(index) else return false
  safety.stops_overloads(survey.site, index, position)
    and survey.spares_cable(index, position, index)
}

// Whether there are grounds to say that it does so for every cable further up as well.
pub spec fn spares_cables_above(survey: Survey, settings: [Size], index: Size) -> Bool {
  position = settings.get(index) else return false
  every upstream in survey.site.upstreams(index) { survey.spares_cable(index, position, upstream) }
}

pub spec fn Count.judges_cables(self, survey: Survey, settings: [Size], index: Size) -> Bool {
  (@of(:unprotected) > 0 or protects_cable(survey, settings, index))
    and (@of(:further_up) > 0 or spares_cables_above(survey, settings, index))
}

// Whether a breaker is rated for every load, and rides through every start, that it carries.
pub spec fn stays_closed(survey: Survey, settings: [Size], index: Size) -> Bool {
  opaque
  position = settings.get(index) else return false
  unwanted.is_rated_for_loads(survey.site, index, position)
    and unwanted.rides_through_all(survey.site, index, position)
}

// Returns in how many arrangements a pair's overlap is a blackout, and in how many it's less.
inline fn count_pair(
  edit sieve: Sieve,
  charts: Charts,
  upstream: Size,
  settings: [Size],
) -> (u32, u32) {
  spec tested = old sieve.probe.tested
  proved require sieve.is_grouped(),
    tested.is_complete(),
    tested.survey.faults_cover(upstream, tested.range)
  proved require tested.survey.site.lists(settings), charts.are_of(tested.survey)
  claim identical(sieve.probe.tested, tested) and sieve.is_grouped()
  claim if result == (0, 0) { stays_apart(tested.survey, settings, tested.index, upstream) }

  (site, index) = (sieve.probe.survey.site, sieve.probe.tested.index)
  charted = charts.find(site.breakers[index].model, site.breakers[upstream].model)
  var blackouts: u32 = 0, overlaps: u32 = 0
  for group in 0..sieve.group_count() {
    invariant every done in 0..group {
      if blackouts == 0 and overlaps == 0 {
        sieve.shows_apart(settings[index], upstream, settings[upstream], done)
      }
    }

    clashes = sieve.pair_clashes(charted, settings[index], upstream, settings[upstream], group)
    dark = sieve.blackouts(upstream, group)
    blackouts += u32((clashes & dark).count_ones())
    overlaps += u32((clashes & ~dark).count_ones())
  }

  prove every at, fault in tested.faults {
    every current: Microamps {
      if blackouts == 0 and overlaps == 0 and fault.range.holds(current) and tested.has(current) {
        tested.survey.shows_apart(index, settings[index], upstream, settings[upstream], current)
      }
    }
  } by {
    prove if blackouts == 0 and overlaps == 0 {
      sieve.shows_apart(settings[index], upstream, settings[upstream], at / chart.group_size)
    }
  }

  (blackouts, overlaps)
}

inline fn count(
  edit sieve: Sieve,
  charts: Charts,
  trips: Trips,
  index: Size,
  settings: [Size],
) -> Count {
  spec survey = old sieve.probe.survey
  proved require survey.site.lists(settings),
    charts.are_of(survey),
    trips.are_of(survey.site, settings)
  claim identical(sieve.probe.survey, survey)
  claim result.judges_pairs(survey, settings, index), result.judges_cables(survey, settings, index)
  claim result.of(:unwanted) > 0 or stays_closed(survey, settings, index)

  sieve.move_to(index)
  site = sieve.probe.survey.site
  spec tested = sieve.probe.tested
  spec var done: List<Size> = []
  var found = Count {}, at = index
  while site.breakers[at].parent is some(upstream) {
    invariant identical(sieve.probe.tested, tested)
      and sieve.is_grouped()
      and survey.faults_cover(at, tested.range)
    invariant done + site.upstreams(at) == site.upstreams(index) and found.pairs == done.size
    invariant found.passed <= done.count(upper => stays_apart(survey, settings, index, upper))
    invariant (found.passed == found.pairs) == (found.of(:blackouts) + found.of(:overlaps) == 0)
    invariant if found.of(:further_up) == 0 {
      every upper in done { survey.spares_cable(index, settings[index], upper) }
    }

    (blackouts, overlaps) = count_pair(edit sieve, charts, upstream, settings)
    found.findings[Int(Section.blackouts)] += blackouts
    found.findings[Int(Section.overlaps)] += overlaps
    found.findings[Int(Section.further_up)] += u32(
      sieve.probe.count_exposures(settings[index], upstream)
    )
    found.pairs += 1
    found.passed += u32(blackouts == 0 and overlaps == 0)
    at = upstream
    spec done = done + [upstream]
  }

  overloads = Int(site.overload(index, settings[index]) is not none)
  exposures = sieve.probe.count_exposures(settings[index], index)
  found.findings[Int(Section.unprotected)] = u32(exposures + overloads)
  loads = Int(unwanted.excess_load(sieve.probe.survey, index, settings[index]) is not none)
  found.findings[Int(Section.unwanted)] = u32(loads + trips.of(index).size)
  found
}

simd fn count_batch(
  survey: Survey,
  charts: Charts,
  trips: Trips,
  start: Size,
  settings: [Size],
  edit counts: [Count],
) {
  proved require survey.site.lists(settings),
    charts.are_of(survey),
    trips.are_of(survey.site, settings),
    start + counts.size <= settings.size
  claim are_judged(counts, survey, settings, start)

  var sieve = Sieve(survey)
  for i in 0..counts.size {
    counts[i] = count(edit sieve, charts, trips, start + i, settings)
  }
}

// Whether these are the counts of the breakers from `start` on.
pub spec fn are_judged(counts: [Count], survey: Survey, settings: [Size], start: Size) -> Bool {
  every i, found in counts {
    Size.of(start + i) is some(index)
      and found.judges_pairs(survey, settings, index)
      and found.judges_cables(survey, settings, index)
      and (found.of(:unwanted) > 0 or stays_closed(survey, settings, index))
  }
}

// Returns a count for each breaker, where `settings` has the position of each.
pub fn count_all(survey: Survey, charts: Charts, trips: Trips, settings: [Size]) -> List<Count> {
  proved require survey.site.lists(settings),
    charts.are_of(survey),
    trips.are_of(survey.site, settings)
  claim result.size == survey.site.breakers.size and are_judged(result, survey, settings, 0)

  var counts = List.filled(settings.size, Count {})
  counts.parallel_chunks(128, (start, edit batch) => {
    invariant are_judged(counts[..min(start, counts.size)], survey, settings, 0)

    count_batch(survey, charts, trips, start, settings, edit batch)
  })

  counts
}

// Whether there are grounds to say that a breaker's faults spare every cable that they flow
// through, apart from those of the owners.
pub spec fn lists_exposed(survey: Survey, index: Size, position: Size, owners: [Size]) -> Bool {
  survey.spares_all_but(index, position, owners)
    and (owners.has(index) or survey.spares_cable(index, position, index))
}

fn fill_exposed(survey: Survey, start: Size, settings: [Size], edit exposed: [List<Size>]) {
  proved require start + exposed.size <= settings.size
  claim every i, owners in exposed {
    lists_exposed(survey, start + i, settings[start + i], owners)
  }

  var probe = Probe(survey)
  for i in 0..exposed.size {
    index = start + i
    probe.move_to(index)
    var owners = probe.exposed_above(settings[index])
    if probe.count_exposures(settings[index], index) > 0 { owners.push(index) }
    exposed[i] = owners
  }
}

// Returns, for each breaker, those whose cables its faults may outlast, which may include itself.
pub fn exposed_cables(survey: Survey, settings: [Size]) -> List<List<Size>> {
  claim result.size == settings.size
  claim every index, owners in result { lists_exposed(survey, index, settings[index], owners) }

  var exposed = List.filled(settings.size, List<Size>())
  exposed.parallel_chunks(128, (start, edit batch) => {
    invariant every index in 0..min(start, exposed.size) {
      lists_exposed(survey, index, settings[index], exposed[index])
    }

    fill_exposed(survey, start, settings, edit batch)
  })

  exposed
}

// Whether there are grounds to pass a whole station at some settings: every breaker stays apart
// from every one above it, protects its own cable and theirs, and has no unwanted trip.
pub spec fn is_sound(survey: Survey, settings: [Size]) -> Bool {
  every index, _ in survey.site.breakers {
    protects_cable(survey, settings, index)
      and spares_cables_above(survey, settings, index)
      and stays_closed(survey, settings, index)
      and every upstream in survey.site.upstreams(index) {
        stays_apart(survey, settings, index, upstream)
      }
  }
}

pub fn total(counts: [Count]) -> Size {
  counts.sum(found => Section.all.sum(section => found.of(section)))
}
