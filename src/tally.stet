// Counts what a check finds at some settings, without working out the details.
import ./chart { Charts }
import ./sieve { Sieve }
import ./survey { Survey }

pub table Section | title: Str {
  blackouts       | "Blackouts"
  overlaps        | "Other overlaps"
  unprotected     | "Unprotected"
}

// One breaker's findings in each section, its pairs, and how many of those are passed.
pub data Count { findings: [u32; 3] = [0; 3], pairs: u32 = 0, passed: u32 = 0 }

pub fn Count.of(self, section: Section) -> Size { @findings[Int(section)] }

inline fn count(edit sieve: Sieve, charts: Charts, index: Size, settings: [Size]) -> Count {
  site = sieve.probe.survey.site
  var found = Count {}, above = site.breakers[index].parent
  while above is some(upstream) {
    charted = charts.find(site.breakers[index].model, site.breakers[upstream].model)
    var is_passed = true
    for group in 0..sieve.group_count() {
      clashes = sieve.pair_clashes(charted, settings[index], upstream, settings[upstream], group)
      blackouts = sieve.blackouts(upstream, group)
      found.findings[Int(Section.blackouts)] += u32((clashes & blackouts).count_ones())
      found.findings[Int(Section.overlaps)] += u32((clashes & ~blackouts).count_ones())
      is_passed &= clashes == 0
    }

    (found.pairs, found.passed) = (found.pairs + 1, found.passed + u32(is_passed))
    above = site.breakers[upstream].parent
  }

  overloads = Int(site.overload(index, settings[index]) is not none)
  exposures = sieve.probe.count_exposures(settings[index])
  found.findings[Int(Section.unprotected)] = u32(exposures + overloads)
  found
}

simd fn count_batch(
  survey: Survey,
  charts: Charts,
  start: Size,
  settings: [Size],
  edit counts: [Count],
) {
  var sieve = Sieve(survey)
  for i, edit found in counts {
    sieve.move_to(start + i)
    found = count(edit sieve, charts, start + i, settings)
  }
}

// Returns a count for each breaker, where `settings` has the position of each.
pub fn count_all(survey: Survey, charts: Charts, settings: [Size]) -> List<Count> {
  var counts = List.filled(settings.size, Count {})
  counts.parallel_chunks(
    128,
    (start, edit batch) => count_batch(survey, charts, start, settings, edit batch),
  )
  counts
}

pub fn total(counts: [Count]) -> Size {
  counts.sum(found => Section.all.sum(section => found.of(section)))
}
