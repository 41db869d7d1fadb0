// Counts what a check finds at some settings, without working out the details.
import ./chart { Charts, lanes }
import ./sieve { Sieve }
import ./survey { Survey }

pub table Section | title: Str {
  blackouts       | "Blackouts"
  overlaps        | "Other overlaps"
  unprotected     | "Unprotected"
}

// One breaker's findings in each section, its pairs, and how many of those are passed.
pub data Count { findings: [u32; 3] = [0; 3], pairs: u32 = 0, passed: u32 = 0 }

pub fn Count.of(self, section: Section) -> Size { @findings[Int(section)] }

simd fn count(edit sieve: Sieve, charts: Charts, index: Size, settings: [Size]) -> Count {
  site = sieve.probe.survey.site
  var found = Count {}, above = site.breakers[index].parent
  sieve.move_to(index)
  while above is some(upstream) {
    charted = charts.find(site.breakers[index].model, site.breakers[upstream].model)
    (block, lane) = (settings[upstream] / lanes, settings[upstream] % lanes)
    var wanted = [u8(0); lanes], is_passed = true
    for k in 0..lanes {
      wanted[k] = if k == lane { 255 } else { 0 }
    }

    for group in 0..sieve.group_count() {
      clashes = sieve.clashes(charted, settings[index], upstream, block, wanted, group)[lane]
      blackouts = sieve.blackouts(upstream, group)
      found.findings[Int(Section.blackouts)] += u32((clashes & blackouts).count_ones())
      found.findings[Int(Section.overlaps)] += u32((clashes & ~blackouts).count_ones())
      is_passed &= clashes == 0
    }

    (found.pairs, found.passed) = (found.pairs + 1, found.passed + u32(is_passed))
    above = site.breakers[upstream].parent
  }

  sieve.probe.against_deadline(settings[index], sieve.probe.deadline())
  overloads = Int(site.overload(index, settings[index]) is not none)
  exposures = if sieve.probe.is_clear() { 0 } else { sieve.probe.count_clashes() }
  found.findings[Int(Section.unprotected)] = u32(exposures + overloads)
  found
}

// Returns a count for each breaker, where `settings` has the position of each.
pub fn count_all(survey: Survey, charts: Charts, settings: [Size]) -> List<Count> {
  var counts = List.filled(settings.size, Count {})
  counts.parallel_chunks(128, (start, edit batch) => {
    var sieve = Sieve(survey)
    for i, edit found in batch { found = count(edit sieve, charts, start + i, settings) }
  })

  counts
}

pub fn total(counts: [Count]) -> Size {
  counts.sum(found => Section.all.sum(section => found.of(section)))
}
