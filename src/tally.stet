// Counts what a check finds at some settings, without working out the details.
import ./probe { Probe }
import ./survey { Survey }

pub table Section | title: Str {
  blackouts       | "Blackouts"
  overlaps        | "Other overlaps"
  unprotected     | "Unprotected"
}

// One breaker's findings in each section, its pairs, and how many of those are passed.
pub data Count { findings: [u32; 3] = [0; 3], pairs: u32 = 0, passed: u32 = 0 }

pub fn Count.of(self, section: Section) -> Size { @findings[Int(section)] }

fn count(edit probe: Probe, index: Size, settings: [Size]) -> Count {
  (site, losses) = (probe.survey.site, probe.survey.losses)
  var found = Count {}, above = site.breakers[index].parent
  probe.move_to(index)
  while above is some(upstream) {
    probe.against_breaker(settings[index], upstream, settings[upstream])
    var is_passed = true
    probe.each_clash(fault => {
      is_blackout = losses.of(fault.arrangement, upstream).is_blackout()
      found.findings[Int(if is_blackout { Section.blackouts } else { Section.overlaps })] += 1
      is_passed = false
    })

    (found.pairs, found.passed) = (found.pairs + 1, found.passed + u32(is_passed))
    above = site.breakers[upstream].parent
  }

  edit unprotected = found.findings[Int(Section.unprotected)]
  probe.against_deadline(settings[index], probe.deadline())
  probe.each_clash(_ => { unprotected += 1 })
  unprotected += u32(site.overload(index, settings[index]) is not none)
  found
}

// Returns a count for each breaker, where `settings` has the position of each.
pub fn count_all(survey: Survey, settings: [Size]) -> List<Count> {
  var counts = List.filled(settings.size, Count {})
  counts.parallel_chunks(128, (start, edit batch) => {
    var probe = Probe(survey)
    for i, edit found in batch { found = count(edit probe, start + i, settings) }
  })

  counts
}

pub fn total(counts: [Count]) -> Size {
  counts.sum(found => Section.all.sum(section => found.of(section)))
}
