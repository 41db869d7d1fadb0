import random
import sim
import tasks
import ./full_sweep { Verdict }
import ./plain
import ./plain_report
import ./reader
import ./samples { each_small_station }
import ./suggest
import ./suggestion { Change }
import ./verdict_helpers
import ./zone

fn whole_text(report: Report) -> Text {
  report.parts.flat_map(part => report.text(part)).utf8_lossy()
}

fn has_no_findings(site: Station, verdicts: [Verdict]) -> Bool {
  for index, verdict in verdicts {
    if not verdict_helpers.is_clear(verdict)
        or verdict_helpers.count_unwanted(site, index, site.position(index)) > 0 {
      return false
    }
  }

  true
}

// The changes are random, so that they add findings of every kind.
fn expect_plain_reports(site: Station, steps: axis.StepsPerDecade, seed: u64) {
  var rng = random.new(seed), changes = List<Change>()
  for breaker in 0..site.breakers.size {
    position = rng.below(site.positions(breaker).size)
    if position != site.breakers[breaker].setting { changes.push(Change { breaker, position }) }
  }

  withheld = changes.first_items(rng.below(3))
  suggestion = Suggestion { changes, withheld, is_exact: rng.chance(0.5) }
  (surveyed, fine) = (Survey(site, steps), zone.grid_for(site, steps))
  before = verdict_helpers.judge_all(site, fine)
  after = verdict_helpers.judge_all(suggest.apply(site, changes), fine)

  checked = of_check(surveyed, 1 + rng.below(5))
  expect whole_text(checked) == plain_report.of_check(site, before)
  expect checked.is_clear() == has_no_findings(site, before)

  suggested =
    of_suggestion(surveyed, Charts(surveyed, :every_setting, 1), suggestion, 1 + rng.below(5))
  expect whole_text(suggested) == plain_report.of_suggestion(site, suggestion, before, after)
  expect suggested.is_clear() == has_no_findings(suggest.apply(site, changes), after)
}

test "a small station's reports are the plain ones, in parts of any size" (seed: u32) {
  expect_plain_reports(each_small_station(seed), each(3, 20), seed)
}

test "an extreme station's reports are the plain ones, with starts or without" (seed: u64) {
  (site, steps) = each(samples.extreme_station(seed), (samples.extreme_starts(seed).0, 3))
  expect_plain_reports(site, steps, seed)
}

test "the reports of a station with many positions and arrangements are the plain ones" {
  seed = each(0..4)
  expect_plain_reports(reader.read(samples.crowded_study(seed, 8)), 3, u64(seed))
}

test "every cable that a fault would overheat is named, and isn't counted as protected" (
  seed: Int,
) {
  site = reader.read(samples.study(seed))
  text = whole_text(of_check(Survey(site, 100)))
  var cables = 0, unnamed = 0
  for index in 0..site.breakers.size {
    cable = site.cable(index) else continue
    is_named = text.contains(", {cable.name}.\n")
    expect is_named or not plain.overheats(site, index)
    (cables, unnamed) = (cables + 1, unnamed + Int(not is_named))
  }

  expect text.contains("Cables protected: {unnamed} of {cables}")
}

// Writes one section of a report that has them all, with extra findings in the first breaker's
// count.
fn write_miscounted(section: Section, extra: u32) -> Size {
  site = reader.read(
    samples.polar_base.replace("size=16mm2", "size=2mm2").replace("load=110A", "load=130A")
  )
  surveyed = Survey(site, 10)
  var report = of_check(surveyed)
  report.counts[0].findings[Int(section)] += extra
  report.text(:findings(section, 0, site.breakers.size)).size
}

test "a finding that was counted is never left out in silence" {
  sim.allow_panics(1)
  section = each(Section.all)
  expect tasks.isolated(() => write_miscounted(section, 0)) > 0
  expect tasks.isolated(() => write_miscounted(section, 1)) fails _
}
