// Puts findings into words. A report is made of parts that can be written side by side, and printed
// as they're ready, so a long one is never held whole.
import ./axis { Range }
import ./chart { Charts }
import ./currents
import ./equipment { Overload }
import ./probe { Probe }
import ./station { Fault, Loss, Station }
import ./suggest { Suggestion }
import ./survey { Survey }
import ./tally { Count, Section }
import ./units { add_amps, add_time, current_text }
import ./zone { Sample }

// A part is some finished text, or one section's findings for the breakers start..end.
pub type Part = text(Text) | findings(Section, start: Size, end: Size)

// It's about the station at `settings`. If those are suggested ones, `present` has what they'd
// replace.
pub type Report {
  survey: read Survey,
  settings: List<Size>,
  present: List<Size>?,
  counts: List<Count>,
  pub readonly parts: List<Part> = [],
}

// A part holds about this many findings, which is about 128 KB.
pub const usual_part_size = 640

fn Report.add_sections(edit self, part_size: Size) {
  for section in Section.all {
    listed = @counts.sum(count => count.of(section))
    if listed == 0 { continue }

    @parts.push(:text("{section.title}: {listed}\n"))
    var start: Size = 0, held: Size = 0
    for index, count in @counts {
      held += count.of(section)
      if held >= part_size or index == @counts.size - 1 {
        @parts.push(:findings(section, start, index + 1))
        (start, held) = (index + 1, 0)
      }
    }

    @parts.push(:text("\n"))
  }

  @parts.push(:text(totals_text(@survey, @counts)))
}

fn totals_text(survey: Survey, counts: [Count]) -> Text {
  site = survey.site
  pairs = counts.sum(count => Int(count.pairs))
  passed = counts.sum(count => Int(count.passed))
  var cables = 0, protected = 0
  for index, breaker in site.breakers {
    if breaker.cable is none { continue }
    cables += 1
    if counts[index].of(:unprotected) == 0 { protected += 1 }
  }

  no_cable = site.breakers.size - cables
  note = if no_cable == 0 {
    Text("")
  } else {
    " (none is given for {no_cable.with_noun("breaker", "breakers")})"
  }

  """
    Pairs passed: {passed} of {pairs}, with a margin of {units.time_text(units.to_float(site.margin))}
    Cables protected: {protected} of {cables}{note}
    Currents evaluated: {currents.count_all(survey).with_commas()}

    """
}

pub fn of_check(survey: Survey, part_size: Size = usual_part_size) -> Report {
  settings = survey.site.settings()
  counts = tally.count_all(survey, Charts(survey, :one_setting), settings)
  var report = Report { survey, settings, present: none, counts }
  report.add_sections(part_size)
  report
}

fn changes_text(site: Station, suggestion: Suggestion) -> Text {
  var text = "Suggested settings, for review: {suggestion.changes.size}\n"
  for change in suggestion.changes {
    breaker = site.breakers[change.breaker]
    (from, to) = (site.position(change.breaker), site.positions(change.breaker)[change.position])
    text.add("  Set {breaker.name} to {to.name} (now {from.name}).\n")
    if to.rating < from.rating and breaker.load is none {
      text.add("    No load is given for it. Check that ")
      text.add("{current_text(to.rating)} is enough.\n")
    }
  }

  if not suggestion.is_exact {
    text.add("  There were too many combinations to try them all, so better settings may exist.\n")
  }

  text
}

pub fn of_suggestion(
  survey: Survey,
  charts: Charts,
  suggestion: Suggestion,
  part_size: Size = usual_part_size,
) -> Report {
  from survey

  present = survey.site.settings()
  var settings = copy present
  for change in suggestion.changes { settings[change.breaker] = change.position }

  known = tally.total(tally.count_all(survey, charts, present))
  counts = tally.count_all(survey, charts, settings)
  var report = Report { survey, settings, present, counts }
  outcome = if report.is_clear() {
    Text("Findings: {known} now, and none with these settings.")
  } else {
    "Findings: {known} now, and {tally.total(report.counts)} with these settings, as follows."
  }

  report.parts = [:text(changes_text(survey.site, suggestion)), :text("\n{outcome}\n\n")]
  report.add_sections(part_size)
  report
}

pub fn Report.is_clear(self) -> Bool { tally.total(@counts) == 0 }

// The text of one part so far. `now` compares the curves at the report's settings. `before` does at
// the present ones, if `is_changed` says that those are different.
type Writer {
  site: read Station,
  now: Probe,
  before: Probe,
  is_changed: Bool = false,
  out: List<u8> = [],
}

// Adds all that two findings about a clash have in common, up to what the other side does.
inline fn Writer.add_details(edit self, name: Str, faults: Range) -> Sample {
  var is_first = true
  @now.each_range(faults, range => {
    if is_first { @out.extend(".\n    Faults of ") } else { @out.extend(" A, and ") }
    is_first = false

    low = @out.size
    add_amps(edit @out, range.low)
    low_end = @out.size
    @out.extend(" A to ")
    high = @out.size
    add_amps(edit @out, range.high)

    // A range whose ends look the same is shown as one current. Most are too wide for that.
    if range.high - range.low <= range.high / 100 and @out[low..low_end] == @out[high..] {
      @out.truncate(low_end)
    }
  })

  worst = @now.worst(faults)
  @out.extend(" A.\n    Worst at ")
  add_amps(edit @out, worst.current)
  @out.extend(" A: ")
  @out.extend(name)
  if worst.first.is_finite() {
    @out.extend(" may take ")
    add_time(edit @out, worst.first)
  } else {
    @out.extend(" may never trip")
  }

  worst
}

const added_note = "    The suggested settings add this one.\n"

inline fn Writer.end_finding(edit self, faults: Range) {
  @out.extend(".\n")
  if @is_changed and not @before.clashes_in(faults) { @out.extend(added_note) }
}

inline fn Writer.add_opening(edit self, name: Str, fault: Fault) {
  @out.extend("  With ")
  @out.extend(@site.arrangements[fault.arrangement].name)
  @out.extend(", a fault below ")
  @out.extend(name)
}

simd fn Writer.add_overlap(edit self, name: Str, upper_name: Str, fault: Fault, loss: Loss) {
  @add_opening(name, fault)
  @out.extend(" may trip ")
  @out.extend(upper_name)
  if loss.is_blackout() {
    @out.extend(" and cut off every circuit")
  } else {
    @out.extend(" and cut off ")
    @out.extend_number(loss.dark, 10)
    @out.extend(" of ")
    @out.extend_number(loss.total, 10)
    @out.extend(" circuits")
  }

  worst = @add_details(name, fault.range)
  @out.extend(", and ")
  @out.extend(upper_name)
  @out.extend(" may trip in ")
  add_time(edit @out, worst.second)
  @end_finding(fault.range)
}

simd fn Writer.add_exposure(edit self, index: Size, fault: Fault) {
  site = @site
  name = site.breakers[index].name[..]
  @add_opening(name, fault)
  if site.cable(index) is some(cable) {
    @out.extend(" may overheat its cable, ")
    @out.extend(cable.name)
    worst = @add_details(name, fault.range)
    @out.extend(", and the cable lasts ")
    add_time(edit @out, worst.second)
  } else {
    @out.extend(" may not trip it")
    _ = @add_details(name, fault.range)
  }

  @end_finding(fault.range)
}

fn overload_text(site: Station, index: Size, setting: Size, reason: Overload) -> Text {
  (name, position) = (site.breakers[index].name[..], site.positions(index)[setting])
  cable = site.cable(index) else panic("only a cable can be overloaded")
  detail = match reason {
    :rated_too_high => "{name} is rated {current_text(position.rating)}, which is above"
    :trips_too_late => {
      pickup = current_text(position.band.latest.first().current)
      "{name} is only sure to trip at {pickup}, which is over 1.45 times"
    }
  }

  """
      An overload below {name} may overheat its cable, {cable.name}.
        {detail} the cable's {current_text(cable.rating)}.

    """
}

// Adds a breaker's blackouts, or else its other overlaps.
simd fn Report.add_overlaps(self, edit writer: Writer, index: Size, section: Section) {
  site = @survey.site
  var above = site.breakers[index].parent, left = @counts[index].of(section)
  while left > 0 and above is some(upstream) {
    above = site.breakers[upstream].parent
    writer.now.against_breaker(@settings[index], upstream, @settings[upstream])
    if writer.now.is_clear() { continue }

    writer.now.find_runs()
    if @present is some(present) {
      writer.is_changed =
        present[index] != @settings[index] or present[upstream] != @settings[upstream]
      if writer.is_changed {
        writer.before.against_breaker(present[index], upstream, present[upstream])
      }
    }

    for at in 0..writer.now.tested.faults.size {
      fault = copy writer.now.tested.faults[at]
      loss = @survey.losses.of(fault.arrangement, upstream)
      if loss.is_blackout() == (section is :blackouts) and writer.now.clashes_in(fault.range) {
        writer.add_overlap(site.breakers[index].name, site.breakers[upstream].name, fault, loss)
        left -= 1
      }
    }
  }
}

fn Report.add_unprotected(self, edit writer: Writer, index: Size) {
  (site, setting) = (@survey.site, @settings[index])
  present = if @present is some(settings) { settings[index] } else { setting }
  deadline = writer.now.deadline()
  writer.now.against_deadline(setting, deadline)
  writer.now.find_runs()
  writer.is_changed = present != setting
  if writer.is_changed { writer.before.against_deadline(present, deadline) }

  for at in 0..writer.now.tested.faults.size {
    fault = copy writer.now.tested.faults[at]
    if writer.now.clashes_in(fault.range) { writer.add_exposure(index, fault) }
  }

  reason = site.overload(index, setting) else return
  writer.out.extend(overload_text(site, index, setting, reason))
  if site.overload(index, present) is none { writer.out.extend(added_note) }
}

pub fn Report.text(self, part: Part) -> List<u8> {
  (section, start, end) = match part {
    :text(text) => return copy text.bytes
    :findings(section, start, end) => (section, start, end)
  }

  var writer = Writer { site: @survey.site, now: Probe(@survey), before: Probe(@survey) }
  writer.out.reserve_exact(@counts[start..end].sum(count => count.of(section)) * 256)
  for index in start..end {
    if @counts[index].of(section) == 0 { continue }

    writer.now.move_to(index)
    if @present is not none { writer.before.move_to(index) }
    if section is :unprotected {
      @add_unprotected(edit writer, index)
    } else {
      @add_overlaps(edit writer, index, section)
    }
  }

  take writer.out
}
