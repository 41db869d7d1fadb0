// Puts findings into words. A report is made of parts that can be written side by side, and printed
// as they're ready, so a long one is never held whole.
import ./axis { Range }
import ./chart { Charts }
import ./currents
import ./equipment { Overload }
import ./loads { Load }
import ./losses { Loss }
import ./page { Phrase, put, put_amps, put_count, put_phrase, put_time }
import ./probe { Probe }
import ./station { Station }
import ./suggestion { Suggestion }
import ./survey { Survey }
import ./tally { Count, Section }
import ./units { current_text }
import ./unwanted { Trip, Trips }
import ./vetting

// A part is some finished text, or one section's findings for the breakers start..end.
pub type Part = text(Text) | findings(Section, start: Size, end: Size)

// It's about the station at `settings`. If those are suggested ones, `present` has what they'd
// replace.
pub type Report {
  pub readonly survey: read Survey,
  pub readonly settings: List<Size>,
  present: List<Size>?,
  counts: List<Count>,
  trips: Trips,
  openings: List<Phrase>,
  pub readonly parts: List<Part>,
}
  // Every breaker is judged at those settings, and each of its findings is in a part.
  claim @counts.size == @survey.site.breakers.size
  claim tally.are_judged(@counts, @survey, @settings, 0)
  claim every section: Section { lists_findings(@parts, section, @counts) }

spec fn has_part_for(parts: [Part], section: Section, index: Int) -> Bool {
  any part in parts {
    part is :findings(listed, start, end) and listed == section and start <= index < end
  }
}

spec fn lists_findings(parts: [Part], section: Section, counts: [Count]) -> Bool {
  every index, count in counts {
    count.of(section) == 0 or has_part_for(parts, section, index)
  }
}

// A part holds about this many findings, which is about 128 KB.
pub const usual_part_size = 640

fn section_parts(section: Section, counts: [Count], part_size: Size) -> List<Part> {
  claim lists_findings(result, section, counts)

  listed = counts.sum(count => count.of(section))
  if listed == 0 { return [] }

  var parts: List<Part> = [:text("{section.title}: {listed}\n")], start: Size = 0, held: Size = 0
  for index, count in counts {
    invariant start <= index and (index < counts.size or start == index)
    invariant every earlier in 0..start { has_part_for(parts, section, earlier) }

    held += count.of(section)
    if held >= part_size or index == counts.size - 1 {
      parts.push(:findings(section, start, index + 1))
      (start, held) = (index + 1, 0)
    }
  }

  parts.push(:text("\n"))
  parts
}

// `heading` comes before the findings.
fn Report.new(
  survey: Survey,
  take settings: List<Size>,
  take present: List<Size>?,
  take counts: List<Count>,
  take trips: Trips,
  take heading: List<Part>,
  part_size: Size,
) -> Report {
  from survey
  proved require counts.size == survey.site.breakers.size,
    tally.are_judged(counts, survey, settings, 0),
    trips.are_of(survey.site, settings)
  claim identical(result.survey, survey)
    and result.settings == settings
    and heading.is_prefix_of(result.parts)

  var parts = heading
  parts.append(section_parts(:blackouts, counts, part_size))
  parts.append(section_parts(:overlaps, counts, part_size))
  parts.append(section_parts(:unprotected, counts, part_size))
  parts.append(section_parts(:further_up, counts, part_size))
  parts.append(section_parts(:unwanted, counts, part_size))
  parts.push(:text(totals_text(survey, settings, counts, trips)))
  openings = survey.site.arrangements.map(arrangement => {
    Phrase(["  With ", arrangement.name, ", a fault below "])
  })

  Report { survey, settings, present, counts, trips, openings, parts }
}

// Returns whether there's a finding about each breaker's cable, from its own zone or one below.
fn find_unprotected(survey: Survey, settings: [Size], counts: [Count]) -> List<Bool> {
  var is_unprotected = counts.map(count => count.of(:unprotected) > 0), probe = Probe(survey)
  for index, count in counts {
    if count.of(:further_up) == 0 { continue }
    probe.move_to(index)
    for owner in probe.exposed_above(settings[index]) { is_unprotected[owner] = true }
  }

  is_unprotected
}

fn totals_text(survey: Survey, settings: [Size], counts: [Count], trips: Trips) -> Text {
  // A start is only counted as passed if its own breaker and every one above it ride through it.
  proved require trips.are_of(survey.site, settings)

  site = survey.site
  pairs = counts.sum(count => Int(count.pairs))
  passed = counts.sum(count => Int(count.passed))
  is_unprotected = find_unprotected(survey, settings, counts)
  var cables = 0, protected = 0
  for index, breaker in site.breakers {
    if breaker.cable is none { continue }
    cables += 1
    if not is_unprotected[index] { protected += 1 }
  }

  no_cable = site.breakers.size - cables
  note = if no_cable == 0 {
    Text("")
  } else {
    " (none is given for {no_cable.with_noun("breaker", "breakers")})"
  }

  starts = if site.starts.is_empty() {
    Text("")
  } else {
    "Starts passed: {trips.passed} of {site.starts.size}\n"
  }

  """
    Pairs passed: {passed} of {pairs}, with a margin of {units.time_text(units.to_float(site.margin))}
    Cables protected: {protected} of {cables}{note}
    {starts}Currents evaluated: {currents.count_all(survey).with_commas()}

    """
}

pub fn of_check(survey: Survey, part_size: Size = usual_part_size) -> Report {
  claim identical(result.survey, survey) and result.settings == survey.site.settings()

  settings = survey.site.settings()
  trips = Trips(survey.site, settings)
  counts = tally.count_all(survey, Charts(survey, :one_setting), trips, settings)
  Report(survey, settings, none, counts, trips, [], part_size)
}

fn changes_text(site: Station, suggestion: Suggestion) -> Text {
  var text = "Suggested settings, for review: {suggestion.changes.size}\n"
  for change in suggestion.changes {
    breaker = site.breakers[change.breaker]
    (from, to) = (site.position(change.breaker), site.positions(change.breaker)[change.position])
    text.add("  Set {breaker.name} to {to.name} (now {from.name}).\n")
    if to.rating < from.rating and breaker.load is none {
      text.add("    No load is given for it. Check that ")
      text.add("{current_text(to.rating)} is enough.\n")
    }

    if breaker.cable is none {
      text.add("    No cable is given for it. Check that what it feeds is still protected.\n")
    }
  }

  for change in suggestion.withheld {
    (from, to) = (site.position(change.breaker), site.positions(change.breaker)[change.position])
    text.add("  Left {site.breakers[change.breaker].name} at {from.name}. ")
    text.add("Position {to.name} would protect the cables, but may trip on a start.\n")
  }

  rare = site.arrangements.filter_map(found => if found.is_rare { found.name[..] } else { none })
  if not rare.is_empty() { text.add("  Treated as rare: {rare.join(", ")}.\n") }

  if not suggestion.is_exact {
    text.add("  There were too many combinations to try them all, so better settings may exist.\n")
  }

  text
}

pub fn of_suggestion(
  survey: Survey,
  charts: Charts,
  suggestion: Suggestion,
  part_size: Size = usual_part_size,
) -> Report {
  from survey
  proved require charts.are_of(survey)

  // No setting is put in a report unless it's safe, wherever it came from.
  proved require vetting.meets_suggestion_spec(survey, suggestion)

  // What would remain is judged at exactly the settings that the report opens with.
  claim identical(result.survey, survey) and suggestion.leads_to(survey.site, result.settings)
  claim result.parts.first() is some(:text(text)) and text == changes_text(survey.site, suggestion)

  (present, settings) = (survey.site.settings(), suggestion.settings(survey.site))
  known = tally.total(tally.count_all(survey, charts, Trips(survey.site, present), present))
  trips = Trips(survey.site, settings)
  counts = tally.count_all(survey, charts, trips, settings)
  outcome = match tally.total(counts) {
    0 => Text("Findings: {known} now, and none with these settings.")
    left => "Findings: {known} now, and {left} with these settings, as follows."
  }

  heading: List<Part> = [:text(changes_text(survey.site, suggestion)), :text("\n{outcome}\n\n")]
  Report(survey, settings, present, counts, trips, heading, part_size)
}

pub fn Report.is_clear(self) -> Bool {
  claim result == every count in @counts { count.is_clear() }
  claim if result { tally.is_sound(@survey, @settings) }

  @counts.all(count => count.is_clear())
}

// The text of one part so far is page[..end]. `now` compares the curves at the report's settings,
// and `before` at the present ones, if `is_changed` says that those are different. The phrases are
// those that all the findings of a comparison share.
type Writer {
  now: Probe,
  before: Probe,
  is_changed: Bool = false,
  subject: Phrase = Phrase([]),
  own_side: Phrase = Phrase([]),
  other_side: Phrase = Phrase([]),
  page: List<u8> = [],
  end: Size = 0,
}

const added_note = "    The suggested settings add this one.\n"

// Puts a range without its last unit. If its ends look the same, it's shown as one current.
inline fn put_range(edit text: [u8], start: Size, range: Range) -> Size {
  low_end = put_amps(edit text, start, range.low)
  high = put(edit text, low_end, " A to ")
  end = put_amps(edit text, high, range.high)
  is_narrow = (range.high - range.low) * 100 <= range.high
  if is_narrow and text[start..low_end] == text[high..end] { low_end } else { end }
}

// Adds a finding about a clash. `loss` is what it would cut off, if it's an overlap.
simd fn Writer.add_clash(edit self, opening: Phrase, faults: Range, loss: Loss?) {
  worst = @now.worst(faults)
  is_added = @is_changed and not @before.clashes_in(faults)
  phrases = opening.size + @subject.size + @own_side.size + @other_side.size
  room = @end + phrases + (8 + 2 * @now.run_count()) * page.number_room
  if room > @page.size { @page.grow_to(room + 16_384, 0) }

  edit text = @page[..]
  var at = put_phrase(edit text, @end, opening)
  at = put_phrase(edit text, at, @subject)
  if loss is some(circuits) {
    if circuits.is_blackout() {
      at = put(edit text, at, "every circuit")
    } else {
      at = put_count(edit text, at, circuits.dark)
      at = put(edit text, at, " of ")
      at = put_count(edit text, at, circuits.total)
      at = put(edit text, at, " circuits")
    }
  }

  ranges = put(edit text, at, ".\n    Faults of ")
  at = ranges
  @now.each_range(faults, range => {
    if at > ranges { at = put(edit text, at, " A, and ") }
    at = put_range(edit text, at, range)
  })

  at = put(edit text, at, " A.\n    Worst at ")
  at = put_amps(edit text, at, worst.current)
  at = put_phrase(edit text, at, @own_side)
  if worst.first.is_finite() {
    at = put(edit text, at, "take ")
    at = put_time(edit text, at, worst.first)
  } else {
    at = put(edit text, at, "never trip")
  }

  if @other_side.size > 0 {
    at = put_phrase(edit text, at, @other_side)
    at = put_time(edit text, at, worst.second)
  }

  at = put(edit text, at, ".\n")
  @end = if is_added { put(edit text, at, added_note) } else { at }
}

fn Writer.add(edit self, text: Str) {
  @page.grow_to(@end + text.size, 0)
  @end = put(edit @page, @end, text)
}

fn overload_text(site: Station, index: Size, setting: Size, reason: Overload) -> Text {
  (name, position) = (site.breakers[index].name[..], site.positions(index)[setting])
  cable = site.cable(index) else panic("only a cable can be overloaded")
  detail = match reason {
    :rated_too_high => "{name} is rated {current_text(position.rating)}, which is above"
    :trips_too_late => {
      pickup = current_text(position.band.latest.first().current)
      "{name} is only sure to trip at {pickup}, which is over 1.45 times"
    }
  }

  """
      An overload below {name} may overheat its cable, {cable.name}.
        {detail} the cable's {current_text(cable.rating)}.

    """
}

fn load_text(site: Station, index: Size, setting: Size, load: Load) -> Text {
  (name, rating) = (site.breakers[index].name[..], site.positions(index)[setting].rating)
  (tripped, whose) = if load.breaker == index { ("it", "its") } else { (name, "that") }
  """
      The load of {site.breakers[load.breaker].name} may trip {tripped}.
        {name} is rated {current_text(rating)}, which is below {whose} load of {current_text(load.current)}.

    """
}

fn trip_text(site: Station, trip: Trip) -> Text {
  (name, start) = (site.breakers[trip.carrier].name[..], site.starts[trip.start])
  (length, earliest) =
    (units.time_text(units.to_float(start.time)), units.time_text(F64(trip.earliest)))
  """
      Starting {site.breakers[start.breaker].name} may trip {name}.
        {name} carries {current_text(trip.current)} for {length}, and may trip in {earliest}.

    """
}

spec fn findings_written() -> Int {
  Writer.add_clash.calls.size
    + overload_text.calls.size
    + load_text.calls.size
    + trip_text.calls.size
}

// Adds a breaker's blackouts, or else its other overlaps.
simd fn Report.add_overlaps(self, edit writer: Writer, index: Size, section: Section) {
  claim if succeeds { findings_written() == @counts[index].of(section) }

  site = @survey.site
  var above = site.breakers[index].parent, left = @counts[index].of(section)
  while left > 0 and above is some(upstream) {
    invariant findings_written() + left == @counts[index].of(section)

    above = site.breakers[upstream].parent
    writer.now.against_breaker(@settings[index], upstream, @settings[upstream])
    if writer.now.is_clear() { continue }

    writer.now.find_runs()
    (name, upper_name) = (site.breakers[index].name[..], site.breakers[upstream].name[..])
    writer.subject.set([name, " may trip ", upper_name, " and cut off "])
    writer.other_side.set([", and ", upper_name, " may trip in "])
    if @present is some(present) {
      writer.is_changed =
        present[index] != @settings[index] or present[upstream] != @settings[upstream]
      if writer.is_changed {
        writer.before.against_breaker(present[index], upstream, present[upstream])
      }
    }

    for at in 0..writer.now.tested.faults.size {
      invariant findings_written() + left == @counts[index].of(section)

      fault = copy writer.now.tested.faults[at]
      loss = @survey.losses.of(fault.arrangement, upstream)
      if loss.is_blackout() == (section is :blackouts) and writer.now.clashes_in(fault.range) {
        writer.add_clash(@openings[fault.arrangement], fault.range, loss)
        left -= 1
      }
    }
  }

  if left > 0 { panic("each overlap that was counted is found again") }
}

fn Report.present_setting(self, index: Size) -> Size {
  if @present is some(settings) { settings[index] } else { @settings[index] }
}

// Adds the faults below a breaker that may outlast `owner`'s cable, and returns how many there are.
fn Report.add_exposures(self, edit writer: Writer, index: Size, owner: Size) -> Size {
  claim if succeeds { findings_written() == result }

  (site, setting, present) = (@survey.site, @settings[index], @present_setting(index))
  (name, owner_name) = (site.breakers[index].name[..], site.breakers[owner].name[..])
  if site.cable(owner) is some(cable) {
    if owner == index {
      writer.subject.set([name, " may overheat its cable, ", cable.name])
    } else {
      writer.subject.set([name, " may overheat the cable of ", owner_name, ", ", cable.name])
    }

    writer.other_side.set([", and the cable lasts "])
  } else {
    writer.subject.set([name, " may not trip it"])
    writer.other_side.set([])
  }

  writer.now.against_cable(setting, owner)
  writer.now.find_runs()
  writer.is_changed = present != setting
  if writer.is_changed { writer.before.against_cable(present, owner) }

  floor = site.harmless_current(index, owner)
  var written: Size = 0
  for at in 0..writer.now.tested.faults.size {
    fault = copy writer.now.tested.faults[at]
    range = writer.now.tested.part_above(fault.range, floor) else continue
    if writer.now.clashes_in(range) {
      writer.add_clash(@openings[fault.arrangement], range, none)
      written += 1
    }
  }

  written
}

fn Report.add_further_up(self, edit writer: Writer, index: Size) {
  claim if succeeds { findings_written() == @counts[index].of(:further_up) }

  var written = 0
  for owner in writer.now.exposed_above(@settings[index]) {
    invariant findings_written() == written

    written += @add_exposures(edit writer, index, owner)
  }

  if written != @counts[index].of(:further_up) {
    panic("each finding that was counted is found again")
  }
}

fn Report.add_unprotected(self, edit writer: Writer, index: Size) {
  claim if succeeds { findings_written() == @counts[index].of(:unprotected) }

  (site, setting) = (@survey.site, @settings[index])
  var written = @add_exposures(edit writer, index, index)
  if site.overload(index, setting) is some(reason) {
    writer.add(overload_text(site, index, setting, reason))
    if site.overload(index, @present_setting(index)) is none { writer.add(added_note) }
    written += 1
  }

  if written != @counts[index].of(:unprotected) {
    panic("each finding that was counted is found again")
  }
}

// A suggestion never adds one of these, so none has the note that it does.
fn Report.add_unwanted(self, edit writer: Writer, index: Size) {
  claim if succeeds { findings_written() == @counts[index].of(:unwanted) }

  (site, setting) = (@survey.site, @settings[index])
  var written = 0
  if unwanted.excess_load(@survey, index, setting) is some(load) {
    writer.add(load_text(site, index, setting, load))
    written += 1
  }

  for trip in @trips.of(index) {
    writer.add(trip_text(site, trip))
    written += 1
  }

  if written != @counts[index].of(:unwanted) {
    panic("each finding that was counted is found again")
  }
}

pub fn Report.text(self, part: Part) -> List<u8> {
  // It writes as many findings as were counted.
  claim if succeeds and part is :findings(section, start, end) {
    findings_written() == @counts[start..end].sum(count => count.of(section))
  }

  (section, start, end) = match part {
    :text(text) => return copy text.bytes
    :findings(section, start, end) => (section, start, end)
  }

  var writer = Writer { now: Probe(@survey), before: Probe(@survey) }
  writer.page.reserve_exact(@counts[start..end].sum(count => count.of(section)) * 240 + 20_000)
  for index in start..end {
    invariant findings_written() == @counts[start..index].sum(count => count.of(section))

    if @counts[index].of(section) == 0 { continue }

    writer.own_side.set([" A: ", @survey.site.breakers[index].name, " may "])
    writer.now.move_to(index)
    if @present is not none { writer.before.move_to(index) }
    match section {
      :blackouts | :overlaps => @add_overlaps(edit writer, index, section)
      :unprotected => @add_unprotected(edit writer, index)
      :further_up => @add_further_up(edit writer, index)
      :unwanted => @add_unwanted(edit writer, index)
    }
  }

  writer.page.truncate(writer.end)
  take writer.page
}
