// The reports as they were before they were tuned: from whole verdicts, with a text for each
// finding.
import ./axis { Range }
import ./full_sweep { Verdict }
import ./equipment { Cable, Overload, Position }
import ./losses { Loss, Losses }
import ./plain
import ./station { Breaker, Station }
import ./suggest
import ./suggestion { Suggestion }
import ./verdict_helpers
import ./units { current_text }
import ./zone { Clash }

table Section | title: Str {
  blackouts   | "Blackouts"
  overlaps    | "Other overlaps"
  unprotected | "Unprotected"
  further_up  | "Unprotected further up"
  unwanted    | "Unwanted trips"
}

// The headline has no numbers that a setting could change, so it identifies the finding. Only
// two starts of one breaker share one.
data Finding { section: Section, headline: Text, details: List<Text> }

fn range_text(range: Range) -> Text {
  (low, high) = (current_text(range.low), current_text(range.high))
  if low == high { low } else { "{low} to {high}" }
}

fn time_text(seconds: F32) -> Text { units.time_text(F64(seconds)) }

fn clash_details(breaker: Breaker, clash: Clash, other_side: Str) -> List<Text> {
  worst = clash.worst
  own_side = if worst.first.is_finite() {
    "may take {time_text(worst.first)}"
  } else {
    "may never trip"
  }

  [
    "Faults of {clash.ranges.map(range_text).join(", and ")}.",
    "Worst at {current_text(worst.current)}: {breaker.name} {own_side}{other_side}.",
  ]
}

fn overlap(
  site: Station,
  breaker: Breaker,
  upstream: Breaker,
  clash: Clash,
  loss: Loss,
) -> Finding {
  cut_off = if loss.is_blackout() {
    "every circuit"
  } else {
    "{loss.dark} of {loss.total} circuits"
  }

  Finding {
    section: if loss.is_blackout() { :blackouts } else { :overlaps },
    headline: "With {site.arrangements[clash.arrangement].name}, a fault below {breaker.name} may trip {upstream.name} and cut off {cut_off}.",
    details: clash_details(
      breaker,
      clash,
      ", and {upstream.name} may trip in {time_text(clash.worst.second)}",
    ),
  }
}

fn exposure(site: Station, index: Size, clash: Clash) -> Finding {
  breaker = site.breakers[index]
  (harm, limit) = match site.cable(index) {
    some(cable) => (
      "may overheat its cable, {cable.name}",
      ", and the cable lasts {time_text(clash.worst.second)}",
    )
    none => (Text("may not trip it"), Text(""))
  }

  Finding {
    section: :unprotected,
    headline: "With {site.arrangements[clash.arrangement].name}, a fault below {breaker.name} {harm}.",
    details: clash_details(breaker, clash, limit),
  }
}

fn exposure_above(site: Station, breaker: Breaker, upstream: Size, clash: Clash) -> Finding {
  cable = site.cable(upstream) else panic("only a cable can be exposed")
  Finding {
    section: :further_up,
    headline: "With {site.arrangements[clash.arrangement].name}, a fault below {breaker.name} may overheat the cable of {site.breakers[upstream].name}, {cable.name}.",
    details: clash_details(breaker, clash, ", and the cable lasts {time_text(clash.worst.second)}"),
  }
}

fn overload(breaker: Breaker, position: Position, cable: Cable, reason: Overload) -> Finding {
  detail = match reason {
    :rated_too_high => "{breaker.name} is rated {current_text(position.rating)}, which is above"
    :trips_too_late => {
      pickup = current_text(position.band.latest.first().current)
      "{breaker.name} is only sure to trip at {pickup}, which is over 1.45 times"
    }
  }

  Finding {
    section: :unprotected,
    headline: "An overload below {breaker.name} may overheat its cable, {cable.name}.",
    details: ["{detail} the cable's {current_text(cable.rating)}."],
  }
}

fn unwanted_trips(site: Station, index: Size) -> List<Finding> {
  (breaker, position) = (site.breakers[index], site.position(index))
  var found = List<Finding>()
  (owner, load) = plain.largest_load_fed(site, index)
  if position.rating < load and owner == index {
    found.push(Finding {
      section: :unwanted,
      headline: "The load of {breaker.name} may trip it.",
      details: [
        "{breaker.name} is rated {current_text(position.rating)}, which is below its load of {current_text(load)}.",
      ],
    })
  } else if position.rating < load {
    found.push(Finding {
      section: :unwanted,
      headline: "The load of {site.breakers[owner].name} may trip {breaker.name}.",
      details: [
        "{breaker.name} is rated {current_text(position.rating)}, which is below that load of {current_text(load)}.",
      ],
    })
  }

  for start in site.starts {
    (current, earliest) = verdict_helpers.trip_on(site, start, index, position) else continue
    length = units.time_text(F64(start.time) / 1e6)
    found.push(Finding {
      section: :unwanted,
      headline: "Starting {site.breakers[start.breaker].name} may trip {breaker.name}.",
      details: [
        "{breaker.name} carries {current_text(current)} for {length}, and may trip in {time_text(earliest)}.",
      ],
    })
  }

  found
}

fn findings(site: Station, verdicts: [Verdict]) -> List<Finding> {
  var found = List<Finding>()
  losses = Losses(site)
  for index, verdict in verdicts {
    breaker = site.breakers[index]
    for pair in verdict.pairs {
      for clash in pair.overlaps {
        loss = losses.of(clash.arrangement, pair.upstream)
        found.push(overlap(site, breaker, site.breakers[pair.upstream], clash, loss))
      }

      for clash in pair.exposures {
        found.push(exposure_above(site, breaker, pair.upstream, clash))
      }
    }

    for clash in verdict.protection.exposures { found.push(exposure(site, index, clash)) }
    if verdict.protection.overload is some(reason) and site.cable(index) is some(cable) {
      found.push(overload(breaker, site.position(index), cable, reason))
    }

    found.append(unwanted_trips(site, index))
  }

  found
}

fn sections_text(found: [Finding]) -> Text {
  var text = ""
  for section in Section.all {
    listed = found.filter(finding => finding.section == section)
    if listed.is_empty() { continue }

    text.add("{section.title}: {listed.size}\n")
    for finding in listed {
      text.add("  {finding.headline}\n")
      for detail in finding.details { text.add("    {detail}\n") }
    }

    text.add("\n")
  }

  text
}

fn totals_text(site: Station, verdicts: [Verdict]) -> Text {
  pairs = verdicts.sum(verdict => verdict.pairs.size)
  passed = verdicts.sum(verdict => verdict.pairs.count(pair => pair.is_passed()))
  var cables = 0, protected = 0
  for index, breaker in site.breakers {
    if breaker.cable is none { continue }
    cables += 1
    is_exposed = verdicts.any(verdict => {
      verdict.pairs.any(pair => pair.upstream == index and not pair.exposures.is_empty())
    })

    if verdicts[index].protection.is_complete() and not is_exposed { protected += 1 }
  }

  no_cable = site.breakers.size - cables
  note = if no_cable == 0 {
    Text("")
  } else {
    " (none is given for {no_cable.with_noun("breaker", "breakers")})"
  }

  var text = """
    Pairs passed: {passed} of {pairs}, with a margin of {units.time_text(units.to_float(site.margin))}
    Cables protected: {protected} of {cables}{note}

    """
  if site.starts.size > 0 {
    ridden = site.starts.count(start => {
      ([start.breaker] + site.above(start.breaker)).all(
        at => verdict_helpers.trip_on(site, start, at, site.position(at)) is none
      )
    })

    text.add("Starts passed: {ridden} of {site.starts.size}\n")
  }

  text + "Currents evaluated: {verdicts.sum(verdict => verdict.currents_tested).with_commas()}\n"
}

pub fn of_check(site: Station, verdicts: [Verdict]) -> Text {
  sections_text(findings(site, verdicts)) + totals_text(site, verdicts)
}

fn changes_text(site: Station, suggestion: Suggestion) -> Text {
  var text = "Suggested settings, for review: {suggestion.changes.size}\n"
  for change in suggestion.changes {
    breaker = site.breakers[change.breaker]
    (from, to) = (site.position(change.breaker), site.positions(change.breaker)[change.position])
    text.add("  Set {breaker.name} to {to.name} (now {from.name}).\n")
    if to.rating < from.rating and breaker.load is none {
      text.add("    No load is given for it. Check that {current_text(to.rating)} is enough.\n")
    }

    if breaker.cable is none {
      text.add("    No cable is given for it. Check that what it feeds is still protected.\n")
    }
  }

  for change in suggestion.withheld {
    (name, positions) = (site.breakers[change.breaker].name, site.positions(change.breaker))
    text.add(
      "  Left {name} at {site.position(change.breaker).name}. Position {positions[change.position].name} would protect the cables, but may trip on a start.\n"
    )
  }

  var rare = ""
  for arrangement in site.arrangements {
    if arrangement.is_rare { rare.add(", {arrangement.name}") }
  }

  if rare != "" { text.add("  Treated as rare: {rare[2..]}.\n") }

  if not suggestion.is_exact {
    text.add("  There were too many combinations to try them all, so better settings may exist.\n")
  }

  text
}

// `before` has the verdicts at the present settings, and `after` those at the suggested ones.
pub fn of_suggestion(
  site: Station,
  suggestion: Suggestion,
  before: [Verdict],
  after: [Verdict],
) -> Text {
  changed = suggest.apply(site, suggestion.changes)
  known = findings(site, before).map(finding => finding.headline)
  var remaining = findings(changed, after)
  for edit finding in remaining {
    if finding.section is not :unwanted and not known.has(finding.headline) {
      finding.details.push("The suggested settings add this one.")
    }
  }

  outcome = if remaining.is_empty() {
    Text("Findings: {known.size} now, and none with these settings.")
  } else {
    "Findings: {known.size} now, and {remaining.size} with these settings, as follows."
  }

  "{changes_text(site, suggestion)}\n{outcome}\n\n{sections_text(remaining)}{totals_text(changed, after)}"
}
