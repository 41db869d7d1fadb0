// Worked examples come first, and then each rule on random stations. Those have to be in this file,
// since it's only here that the tested claim of `suggest` is tried on their calls.
import ./axis { Axis }
import ./plain
import ./plain_search { Cost }
import ./plain_suggest
import ./reader
import ./verdict_helpers
import ./units { Microamps }
import ./samples {
  Kind, each_small_station, polar_base, short_main_cable, thin_link, with_drill_start,
}

fn suggested(study: Str) -> List<Text> {
  site = reader.read(study)
  suggest(site, 10).changes.map(change => {
    breaker = site.breakers[change.breaker]
    "{breaker.name} {site.positions(change.breaker)[change.position].name}"
  })
}

expect suggested(polar_base) == ["main 125A/0.3s", "science 63A/0.1s", "ice-drill 5x"]

test "two settings that only help together are both found" {
  // Delaying science by itself would trade its overlaps for a blackout.
  study = polar_base
    .replace("set=20x", "set=5x")
    .replace("breaker living    under=main ", "breaker living ")
  expect suggested(study) == ["main 125A/0.3s", "science 63A/0.1s"]
}

test "the ice drill isn't set to trip on its start" {
  expect suggested(with_drill_start("50A 1s")).has("ice-drill 5x")
  expect not suggested(with_drill_start("90A 1s")).has("ice-drill 5x")
}

test "a position is only named if nothing but a start bars it" {
  // The pump's fast position would save the link, and the hut's quick one would save it from the
  // hut's faults.
  study = thin_link
    .replace("model motor\n", "model motor\nposition fast curve=quick rating=16A\n")
    .replace("hut 500A", "hut 200A")
    .replace("cable=long-run", "cable=long-run\nstart 70A 1s")
  (hut, pump) = (0, 1)
  expect suggest(reader.read(study), 10).withheld == [Change { breaker: pump, position: 0 }]

  // Once the pump's faults spare the link, it no longer holds the hut.
  expect suggest(reader.read(study.replace("pump 150A 280A", "pump 150A 180A")), 10).withheld
    == [Change { breaker: hut, position: 0 }]
}

test "a delay that would end a blackout isn't suggested if the cable can't take it" {
  expect not suggested(short_main_cable).any(change => change.starts_with("main"))
}

test "a delay isn't suggested if a fault further down would then overheat the cable" {
  // The hut trips with the pump, and that's all that saves the link.
  expect suggested(thin_link.replace("set=patient", "set=quick")).is_empty()
}

test "a breaker is made quicker for the sake of a cable further up" {
  study = thin_link.replace("model motor\n", "model motor\nposition fast curve=quick rating=16A\n")
  expect suggested(study) == ["pump fast"]
  expect suggested(study.replace("set=patient", "set=quick")) == ["hut patient", "pump fast"]
}

// The pump's faults only outlast the link in a storm, and its fast position would save it.
const stormy_link = thin_link
  .replace("model motor\n", "model motor\nposition fast curve=quick rating=16A\n")
  .replace(
    "arrangement only",
    "arrangement calm\nfault hut 500A 900A\nfault pump 150A 180A\narrangement storm rare",
  )

test "a breaker is moved for a cable further up that's only unprotected in a rare arrangement" {
  expect suggested(stormy_link) == ["pump fast"]
  expect suggested(stormy_link.replace(" rare", "")) == ["pump fast"]
}

test "mending a cable for a rare arrangement lets its own breaker end an everyday blackout" {
  study = stormy_link.replace("set=patient", "set=quick")
  expect suggested(study) == ["hut patient", "pump fast"]

  // That's so even if the pump is off every day, and the blackout is the radio's.
  radio = study
      .replace("arrangement calm", "breaker radio under=hut model=motor set=fast\narrangement calm")
      .replace("fault pump 150A 180A", "off pump\nfault radio 150A 180A")
    + "\noff radio"
  expect suggested(radio) == ["hut patient", "pump fast"]
  expect suggested(radio.replace("pump 150A 280A", "pump 150A 180A")) == ["hut patient"]
}

test "two breakers are moved to protect a cable even if the search can't try them together" {
  // The hut's own faults outlast the link unless it's quick, and it can't be changed unless the
  // pump is.
  site = reader.read(stormy_link.replace("hut 500A", "hut 300A"))
  surveyed = Survey(site, 10)
  expect suggest_from(surveyed, Charts(surveyed, :every_setting), each(1, 100)).changes
    == [Change { breaker: 0, position: 0 }, Change { breaker: 1, position: 0 }]
}

test "a cable is protected in a rare arrangement even if that adds an everyday blackout" {
  // Only its quick position clears the storm's faults in time, and that trips with the pump.
  study = stormy_link
    .replace("storm rare\n  fault hut 500A", "storm rare\n  fault hut 300A")
    .replace("position fast curve=quick rating=16A\n", "")
    .replace("pump 150A 280A", "pump 150A 180A")
  expect suggested(study) == ["hut quick"]
  site = reader.read(study)
  verdicts =
    verdict_helpers.judge_all(apply(site, suggest(site, 10).changes), zone.grid_for(site, 10))
  expect verdicts[1].pairs[0].overlaps.any(clash => clash.arrangement == 0)
  expect verdict_helpers.judge_all(site, zone.grid_for(site, 10))[1].pairs[0].is_passed()
}

test "a position that's only unsafe in a rare arrangement still isn't suggested" {
  // The delay would end main's blackouts, and only two generators' faults are too much for its
  // cable.
  marked = short_main_cable.replace("arrangement two-generators", "arrangement two-generators rare")
  expect marked != short_main_cable
  expect not suggested(marked).any(change => change.starts_with("main"))
  expect suggested(marked.replace("size=8mm2", "size=16mm2")).has("main 125A/0.3s")
}

test "a breaker that's held and exposes a cable holds the one above it in turn" {
  // The riser outlasts the pump's trip, but not the hut's. A short delay would save every cable
  // that main saves now, and end its overlap with the radio.
  above = """
    curve delayed
      earliest 1.05x 2h, 1.2x 200s, 2.7x 30s, 2.7x 80ms, 25kA 80ms
      latest 1.3x 2h, 1.5x 200s, 3.3x 35s, 3.3x 140ms, 25kA 140ms
    model incomer
      position quick curve=quick rating=24A
      position delayed curve=delayed rating=24A
    cable riser size=4mm2 k=115 rating=32A
    breaker main model=incomer set=quick cable=riser
    breaker radio under=main model=motor set=slow
    breaker hut under=main
    """
  study = thin_link.replace("breaker hut", above) + "\nfault main 1kA 1kA\nfault radio 400A 500A"
  expect suggested(study) == ["main delayed"]
  expect suggested(study.replace("hut 500A", "hut 300A")).is_empty()
}

test "a breaker that's further up than an exposed cable has to go on saving it" {
  // The hut is too patient for the link, so main is all that saves it from the pump's faults.
  main = "cable riser size=4mm2 k=115 rating=32A\nbreaker main model=feeder set=quick cable=riser"
  study =
    thin_link.replace("breaker hut", "{main}\nbreaker hut under=main") + "\nfault main 1kA 1kA"
  expect suggested(study).is_empty()
  expect suggested(study.replace("pump 150A 280A", "pump 150A 180A")) == ["main patient"]
}

test "a position that's rated below the load isn't suggested" {
  study = polar_base.replace("rating=80A", "rating=50A")
  expect suggested(study).has("science 50A/0.1s")
  expect not suggested(study).any(change => change.starts_with("living"))
}

test "a breaker whose only safe position is a higher rating with no cable can't be moved" {
  // At 20 A the winch isn't sure to trip, and only the hut would. A delay would end their overlap.
  study = """
    curve keen
      earliest 1.05x 1h, 1.1x 5ms, 10kA 5ms
      latest 1.2x 1h, 1.3x 10ms, 10kA 10ms
    curve numb
      earliest 4x 1h, 5x 50ms, 10kA 50ms
      latest 5x 1h, 6x 90ms, 10kA 90ms
    model feeder
      position keen curve=keen rating=12A
      position numb curve=numb rating=12A
    model motor
      position numb curve=numb rating=10A
      position keen curve=keen rating=11A
    breaker hut model=feeder set=keen
    breaker winch under=hut model=motor set=numb
    arrangement only
      fault hut 900A 900A
      fault winch 20A 20A
    """
  expect suggested(study).is_empty()
  expect suggested(study.replace("rating=11A", "rating=10A")) == ["hut numb", "winch keen"]
}

test "a changed breaker protects its cable and carries its loads, by the plain version" (
  seed: Int,
) {
  site = each_small_station(seed)
  changes = suggest(site, 1).changes
  for index, breaker in apply(site, changes).breakers {
    is_changed = breaker.setting != site.breakers[index].setting
    expect is_changed == changes.any(change => change.breaker == index)
    if not is_changed { continue }

    position = site.positions(index)[breaker.setting]
    expect position.rating >= plain.largest_load_fed(site, index).1
    expect breaker.cable is not none or position.rating <= site.position(index).rating
    expect not plain.allows_overload(position, site.cable(index))
    for fault in site.faults(index) {
      expect plain.cable_share(position, site.cable(index), plain.probes(fault.range, [position]))
        < 1.0
    }
  }
}

// Whether a check reports a breaker's cable.
fn is_reported(verdicts: [full_sweep.Verdict], owner: Size) -> Bool {
  not verdicts[owner].protection.is_complete() or verdicts.any(verdict => {
    verdict.pairs.any(pair => pair.upstream == owner and not pair.exposures.is_empty())
  })
}

test "no fault anywhere overheats a changed breaker's cable, or one that was protected" (
  seed: Int,
  budget: u8,
) {
  site = each_small_station(seed)
  surveyed = Survey(site, 100)
  changes = suggest_from(surveyed, Charts(surveyed, :every_setting), budget).changes
  (before, changed) =
    (verdict_helpers.judge_all(site, zone.grid_for(site, 100)), apply(site, changes))
  for owner in 0..site.breakers.size {
    if changes.any(change => change.breaker == owner) or not is_reported(before, owner) {
      expect not plain.overheats(changed, owner)
    }
  }
}

// Returns the tested currents of a breaker's faults that could overheat `owner`'s cable.
fn threats(site: Station, index: Size, owner: Size, grid: Axis) -> List<Microamps> {
  below = Zone(site, index, grid)
  below.tested.currents.filter(current => {
    below.faults.any(fault => fault.range.low <= current <= fault.range.high)
      and (owner == index or (site.cable(owner) is some(cable) and current > cable.rating))
  })
}

fn expect_still_saved(site: Station, changed: Station) {
  grid = zone.grid_for(site, 10)
  for index in 0..site.breakers.size {
    if plain.is_saved_from_overload(site, index) {
      expect plain.is_saved_from_overload(changed, index)
    }

    for owner in plain.path(site, index) {
      for current in threats(site, index, owner, grid) {
        // Two times that nearly touch don't count as apart.
        if plain.saving_share(site, index, owner, current) < 0.9998 {
          expect plain.saving_share(changed, index, owner, current) < 1.0
        }
      }
    }
  }
}

test "a cable that's saved now is still saved, whichever Left lines are followed" (
  seed: Int,
  budget: u8,
) {
  site = each_small_station(seed)
  surveyed = Survey(site, 10)
  suggestion = suggest_from(surveyed, Charts(surveyed, :every_setting), budget)
  var sets: List<List<Change>> = [suggestion.changes]
  for change in suggestion.withheld { sets.append(sets.map(earlier => earlier + [change])) }
  for changes in sets { expect_still_saved(site, apply(site, changes)) }
}

test "a breaker that rides through a start now still does, by the plain version" (
  seed: Int,
  budget: u8,
) {
  site = each_small_station(seed)
  surveyed = Survey(site, 10)
  changed = apply(site, suggest_from(surveyed, Charts(surveyed, :every_setting), budget).changes)
  for start in site.starts {
    for carrier in plain.path(site, start.breaker) {
      if plain.start_share(site, start, carrier) < 0.9998 {
        expect plain.start_share(changed, start, carrier) < 1.0
      }
    }
  }
}

test "no change or Left line names a position that a load further down may trip" (seed: Int) {
  site = each_small_station(seed)
  suggestion = suggest(site, 1)
  for change in suggestion.changes + suggestion.withheld {
    (position, (_, load)) = (
      site.positions(change.breaker)[change.position],
      plain.largest_load_fed(site, change.breaker),
    )
    expect position.rating >= load
    expect not plain.trip_time(position.band.earliest, :earliest, load - 1).is_finite()
  }
}

fn exposes_above(verdict: full_sweep.Verdict) -> Bool {
  verdict.pairs.any(pair => not pair.exposures.is_empty())
}

// Counts what a check finds once the changes are made, apart from the rare arrangements' overlaps.
// It returns none if one of the changes is unsafe in any arrangement.
fn score(site: Station, changes: [Change], grid: Axis) -> Cost? {
  changed = apply(site, changes)
  verdicts = verdict_helpers.judge_all(changed, grid)
  var cost = Cost { changes: u32(changes.size) }
  for change in changes {
    breaker = changed.breakers[change.breaker]
    rating = changed.position(change.breaker).rating
    if rating < plain.largest_load_fed(site, change.breaker).1 { return none }
    if breaker.cable is none and rating > site.position(change.breaker).rating { return none }
    if plain_suggest.adds_trip(site, change.breaker, changed.position(change.breaker)) {
      return none
    }

    if is_reported(verdicts, change.breaker) or exposes_above(verdicts[change.breaker]) {
      return none
    }

    for index in 0..site.breakers.size {
      if site.above(index).has(change.breaker)
          and not changes.any(other => other.breaker == index)
          and not plain_suggest.still_backs_up(site, index, change.breaker, change.position, grid) {
        return none
      }
    }

    if rating != site.position(change.breaker).rating { cost.changed_ratings += 1 }
  }

  for index, verdict in verdicts {
    cost.unwanted += u32(verdict_helpers.count_unwanted(site, index, changed.position(index)))
    if not verdict.protection.is_complete() or exposes_above(verdict) { cost.unprotected += 1 }

    for pair in verdict.pairs {
      for clash in pair.overlaps {
        if site.arrangements[clash.arrangement].is_rare { continue }
        if plain.blacks_out(site, index, clash.arrangement) {
          cost.moot += 1
        } else if plain.blacks_out(site, pair.upstream, clash.arrangement) {
          cost.blackouts += 1
        } else {
          cost.overlaps += 1
        }
      }
    }
  }

  cost
}

fn every_set_of_changes(site: Station) -> List<List<Change>> {
  var sets: List<List<Change>> = [[]]
  for index, breaker in site.breakers {
    for earlier in copy sets {
      for position in 0..site.positions(index).size {
        if position != breaker.setting {
          sets.push(earlier + [Change { breaker: index, position }])
        }
      }
    }
  }

  sets
}

test "no other safe settings would give a better check" (seed: Int) {
  site = each_small_station(seed, count: 13)  // Trying every setting is slow.
  grid = zone.grid_for(site, 1)
  best = every_set_of_changes(site).filter_map(changes => score(site, changes, grid)).min()
  expect score(site, suggest(site, 1).changes, grid) == best
}

// Returns whether each breaker leaves a cable unprotected once the suggested changes are made.
fn left_unprotected(site: Station, suggestion: Suggestion) -> List<Bool> {
  verdict_helpers.judge_all(apply(site, suggestion.changes), zone.grid_for(site, 1))
    .map(verdict => not verdict.protection.is_complete() or exposes_above(verdict))
}

test "the word rare never costs a cable its protection, or changes a Left line" (seed: Int) {
  site = each_small_station(seed)
  var everyday = copy site
  for edit arrangement in everyday.arrangements { arrangement.is_rare = false }
  (marked, unmarked) = (suggest(site, 1), suggest(everyday, 1))
  expect left_unprotected(site, marked) == left_unprotected(site, unmarked)
  expect marked.withheld == unmarked.withheld
}

fn expect_plain_suggestion(site: Station, steps: StepsPerDecade, budget: Size) {
  surveyed = Survey(site, steps)
  expect suggest_from(surveyed, Charts(surveyed, :every_setting, 2), budget)
    == plain_suggest.suggest(site, zone.grid_for(site, steps), budget)
}

test "a small station gets the plain suggestion, on any budget" (seed: Int, budget: u8) {
  (steps, limit) = each((10, budget), (10, budget % 8), (1, 100))
  expect_plain_suggestion(each_small_station(seed), steps, limit)
}

test "an extreme station gets the plain suggestion, with starts or without" (seed: u64) {
  (site, steps) = each(samples.extreme_station(seed), (samples.extreme_starts(seed).0, 3))
  expect_plain_suggestion(site, steps, search.usual_budget)
}

test "a station with many positions and arrangements gets the plain suggestion" {
  seed = each(0..4)
  crowded = samples.crowded_study(seed, 7)
  study = each(crowded, samples.with_starts(crowded, seed), samples.with_rare(crowded, seed))
  expect_plain_suggestion(reader.read(study), 1, each(20, 400))
}

test "a station with more arrangements than a link can count gets the plain suggestion" {
  study = samples.dialed_study(each(0..4), 4, 5)
  (equipment, faults) = study.cut_text("arrangement a0\n")
  first = (try faults).cut_text("arrangement").0
  more = List.filled_by(300, at => "arrangement same{at}\n{first}").join("")
  expect_plain_suggestion(reader.read("{equipment}{more}arrangement a0\n{try faults}"), 1, 1000)
}

// With no budget, the plain search tries every combination.
fn expect_the_best(study: Str) {
  site = reader.read(study)
  best = plain_suggest.suggest(site, zone.grid_for(site, 1), 1 << 50)
  expect best.is_exact and suggest(site, 1) == best
}

test "three levels with a choice get the best settings, wherever they are in the tree" {
  seed = each(0..24)
  study = samples.dialed_study(seed, 4 + seed % 5, 28 + seed)
  expect_the_best(each(study, samples.with_starts(study, seed)))
}

test "three levels of 405 positions get the best settings" {
  set_time_limit(120s)
  expect_the_best(samples.dialed_study(1, 4, 405))
}

// The rules above say little unless the stations often come near to breaking them.

test "the stations with starts often have a Left line" {
  var with_line = 0
  for kind in [Kind.ordinary_with_starts, :backed_up_with_starts] {
    for seed in 0..100 {
      with_line += Int(suggest(kind.station(seed), 1).withheld.size > 0)
    }
  }

  expect with_line >= 10
}

test "the held stations often have a Left line above a cable that's left unprotected" {
  var leaning = 0
  for seed in 0..400 {
    site = Kind.held.station(seed)
    suggestion = suggest(site, 1)
    for index, is_left in left_unprotected(site, suggestion) {
      leaning += Int(
        is_left and suggestion.withheld.any(line => site.above(index).has(line.breaker))
      )
    }
  }

  expect leaning >= 10
}

test "the stormy stations often have a change for a cable that only a rare fault endangers" {
  var moved = 0
  for seed in 0..200 {
    site = Kind.stormy.station(seed)
    verdicts = verdict_helpers.judge_all(site, zone.grid_for(site, 1))
    moved += suggest(site, 1).changes.count(change => {
      exposures = verdicts[change.breaker].protection.exposures
      exposures.size > 0 and exposures.all(clash => site.arrangements[clash.arrangement].is_rare)
    })
  }

  expect moved >= 30
}
