// The last checks on a suggestion. They know nothing of how the search chose it, and it's proved
// that nothing unsafe gets past them.
import parallel
import ./axis { Axis }
import ./safety
import ./saving
import ./station { Station }
import ./suggestion { Change, Suggestion }
import ./survey { Survey }
import ./tally
import ./unwanted
import ./zone

// Every rule that a suggestion has to keep.
pub spec fn meets_suggestion_spec(survey: Survey, suggestion: Suggestion) -> Bool {
  site = survey.site
  (settings, grid) = (suggestion.settings(site), zone.grid_for(site, survey.steps))

  // Each position that's suggested or withheld is one of its breaker's listed ones. It's rated for
  // every load that it feeds, meets both of its cable's overload rules, and clears a fault in time
  // at every tested current, in every arrangement.
  each_meets_position_spec(site, suggestion.changes, grid)
    and each_meets_position_spec(site, suggestion.withheld, grid)
    // A suggested one does so for the cables above it too, and no fault from further down outlasts
    // its own.
    and spares_feeders(survey, settings)
    // If some breaker would save a cable at the present settings, some breaker still does.
    and keeps_cables_saved(survey, settings, grid)
    // Cables stay saved if any of the withheld changes are made as well.
    and keeps_them_saved_with(survey, settings, suggestion.withheld, grid)
    and unwanted.adds_none(site, settings)
}

pub fn passes(survey: Survey, suggestion: Suggestion) -> Bool {
  claim if result { meets_suggestion_spec(survey, suggestion) }

  settings = suggestion.settings(survey.site)
  are_safe(survey, suggestion.changes)
    and are_safe(survey, suggestion.withheld)
    and are_cables_safe(survey, settings, suggestion.with_withheld(settings))
    and unwanted.is_none_added(survey, settings)
}

pub spec fn each_meets_position_spec(site: Station, changes: [Change], grid: Axis) -> Bool {
  every change in changes {
    safety.meets_position_spec(site, change.breaker, change.position, grid)
  }
}

// Whether every change is safe. The grid is only listed if one of them has to be swept.
fn are_safe(survey: Survey, changes: [Change]) -> Bool {
  spec site = survey.site
  claim if result {
    each_meets_position_spec(site, changes, zone.grid_for(site, survey.steps))
  }

  open = parallel.filter(changes, change => {
    not safety.is_plainly_safe(survey, change.breaker, change.position)
  })

  if open.is_empty() { return true }

  grid = zone.grid_for(survey.site, survey.steps)
  verdicts =
    parallel.map(open, change => safety.is_safe(survey, change.breaker, change.position, grid))
  not verdicts.has(false)
}

// Whether there are grounds to say that a breaker's faults spare the cable of one above it,
// wherever either of the two is changed.
spec fn spares_feeders(survey: Survey, settings: [Size]) -> Bool {
  site = survey.site
  settings.size == site.breakers.size and every index, breaker in site.breakers {
    every upstream in site.upstreams(index) {
      (settings[index] == breaker.setting
          and settings.get(upstream) == site.breakers.get(upstream)?.setting)
        or survey.spares_cable(index, settings[index], upstream)
    }
  }
}

// Whether each cable that some breaker saves now, from an overload or a tested fault, is still
// saved at these settings. There's no need to ask where the fault's own breaker surely clears it in
// time.
spec fn keeps_cables_saved(survey: Survey, settings: [Size], grid: Axis) -> Bool {
  site = survey.site
  settings.size == site.breakers.size and every index, setting in settings {
    saving.stays_saved_from_overload(site, settings, index)
      and every owner in [index] + site.upstreams(index) {
        survey.spares_cable(index, setting, owner)
          or saving.stays_saved(site, settings, index, owner, grid)
      }
  }
}

// Whether that's so whichever of the withheld changes are made on top of these settings.
spec fn keeps_them_saved_with(
  survey: Survey,
  settings: [Size],
  withheld: [Change],
  grid: Axis,
) -> Bool {
  every mixed: [Size] {
    if mixed.size == settings.size and every index, position in mixed {
      position == settings[index]
        or any change in withheld { change.breaker == index and change.position == position }
    } {
      keeps_cables_saved(survey, mixed, grid)
    }
  }
}

// Whether each withheld position spares every cable.
fn are_spared_by_withheld(survey: Survey, settings: [Size], with_withheld: [Size]) -> Bool {
  proved require settings.size == with_withheld.size
  claim if result {
    every index, position in with_withheld {
      position == settings[index] or tally.lists_exposed(survey, index, position, [])
    }
  }

  if with_withheld == settings { return true }

  for index, owners in tally.exposed_cables(survey, with_withheld) {
    if with_withheld[index] != settings[index] and not owners.is_empty() { return false }
  }

  true
}

// Whether the changes are safe for the cables that other breakers' faults flow through, with or
// without any of the withheld ones, which `with_withheld` has as well. The grid is only listed if
// some cable is left unprotected.
fn are_cables_safe(survey: Survey, settings: [Size], with_withheld: [Size]) -> Bool {
  proved require survey.site.lists(settings), survey.site.lists(with_withheld)
  claim if result { spares_feeders(survey, settings) }
  claim every mixed: [Size] {
    if result and saving.is_mix(mixed, settings, with_withheld) {
      keeps_cables_saved(survey, mixed, zone.grid_for(survey.site, survey.steps))
    }
  }

  if not are_spared_by_withheld(survey, settings, with_withheld) { return false }

  (site, present) = (survey.site, survey.site.settings())
  exposed = tally.exposed_cables(survey, settings)
  for index, owners in exposed {
    if owners.any(owner => settings[index] != present[index] or settings[owner] != present[owner])
        or not saving.is_still_saved_from_overload(site, settings, with_withheld, index) {
      return false
    }
  }

  if exposed.all(owners => owners.is_empty()) { return true }

  grid = zone.grid_for(site, survey.steps)
  verdicts = parallel.filled_by(exposed.size, index => {
    exposed[index].all(
      owner => saving.is_still_saved(site, settings, with_withheld, index, owner, grid)
    )
  })

  prove every index, owners in exposed {
    every owner in owners {
      if verdicts[index] {
        saving.stays_saved_in_mixes(site, settings, with_withheld, index, owner, grid)
      }
    }
  }

  not verdicts.has(false)
}
