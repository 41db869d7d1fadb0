// Suggests settings, in four steps. offers.stet says which positions may be used, packing.stet
// counts their clashes, search.stet picks the best, and vetting.stet checks the result.
import ./axis { StepsPerDecade }
import ./chart { Charts }
import ./check
import ./offers { Offers }
import ./packing
import ./safety
import ./search
import ./station { Station }
import ./suggestion { Change, Suggestion }
import ./survey { Survey }
import ./tree
import ./unwanted
import ./vetting
import ./zone { Zone }

// Returns the changes that the search picks. Nothing is proved of these.
fn propose(survey: Survey, charts: Charts, budget: Size?) -> Suggestion {
  offers = Offers(survey)
  stores = packing.build_nodes(survey, charts, offers)
  nodes = tree.nodes_in(stores)
  answer = search.cheapest(nodes, budget else search.budget_for(nodes))
  var changes = List<Change>()
  for breaker, pick in answer.picks {
    if pick > 0 {
      changes.push(Change { breaker, position: nodes[breaker].choices[pick].column })
    }
  }

  Suggestion { changes, withheld: offers.withheld, is_exact: answer.is_exact }
}

// `budget` takes the place of the search's own.
pub fn suggest_from(survey: Survey, charts: Charts, budget: Size? = none) -> Suggestion {
  spec site = survey.site

  // A suggested setting is one of that breaker's listed positions. There it carries every load
  // that it feeds, and meets both of its cable's overload rules.
  claim every change in result.changes { safety.is_rated(site, change.breaker, change.position) }

  // Its rating is never raised unless its cable is given.
  claim every change in result.changes {
    site.breakers[change.breaker].cable is not none
      or site.positions(change.breaker)[change.position].rating
        <= site.position(change.breaker).rating
  }

  // It clears a fault in time at every tested current, in every arrangement.
  claim every change in result.changes {
    safety.clears_faults(site, change.breaker, change.position, zone.grid_for(site, survey.steps))
  }

  // It does so for the cables above it too, and no fault from further down outlasts its own.
  claim vetting.spares_feeders(survey, result.settings(site))

  // If some breaker would save a cable at the present settings, some breaker still does.
  claim vetting.keeps_cables_saved(survey, result.settings(site), zone.grid_for(site, survey.steps))

  // A "Left" line's position is rated as a suggested one is, and clears its own faults in time.
  claim every change in result.withheld {
    safety.is_rated(site, change.breaker, change.position)
      and safety.clears_faults(
        site,
        change.breaker,
        change.position,
        zone.grid_for(site, survey.steps),
      )
  }

  // Cables stay saved if any of those lines are followed as well.
  claim vetting.keeps_them_saved_with(
    survey,
    result.settings(site),
    result.withheld,
    zone.grid_for(site, survey.steps),
  )

  // It adds no unwanted trip.
  claim unwanted.adds_none(site, result.settings(site))

  suggestion = propose(survey, charts, budget)
  settings = suggestion.settings(survey.site)
  if not vetting.are_safe(survey, suggestion.changes)
      or not vetting.are_safe(survey, suggestion.withheld)
      or not vetting.are_cables_safe(survey, settings, suggestion.followed(settings))
      or not unwanted.is_none_added(survey, settings) {
    panic("only safe positions are offered")
  }

  suggestion
}

pub fn suggest(site: Station, steps: StepsPerDecade) -> Suggestion {
  spec grid = zone.grid_for(site, steps)

  claim every change in result.changes {
    safety.is_rated(site, change.breaker, change.position)
      and safety.clears_faults(site, change.breaker, change.position, grid)
  }

  // Where the corners settle that, a sweep agrees with them.
  tested claim every change in result.changes {
    breaker = site.breakers[change.breaker]
    position = site.positions(change.breaker)[change.position]
    check.protection(Zone(site, change.breaker, grid), site.cable(change.breaker), position)
        .is_complete()
      and if breaker.load is some(load) { position.rating >= load } else { true }
  }

  surveyed = Survey(site, steps)
  suggest_from(surveyed, Charts(surveyed, :every_setting))
}

// Returns the station as it would be after these changes.
pub fn apply(take site: Station, changes: [Change]) -> Station {
  claim result.breakers.size == site.breakers.size
  claim every index, breaker in result.breakers {
    breaker.setting == site.breakers[index].setting
      or changes.has(Change { breaker: index, position: breaker.setting })
  }

  claim every change in changes {
    changes.has(Change { ..change, position: result.breakers[change.breaker].setting })
  }

  var breakers = take site.breakers
  for change in changes { breakers[change.breaker].setting = change.position }
  Station { ..site, breakers }
}
