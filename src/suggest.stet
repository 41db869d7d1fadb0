// Suggests settings, in four steps. offers.stet says which positions may be used, packing.stet
// counts their clashes, search.stet picks the best, and vetting.stet checks the result.
import ./axis { StepsPerDecade }
import ./chart { Charts }
import ./full_sweep
import ./offers { Offers }
import ./packing
import ./search
import ./station { Station }
import ./suggestion { Change, Suggestion }
import ./survey { Survey }
import ./tree
import ./vetting
import ./zone { Zone }

// Returns the changes that the search picks. Nothing is proved of these.
fn propose(survey: Survey, charts: Charts, budget: Size?) -> Suggestion {
  offers = Offers(survey)
  stores = packing.build_nodes(survey, charts, offers)
  nodes = tree.nodes_in(stores)
  answer = search.cheapest(nodes, budget else search.budget_for(nodes))
  var changes = List<Change>()
  for breaker, pick in answer.picks {
    if pick > 0 {
      changes.push(Change { breaker, position: nodes[breaker].choices[pick].column })
    }
  }

  Suggestion { changes, withheld: offers.withheld, is_exact: answer.is_exact }
}

// `budget` takes the place of the search's own.
pub fn suggest_from(survey: Survey, charts: Charts, budget: Size? = none) -> Suggestion {
  spec site = survey.site
  claim vetting.meets_suggestion_spec(survey, result)

  // A breaker's rating is never raised unless its cable is given.
  claim every change in result.changes {
    site.breakers[change.breaker].cable is not none
      or site.positions(change.breaker)[change.position].rating
        <= site.position(change.breaker).rating
  }

  suggestion = propose(survey, charts, budget)
  if not vetting.passes(survey, suggestion) { panic("only safe positions are offered") }
  suggestion
}

pub fn suggest(site: Station, steps: StepsPerDecade) -> Suggestion {
  spec grid = zone.grid_for(site, steps)
  claim vetting.each_meets_position_spec(site, result.changes, grid)

  // Where the corners settle that, a sweep agrees with them.
  tested claim every change in result.changes {
    position = site.positions(change.breaker)[change.position]
    full_sweep.protection(Zone(site, change.breaker, grid), site.cable(change.breaker), position)
      .is_complete()
  }

  surveyed = Survey(site, steps)
  suggest_from(surveyed, Charts(surveyed, :every_setting))
}

// Returns the station as it would be after these changes.
pub fn apply(take site: Station, changes: [Change]) -> Station {
  claim result.breakers.size == site.breakers.size
  claim every index, breaker in result.breakers {
    breaker.setting == site.breakers[index].setting
      or changes.has(Change { breaker: index, position: breaker.setting })
  }

  claim every change in changes {
    changes.has(Change { ..change, position: result.breakers[change.breaker].setting })
  }

  var breakers = take site.breakers
  for change in changes { breakers[change.breaker].setting = change.position }
  Station { ..site, breakers }
}
