// Suggests settings. The search is only ever offered positions that are safe to move to, so
// whatever it picks, no cable loses its protection.
import ./axis { StepsPerDecade }
import ./chart { Charts, lanes }
import ./check
import ./probe { Probe }
import ./search { Cost, Link, Node }
import ./sieve { Sieve }
import ./station { Station }
import ./survey { Survey }
import ./zone { Zone }

// This is enough to try everything in four levels of 10 positions, or six levels of 5.
const search_budget = 20_000

pub data Change { breaker: Size, position: Size }

// If `is_exact` is false, the tree was too deep to try every combination.
pub data Suggestion { changes: List<Change>, is_exact: Bool }

// What the search may pick for a breaker: its present setting, or one of the `others`.
data Options { is_protected: Bool, others: List<Size> }

// Whether a position carries the breaker's load, and keeps any overload off its cable.
fn is_rated_right(site: Station, index: Size, position: Size) -> Bool {
  site.positions(index)[position].rating >= (site.breakers[index].load else 0)
    and site.overload(index, position) is none
}

fn options(edit probe: Probe, site: Station, index: Size) -> Options {
  probe.move_to(index)
  (setting, deadline) = (site.breakers[index].setting, probe.deadline())
  var others = List<Size>()
  others.reserve_exact(site.positions(index).size - 1)
  for at in 0..site.positions(index).size {
    if at != setting and is_rated_right(site, index, at) and probe.meets_deadline(at, deadline) {
      others.push(at)
    }
  }

  is_protected = site.overload(index, setting) is none and probe.meets_deadline(setting, deadline)
  Options { is_protected, others }
}

// Compares every choice of one breaker with every choice of each breaker above it.
simd fn node(edit sieve: Sieve, charts: Charts, index: Size, all: [Options]) -> Node {
  site = sieve.probe.survey.site
  breaker = site.breakers[index]
  own = [breaker.setting] + all[index].others
  sieve.move_to(index)

  var links = List<Link>()
  for upstream in site.above(index) {
    charted = charts.find(breaker.model, site.breakers[upstream].model)
    upper = [site.breakers[upstream].setting] + all[upstream].others
    var costs = List.filled(upper.size * own.size, Cost {})
    for block in 0..site.positions(upstream).size.ceil_div(lanes) {
      var wanted = [u8(0); lanes]
      for at in upper {
        if at / lanes == block { wanted[at % lanes] = 255 }
      }

      for group in 0..sieve.group_count() {
        blackouts = sieve.blackouts(upstream, group)
        for column, position in own {
          clashes = sieve.clashes(charted, position, upstream, block, wanted, group)
          for row, at in upper {
            if at / lanes != block { continue }
            edit cost = costs[row * own.size + column]
            cost.blackouts += u32((clashes[at % lanes] & blackouts).count_ones())
            cost.overlaps += u32((clashes[at % lanes] & ~blackouts).count_ones())
          }
        }
      }
    }

    links.push(Link { upstream, costs })
  }

  var costs: List<Cost> = [Cost { unprotected: if all[index].is_protected { 0 } else { 1 } }]
  for at in all[index].others {
    keeps_rating = site.positions(index)[at].rating == site.position(index).rating
    costs.push(Cost { changes: 1, changed_ratings: if keeps_rating { 0 } else { 1 } })
  }

  Node { parent: breaker.parent, costs, links }
}

const batch_size = 64

pub fn suggest_from(survey: Survey, charts: Charts, budget: Size = search_budget) -> Suggestion {
  site = survey.site
  var all = List.filled(site.breakers.size, Options { is_protected: false, others: [] })
  all.parallel_chunks(batch_size, (start, edit batch) => {
    var probe = Probe(survey)
    for i, edit found in batch { found = options(edit probe, site, start + i) }
  })

  var nodes = List.filled(site.breakers.size, Node { parent: none, costs: [Cost {}], links: [] })
  nodes.parallel_chunks(batch_size, (start, edit batch) => {
    var sieve = Sieve(survey)
    for i, edit found in batch { found = node(edit sieve, charts, start + i, all) }
  })

  answer = search.cheapest(nodes, budget)
  var changes = List<Change>()
  for breaker, pick in answer.picks {
    if pick > 0 {
      changes.push(Change { breaker, position: all[breaker].others[pick - 1] })
    }
  }

  Suggestion { changes, is_exact: answer.is_exact }
}

pub fn suggest(site: Station, steps: StepsPerDecade) -> Suggestion {
  spec grid = zone.grid_for(site, steps)

  // A suggested setting is one of that breaker's listed positions.
  tested claim every change in result.changes {
    change.breaker < site.breakers.size and change.position < site.positions(change.breaker).size
  }

  // There it protects its cable, and carries its load.
  tested claim every change in result.changes {
    breaker = site.breakers[change.breaker]
    position = site.positions(change.breaker)[change.position]
    check.protection(Zone(site, change.breaker, grid), site.cable(change.breaker), position)
        .is_complete()
      and if breaker.load is some(load) { position.rating >= load } else { true }
  }

  surveyed = Survey(site, steps)
  suggest_from(surveyed, Charts(surveyed, :every_setting))
}

// Returns the station as it would be after these changes.
pub fn apply(take site: Station, changes: [Change]) -> Station {
  for change in changes { site.breakers[change.breaker].setting = change.position }
  site
}
