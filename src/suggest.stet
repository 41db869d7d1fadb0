// Suggests settings. The search is only ever offered positions that are safe to move to, so
// whatever it picks, no cable loses its protection.
import parallel
import ./axis { Axis }
import ./check
import ./equipment { Position }
import ./search { Cost, Link, Node }
import ./station { Losses, Station }
import ./zone { Zone }
import ./gap

// This is enough to try everything in four levels of 10 positions, or six levels of 5.
const search_budget = 20_000

pub data Change { breaker: Size, position: Size }

// If `is_exact` is false, the tree was too deep to try every combination.
pub data Suggestion { changes: List<Change>, is_exact: Bool }

fn is_safe(below: Zone, site: Station, index: Size, position: Position) -> Bool {
  carries_load = position.rating >= (site.breakers[index].load else 0)
  carries_load and check.protection(below, site.cable(index), position).is_complete()
}

// Returns the other positions that a breaker may be moved to.
fn alternatives(site: Station, index: Size, grid: Axis) -> List<Size> {
  require index < site.breakers.size
  claim every at in result {
    at < site.positions(index).size
      and is_safe(Zone(site, index, grid), site, index, site.positions(index)[at])
  }

  breaker = site.breakers[index]
  var safe = List<Size>()
  if site.positions(index).size == 1 { return safe }

  below = Zone(site, index, grid)
  for at, position in site.positions(index) {
    if at != breaker.setting and is_safe(below, site, index, position) { safe.push(at) }
  }

  safe
}

// Returns a row of times for each of the search's choices: the present setting, then the others.
fn rows(
  site: Station,
  index: Size,
  others: [Size],
  times: fn(Position) -> List<F32>,
) -> List<List<F32>> {
  [times(site.position(index))] + others.map(at => times(site.positions(index)[at]))
}

// Sweeps every choice of one breaker against every choice of each breaker above it.
fn node(site: Station, index: Size, grid: Axis, others: [List<Size>], losses: Losses) -> Node {
  breaker = site.breakers[index]
  below = Zone(site, index, grid)
  latest_rows = rows(site, index, others[index], position => below.latest(position))
  windows = below.faults.map(fault => below.tested.window(fault.range))
  margin = site.margin_seconds()

  links = site.above(index).map(upstream => {
    var costs = List<Cost>()
    for earliest in rows(site, upstream, others[upstream], position => below.earliest(position)) {
      for latest in latest_rows {
        var cost = Cost {}
        for at, (start, end) in windows {
          if gap.all_apart(latest[start..end], earliest[start..end], margin) { continue }
          loss = losses.of(below.faults[at].arrangement, upstream)
          if loss.is_blackout() { cost.blackouts += 1 } else { cost.overlaps += 1 }
        }

        costs.push(cost)
      }
    }

    Link { upstream, costs }
  })

  is_protected = check.protection(below, site.cable(index), site.position(index)).is_complete()
  var costs: List<Cost> = [Cost { unprotected: if is_protected { 0 } else { 1 } }]
  for at in others[index] {
    keeps_rating = site.positions(index)[at].rating == site.position(index).rating
    costs.push(Cost { changes: 1, changed_ratings: if keeps_rating { 0 } else { 1 } })
  }

  Node { parent: breaker.parent, costs, links }
}

pub fn suggest(site: Station, grid: Axis) -> Suggestion {
  // A suggested setting is one of that breaker's listed positions.
  claim every change in result.changes {
    change.breaker < site.breakers.size and change.position < site.positions(change.breaker).size
  }

  // There it protects its cable, and carries its load.
  claim every change in result.changes {
    breaker = site.breakers[change.breaker]
    position = site.positions(change.breaker)[change.position]
    check.protection(Zone(site, change.breaker, grid), site.cable(change.breaker), position)
        .is_complete()
      and if breaker.load is some(load) { position.rating >= load } else { true }
  }

  others = parallel.filled_by(site.breakers.size, index => alternatives(site, index, grid))
  losses = site.losses()
  nodes = parallel.filled_by(site.breakers.size, index => node(site, index, grid, others, losses))
  answer = search.cheapest(nodes, search_budget)

  var changes = List<Change>()
  for breaker, pick in answer.picks {
    if pick > 0 {
      changes.push(Change { breaker, position: others[breaker][pick - 1] })
    }
  }

  Suggestion { changes, is_exact: answer.is_exact }
}

// Returns the station as it would be after these changes.
pub fn apply(take site: Station, changes: [Change]) -> Station {
  for change in changes { site.breakers[change.breaker].setting = change.position }
  site
}
