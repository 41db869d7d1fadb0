// The suggestion without its tuning: every choice is swept against every other.
import ./axis { Axis }
import ./full_sweep
import ./equipment { Cable, Position }
import ./plain
import ./plain_search { Cost, Link, Node }
import ./losses { Losses }
import ./station { Station }
import ./suggestion { Change, Suggestion }
import ./verdict_helpers
import ./zone { Zone }
import ./gap

fn exposed_above(below: Zone, site: Station, index: Size, position: Position) -> List<Size> {
  site.above(index)
    .filter(owner => not full_sweep.exposures_above(below, site.cable(owner), position).is_empty())
}

fn protects(below: Zone, site: Station, index: Size, position: Position) -> Bool {
  full_sweep.protection(below, site.cable(index), position).is_complete()
    and exposed_above(below, site, index, position).is_empty()
}

fn is_safe(below: Zone, site: Station, index: Size, position: Position) -> Bool {
  if site.cable(index) is none and position.rating > site.position(index).rating { return false }
  position.rating >= plain.largest_load_fed(site, index).1
    and protects(below, site, index, position)
}

// Whether a position may trip on a start that the breaker now rides through.
pub fn adds_trip(site: Station, index: Size, position: Position) -> Bool {
  site.starts.any(start => {
    verdict_helpers.trip_on(site, start, index, position) is not none
      and verdict_helpers.trip_on(site, start, index, site.position(index)) is none
  })
}

// Returns the other positions that a breaker could be moved to if there were no starts.
fn alternatives(site: Station, index: Size, grid: Axis) -> List<Size> {
  breaker = site.breakers[index]
  var safe = List<Size>()
  if site.positions(index).size == 1 { return safe }

  below = Zone(site, index, grid)
  for at, position in site.positions(index) {
    if at != breaker.setting and is_safe(below, site, index, position) { safe.push(at) }
  }

  safe
}

// Returns a row of times for each of the search's choices: the present setting, then the others.
fn rows(
  site: Station,
  index: Size,
  others: [Size],
  times: fn(Position) -> List<F32>,
) -> List<List<F32>> {
  [times(site.position(index))] + others.map(at => times(site.positions(index)[at]))
}

// Sweeps every choice of one breaker against every choice of each breaker above it.
fn node(site: Station, index: Size, grid: Axis, others: [List<Size>], losses: Losses) -> Node {
  breaker = site.breakers[index]
  below = Zone(site, index, grid)
  latest_rows = rows(site, index, others[index], position => below.latest(position))
  windows = below.faults.map(fault => below.tested.window(fault.range))
  margin = site.margin_seconds()

  links = site.above(index).map(upstream => {
    var costs = List<Cost>()
    for earliest in rows(site, upstream, others[upstream], position => below.earliest(position)) {
      for latest in latest_rows {
        var cost = Cost {}
        for at, (start, end) in windows {
          if site.arrangements[below.faults[at].arrangement].is_rare { continue }
          if gap.clashes(latest[start..end], earliest[start..end], margin).is_empty() { continue }
          if losses.of(below.faults[at].arrangement, index).is_blackout() {
            cost.moot += 1
          } else if losses.of(below.faults[at].arrangement, upstream).is_blackout() {
            cost.blackouts += 1
          } else {
            cost.overlaps += 1
          }
        }

        costs.push(cost)
      }
    }

    Link { upstream, costs }
  })

  var costs: List<Cost> = [
    Cost { unprotected: u32(not protects(below, site, index, site.position(index))) },
  ]
  for at in others[index] {
    keeps_rating = site.positions(index)[at].rating == site.position(index).rating
    costs.push(Cost { changes: 1, changed_ratings: if keeps_rating { 0 } else { 1 } })
  }

  for choice, at in [breaker.setting] + others[index] {
    costs[choice].unwanted =
      u32(verdict_helpers.count_unwanted(site, index, site.positions(index)[at]))
  }

  Node { parent: breaker.parent, costs, links }
}

// Returns whether a position clears each of a zone's currents in time for a cable.
fn in_time(below: Zone, position: Position, cable: Cable?) -> List<Bool> {
  (times, limits) = (below.latest(position), full_sweep.deadlines(cable, below.tested))
  List.filled_by(times.size, i => gap.is_apart(times[i], limits[i], 0.0))
}

// Whether `upstream`, at another position, still gives all the protection that it now gives where
// the breaker `index` doesn't.
pub fn still_backs_up(site: Station, index: Size, upstream: Size, at: Size, grid: Axis) -> Bool {
  (own, now, moved) = (site.position(index), site.position(upstream), site.positions(upstream)[at])
  if site.cable(index) is some(cable)
      and cable.overload(own) is not none
      and cable.overload(now) is none
      and cable.overload(moved) is not none {
    return false
  }

  below = Zone(site, index, grid)
  for owner in [index] + site.above(index) {
    cable = site.cable(owner)
    (by_own, by_now) = (in_time(below, own, cable), in_time(below, now, cable))
    for i, by_moved in in_time(below, moved, cable) {
      current = below.tested.currents[i]
      if by_own[i] or not by_now[i] or by_moved { continue }
      if below.faults.any(fault => fault.range.low <= current <= fault.range.high)
          and (owner == index or (cable is some(wire) and current > wire.rating)) {
        return false
      }
    }
  }

  true
}

pub fn suggest(site: Station, grid: Axis, budget: Size) -> Suggestion {
  var others = List.filled_by(site.breakers.size, index => alternatives(site, index, grid))
  var withheld = List<Change>()
  for index in reverse 0..others.size {
    first = copy others[index].first()
    others[index].retain(at => not adds_trip(site, index, site.positions(index)[at]))
    if not others[index].is_empty() { continue }
    if first is some(position)
        and not protects(Zone(site, index, grid), site, index, site.position(index)) {
      withheld.insert(0, Change { breaker: index, position })
    }

    for owner in exposed_above(Zone(site, index, grid), site, index, site.position(index)) {
      others[owner].clear()
    }

    for upstream in site.above(index) {
      others[upstream].retain(at => still_backs_up(site, index, upstream, at, grid))
    }
  }

  losses = Losses(site)
  nodes = List.filled_by(site.breakers.size, index => node(site, index, grid, others, losses))
  answer = plain_search.cheapest(nodes, budget)

  var changes = List<Change>()
  for breaker, pick in answer.picks {
    if pick > 0 {
      changes.push(Change { breaker, position: others[breaker][pick - 1] })
    }
  }

  Suggestion { changes, withheld, is_exact: answer.is_exact }
}
