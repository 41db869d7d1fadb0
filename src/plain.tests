// The plain version: slow and obvious, one current at a time. It calls none of the code it checks.
import ./axis { Range }
import ./curve { Curve, Edge }
import ./equipment { Cable, Position }
import ./station { Start, Station }

// Returns ln(to / from), without losing the digits of two currents that are nearly equal.
fn distance(from: Int, to: Int) -> F64 { (F64(to - from) / F64(from)).log1p() }

// Returns the seconds that a breaker takes to trip.
pub fn trip_time(shape: Curve, edge: Edge, current: Int) -> F64 {
  corners = shape.corners
  if current < corners[0].current { return F64.infinity() }

  on_corners = corners.filter(corner => corner.current == current).map(corner => corner.time)
  if (if edge is :earliest { on_corners.min() } else { on_corners.max() }) is some(time) {
    return F64(time) / 1e6
  }

  for i in 1..corners.size {
    (from, to) = (corners[i - 1], corners[i])
    if from.current < current < to.current {
      along = distance(from.current, current) / distance(from.current, to.current)
      return F64(from.time) / 1e6 * (F64(to.time) / F64(from.time)).pow(along)
    }
  }

  if edge is :earliest { 0.0 } else { F64.infinity() }
}

// Returns the seconds for which a cable can carry a current.
pub fn withstand_time(cable: Cable, current: Int) -> F64 {
  (F64(cable.k) / 1e6 * F64(cable.area) / 1e6 / (F64(current) / 1e6)).powi(2)
}

// Whether a fast time is within a share of the plain one, which is usually 1 part in 100,000.
pub fn agrees(fast: F32, plain: F64, share: F64 = 1e-5) -> Bool {
  if plain.is_finite() { (F64(fast) - plain).abs() <= plain * share } else { F64(fast) == plain }
}

// Returns the breakers that a fault below this one passes through, starting with itself.
pub fn path(site: Station, index: Int) -> List<Int> {
  parent = site.breakers[index].parent else return [index]
  [index] + path(site, parent)
}

// Returns the first breaker with the largest load of those that one feeds, itself included, and
// that load. It's 0 if none has one.
pub fn largest_load_fed(site: Station, upper: Int) -> (Int, Int) {
  var largest = (upper, 0)
  for index, breaker in site.breakers {
    load = breaker.load else continue
    if path(site, index).has(upper) and load > largest.1 { largest = (index, load) }
  }

  largest
}

// Returns the current through a breaker during a start, or none if it isn't on the start's way.
pub fn carried(site: Station, start: Start, carrier: Int) -> Int? {
  way = path(site, start.breaker)
  loads = way[..(try way.find(carrier)) + 1].map(index => Int(site.breakers[index].load else 0))
  start.current + (try loads.max()) - loads[0]
}

// Returns the share of a breaker's earliest time that a start uses up. It may trip if that's 1 or
// more.
pub fn start_share(site: Station, start: Start, carrier: Int) -> F64 {
  current = carried(site, start, carrier) else return 0.0
  F64(start.time) / 1e6 / trip_time(site.position(carrier).band.earliest, :earliest, current)
}

// Returns a range's ends, the positions' corners inside it with a current on either side of each,
// and a spread of currents that aren't on the program's grid.
pub fn probes(range: Range, positions: [Position]) -> List<Int> {
  var currents = List.filled_by(24, i => range.low + (range.high - range.low) * i / 23)
  for position in positions {
    for corner in position.band.earliest.corners + position.band.latest.corners {
      currents.extend([corner.current - 1, corner.current, corner.current + 1])
    }
  }

  currents.filter(current => range.low <= current <= range.high)
}

// Returns the largest share of the upstream breaker's time that's used up by the other's time and
// the margin. The bands overlap if it's 1 or more.
pub fn pair_share(lower: Position, upper: Position, margin: Int, currents: [Int]) -> F64 {
  var share = 0.0
  for current in currents {
    limit = trip_time(upper.band.earliest, :earliest, current)
    taken = trip_time(lower.band.latest, :latest, current) + F64(margin) / 1e6
    if limit.is_finite() { share = max(share, taken / limit) }
  }

  share
}

// The same for a cable's time. Without a cable, only a breaker that may never trip uses any.
pub fn cable_share(position: Position, cable: Cable?, currents: [Int]) -> F64 {
  var share = 0.0
  for current in currents {
    taken = trip_time(position.band.latest, :latest, current)
    if not taken.is_finite() { return taken }
    if cable is some(wire) { share = max(share, taken / withstand_time(wire, current)) }
  }

  share
}

pub fn allows_overload(position: Position, cable: Cable?) -> Bool {
  wire = cable else return false
  position.rating > wire.rating
    or not trip_time(position.band.latest, :latest, wire.rating * 145 / 100).is_finite()
}

// Whether some fault, wherever it is, overheats a breaker's cable before any breaker on its way is
// sure to trip.
pub fn overheats(site: Station, owner: Int) -> Bool {
  cable = site.cable(owner) else return false
  for index in 0..site.breakers.size {
    if not path(site, index).has(owner) { continue }

    positions = path(site, index).map(at => copy site.position(at))
    for fault in site.faults(index) {
      for current in probes(fault.range, positions) {
        limit = withstand_time(cable, current)
        if current > cable.rating
            and positions.all(
              position => trip_time(position.band.latest, :latest, current) > limit
            ) {
          return true
        }
      }
    }
  }

  false
}

// Returns the least share of `owner`'s cable's time that's used by any breaker on a fault's way.
// The cable is saved if it's under 1.
pub fn saving_share(site: Station, index: Int, owner: Int, current: Int) -> F64 {
  var share = F64.infinity()
  for at in path(site, index) {
    share = min(share, cable_share(site.position(at), site.cable(owner), [current]))
  }

  share
}

// Whether a cable's own breaker, or any above it, keeps an overload off it.
pub fn is_saved_from_overload(site: Station, owner: Int) -> Bool {
  path(site, owner).any(at => not allows_overload(site.position(at), site.cable(owner)))
}

// Whether tripping this breaker leaves no load running.
pub fn blacks_out(site: Station, tripped: Int, arrangement: Int) -> Bool {
  for index in 0..site.breakers.size {
    is_live = site.faults(index).any(fault => fault.arrangement == arrangement)
    if is_live and not path(site, index).has(tripped) and not path(site, tripped).has(index) {
      return false
    }
  }

  true
}
