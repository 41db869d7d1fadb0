// Decides whether a breaker may be moved to a position. It has the last word on every suggestion,
// so it uses none of the shortcuts that the search relies on.
import ./axis { Axis, Range }
import ./full_sweep
import ./curve { Corner, Curve }
import ./equipment { Cable }
import ./gap
import ./piece
import ./station { Station }
import ./survey { Survey }
import ./sweep
import ./units { Microamps, Microseconds }
import ./unwanted
import ./zone { Zone }

// Whether a position is listed, and meets both of its cable's overload rules.
pub spec fn stops_overloads(site: Station, index: Size, position: Size) -> Bool {
  breaker = site.breakers.get(index) else return false
  listed = site.models[breaker.model].positions.get(position) else return false
  cable = breaker.cable else return true
  wire = site.cables.get(cable) else return false
  listed.rating <= wire.rating and listed.band.latest.corners[0].current * 100 <= wire.rating * 145
}

// Whether it's rated for every load that the breaker feeds as well. With no cable to go by, the
// present rating is the most that it may have.
spec fn meets_load_and_overload_spec(site: Station, index: Size, position: Size) -> Bool {
  if not stops_overloads(site, index, position) { return false }

  breaker = site.breakers[index]
  positions = site.models[breaker.model].positions
  unwanted.is_rated_for_loads(site, index, position)
    and (breaker.cable is not none
      or positions[position].rating <= positions[breaker.setting].rating)
}

// Whether a cable can carry a current for a corner's time: I²t ≤ (kS)², exactly. All four are in
// millionths. It leaves 1 part in 1,000 to spare, which is ten times `gap.clearance`.
spec fn can_carry(cable: Cable?, current: Int, corner: Corner) -> Bool {
  wire = cable else return true
  current * current * corner.time * 1_001_000 <= (wire.k * wire.area) * (wire.k * wire.area)
}

// Times never rise, so a fault lasts no longer than it would at any corner of less current.
spec fn is_cleared_by_a_corner(latest: Curve, cable: Cable?, current: Int) -> Bool {
  current <= latest.corners[latest.corners.size - 1].current and any corner in latest.corners {
    corner.current < current and can_carry(cable, current, corner)
  }
}

// Whether the vector code's time for the breaker is apart from its time for the cable.
pub spec fn is_cleared_when_swept(latest: Curve, cable: Cable?, current: Microamps) -> Bool {
  gap.is_apart(
    sweep.rule_at(latest, :latest, current).at(current),
    piece.deadline_rule(cable).at(current),
    0.0,
  )
}

// Whether a position clears a fault in time at every tested current, in every arrangement.
spec fn clears_faults(site: Station, index: Size, position: Size, grid: Axis) -> Bool {
  breaker = site.breakers.get(index) else return false
  listed = site.models[breaker.model].positions.get(position) else return false
  (latest, cable) = (listed.band.latest, site.cable_of(index))
  every current: Microamps {
    if zone.is_tested(site, index, grid, current) {
      is_cleared_by_a_corner(latest, cable, current)
        or is_cleared_when_swept(latest, cable, current)
    }
  }
}

// All that a position has to do for its own breaker's loads and cable before it's advised.
pub spec fn meets_position_spec(site: Station, index: Size, position: Size, grid: Axis) -> Bool {
  opaque
  meets_load_and_overload_spec(site, index, position) and clears_faults(site, index, position, grid)
}

// Whether a position is rated for the breaker's loads, and keeps any overload off its cable. If
// there's none, its rating mustn't be above the present one.
pub inline fn passes_load_and_overload_check(survey: Survey, index: Size, position: Size) -> Bool {
  claim result == meets_load_and_overload_spec(survey.site, index, position)

  site = survey.site
  (breaker, rating) = (site.breakers[index], site.positions(index)[position].rating)
  unwanted.excess_load(survey, index, position) is none
    and (breaker.cable is not none or rating <= site.position(index).rating)
    and site.overload(index, position) is none
}

// Returns a little under the (kS)² that a cable can take, in square microamps times microseconds.
inline fn heat_limit(wire: Cable) -> i128 {
  claim result >= 0 and result * 1_001_000 <= (wire.k * wire.area) * (wire.k * wire.area)

  // No fault lets through more than 10^36.
  root = min(i128(wire.k) * i128(wire.area) / 1001, 1_000_000_000_000_000_000)
  root * root
}

// Returns a current of up to `top` that lets no more heat through than the limit in this time.
inline fn most_carried(limit: i128, time: Microseconds, top: Microamps) -> Int {
  proved require limit >= 0
  claim 0 <= result <= top and result * result * time <= limit

  if i128(top) * i128(top) * i128(time) <= limit { return top }

  guess = ((F64(limit) / F64(time)).sqrt() - 1.0).to_int_clamped(0, top)
  if i128(guess) * i128(guess) * i128(time) <= limit { guess } else { 0 }
}

// Returns the part of a range that the corners' times don't show to be cleared in time. Each of its
// ends is a tested current or a cleared one, so sweeping it can't refuse a safe position.
fn left_open(latest: Curve, cable: Cable?, range: Range) -> Range? {
  claim every current in range.low..=range.high {
    is_cleared_by_a_corner(latest, cable, current) or (result is some(open) and open.holds(current))
  }

  corners = latest.corners
  if range.low <= latest.first().current or range.high > latest.last().current { return range }

  limit = if cable is some(wire) { heat_limit(wire) } else { i128.max_value() }
  var open: Range? = none
  for i in 1..corners.size {
    invariant every current in range.low..=min(corners[i - 1].current, range.high) {
      is_cleared_by_a_corner(latest, cable, current) or (open is some(part) and part.holds(current))
    }

    (from, top) = (corners[i - 1], min(corners[i].current, range.high))
    if top < range.low or top <= from.current { continue }

    carried = most_carried(limit, from.time, top)
    prove every current in from.current + 1..=carried { can_carry(cable, current, from) }

    if carried < top {
      part = Range { low: max(max(from.current, range.low), carried), high: top }
      open = open?.join(part) else part
    }
  }

  open
}

fn open_faults(site: Station, index: Size, position: Size) -> Range? {
  latest = site.positions(index)[position].band.latest
  left_open(latest, site.cable(index), station.joined(site.faults(index)))
}

// Whether a position is safe by its ratings and its corners alone, as most safe ones are.
pub fn is_plainly_safe(survey: Survey, index: Size, position: Size) -> Bool {
  claim if result {
    every grid: Axis { meets_position_spec(survey.site, index, position, grid) }
  }

  passes_load_and_overload_check(survey, index, position)
    and open_faults(survey.site, index, position) is none
}

// Whether a position is safe. It sweeps the grid where the corners leave that open.
pub fn is_safe(survey: Survey, index: Size, position: Size, grid: Axis) -> Bool {
  claim if result { meets_position_spec(survey.site, index, position, grid) }

  if not passes_load_and_overload_check(survey, index, position) { return false }

  site = survey.site
  open = open_faults(site, index, position) else return true
  below = Zone(site, index, grid.with_corners(open, []))
  full_sweep.protection(below, site.cable(index), site.positions(index)[position]).is_complete()
}
