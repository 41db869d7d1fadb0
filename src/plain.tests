// The plain version: slow and obvious, one current at a time. It calls none of the code it checks.
import ./curve { Curve, Edge }
import ./equipment { Cable }

// Returns ln(to / from), without losing the digits of two currents that are nearly equal.
fn distance(from: Int, to: Int) -> F64 { (F64(to - from) / F64(from)).log1p() }

// Returns the seconds that a breaker takes to trip.
pub fn trip_time(shape: Curve, edge: Edge, current: Int) -> F64 {
  corners = shape.corners
  if current < corners[0].current { return F64.infinity() }

  on_corners = corners.filter(corner => corner.current == current).map(corner => corner.time)
  if (if edge is :earliest { on_corners.min() } else { on_corners.max() }) is some(time) {
    return F64(time) / 1e6
  }

  for i in 1..corners.size {
    (from, to) = (corners[i - 1], corners[i])
    if from.current < current < to.current {
      along = distance(from.current, current) / distance(from.current, to.current)
      return F64(from.time) / 1e6 * (F64(to.time) / F64(from.time)).pow(along)
    }
  }

  if edge is :earliest { 0.0 } else { F64.infinity() }
}

// Returns the seconds for which a cable can carry a current.
pub fn withstand_time(cable: Cable, current: Int) -> F64 {
  (F64(cable.k) / 1e6 * F64(cable.area) / 1e6 / (F64(current) / 1e6)).powi(2)
}

// Whether a fast time is within 1 part in 100,000 of the plain one.
pub fn agrees(fast: F32, plain: F64) -> Bool {
  if plain.is_finite() { (F64(fast) - plain).abs() <= plain * 1e-5 } else { F64(fast) == plain }
}
