// Breakers' positions and cables, apart from where they're installed.
import ./axis { Axis }
import ./curve { Curve, Edge }
import ./sweep
import ./units { Microamps, Millionths }

// A breaker may trip at any time between these two curves.
pub data Band { earliest: Curve, latest: Curve }

pub fn Band.edge(self, edge: Edge) -> read Curve {
  if edge is :earliest { @earliest } else { @latest }
}

pub fn Band.corner_currents(self) -> List<Microamps> {
  claim every corner in @earliest.corners + @latest.corners { result.has(corner.current) }

  (@earliest.corners + @latest.corners).map(corner => corner.current)
}

// Returns the highest current for which both edges are known.
pub fn Band.reach(self) -> Microamps { min(@earliest.last().current, @latest.last().current) }

// Returns a current at which the earliest edge is later than the latest, if there is one. Such a
// band is a typing mistake that could make an overlap look like a pass.
pub fn Band.find_crossing(self) -> Microamps? {
  // A drop has different times on its two sides, so try those as well as the corner.
  tested = axis.of(@corner_currents().flat_map(current => {
    [current - 1, current, current + 1].filter_map(near => Microamps.of(near))
  }))

  earliest = sweep.trip_times(@earliest, :earliest, tested)
  latest = sweep.trip_times(@latest, :latest, tested)
  for i, current in tested.currents {
    if F64(earliest[i]) > F64(latest[i]) * (1.0 + 3.0 * sweep.tolerance) { return current }
  }

  none
}

// One way that a breaker can be set. Loads are judged by its rating, so it never trips below that.
pub data Position { name: Text, rating: Microamps, band: Band }
  where rating <= band.earliest.corners[0].current

// A kind of breaker.
pub data Model { positions: List<Position> }

// `area` is in square millimeters, `k` is the material's factor in A·√s/mm², and `rating` is the
// current that it can carry for ever.
pub data Cable { name: Text, area: Millionths, k: Millionths, rating: Microamps }

pub fn Cable.one_second_amps(self) -> F64 { units.to_float(@k) * units.to_float(@area) }

// Returns the seconds for which the cable can carry each tested current, which is (kS/I)².
pub fn Cable.withstand_times(self, tested: Axis) -> List<F32> {
  claim result.size == tested.size()

  sweep.inverse_square_times(@one_second_amps(), tested)
}

// The ways that a steady overload could overheat a cable without tripping its breaker.
pub type Overload = rated_too_high | trips_too_late

pub fn Cable.overload(self, position: Position) -> Overload? {
  if position.rating > @rating { return :rated_too_high }

  // The breaker has to be sure to trip at 1.45 times the cable's rating.
  if position.band.latest.first().current * 100 > @rating * 145 { return :trips_too_late }
  none
}
