// Sweeps every position of each breaker against the starts that it carries, for the search.
import parallel
import ./axis { Axis }
import ./equipment { Position }
import ./gap
import ./station { Station }
import ./sweep
import ./units { Microamps }
import ./unwanted

// A start as one breaker carries it.
data Surge { current: Microamps, seconds: F32 }

// Returns whether a position may trip on each surge. `places` says where their currents are tested.
simd fn trips_on_each(
  position: Position,
  surges: [Surge],
  tested: Axis,
  places: [Size],
) -> List<Bool> {
  earliest = sweep.trip_times(position.band.earliest, :earliest, tested)
  List.filled_by(surges.size, i => not gap.is_apart(surges[i].seconds, earliest[places[i]], 0.0))
}

// What a position would do to the starts that a breaker carries. `adds_trip` says that it may trip
// on one that's ridden through now.
pub data Ride { trips: u32 = 0, adds_trip: Bool = false }

simd fn ride_each(site: Station, index: Size, surges: [Surge]) -> List<Ride> {
  tested = axis.of(surges.map(surge => surge.current))
  places = surges.map(surge => tested.count_below(surge.current))
  now = trips_on_each(site.position(index), surges, tested, places)
  site.positions(index).map(position => {
    var ride = Ride {}
    for i, may_trip in trips_on_each(position, surges, tested, places) {
      ride.trips += u32(may_trip)
      ride.adds_trip |= may_trip & (not now[i])
    }

    ride
  })
}

// A ride for each position of the breakers that carry any starts.
pub type Rides { by_carrier: Map<Size, List<Ride>> }

pub fn Rides.new(site: Station) -> Rides {
  var carried = Map<Size, List<Surge>>()
  for start in site.starts {
    for passage in site.passages(start) {
      surge = Surge { current: passage.current, seconds: unwanted.seconds_of(start) }
      carried.get_or_insert(passage.carrier, []).push(surge)
    }
  }

  rides = parallel.filled_by(carried.size, at => {
    (carried.key_at(at), ride_each(site, carried.key_at(at), carried.value_at(at)))
  })

  Rides { by_carrier: Map.of_pairs(rides) }
}

pub inline fn Rides.of(self, index: Size, position: Size) -> Ride {
  if @by_carrier.get(index) is some(rides) { rides[position] } else { Ride {} }
}
