// Finds unwanted trips: a setting that's rated below its load, or that may trip on a start.
import parallel
import ./axis { Range }
import ./equipment { Position }
import ./gap
import ./piece { Piece }
import ./station { Start, Station }
import ./sweep
import ./units { Microamps }

inline fn seconds_of(start: Start) -> F32 {
  claim (F64(result) * 1e6 - F64(start.time)).abs() <= F64(start.time) * 1e-7

  F32(units.to_float(start.time))
}

// Whether a start's time is apart from a position's earliest time, at the current that its breaker
// carries. The margin is for pairs of breakers, so it doesn't apply.
pub spec fn rides_through(site: Station, carrier: Size, position: Size, start: Start) -> Bool {
  opaque
  breaker = site.breakers.get(carrier) else return false
  listed = site.models[breaker.model].positions.get(position) else return false
  current = Microamps.of(site.current_through(carrier, start)) else return false
  earliest = sweep.rule_at(listed.band.earliest, :earliest, current).at(current)
  gap.is_apart(seconds_of(start), earliest, 0.0)
}

// Whether a start's own breaker and every one above it ride through it.
pub spec fn is_passed(site: Station, settings: [Size], start: Start) -> Bool {
  every carrier: Size {
    if site.carries(carrier, start) {
      settings.get(carrier) is some(position) and rides_through(site, carrier, position, start)
    }
  }
}

pub spec fn carries_load(site: Station, index: Size, position: Size) -> Bool {
  breaker = site.breakers.get(index) else return false
  listed = site.models[breaker.model].positions.get(position) else return false
  listed.rating >= (breaker.load else 0)
}

// Returns a breaker's load, if a position is rated below it.
pub inline fn excess_load(site: Station, index: Size, position: Size) -> Microamps? {
  load = try site.breakers[index].load
  if site.positions(index)[position].rating < load { load } else { none }
}

inline fn earliest_time(position: Position, current: Microamps) -> F32 {
  claim identical(result, sweep.rule_at(position.band.earliest, :earliest, current).at(current))

  var pieces = List<Piece>()
  piece.add_edge(edit pieces, position.band.earliest, :earliest, Range {
    low: current,
    high: current,
  })

  pieces[0].low.time
}

// A breaker that may trip on one of the station's starts, in as few as `earliest` seconds.
pub data Trip { carrier: Size, start: Size, current: Microamps, earliest: F32 }

// Returns a trip for each breaker that may not ride through a start.
fn trips_on(site: Station, settings: [Size], at: Size) -> List<Trip> {
  require at < site.starts.size
  claim every carrier: Size {
    if site.carries(carrier, site.starts[at]) {
      (any trip in result { trip.carrier == carrier })
        or (settings.get(carrier) is some(position)
          and rides_through(site, carrier, position, site.starts[at]))
    }
  }

  start = site.starts[at]
  var trips = List<Trip>()
  for passage in site.passages(start) {
    (carrier, current) = (passage.carrier, Microamps(passage.current))
    earliest = earliest_time(site.positions(carrier)[settings[carrier]], current)
    if not gap.is_apart(seconds_of(start), earliest, 0.0) {
      trips.push(Trip { carrier, start: at, current, earliest })
    }
  }

  trips
}

// The trips on starts at some settings. `passed` counts the starts that have none.
pub type Trips { by_carrier: Map<Size, List<Trip>>, pub readonly passed: Size }

// Returns a breaker's trips, in the order of the starts.
pub inline fn Trips.of(self, carrier: Size) -> [Trip] {
  if @by_carrier.get(carrier) is some(trips) { trips } else { [] }
}

// Whether a breaker rides through every start that it carries.
pub spec fn rides_through_all(site: Station, carrier: Size, position: Size) -> Bool {
  every start in site.starts {
    if site.carries(carrier, start) { rides_through(site, carrier, position, start) }
  }
}

// Whether no breaker is left without a trip, and no start is passed, without grounds.
pub spec fn Trips.are_of(self, site: Station, settings: [Size]) -> Bool {
  @passed <= site.starts.count(start => is_passed(site, settings, start))
    and every carrier, position in settings {
      @of(carrier).size > 0 or rides_through_all(site, carrier, position)
    }
}

pub fn Trips.new(site: Station, settings: [Size]) -> Trips {
  claim result.are_of(site, settings)

  var by_carrier = Map<Size, List<Trip>>(), passed: Size = 0
  for trips in parallel.filled_by(site.starts.size, at => trips_on(site, settings, at)) {
    if trips.is_empty() { passed += 1 }
    for trip in trips { by_carrier.get_or_insert(trip.carrier, []).push(trip) }
  }

  Trips { by_carrier, passed }
}
