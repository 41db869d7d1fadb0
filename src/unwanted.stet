// Finds unwanted trips: a setting that's rated below a load it feeds, or that may trip on a start.
import parallel
import ./axis { Range }
import ./gap
import ./loads { Load }
import ./piece { Piece }
import ./station { Passage, Start, Station }
import ./survey { Survey }
import ./sweep
import ./units { Microamps }

pub inline fn seconds_of(start: Start) -> F32 {
  claim (F64(result) * 1e6 - F64(start.time)).abs() <= F64(start.time) * 1e-7

  F32(units.to_float(start.time))
}

// Whether a start's time is apart from a position's earliest time, at the current that its breaker
// carries. The margin is for pairs of breakers, so it doesn't apply.
pub spec fn rides_through(site: Station, carrier: Size, position: Size, start: Start) -> Bool {
  opaque
  breaker = site.breakers.get(carrier) else return false
  listed = site.models[breaker.model].positions.get(position) else return false
  current = Microamps.of(site.current_through(carrier, start)) else return false
  earliest = sweep.rule_at(listed.band.earliest, :earliest, current).at(current)
  gap.is_apart(seconds_of(start), earliest, 0.0)
}

// Whether a start's own breaker and every one above it ride through it.
pub spec fn is_passed(site: Station, settings: [Size], start: Start) -> Bool {
  every carrier: Size {
    if site.carries_start(carrier, start) {
      settings.get(carrier) is some(position) and rides_through(site, carrier, position, start)
    }
  }
}

// Whether no load that a breaker feeds, its own included, is above a position's rating or above
// where its curve begins.
pub spec fn is_rated_for_loads(site: Station, index: Size, position: Size) -> Bool {
  opaque
  breaker = site.breakers.get(index) else return false
  listed = site.models[breaker.model].positions.get(position) else return false
  every lower, fed in site.breakers {
    if site.feeds(index, lower) and fed.load is some(load) {
      load <= listed.rating and load <= listed.band.earliest.corners[0].current
    }
  }
}

// Returns the largest load that a breaker feeds, if a position is rated below it.
pub inline fn excess_load(survey: Survey, index: Size, position: Size) -> Load? {
  claim (result is none) == is_rated_for_loads(survey.site, index, position)

  rating = survey.site.positions(index)[position].rating
  load = try survey.loads.of(index)
  if rating < load.current { load } else { none }
}

// Returns how soon a position of a breaker on a start's way may trip, or none if it rides through.
fn trips_in(site: Station, passage: Passage, position: Size, start: Start) -> F32? {
  proved require passage.current == site.current_through(passage.carrier, start)
  claim (result is none) == rides_through(site, passage.carrier, position, start)

  shape = site.positions(passage.carrier)[position].band.earliest
  var pieces = List<Piece>()
  piece.add_edge(edit pieces, shape, :earliest, Range {
    low: passage.current,
    high: passage.current,
  })

  if gap.is_apart(seconds_of(start), pieces[0].low.time, 0.0) { none } else { pieces[0].low.time }
}

// A breaker that may trip on one of the station's starts, in as few as `earliest` seconds.
pub data Trip { carrier: Size, start: Size, current: Microamps, earliest: F32 }

// Returns a trip for each breaker that may not ride through a start.
fn trips_on(site: Station, settings: [Size], at: Size) -> List<Trip> {
  require at < site.starts.size
  claim every carrier: Size {
    if site.carries_start(carrier, site.starts[at]) {
      (any trip in result { trip.carrier == carrier })
        or (settings.get(carrier) is some(position)
          and rides_through(site, carrier, position, site.starts[at]))
    }
  }

  start = site.starts[at]
  var trips = List<Trip>()
  passages = site.passages(start)
  for done, passage in passages {
    invariant every earlier in passages[..done] {
      (any trip in trips { trip.carrier == earlier.carrier })
        or (settings.get(earlier.carrier) is some(position)
          and rides_through(site, earlier.carrier, position, start))
    }

    earliest = trips_in(site, passage, settings[passage.carrier], start) else continue
    trips.push(Trip { carrier: passage.carrier, start: at, current: passage.current, earliest })
  }

  trips
}

// The trips on starts at some settings. `passed` counts the starts that have none.
pub type Trips { by_carrier: Map<Size, List<Trip>>, pub readonly passed: Size }

// Returns a breaker's trips, in the order of the starts.
pub inline fn Trips.of(self, carrier: Size) -> [Trip] {
  if @by_carrier.get(carrier) is some(trips) { trips } else { [] }
}

// Whether a breaker rides through every start that it carries.
pub spec fn rides_through_all(site: Station, carrier: Size, position: Size) -> Bool {
  every start in site.starts {
    if site.carries_start(carrier, start) { rides_through(site, carrier, position, start) }
  }
}

// Whether no breaker is left without a trip, and no start is passed, without grounds.
pub spec fn Trips.are_of(self, site: Station, settings: [Size]) -> Bool {
  @passed <= site.starts.count(start => is_passed(site, settings, start))
    and every carrier, position in settings {
      @of(carrier).size > 0 or rides_through_all(site, carrier, position)
    }
}

// Adds the trips on the next start.
fn Trips.add(edit self, trips: [Trip]) {
  claim @passed == old @passed + Int(trips.is_empty())
  claim every carrier: Size {
    if (old self).of(carrier).size > 0 or any trip in trips { trip.carrier == carrier } {
      @of(carrier).size > 0
    }
  }

  if trips.is_empty() { @passed += 1 }
  for trip in trips { @by_carrier.get_or_insert(trip.carrier, []).push(trip) }
}

pub fn Trips.new(site: Station, settings: [Size]) -> Trips {
  claim result.are_of(site, settings)

  found = parallel.filled_by(site.starts.size, at => trips_on(site, settings, at))
  var trips = Trips { by_carrier: Map(), passed: 0 }
  for done, more in found {
    invariant trips.passed <= site.starts[..done].count(start => is_passed(site, settings, start))
    invariant every earlier in found[..done] {
      every trip in earlier { trips.of(trip.carrier).size > 0 }
    }

    trips.add(more)
  }

  trips
}

// Whether each breaker that's rated for its loads now, or rides through a start, still does at
// other settings.
pub spec fn adds_none(site: Station, settings: [Size]) -> Bool {
  settings.size == site.breakers.size and every index, breaker in site.breakers {
    (is_rated_for_loads(site, index, settings[index])
        or not is_rated_for_loads(site, index, breaker.setting))
      and every start in site.starts { still_rides_through(site, index, settings[index], start) }
  }
}

spec fn still_rides_through(site: Station, carrier: Size, position: Size, start: Start) -> Bool {
  breaker = site.breakers.get(carrier) else return false
  if site.carries_start(carrier, start) and rides_through(site, carrier, breaker.setting, start) {
    rides_through(site, carrier, position, start)
  }
}

fn is_still_ridden(site: Station, settings: [Size], start: Start) -> Bool {
  proved require site.lists(settings)
  claim every carrier, position in settings {
    if result { still_rides_through(site, carrier, position, start) }
  }

  site.passages(start).all(passage => {
    (position, present) = (settings[passage.carrier], site.breakers[passage.carrier].setting)
    position == present
      or trips_in(site, passage, position, start) is none
      or trips_in(site, passage, present, start) is not none
  })
}

// Whether some settings add no unwanted trip. It has the last word on every suggestion, so it knows
// nothing of what the search worked out.
pub fn is_none_added(survey: Survey, settings: [Size]) -> Bool {
  proved require survey.site.lists(settings)
  claim if result { adds_none(survey.site, settings) }

  site = survey.site
  for index, breaker in site.breakers {
    if excess_load(survey, index, settings[index]) is not none
        and excess_load(survey, index, breaker.setting) is none {
      return false
    }
  }

  not parallel.map(site.starts, start => is_still_ridden(site, settings, start)).has(false)
}
