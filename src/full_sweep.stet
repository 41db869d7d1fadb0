// Judges one breaker's zone by sweeping every tested current. That says what a finding is, and it's
// what a drawing shows. A report on a whole station gets the same answers sooner from probe.stet.
import ./axis { Axis }
import ./equipment { Cable, Overload, Position }
import ./piece
import ./station { Station }
import ./sweep
import ./zone { Clash, Zone }

// How a breaker's band lies against that of one above it, and against that one's cable.
pub data Pair { upstream: Size, overlaps: List<Clash>, exposures: List<Clash> }

pub fn Pair.is_passed(self) -> Bool { @overlaps.is_empty() }

// `exposures` are the faults that may outlast the cable, or never be cleared.
pub data Protection { exposures: List<Clash>, overload: Overload? }

pub fn Protection.is_complete(self) -> Bool { @exposures.is_empty() and @overload is none }

pub data Verdict { pairs: List<Pair>, protection: Protection, currents_tested: Size }

// Returns the time by which a fault has to be cleared. With no cable any will do, but not never.
pub fn deadlines(cable: Cable?, tested: Axis) -> List<F32> {
  claim result.size == tested.size()
  claim every i, current in tested.currents {
    identical(result[i], piece.deadline_rule(cable).at(current))
  }

  match cable {
    some(wire) => wire.withstand_times(tested)
    none => List.filled(tested.size(), F32.max_value())
  }
}

// Returns the faults that may outlast the cable of a breaker further up.
pub fn exposures_above(below: Zone, cable: Cable?, position: Position) -> List<Clash> {
  wire = cable else return []
  var limits = wire.withstand_times(below.tested)
  limits[..below.tested.count_up_to(wire.rating)].fill(F32.infinity())
  below.clashes(below.latest(position), limits, 0.0)
}

pub fn protection(below: Zone, cable: Cable?, position: Position) -> Protection {
  claim result.exposures.is_empty() == every fault in below.faults {
    below.keeps_apart(
      fault,
      sweep.trip_times(position.band.latest, :latest, below.tested),
      deadlines(cable, below.tested),
      0.0,
    )
  }

  claim (result.overload is none)
    == if cable is some(wire) {
      position.rating <= wire.rating
        and position.band.latest.corners[0].current * 100 <= wire.rating * 145
    } else {
      true
    }

  Protection {
    exposures: below.clashes(below.latest(position), deadlines(cable, below.tested), 0.0),
    overload: if cable is some(wire) { wire.overload(position) } else { none },
  }
}

// A breaker is compared with all of those above it, since passing its parent says nothing about the
// others: the parent was compared with them at its own fault currents, and not at these.
pub fn judge(site: Station, index: Size, grid: Axis) -> Verdict {
  require index < site.breakers.size
  spec zoned = Zone(site, index, grid)
  spec own_band = site.position(index).band
  claim result.pairs.map(pair => pair.upstream) == site.above(index)
  claim identical(result.protection, protection(zoned, site.cable(index), site.position(index)))
  claim every pair in result.pairs {
    pair.is_passed() == every fault in site.faults(index) {
      zoned.keeps_apart(
        fault,
        sweep.trip_times(own_band.latest, :latest, zoned.tested),
        sweep.trip_times(site.position(pair.upstream).band.earliest, :earliest, zoned.tested),
        site.margin_seconds(),
      )
    }
  }

  below = Zone(site, index, grid)
  latest = below.latest(site.position(index))
  pairs = site.above(index).map(upstream => {
    earliest = below.earliest(site.position(upstream))
    Pair {
      upstream,
      overlaps: below.clashes(latest, earliest, site.margin_seconds()),
      exposures: exposures_above(below, site.cable(upstream), site.position(index)),
    }
  })

  Verdict {
    pairs,
    protection: protection(below, site.cable(index), site.position(index)),
    currents_tested: below.tested.size(),
  }
}
