// Checks that a cable which some breaker saves now is still saved at other settings. It has the
// last word on every suggestion, so it sweeps every tested current, and knows nothing of the
// search's bars.
import ./axis { Axis }
import ./full_sweep
import ./gap
import ./safety
import ./station { Station }
import ./sweep
import ./units { Microamps }
import ./zone { Zone }

// Whether a breaker's position clears a current in time for `owner`'s cable.
spec fn clears_for(
  site: Station,
  saver: Int,
  position: Int,
  owner: Size,
  current: Microamps,
) -> Bool {
  opaque
  breaker = site.breakers.get(saver) else return false
  listed = site.models[breaker.model].positions.get(position) else return false
  safety.is_cleared_when_swept(listed.band.latest, site.cable_of(owner), current)
}

// Whether every tested fault below a breaker that some breaker now clears in time for `owner`'s
// cable is still cleared in time by some breaker, at other settings.
pub spec fn stays_saved(
  site: Station,
  settings: [Size],
  index: Size,
  owner: Size,
  grid: Axis,
) -> Bool {
  opaque
  savers = [index] + site.upstreams(index)
  every current: Microamps {
    if zone.is_tested(site, index, grid, current)
        and site.threatens(index, owner, current)
        and any saver in savers {
          site.breakers.get(saver) is some(breaker)
            and clears_for(site, saver, breaker.setting, owner, current)
        } {
      any saver in savers {
        settings.get(saver) is some(setting) and clears_for(site, saver, setting, owner, current)
      }
    }
  }
}

// Whether a breaker's position meets both overload rules for `owner`'s cable.
spec fn stops_overloads_for(site: Station, saver: Int, position: Int, owner: Size) -> Bool {
  breaker = site.breakers.get(saver) else return false
  listed = site.models[breaker.model].positions.get(position) else return false
  wire = site.cable_of(owner) else return true
  listed.rating <= wire.rating and listed.band.latest.corners[0].current * 100 <= wire.rating * 145
}

// Whether a breaker's cable is still saved from an overload at other settings, by that breaker or
// one above it, if it is now.
pub spec fn stays_saved_from_overload(site: Station, settings: [Size], index: Size) -> Bool {
  opaque
  savers = [index] + site.upstreams(index)
  if any saver in savers {
    site.breakers.get(saver) is some(breaker)
      and stops_overloads_for(site, saver, breaker.setting, index)
  } {
    any saver in savers {
      settings.get(saver) is some(setting) and stops_overloads_for(site, saver, setting, index)
    }
  }
}

// Whether each breaker is at its position in either the suggested settings or `with_withheld`,
// which has every withheld change made too.
pub spec fn is_mix(mixed: [Size], settings: [Size], with_withheld: [Size]) -> Bool {
  mixed.size == settings.size and every index, position in mixed {
    position == settings[index] or with_withheld.get(index) == position
  }
}

pub fn is_still_saved_from_overload(
  site: Station,
  settings: [Size],
  with_withheld: [Size],
  index: Size,
) -> Bool {
  proved require site.lists(settings), site.lists(with_withheld)
  claim every mixed: [Size] {
    if result and is_mix(mixed, settings, with_withheld) {
      stays_saved_from_overload(site, mixed, index)
    }
  }

  if site.overload(index, settings[index]) is none
      and site.overload(index, with_withheld[index]) is none {
    return true
  }

  cable = site.cable(index) else panic("only a cable can be overloaded")
  savers = [index] + site.above(index)
  savers.all(saver => cable.overload(site.position(saver)) is not none) or savers.any(saver => {
    cable.overload(site.positions(saver)[settings[saver]]) is none
      and cable.overload(site.positions(saver)[with_withheld[saver]]) is none
  })
}

// Whether a breaker above a zone, at a new position, still clears each current that it now clears
// in time for `owner`'s cable, unless the zone's own breaker does.
spec fn backs_up(
  site: Station,
  index: Size,
  owner: Size,
  upstream: Size,
  position: Size,
  grid: Axis,
) -> Bool {
  opaque
  breaker = site.breakers.get(index) else return false
  upper = site.breakers.get(upstream) else return false
  every current: Microamps {
    if zone.is_tested(site, index, grid, current)
        and site.threatens(index, owner, current)
        and clears_for(site, upstream, upper.setting, owner, current) {
      clears_for(site, upstream, position, owner, current)
        or clears_for(site, index, breaker.setting, owner, current)
    }
  }
}

// Returns whether a breaker's position clears each current in time for `owner`'s cable.
simd fn clears_each(
  site: Station,
  saver: Size,
  position: Size,
  owner: Size,
  tested: Axis,
) -> List<Bool> {
  claim result.size == tested.currents.size
  claim every i, current in tested.currents {
    result[i] == clears_for(site, saver, position, owner, current)
  }

  times = sweep.trip_times(site.positions(saver)[position].band.latest, :latest, tested)
  limits = full_sweep.deadlines(site.cable(owner), tested)
  List.filled_by(times.size, i => gap.is_apart(times[i], limits[i], 0.0))
}

// Whether a zone has each of a breaker's tested currents, within one of its faults.
spec fn is_zone_of(below: Zone, site: Station, index: Size, grid: Axis) -> Bool {
  opaque
  every current: Microamps {
    if zone.is_tested(site, index, grid, current) {
      below.tested.currents.has(current)
        and any fault in below.faults { fault.range.holds(current) }
    }
  }
}

// Sweeps the zone `below` for a breaker above it.
fn still_backs_up(
  site: Station,
  index: Size,
  owner: Size,
  upstream: Size,
  position: Size,
  below: Zone,
) -> Bool {
  require index < site.breakers.size
  claim every grid: Axis {
    if result and is_zone_of(below, site, index, grid) {
      backs_up(site, index, owner, upstream, position, grid)
    }
  }

  now = clears_each(site, upstream, site.breakers[upstream].setting, owner, below.tested)
  if not now.has(true) { return true }

  own = clears_each(site, index, site.breakers[index].setting, owner, below.tested)
  moved = clears_each(site, upstream, position, owner, below.tested)
  floor = site.harmless_current(index, owner)
  for i, current in below.tested.currents {
    is_lost = now[i] and not moved[i] and not own[i] and current > floor
    if is_lost and below.faults.any(fault => fault.range.low <= current <= fault.range.high) {
      return false
    }
  }

  true
}

// Whether a breaker's faults stay saved in every mix that leaves out its own withheld change.
pub spec fn stays_saved_in_mixes(
  site: Station,
  settings: [Size],
  with_withheld: [Size],
  index: Size,
  owner: Size,
  grid: Axis,
) -> Bool {
  opaque
  every mixed: [Size] {
    if is_mix(mixed, settings, with_withheld) and mixed.get(index) == settings.get(index) {
      stays_saved(site, mixed, index, owner, grid)
    }
  }
}

// Whether a breaker stays as it is, and each one above it that may be changed still backs it up.
pub fn is_still_saved(
  site: Station,
  settings: [Size],
  with_withheld: [Size],
  index: Size,
  owner: Size,
  grid: Axis,
) -> Bool {
  proved require site.lists(settings), site.lists(with_withheld)
  claim if result {
    stays_saved_in_mixes(site, settings, with_withheld, index, owner, grid)
  } by {
    prove every mixed: [Size] {
      if is_mix(mixed, settings, with_withheld) and mixed.get(index) == settings.get(index) {
        stays_saved(site, mixed, index, owner, grid)
      }
    } by {
      backups_keep_it_saved(site, mixed, index, owner, grid)
    }
  }

  if settings[index] != site.breakers[index].setting { return false }

  above = site.above(index)
  if above.all(upstream => {
    present = site.breakers[upstream].setting
    settings[upstream] == present and with_withheld[upstream] == present
  }) {
    return true
  }

  below = Zone(site, index, grid)
  prove is_zone_of(below, site, index, grid)
  for done, upstream in above {
    invariant every upper in above[..done] {
      (settings[upper] == site.breakers[upper].setting
          or backs_up(site, index, owner, upper, settings[upper], grid))
        and (with_withheld[upper] == site.breakers[upper].setting
          or backs_up(site, index, owner, upper, with_withheld[upper], grid))
    }

    (suggested, withheld) = (settings[upstream], with_withheld[upstream])
    if suggested != site.breakers[upstream].setting
        and not still_backs_up(site, index, owner, upstream, suggested, below) {
      return false
    }

    if withheld != suggested and not still_backs_up(site, index, owner, upstream, withheld, below) {
      return false
    }
  }

  true
}

proof fn backups_keep_it_saved(
  site: Station,
  settings: [Size],
  index: Size,
  owner: Size,
  grid: Axis,
) {
  require site.lists(settings),
    index < settings.size,
    settings[index] == site.breakers[index].setting
  require every upper in site.upstreams(index) {
    upper < settings.size
      and (settings[upper] == site.breakers[upper].setting
        or backs_up(site, index, owner, upper, settings[upper], grid))
  }

  claim stays_saved(site, settings, index, owner, grid)
}
