// Says which of a zone's faults clash, by a chart where that settles it, and otherwise by a probe.
import masks
import ./chart { Chart, Group, group_size, lanes }
import ./probe { Probe }
import ./station { Fault }
import ./survey { Survey }
import ./units { Microamps }

pub type Sieve { pub probe: Probe, groups: List<Group> = [] }

// Whether each of the zone's faults is in its group.
pub spec fn Sieve.is_grouped(self) -> Bool {
  every at, fault in @probe.tested.faults {
    @groups.get(at / group_size) is some(group)
      and every current in fault.range.low..=fault.range.high { group.holds(current) }
  }
}

// Whether there are grounds to pass a pair at every tested current of a group's faults.
pub spec fn Sieve.shows_apart(
  self,
  position: Size,
  upstream: Size,
  upper_position: Size,
  group: Int,
) -> Bool {
  tested = @probe.tested
  every at, fault in tested.faults {
    every current: Microamps {
      if at / group_size == group and fault.range.holds(current) and tested.has(current) {
        tested.survey.shows_apart(tested.index, position, upstream, upper_position, current)
      }
    }
  }
}

pub fn Sieve.new(survey: Survey) -> Sieve {
  claim identical(result.probe.survey, survey)

  Sieve { probe: Probe(survey) }
}

pub fn Sieve.move_to(edit self, index: Size) {
  claim identical(@probe.survey, old @probe.survey) and @probe.tested.index == index
  claim @probe.tested.is_complete() and @is_grouped()

  @probe.move_to(index)
  @groups.clear()
  faults = @probe.tested.faults[..]
  for group in 0..faults.size.ceil_div(group_size) {
    @groups.push(Group(faults.chunk_up_to(group, group_size)))
  }
}

pub fn Sieve.group_count(self) -> Size { @groups.size }

inline fn Sieve.faults(self, group: Size) -> [Fault] {
  @probe.tested.faults.chunk_up_to(group, group_size)
}

// Returns a bit for each fault of a group in which a breaker's trip would black the station out.
pub inline fn Sieve.blackouts(self, upstream: Size, group: Size) -> u8 {
  claim every i in 0..group_size {
    if @probe.tested.faults.get(group * group_size + i) is some(fault) {
      ((result >> i) & 1 == 1) == @probe.survey.losses.is_blackout(fault.arrangement, upstream)
    }
  }

  losses = @probe.survey.losses
  if not losses.may_black_out(upstream) { return 0 }

  var bits: u8 = 0
  for i, fault in @faults(group) {
    bits |= u8(losses.of(fault.arrangement, upstream).is_blackout()) << i
  }

  bits
}

// Returns a bit for each fault of a group that's in an everyday arrangement.
pub inline fn Sieve.everyday(self, group: Size) -> u8 {
  var bits: u8 = 0
  for i, fault in @faults(group) { bits |= u8(@probe.survey.site.is_everyday(fault)) << i }
  bits
}

// Returns a bit for each fault of a group that clashes, in the comparison that the probe holds.
simd fn Sieve.probed(edit self, group: Size) -> u8 {
  claim identical(@probe.tested, old @probe.tested) and identical(@groups, old @groups)
  claim every at, fault in @probe.tested.faults {
    every current: Microamps {
      if result == 0
          and at / group_size == group
          and fault.range.holds(current)
          and @probe.tested.has(current) {
        (old @probe).passes(current)
      }
    }
  }

  if @probe.is_clear() { return 0 }

  spec compared = @probe
  var bits: u8 = 0
  for i in 0..@faults(group).size {
    invariant every at, fault in compared.tested.faults {
      every current: Microamps {
        if bits == 0
            and 0 <= at - group * group_size < i
            and fault.range.holds(current)
            and compared.tested.has(current) {
          compared.passes(current)
        }
      }
    }

    faults = copy @faults(group)[i].range
    bits |= u8(@probe.clashes_in(faults)) << i
  }

  bits
}

// Returns a bit for each fault of a group that clashes, between one of the breaker's positions and
// one of an upper breaker's.
pub inline fn Sieve.pair_clashes(
  edit self,
  charted: read Chart?,
  position: Size,
  upstream: Size,
  upper_position: Size,
  group: Size,
) -> u8 {
  spec surveyed = old @probe.survey
  spec breakers = surveyed.site.breakers
  spec models = (breakers[old @probe.tested.index].model, breakers[upstream].model)
  proved require @is_grouped(),
    @probe.tested.is_complete(),
    surveyed.faults_cover(upstream, @probe.tested.range)
  proved require position < surveyed.position_count(models.0),
    upper_position < surveyed.position_count(models.1)
  proved require if charted is some(found) { found.is_of(surveyed, models) }
  claim identical(@probe.tested, old @probe.tested) and identical(@groups, old @groups)
  claim if result == 0 { @shows_apart(position, upstream, upper_position, group) }

  if charted is some(found) {
    (sure, maybe) = found.overlay_one(position, upper_position, @groups[group])
    if sure == maybe { return sure }
  }

  @probe.against_breaker(position, upstream, upper_position)
  @probed(group)
}

// Works out a row for each group, with a bit for each fault that clashes between one of the
// breaker's positions and each of a block of an upper breaker's. `wanted` is 255 in the lanes that
// matter, and 0 elsewhere.
pub inline fn Sieve.fill_clashes(
  edit self,
  charted: read Chart?,
  position: Size,
  upstream: Size,
  block: Size,
  wanted: [u8; lanes],
  edit rows: [[u8; lanes]],
) {
  rows.fill([0; lanes])
  var doubts = wanted
  if charted is some(found) {
    doubts = [0; lanes]
    for group, edit row in rows {
      overlay = found.overlay(position, block, @groups[group])
      for k in 0..lanes {
        row[k] = overlay.sure[k] & wanted[k]
        doubts[k] |= (overlay.sure[k] ^ overlay.maybe[k]) & wanted[k]
      }
    }
  }

  var left = u64(masks.bitmask_x16(k => doubts[k] != 0))
  while left != 0 {
    lane = masks.first_set_bit(left)
    left = masks.clear_first_set_bit(left)
    @probe.against_breaker(position, upstream, block * lanes + lane)
    for group, edit row in rows { row[lane] = @probed(group) }
  }
}
