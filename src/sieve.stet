// Says which of a zone's faults clash, by a chart where that settles it, and otherwise by a probe.
import masks
import ./chart { Chart, Group, group_size, lanes }
import ./probe { Probe }
import ./station { Fault }
import ./survey { Survey }

pub type Sieve { pub probe: Probe, groups: List<Group> = [] }

pub fn Sieve.new(survey: Survey) -> Sieve { Sieve { probe: Probe(survey) } }

pub fn Sieve.move_to(edit self, index: Size) {
  @probe.move_to(index)
  @groups.clear()
  for faults in @probe.tested.faults.chunks(group_size) { @groups.push(Group(faults)) }
}

pub fn Sieve.group_count(self) -> Size { @groups.size }

inline fn Sieve.faults(self, group: Size) -> [Fault] {
  @probe.tested.faults.chunk_up_to(group, group_size)
}

// Returns a bit for each fault of a group in which a breaker's trip would black the station out.
pub inline fn Sieve.blackouts(self, upstream: Size, group: Size) -> u8 {
  losses = @probe.survey.losses
  if not losses.may_black_out(upstream) { return 0 }

  var bits: u8 = 0
  for i, fault in @faults(group) {
    bits |= u8(losses.of(fault.arrangement, upstream).is_blackout()) << i
  }

  bits
}

simd fn Sieve.probed(
  edit self,
  position: Size,
  upstream: Size,
  upper_position: Size,
  group: Size,
) -> u8 {
  @probe.against_breaker(position, upstream, upper_position)
  if @probe.is_clear() { return 0 }

  var bits: u8 = 0
  for i in 0..@faults(group).size {
    faults = copy @faults(group)[i].range
    bits |= u8(@probe.clashes_in(faults)) << i
  }

  bits
}

// Returns a bit for each fault of a group that clashes, between one of the breaker's positions and
// one of an upper breaker's.
pub inline fn Sieve.pair_clashes(
  edit self,
  charted: read Chart?,
  position: Size,
  upstream: Size,
  upper_position: Size,
  group: Size,
) -> u8 {
  if charted is some(found) {
    (sure, maybe) = found.overlay_one(position, upper_position, @groups[group])
    if sure == maybe { return sure }
  }

  @probed(position, upstream, upper_position, group)
}

// Returns a bit for each fault of a group that clashes, between one of the breaker's positions and
// each of a block of an upper breaker's. `wanted` is 255 in the lanes that matter, and 0 elsewhere.
pub inline fn Sieve.clashes(
  edit self,
  charted: read Chart?,
  position: Size,
  upstream: Size,
  block: Size,
  wanted: [u8; lanes],
  group: Size,
) -> [u8; lanes] {
  var bits = [u8(0); lanes], doubts = wanted
  if charted is some(found) {
    overlay = found.overlay(position, block, @groups[group])
    for k in 0..lanes {
      bits[k] = overlay.sure[k] & wanted[k]
      doubts[k] &= overlay.sure[k] ^ overlay.maybe[k]
    }
  }

  var left = u64(masks.bitmask_x16(k => doubts[k] != 0))
  while left != 0 {
    lane = masks.first_set_bit(left)
    bits[lane] = @probed(position, upstream, block * lanes + lane, group)
    left = masks.clear_first_set_bit(left)
  }

  bits
}
