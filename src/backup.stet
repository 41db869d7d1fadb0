// A breaker that isn't moved may leave a cable unprotected, and then those above it are all that
// can save the cable. This finds the positions in which they no longer would.
import ./axis { Range }
import ./probe { Probe }
import ./station { Station }

// The positions that each breaker mustn't be moved to. Its list is empty until one is barred.
pub type Bars { barred: List<List<Bool>> }

pub fn Bars.new(breakers: Size) -> Bars { Bars { barred: List.filled(breakers, List<Bool>()) } }

pub inline fn Bars.has(self, index: Size, position: Size) -> Bool {
  @barred[index].get(position) == true
}

// Whether a breaker has a position that isn't barred, besides its present one.
fn Bars.leaves_choice(self, site: Station, index: Size) -> Bool {
  for position in 0..site.positions(index).size {
    if position != site.breakers[index].setting and not @has(index, position) { return true }
  }

  false
}

inline fn Bars.add_where(edit self, site: Station, index: Size, is_barred: fn(Size) -> Bool) {
  @barred[index].grow_to(site.positions(index).size, false)
  for position, edit barred in @barred[index] { barred = barred or is_barred(position) }
}

// Returns the ranges of a zone's faults that its breaker may not clear in time for `owner`'s cable.
fn find_missed(edit probe: Probe, owner: Size) -> List<Range> {
  (site, index) = (probe.survey.site, probe.tested.index)
  probe.against_cable(site.breakers[index].setting, owner)
  probe.find_runs()

  var missed = List<Range>()
  for fault in probe.tested.faults {
    part = probe.tested.part_above(fault.range, site.harmless_current(index, owner)) else continue
    probe.each_range(part, range => missed.push(range))
  }

  missed
}

// Returns the parts of those ranges that a breaker above now clears in time for it.
fn find_saved(edit probe: Probe, missed: [Range], upstream: Size, owner: Size) -> List<Range> {
  probe.carrier_against_cable(upstream, probe.survey.site.breakers[upstream].setting, owner)
  probe.find_runs()

  var saved = List<Range>()
  for range in missed { probe.each_gap(range, part => saved.push(part)) }
  saved
}

// Keeps each breaker above the probe's clearing the faults that it now saves `owner`'s cable from.
fn Bars.keep_faults_cleared(edit self, edit probe: Probe, owner: Size) {
  site = probe.survey.site
  missed = find_missed(edit probe, owner)
  for upstream in site.above(probe.tested.index) {
    if not @leaves_choice(site, upstream) { continue }

    saved = find_saved(edit probe, missed, upstream, owner)
    if saved.is_empty() { continue }

    @add_where(site, upstream, position => {
      probe.carrier_against_cable(upstream, position, owner)
      saved.any(range => probe.clashes_in(range))
    })
  }
}

// Keeps each breaker above this one meeting both overload rules for its cable, if it does now.
fn Bars.keep_overloads_off(edit self, site: Station, index: Size) {
  cable = site.cable(index) else return
  for upstream in site.above(index) {
    if cable.overload(site.position(upstream)) is not none { continue }

    positions = site.positions(upstream)
    @add_where(site, upstream, position => cable.overload(positions[position]) is not none)
  }
}

// Bars what would take protection away, given that the probe's breaker can't be moved. `owners` are
// the breakers whose cables its faults may outlast. Any of those above it is held where it is,
// since a changed breaker's cable has to be protected.
pub fn Bars.add_for(edit self, edit probe: Probe, owners: [Size]) {
  (site, index) = (probe.survey.site, probe.tested.index)
  for owner in owners { @add_where(site, owner, _ => true) }
  for owner in owners { @keep_faults_cleared(edit probe, owner) }
  if site.overload(index, site.breakers[index].setting) is not none {
    @keep_overloads_off(site, index)
  }
}
