// Compares two curves over one breaker's zone. It finds just what `Zone.clashes` would, but only
// sweeps the tested currents where the spans' ends leave the answer open.
import ./axis { Axis, Range }
import ./currents { Currents }
import ./gap
import ./heat
import ./piece { Piece }
import ./span { Mark, Span, Stretch }
import ./survey { Survey }
import ./units { Microamps }
import ./worst { Peaks }
import ./zone { Sample }

// It holds one comparison at a time, and reuses its lists for the next. `ends` and `runs` are
// worked out when they're first needed. A run goes from one tested current that clashes to another.
pub type Probe {
  pub readonly survey: read Survey,
  pub readonly tested: Currents,
  ends: (Mark, Mark)? = none,
  spans: List<Span> = [],
  stretches: List<Stretch> = [],
  runs: List<Range> = [],
  has_runs: Bool = false,
  peaks: Peaks = Peaks(),
}
  claim if @ends is some((low, high)) {
    low.current == @tested.range.low and high.current == @tested.range.high
  }

  claim identical(@survey, @tested.survey)

  // The runs hold every tested current that a span doesn't pass.
  claim if @has_runs {
    every current: Microamps {
      if @tested.has(current) { span.all_pass(@spans, current) or is_in_run(@runs, current) }
    }
  }

spec fn is_in_run(runs: [Range], current: Int) -> Bool {
  any run in runs { run.holds(current) }
}

// Whether the comparison that it holds has nothing against a current.
pub spec fn Probe.passes(self, current: Microamps) -> Bool { span.all_pass(@spans, current) }

pub fn Probe.new(survey: Survey) -> Probe {
  claim identical(result.survey, survey)

  Probe { survey, tested: Currents(survey) }
}

pub fn Probe.move_to(edit self, index: Size) {
  claim identical(@survey, old @survey) and @tested.index == index and @tested.is_complete()

  (@ends, @has_runs) = (none, false)
  @tested.move_to(index)
}

inline fn Probe.marked_ends(edit self) -> (Mark, Mark) {
  if @ends is some(ends) { return ends }
  ends = (Mark(@tested.range.low), Mark(@tested.range.high))
  @ends = ends
  ends
}

// `carrier` is the zone's breaker, or one above it.
simd fn Probe.compare(edit self, carrier: Size, position: Size, second: [Piece], margin: F32) {
  proved require piece.are_joined(second)
  claim identical(@tested, old @tested)
  claim every current: Microamps {
    if @tested.has(current) and @passes(current) {
      model = @survey.site.breakers[carrier].model
      span.shows_apart(@survey.pieces(model, position, :latest), second, margin, current)
    }
  }

  @has_runs = false
  @peaks.forget()
  (low, high) = @marked_ends()
  surveyed = @survey
  first = surveyed.outline(surveyed.site.breakers[carrier].model).edge(position, :latest)
  span.find(first, second, margin, low, high, edit @spans)
}

// Compares one of the breaker's positions with one of a breaker above it.
pub fn Probe.against_breaker(edit self, position: Size, upstream: Size, upper_position: Size) {
  claim identical(@tested, old @tested)
  claim every current: Microamps {
    if @tested.has(current) and @passes(current) {
      @survey.shows_apart(@tested.index, position, upstream, upper_position, current)
    }
  }

  surveyed = @survey
  upper = surveyed.outline(surveyed.site.breakers[upstream].model)
  earliest = upper.edge(upper_position, :earliest)
  @compare(@tested.index, position, earliest, surveyed.site.margin_seconds())
}

// Compares one of the breaker's positions with the time by which a fault has to be cleared for
// `owner`'s cable. That's the breaker itself, or one above it.
pub inline fn Probe.against_cable(edit self, position: Size, owner: Size) {
  claim identical(@tested, old @tested)
  claim every current: Microamps {
    if @tested.has(current) and @passes(current) {
      @survey.shows_cleared(@tested.index, position, owner, current)
    }
  }

  @carrier_against_cable(@tested.index, position, owner)
}

// The same for a position of any breaker that carries the zone's faults.
pub simd fn Probe.carrier_against_cable(edit self, carrier: Size, position: Size, owner: Size) {
  claim identical(@tested, old @tested)
  claim every current: Microamps {
    if @tested.has(current) and @passes(current) {
      @survey.shows_cleared(carrier, position, owner, current)
    }
  }

  (low, high) = @marked_ends()
  deadline = piece.deadline(@survey.site.cable(owner), @tested.range, low.log, high.log)
  @compare(carrier, position, [deadline], 0.0)
}

inline fn meets(one: Range, other: Range) -> Bool {
  (one.low <= other.high) & (other.low <= one.high)
}

// Whether the curves clash at a tested current of one of the zone's faults.
//
// Within a span the ratio is greatest at an end, and that's a fault's end, a corner, or beside a
// corner at which it's no less. So if it surely clashes anywhere, it does at a tested current.
pub inline fn Probe.clashes_in(edit self, faults: Range) -> Bool {
  claim identical(@tested, old @tested) and identical(@spans, old @spans)
  claim every current: Microamps {
    if not result and faults.holds(current) and @tested.has(current) { @passes(current) }
  }

  if not @has_runs {
    var is_apart = true
    for done, found in @spans {
      invariant every current: Microamps {
        if is_apart and faults.holds(current) { span.all_pass(@spans[..done], current) }
      }

      if found.high.current < faults.low or found.low.current > faults.high { continue }

      start = found.start_within(faults)
      if start.ratio >= span.surely_clashing { return true }

      end = found.end_within(faults)
      if end.ratio >= span.surely_clashing { return true }
      is_apart &= span.are_surely_apart(start, end)
    }

    if is_apart { return false }
    @find_runs()
  }

  @runs.any(run => meets(run, faults))
}

// Whether the curves are surely apart all through the zone.
pub fn Probe.is_clear(self) -> Bool { @spans.is_empty() }

// Returns in how many of the zone's faults the curves clash at a current above `floor`.
simd fn Probe.count_clashes(edit self, floor: Int) -> Size {
  claim identical(@tested, old @tested) and identical(@spans, old @spans)
  claim every fault in @tested.faults {
    every current: Microamps {
      if result == 0 and current > floor and fault.range.holds(current) and @tested.has(current) {
        @passes(current)
      }
    }
  }

  var count: Size = 0
  for at in 0..@tested.faults.size {
    faults = @tested.part_above(@tested.faults[at].range, floor) else continue
    count += Int(@clashes_in(faults))
  }

  count
}

// Whether one of the breaker's positions clears every fault in time for `owner`'s cable, if its
// heat says so clearly.
inline fn Probe.judge_by_heat(edit self, position: Size, owner: Size) -> Bool? {
  claim identical(@tested, old @tested)
  claim every current: Microamps {
    if result == true
        and @survey.faults_cover(@tested.index, @tested.range)
        and @tested.has(current) {
      @survey.shows_cleared(@tested.index, position, owner, current)
    }
  }

  surveyed = @survey
  outline = surveyed.outline(surveyed.site.breakers[@tested.index].model)
  limit = heat.limit_of(surveyed.site.cable(owner))
  spec latest = outline.pieces_of(position, :latest)
  prove identical(limit, heat.limit_of(surveyed.site.cable_of(owner)))

  // The outline's range covers the zone's, so its bound holds here too.
  prove every current: Microamps {
    if surveyed.faults_cover(@tested.index, @tested.range)
        and @tested.range.holds(current)
        and outline.most_heat.get(position) is some(most) {
      heat.is_bounded(latest, current, most)
    }
  }

  if heat.is_tolerated(outline.most_heat[position], limit) { return true }

  (low, high) = @marked_ends()
  hottest = heat.hottest(outline.edge(position, :latest), low, high)
  if heat.is_tolerated(hottest.heat, limit) { return true }

  is_a_fault = @tested.faults.any(fault => fault.range.low <= hottest.current <= fault.range.high)
  if is_a_fault and hottest.heat / heat.leeway > limit { false } else { none }
}

// Returns how many of the zone's faults one of the breaker's positions may not clear in time for
// `owner`'s cable.
pub inline fn Probe.count_exposures(edit self, position: Size, owner: Size) -> Size {
  claim identical(@tested, old @tested)
  claim if result == 0 and @tested.is_complete() {
    @survey.spares_cable(@tested.index, position, owner)
  }

  floor = @survey.site.harmless_current(@tested.index, owner)
  if @tested.range.high <= floor or @judge_by_heat(position, owner) == true { return 0 }

  @against_cable(position, owner)
  @count_clashes(floor)
}

// Whether one of the breaker's positions clears every fault in time for its own cable.
pub inline fn Probe.clears_in_time(edit self, position: Size) -> Bool {
  index = @tested.index
  @judge_by_heat(position, index) else {
    @against_cable(position, index)
    @count_clashes(0) == 0
  }
}

// Returns the breakers above this one whose cables a fault may outlast, at one of its positions.
pub fn Probe.exposed_above(edit self, position: Size) -> List<Size> {
  spec tested = old @tested
  claim identical(@tested, tested)
  claim if tested.is_complete() { tested.survey.spares_all_but(tested.index, position, result) }

  spec site = tested.survey.site
  spec var done: List<Size> = []
  var owners = List<Size>(), at = @tested.index
  while @survey.site.breakers[at].parent is some(upstream) {
    invariant identical(@tested, tested)
      and done + site.upstreams(at) == site.upstreams(tested.index)
    invariant if tested.is_complete() {
      every upper in done {
        owners.has(upper) or tested.survey.spares_cable(tested.index, position, upper)
      }
    }

    if @count_exposures(position, upstream) > 0 { owners.push(upstream) }
    at = upstream
    spec done = done + [upstream]
  }

  owners
}

// Adds a run, or lengthens the last one if no tested current lies between them.
fn add_run(edit runs: List<Range>, tested: Currents, low: Microamps, high: Microamps) {
  claim every current: Microamps {
    if is_in_run(old runs, current) or low <= current <= high { is_in_run(runs, current) }
  }

  run = Range { low, high }
  if edit runs.last() is some(last) and tested.at_least(last.high + 1) == low {
    last = last.join(run)
  } else {
    runs.push(run)
  }
}

spec fn is_apart_at(found: Span, current: Microamps) -> Bool {
  gap.is_apart(found.first.at(current), found.second.at(current), found.margin)
}

// Sweeps the grid's currents from `low` to `high`, between which there's no extra one.
inline fn sweep_grid(found: Span, low: Int, high: Int, tested: Currents, edit runs: List<Range>) {
  proved require low > high or (tested.range.holds(low) and tested.range.holds(high))
  claim every current: Microamps {
    if is_in_run(old runs, current) { is_in_run(runs, current) }
  }

  claim every current: Microamps {
    if low <= current <= high and tested.is_step(current) {
      is_apart_at(found, current) or is_in_run(runs, current)
    }
  }

  if low > high { return }

  fine = tested.survey.grid
  (start, end) = fine.window(low, high)
  if start == end { return }

  var first = List.filled(end - start, F32(0.0)), second = List.filled(end - start, F32(0.0))
  found.fill(fine, start, edit first, edit second)
  clashing = gap.clashes(first, second, found.margin)
  for done, run in clashing {
    invariant every current: Microamps {
      if is_in_run(old runs, current) { is_in_run(runs, current) }
    }

    invariant every plain: Axis {
      if fine.matches(plain) {
        every earlier in clashing[..done] {
          every at, current in plain.currents {
            if start + earlier.start <= at < start + earlier.end { is_in_run(runs, current) }
          }
        }
      }
    }

    add_run(edit runs, tested, fine.current(start + run.start), fine.current(start + run.end - 1))
  }

  prove every plain: Axis {
    if fine.matches(plain) {
      every at, current in plain.currents {
        if start <= at < end { is_apart_at(found, current) or is_in_run(runs, current) }
      }
    }
  } by {
    prove if fine.matches(plain) {
      every i in 0..first.size {
        gap.is_apart(first[i], second[i], found.margin)
          == is_apart_at(found, plain.currents[start + i])
      }
    }
  }
}

// Sweeps a span from `low` to `high`, and adds the runs that clash.
inline fn sweep(found: Span, low: Int, high: Int, tested: Currents, edit runs: List<Range>) {
  require low > high or (tested.range.low <= low and high <= tested.range.high)
  claim every current: Microamps {
    if is_in_run(old runs, current) { is_in_run(runs, current) }
  }

  claim every current: Microamps {
    if low <= current <= high and tested.has(current) {
      is_apart_at(found, current) or is_in_run(runs, current)
    }
  }

  var from = low
  while from <= high {
    invariant every current: Microamps {
      if low <= current < from and tested.has(current) {
        is_apart_at(found, current) or is_in_run(runs, current)
      }
    }

    extra = tested.first_extra(from, high)
    sweep_grid(found, from, (extra else high + 1) - 1, tested, edit runs)
    current = extra else return
    point = found.measure(current, true)
    if not gap.is_apart(point.first, point.second, found.margin) {
      add_run(edit runs, tested, current, current)
    }

    from = current + 1
  }
}

// Adds the runs in a stretch.
inline fn settle(stretch: Stretch, spans: [Span], tested: Currents, edit runs: List<Range>) {
  claim every current: Microamps {
    if is_in_run(old runs, current) { is_in_run(runs, current) }
  }

  claim every current: Microamps {
    if stretch.range.holds(current) and tested.has(current) {
      span.all_pass(spans, current) or is_in_run(runs, current)
    }
  }

  (low, high) = (stretch.range.low, stretch.range.high)
  if stretch.is_sure {
    first = if stretch.is_low_tested { low } else { tested.at_least(low) }
    last = if stretch.is_high_tested { high } else { tested.at_most(high) }
    if first <= last { add_run(edit runs, tested, first, last) }
    return
  }

  for found in spans {
    sweep(found, max(low, found.low.current), min(high, found.high.current), tested, edit runs)
  }
}

// Works out the runs. That pays if the ranges are wanted, as it makes `clashes_in` quicker too.
pub simd fn Probe.find_runs(edit self) {
  claim @has_runs and identical(@tested, old @tested) and identical(@spans, old @spans)

  span.divide_all(@spans, edit @stretches)
  @runs.clear()
  for done, stretch in @stretches {
    invariant every current: Microamps {
      if span.is_within(@stretches[..done], current) and @tested.has(current) {
        span.all_pass(@spans, current) or is_in_run(@runs, current)
      }
    }

    settle(stretch, @spans, @tested, edit @runs)
  }

  @has_runs = true
}

pub fn Probe.run_count(self) -> Size { @runs.size }

// Passes `visit` each range of a fault's currents that clashes, from one tested current to another.
pub inline fn Probe.each_range(self, faults: Range, visit: fn(Range)) {
  if not @has_runs { panic("find_runs comes first") }

  for run in @runs {
    if meets(run, faults) {
      visit(Range { low: max(run.low, faults.low), high: min(run.high, faults.high) })
    }
  }
}

// Passes `visit` each range that's left between those, which goes from one tested current to
// another too.
pub inline fn Probe.each_gap(self, faults: Range, visit: fn(Range)) {
  var next: Int = faults.low
  @each_range(faults, run => {
    if next < run.low {
      visit(Range { low: next, high: @tested.at_most(run.low - 1) })
    }

    next = if run.high < faults.high { @tested.at_least(run.high + 1) } else { faults.high + 1 }
  })

  if next <= faults.high { visit(Range { low: next, high: faults.high }) }
}

// Returns the first tested current of a fault at which the ratio is greatest. There has to be one
// that clashes.
pub inline fn Probe.worst(edit self, faults: Range) -> Sample {
  worst.find(@spans, faults, @tested, edit @peaks)
}
