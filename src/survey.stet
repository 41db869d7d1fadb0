// What can be worked out about a station once, whatever its settings are.
import parallel
import ./axis { Axis, Range, StepsPerDecade }
import ./corners { Corners }
import ./curve { Curve, Edge }
import ./equipment { Model }
import ./grid { Grid }
import ./heat
import ./loads { Loads }
import ./losses { Losses }
import ./piece { Piece }
import ./span { Mark }
import ./station { Station }
import ./zone
import ./sweep { Rule }
import ./units { Microamps }

// A model's curves, over the range of the faults that its breakers carry. `corners` has those in
// the range that aren't on the grid, in rising order. `most_heat` is what each position could let
// through there, and `starts` says where each edge's pieces begin.
pub type Outline {
  pub readonly range: Range,
  pub readonly corners: List<Microamps> = [],
  pub readonly most_heat: List<F64> = [],
  pieces: List<Piece> = [],
  starts: List<Size> = [0],
}

// The pieces of the edges in the order that they're kept, or none if there's no such edge.
spec fn Outline.row(self, at: Int) -> [Piece] {
  start = @starts.get(at) else return []
  end = @starts.get(at + 1) else return []
  if start <= end <= @pieces.size { @pieces[start..end] } else { [] }
}

pub spec fn Outline.pieces_of(self, position: Int, edge: Edge) -> [Piece] {
  @row(2 * position + if edge is :latest { 1 } else { 0 })
}

// Whether the first few edges are those of a model, over the outline's range.
spec fn Outline.traces(self, model: Model, edges: Int) -> Bool {
  @starts.size == edges + 1
    and @starts[edges] == @pieces.size
    and (every start in @starts { start <= @pieces.size })
    and every at, position in model.positions {
      (2 * at >= edges
          or piece.trace_curve(@row(2 * at), position.band.earliest, :earliest, @range))
        and (2 * at + 1 >= edges
          or piece.trace_curve(@row(2 * at + 1), position.band.latest, :latest, @range))
    }
}

// Whether each position's `most_heat` bounds its heat all through the range.
spec fn Outline.bounds_heat(self) -> Bool {
  every position, most in @most_heat {
    every current in @range.low..=@range.high {
      heat.is_bounded(@pieces_of(position, :latest), current, most)
    }
  }
}

pub spec fn Outline.is_of(self, model: Model) -> Bool {
  @traces(model, 2 * model.positions.size) and @bounds_heat()
}

// Whether each of a model's corners in the outline's range is either listed or on the grid.
pub spec fn Outline.has_corners_of(self, model: Model, fine: Grid) -> Bool {
  every current: Microamps {
    if @range.holds(current) and zone.has_corner(model, current) and not @corners.has(current) {
      fine.has_step(current)
    }
  }
}

inline fn Outline.add_edge(edit self, shape: Curve, edge: Edge) {
  proved require @starts.last() == @pieces.size, every start in @starts { start <= @pieces.size }
  claim identical(@most_heat, old @most_heat)
  claim @range == old @range and @starts == old @starts + [@pieces.size]
  claim every start in @starts { start <= @pieces.size }
  claim every at in 0..@starts.size - 2 { identical(@row(at), (old self).row(at)) }
  claim piece.trace_curve(@row(@starts.size - 2), shape, edge, @range)
  claim every corner in old @corners { @corners.has(corner) }
  claim every corner in shape.corners {
    if @range.holds(corner.current) { @corners.has(corner.current) }
  }

  piece.add_edge(edit @pieces, shape, edge, @range)
  @starts.push(@pieces.size)
  for corner in shape.corners {
    if @range.low <= corner.current <= @range.high { @corners.push(corner.current) }
  }
}

// Returns the corners that aren't on the grid, once each and in order.
inline fn off_grid(take corners: List<Microamps>, fine: Grid) -> List<Microamps> {
  claim result.is_sorted()
  claim every corner in corners {
    if fine.range.holds(corner) and not result.has(corner) { fine.has_step(corner) }
  }

  var rising = corners, kept = List<Microamps>()
  rising.sort()
  rising.dedup()
  kept.reserve_exact(rising.size)
  for done, corner in rising {
    invariant every earlier in rising[..done] {
      if fine.range.holds(earlier) and not kept.has(earlier) { fine.has_step(earlier) }
    }

    if not fine.has(corner) { kept.push(corner) }
  }

  kept
}

simd fn Outline.new(model: Model, range: Range, fine: Grid) -> Outline {
  claim result.range == range and result.is_of(model) and result.corners.is_sorted()
  claim if fine.range.covers(range) { result.has_corners_of(model, fine) }

  var outline = Outline { range }
  (low, high) = (Mark(range.low), Mark(range.high))
  for at, position in model.positions {
    invariant outline.range == range and outline.traces(model, 2 * at)
    invariant outline.most_heat.size == at and outline.bounds_heat()
    invariant every earlier in model.positions[..at] {
      every corner in earlier.band.earliest.corners + earlier.band.latest.corners {
        if range.holds(corner.current) { outline.corners.has(corner.current) }
      }
    }

    outline.add_edge(position.band.earliest, :earliest)
    outline.add_edge(position.band.latest, :latest)
    peak = heat.hottest(outline.edge(at, :latest), low, high)
    outline.most_heat.push(peak.heat)
  }

  prove every current: Microamps {
    if range.holds(current) and zone.has_corner(model, current) { outline.corners.has(current) }
  }

  outline.corners = off_grid(take outline.corners, fine)
  outline.pieces.shrink_to_fit()
  outline
}

pub inline fn Outline.edge(self, position: Size, edge: Edge) -> [Piece] {
  claim identical(result, @pieces_of(position, edge))

  at = 2 * position + Int(edge is :latest)
  @pieces[@starts[at]..@starts[at + 1]]
}

// `outlines` has one for each model, which is none if no breaker has it.
pub type Survey {
  pub readonly site: read Station,
  pub readonly steps: StepsPerDecade,
  pub readonly grid: Grid,
  pub readonly corners: Corners,
  pub readonly losses: Losses,
  pub readonly loads: Loads,
  pub readonly outlines: List<Outline?>,
  pub readonly carried: ProofOnly<List<Range?>>,
}
  claim @loads.are_of(@site)

  // An outline's pieces are its model's curves.
  claim @outlines.size == @site.models.size
  claim every model, found in @outlines {
    if found is some(outline) {
      outline.is_of(@site.models[model]) and outline.corners.is_sorted()
    }
  }

  // None of its corners is left out, either here or in the index.
  claim every model, found in @outlines {
    if found is some(outline) {
      @grid.range.covers(outline.range)
        and outline.has_corners_of(@site.models[model], @grid)
        and every corner in outline.corners { @corners.has(corner) }
    }
  }

  // A breaker's outline covers its own faults, and those of all the breakers below it.
  claim are_carried(@site, @carried)
  claim every index, breaker in @site.breakers {
    @outlines[breaker.model] is some(outline) and includes(outline.range, @carried[index])
  }

// Whether the first range covers the second, if there is one.
pub spec fn includes(outer: Range?, inner: Range?) -> Bool {
  part = inner else return true
  outer is some(whole) and whole.covers(part)
}

// Whether each breaker's range covers its own faults, and is covered by its parent's.
pub spec fn are_carried(site: Station, carried: [Range?]) -> Bool {
  carried.size == site.breakers.size and every index, breaker in site.breakers {
    site.has_faults_within(index, carried[index])
      and if breaker.parent is some(parent) {
        includes(carried[parent], carried[index])
      } else {
        true
      }
  }
}

fn widened(range: Range?, more: Range) -> Range { range?.join(more) else more }

// Works out the range of the faults of each breaker from `start` on.
fn fill_own_ranges(site: Station, start: Size, edit ranges: [Range?]) {
  claim every i, range in ranges { site.has_faults_within(start + i, range) }

  for arrangement in site.arrangements {
    for i, edit range in ranges {
      if arrangement.faults.of(start + i) is some(faults) { range = widened(range, faults) }
    }
  }
}

// Returns the range of the faults that each breaker carries.
fn carried_ranges(site: Station) -> List<Range?> {
  claim are_carried(site, result)

  var carried = List<Range?>.filled(site.breakers.size, none)
  carried.parallel_chunks(2048, (start, edit batch) => fill_own_ranges(site, start, edit batch))

  for index, breaker in reverse site.breakers {
    range = carried[index] else panic("the reader refuses a breaker that's never live")
    if breaker.parent is some(parent) { carried[parent] = widened(carried[parent], range) }
  }

  carried
}

pub fn Survey.new(site: Station, steps: StepsPerDecade) -> Survey {
  claim identical(result.site, site) and result.steps == steps
  claim identical(result.losses, Losses(site))

  carried = carried_ranges(site)
  var by_model = List<Range?>.filled(site.models.size, none), all: Range? = none
  for index, breaker in site.breakers {
    invariant by_model.size == site.models.size and every range in by_model { includes(all, range) }
    invariant every at in 0..index {
      by_model[site.breakers[at].model] is not none
        and includes(by_model[site.breakers[at].model], carried[at])
    }

    range = carried[index] else panic("every breaker carries a fault")
    by_model[breaker.model] = widened(by_model[breaker.model], range)
    all = widened(all, range)
  }

  fine = Grid(all else panic("the reader refuses a study with no breakers"), steps)
  outlines = parallel.filled_by(site.models.size, model => {
    by_model[model].map(range => Outline(site.models[model], range, fine))
  })

  all_corners = Corners(outlines.filter_map(outline => (try outline).corners[..]), fine.range)
  Survey {
    site,
    steps,
    grid: fine,
    corners: all_corners,
    losses: Losses(site),
    loads: Loads(site),
    outlines,
    carried: proof_only(carried),
  }
}

pub inline fn Survey.outline(self, model: Size) -> read Outline {
  claim every position: Size {
    every edge: Edge { piece.are_joined(result.pieces_of(position, edge)) }
  }

  @outlines[model] else panic("a breaker's model has an outline")
}

// Whether the outline of this breaker, or of one above it, lists a corner at a current.
pub spec fn Survey.lists_corner(self, index: Int, current: Microamps) -> Bool {
  decreases max(index, 0)
  claim if result { @corners.has(current) }

  breaker = @site.breakers.get(index) else return false
  (@outlines[breaker.model] is some(outline) and outline.corners.has(current))
    or (breaker.parent is some(parent) and @lists_corner(parent, current))
}

// A corner that a breaker's faults can reach is listed, unless it's on the grid.
pub proof fn Survey.has_every_corner(self, index: Size, current: Microamps, plain: Axis) {
  require index < @site.breakers.size, @carried[index] is some(range) and range.holds(current)
  require zone.is_corner(@site, index, current), @grid.matches(plain)
  decreases index
  claim @lists_corner(index, current) or plain.currents.has(current)

  if @site.breakers[index].parent is some(parent) and zone.is_corner(@site, parent, current) {
    @has_every_corner(parent, current, plain)
  }
}

// The pieces of one edge of a model's position.
pub spec fn Survey.pieces(self, model: Int, position: Int, edge: Edge) -> [Piece] {
  if @outlines.get(model) is some(some(outline)) { outline.pieces_of(position, edge) } else { [] }
}

// Whether there are grounds to pass one model's position under another's, at a current.
pub spec fn Survey.shows_models_apart(
  self,
  model: Int,
  position: Int,
  upper_model: Int,
  upper_position: Int,
  current: Microamps,
) -> Bool {
  span.shows_apart(
    @pieces(model, position, :latest),
    @pieces(upper_model, upper_position, :earliest),
    @site.margin_seconds(),
    current,
  )
}

// The same for two breakers.
pub spec fn Survey.shows_apart(
  self,
  index: Int,
  position: Int,
  upstream: Int,
  upper_position: Int,
  current: Microamps,
) -> Bool {
  opaque
  lower = @site.breakers.get(index) else return false
  upper = @site.breakers.get(upstream) else return false
  @shows_models_apart(lower.model, position, upper.model, upper_position, current)
}

pub spec fn Survey.position_count(self, model: Int) -> Int {
  if @site.models.get(model) is some(found) { found.positions.size } else { 0 }
}

// Whether a model's outline goes as far as a current.
pub spec fn Survey.reaches(self, model: Int, current: Int) -> Bool {
  @outlines.get(model) is some(some(outline)) and outline.range.holds(current)
}

// Whether a range is within the faults that a breaker carries.
pub spec fn Survey.faults_cover(self, index: Int, range: Range) -> Bool {
  @carried.get(index) is some(found) and includes(found, range)
}

// Whether a full sweep would test a current below a breaker, on a plain list that the grid matches.
pub spec fn Survey.must_test(self, index: Size, current: Microamps) -> Bool {
  any plain: Axis {
    @grid.matches(plain) and zone.is_tested(@site, index, plain, current)
  }
}

pub spec fn Survey.deadline_rule(self, index: Int) -> Rule {
  piece.deadline_rule(@site.cable_of(index))
}

// Whether there are grounds to say that a breaker's position clears a current in time for `owner`'s
// cable. Either its heat is surely within the cable's limit, or its curve is apart from the
// cable's.
pub spec fn Survey.shows_cleared(
  self,
  index: Int,
  position: Int,
  owner: Int,
  current: Microamps,
) -> Bool {
  opaque
  breaker = @site.breakers.get(index) else return false
  latest = @pieces(breaker.model, position, :latest)
  (any most: F64 {
    heat.is_bounded(latest, current, most)
      and heat.is_tolerated(most, heat.limit_of(@site.cable_of(owner)))
  })
    or any limit: Piece {
      identical(limit.rule, @deadline_rule(owner))
        and span.shows_apart(latest, [limit], 0.0, current)
    }
}

// Whether there are such grounds at every tested current that threatens the cable.
pub spec fn Survey.spares_cable(self, index: Size, position: Size, owner: Size) -> Bool {
  opaque
  every current: Microamps {
    if @must_test(index, current) and @site.threatens(index, owner, current) {
      @shows_cleared(index, position, owner, current)
    }
  }
}

// Whether that's so for the cable of every breaker above this one, apart from those listed.
pub spec fn Survey.spares_all_but(self, index: Size, position: Size, owners: [Size]) -> Bool {
  every upstream in @site.upstreams(index) {
    owners.has(upstream) or @spares_cable(index, position, upstream)
  }
}
