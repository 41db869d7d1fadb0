// What can be worked out about a station once, whatever its settings are.
import parallel
import ./axis { Range, StepsPerDecade }
import ./corners { Corners }
import ./curve { Edge }
import ./equipment { Model }
import ./grid { Grid }
import ./heat
import ./piece { Piece }
import ./span { Mark }
import ./station { Losses, Station }
import ./units { Microamps }

// A model's curves, over the range of the faults that its breakers carry. `corners` has those in
// the range that aren't on the grid, in rising order. `most_heat` is what each position could let
// through there, and `starts` says where each edge's pieces begin.
pub type Outline {
  pub readonly range: Range,
  pub readonly corners: List<Microamps> = [],
  pub readonly most_heat: List<F64> = [],
  pieces: List<Piece> = [],
  starts: List<Size> = [0],
}

simd fn Outline.new(model: Model, range: Range, fine: Grid) -> Outline {
  var outline = Outline { range }
  (low, high) = (Mark(range.low), Mark(range.high))
  for at, position in model.positions {
    for edge in Edge.all {
      shape = position.band.edge(edge)
      piece.add_edge(edit outline.pieces, shape, edge, range)
      outline.starts.push(outline.pieces.size)
      for corner in shape.corners {
        if range.low <= corner.current <= range.high { outline.corners.push(corner.current) }
      }
    }

    peak = heat.hottest(outline.edge(at, :latest), low, high)
    outline.most_heat.push(peak.heat)
  }

  outline.corners.sort()
  outline.corners.dedup()
  outline.corners.retain(corner => not fine.has(corner))
  outline.corners.shrink_to_fit()
  outline.pieces.shrink_to_fit()
  outline
}

pub inline fn Outline.edge(self, position: Size, edge: Edge) -> [Piece] {
  at = 2 * position + Int(edge is :latest)
  @pieces[@starts[at]..@starts[at + 1]]
}

// `outlines` has one for each model, which is none if no breaker has it.
pub type Survey {
  pub readonly site: read Station,
  pub readonly steps: StepsPerDecade,
  pub readonly grid: Grid,
  pub readonly corners: Corners,
  pub readonly losses: Losses,
  outlines: List<Outline?>,
}

fn widened(range: Range?, more: Range) -> Range { range?.join(more) else more }

pub fn Survey.new(site: Station, steps: StepsPerDecade) -> Survey {
  claim identical(result.site, site) and result.steps == steps

  var carried = List<Range?>.filled(site.breakers.size, none)
  carried.parallel_chunks(2048, (start, edit batch) => {
    for arrangement in site.arrangements {
      for i, edit range in batch {
        if arrangement.faults.of(start + i) is some(faults) { range = widened(range, faults) }
      }
    }
  })

  var by_model = List<Range?>.filled(site.models.size, none), all: Range? = none
  for index, breaker in reverse site.breakers {
    range = carried[index] else panic("the reader refuses a breaker that's never live")
    by_model[breaker.model] = widened(by_model[breaker.model], range)
    if breaker.parent is some(parent) {
      carried[parent] = widened(carried[parent], range)
    } else {
      all = widened(all, range)
    }
  }

  fine = Grid(all else panic("the reader refuses a study with no breakers"), steps)
  outlines = parallel.filled_by(site.models.size, model => {
    by_model[model].map(range => Outline(site.models[model], range, fine))
  })

  all_corners = Corners(outlines.filter_map(outline => (try outline).corners[..]), fine.range)
  Survey { site, steps, grid: fine, corners: all_corners, losses: site.losses(), outlines }
}

pub inline fn Survey.outline(self, model: Size) -> read Outline {
  @outlines[model] else panic("a breaker's model has an outline")
}
