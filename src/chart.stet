// Where two models' curves clash doesn't depend on which breakers have them. So for models that are
// often paired it's charted once, and each zone only has to lay its faults over the chart.
import parallel
import ./span { Mark, Span, Stretch }
import ./station { Fault }
import ./survey { Survey }
import ./tree
import ./units { Microamps }

// The upper model's positions are dealt with in blocks of this many, one in each lane.
pub const lanes = tree.lanes

// A zone's faults are dealt with in groups of this many, one in each bit of a byte.
pub const group_size = 8

// The ends of a group of faults. An F32 keeps two currents in order, or else makes them equal.
pub data Group { lows: [F32; group_size], highs: [F32; group_size] }

pub spec fn Group.holds(self, current: Microamps) -> Bool {
  any i in 0..group_size { @lows[i] <= F32(current) <= @highs[i] }
}

// Any places that are left over hold a fault that meets nothing.
pub fn Group.new(faults: [Fault]) -> Group {
  claim every fault in faults {
    every current in fault.range.low..=fault.range.high { result.holds(current) }
  }

  var group = Group { lows: [F32.infinity(); group_size], highs: [0.0; group_size] }
  for i, fault in faults {
    (group.lows[i], group.highs[i]) = (F32(fault.range.low), F32(fault.range.high))
  }

  group
}

// Returns a bit for each fault that meets a range.
inline fn Group.meeting(self, low: F32, high: F32) -> u32 {
  claim result < 256
  claim every i in 0..group_size {
    if @lows[i] <= high and @highs[i] >= low { result != 0 }
  }

  var bits: u32 = 0
  for i in 0..group_size {
    bits |= if (@lows[i] <= high) & (@highs[i] >= low) { u32(1) << i } else { 0 }
  }

  bits
}

// In each lane, a sure stretch within the currents that might clash. Either may be empty.
data Layer {
  low: [F32; lanes] = [F32.max_value(); lanes],
  high: [F32; lanes] = [0.0; lanes],
  sure_low: [F32; lanes] = [F32.max_value(); lanes],
  sure_high: [F32; lanes] = [0.0; lanes],
}

spec fn is_marked(layers: [Layer], lane: Int, current: Microamps) -> Bool {
  0 <= lane < lanes and any layer in layers { layer.low[lane] <= F32(current) <= layer.high[lane] }
}

// Puts the stretches of one pair of positions in a lane, with as few layers as will hold them.
fn add_lane(edit layers: List<Layer>, lane: Size, stretches: [Stretch]) {
  require lane < lanes
  claim every current: Microamps {
    if span.is_within(stretches, current) { is_marked(layers, lane, current) }
  }

  claim every other in 0..lane {
    every current: Microamps {
      if is_marked(old layers, other, current) { is_marked(layers, other, current) }
    }
  }

  var end: Size = 0, has_sure = false
  for i, stretch in stretches {
    invariant end <= layers.size and (old layers).size <= layers.size and (i == 0) == (end == 0)
    invariant every at, layer in old layers {
      every other in 0..lane {
        identical(layers[at].low[other], layer.low[other])
          and identical(layers[at].high[other], layer.high[other])
      }
    }

    invariant if i > 0 {
      identical(layers[end - 1].high[lane], F32(stretches[i - 1].range.high))
        and layers[end - 1].low[lane] <= layers[end - 1].high[lane]
    }

    invariant every current: Microamps {
      if span.is_within(stretches[..i], current) { is_marked(layers[..end], lane, current) }
    }

    (low, high) = (F32(stretch.range.low), F32(stretch.range.high))
    is_joined = i > 0 and stretches[i - 1].range.high + 1 == stretch.range.low
    if not is_joined or (has_sure and stretch.is_sure) {
      (end, has_sure) = (end + 1, false)
      layers.grow_to(end, Layer {})
      layers[end - 1].low[lane] = low
    }

    edit layer = layers[end - 1]
    layer.high[lane] = high
    if stretch.is_sure {
      (layer.sure_low[lane], layer.sure_high[lane], has_sure) = (low, high, true)
    }
  }
}

// `starts` says where the layers begin for each lower position and block of upper ones.
pub type Chart { blocks: Size, starts: List<Size> = [0], layers: List<Layer> = [] }

spec fn Chart.row(self, at: Int) -> [Layer] {
  start = @starts.get(at) else return []
  end = @starts.get(at + 1) else return []
  if start <= end <= @layers.size { @layers[start..end] } else { [] }
}

pub spec fn Chart.marks(self, position: Int, upper_position: Int, current: Microamps) -> Bool {
  is_marked(@row(position * @blocks + upper_position / lanes), upper_position % lanes, current)
}

// Whether a lane marks every current of two models at which there are no grounds to pass them.
spec fn is_charted(
  layers: [Layer],
  survey: Survey,
  models: (Size, Size),
  position: Int,
  upper_position: Int,
) -> Bool {
  every current: Microamps {
    if survey.reaches(models.0, current) and survey.reaches(models.1, current) {
      is_marked(layers, upper_position % lanes, current)
        or survey.shows_models_apart(models.0, position, models.1, upper_position, current)
    }
  }
}

// Whether that's so for every pair of their positions.
pub spec fn Chart.is_of(self, survey: Survey, models: (Size, Size)) -> Bool {
  every position in 0..survey.position_count(models.0) {
    every upper in 0..survey.position_count(models.1) {
      is_charted(@row(position * @blocks + upper / lanes), survey, models, position, upper)
    }
  }
}

// Makes the layers for one lower position and one block of upper ones.
inline fn fill_row(
  survey: Survey,
  models: (Size, Size),
  position: Size,
  block: Size,
  edit layers: List<Layer>,
) {
  claim every upper in 0..survey.position_count(models.1) {
    if upper / lanes == block { is_charted(layers, survey, models, position, upper) }
  }

  (lower, upper) = (survey.outline(models.0), survey.outline(models.1))
  low = Mark(max(lower.range.low, upper.range.low))
  high = Mark(min(lower.range.high, upper.range.high))
  (latest, margin) = (lower.edge(position, :latest), survey.site.margin_seconds())
  (first, count) = (block * lanes, survey.site.models[models.1].positions.size)

  var spans = List<Span>(), stretches = List<Stretch>()
  layers.clear()
  for lane in 0..min(lanes, count - first) {
    invariant every done in first..first + lane {
      is_charted(layers, survey, models, position, done)
    }

    span.find(latest, upper.edge(first + lane, :earliest), margin, low, high, edit spans)
    span.divide_all(spans, edit stretches)
    add_lane(edit layers, lane, stretches)
  }
}

inline fn Chart.add_row(edit self, layers: [Layer]) {
  proved require @starts.last() == @layers.size, every start in @starts { start <= @layers.size }
  claim @blocks == old @blocks and @starts == old @starts + [@layers.size]
  claim every start in @starts { start <= @layers.size }
  claim every at in 0..@starts.size - 2 { identical(@row(at), (old self).row(at)) }
  claim identical(@row(@starts.size - 2), layers)

  @layers.extend(layers)
  @starts.push(@layers.size)
}

simd fn Chart.new(survey: Survey, models: (Size, Size)) -> Chart {
  claim result.is_of(survey, models)

  blocks = survey.site.models[models.1].positions.size.ceil_div(lanes)
  var chart = Chart { blocks }, layers = List<Layer>()
  for row in 0..survey.site.models[models.0].positions.size * blocks {
    invariant chart.blocks == blocks and chart.starts.size == row + 1
    invariant every done in 0..row {
      every upper in 0..survey.position_count(models.1) {
        if upper / lanes == done % blocks {
          is_charted(chart.row(done), survey, models, done / blocks, upper)
        }
      }
    }

    fill_row(survey, models, row / blocks, row % blocks, edit layers)
    chart.add_row(layers)
  }

  prove every position in 0..survey.position_count(models.0) {
    every block in 0..blocks {
      row = position * blocks + block
      row / blocks == position and row % blocks == block and row < chart.starts.size - 1
    }
  }

  chart.layers.shrink_to_fit()
  chart
}

// For each upper position of a block, a bit for each fault that surely clashes, and for each that
// might.
pub data Overlay { sure: [u8; lanes], maybe: [u8; lanes] }

pub inline fn Chart.overlay(self, position: Size, block: Size, group: Group) -> Overlay {
  row = position * @blocks + block
  var sure = [u32(0); lanes], maybe = [u32(0); lanes]
  for layer in @layers[@starts[row]..@starts[row + 1]] {
    for i in 0..group_size {
      (low, high, bit) = (group.lows[i], group.highs[i], u32(1) << i)
      for k in 0..lanes {
        sure[k] |= if (low < layer.sure_high[k]) & (high > layer.sure_low[k]) { bit } else { 0 }
        maybe[k] |= if (low <= layer.high[k]) & (high >= layer.low[k]) { bit } else { 0 }
      }
    }
  }

  var found = Overlay { sure: [0; lanes], maybe: [0; lanes] }
  for k in 0..lanes {
    (found.sure[k], found.maybe[k]) = (u8.wrap(sure[k]), u8.wrap(maybe[k]))
  }

  found
}

// The same for one upper position, with the faults in the lanes.
pub inline fn Chart.overlay_one(
  self,
  position: Size,
  upper_position: Size,
  group: Group,
) -> (u8, u8) {
  claim every current: Microamps {
    if group.holds(current) and @marks(position, upper_position, current) { result.1 != 0 }
  }

  (row, k) = (position * @blocks + upper_position / lanes, upper_position % lanes)
  var sure: u32 = 0, maybe: u32 = 0
  layers = @layers[@starts[row]..@starts[row + 1]]
  for done, layer in layers {
    invariant maybe < 256
    invariant every current: Microamps {
      if group.holds(current) and is_marked(layers[..done], k, current) { maybe != 0 }
    }

    (low, high, sure_low, sure_high) =
      (layer.low[k], layer.high[k], layer.sure_low[k], layer.sure_high[k])
    for i in 0..group_size {
      sure |= if (group.lows[i] < sure_high) & (group.highs[i] > sure_low) {
        u32(1) << i
      } else {
        0
      }
    }

    maybe |= group.meeting(low, high)
  }

  (u8.wrap(sure), u8.wrap(maybe))
}

// The charts that are worth making, by the lower model and the upper.
pub type Charts { made: Map<(Size, Size), Chart> }

pub spec fn Charts.are_of(self, survey: Survey) -> Bool {
  every models, chart in @made { chart.is_of(survey, models) }
}

// Whether the breakers are compared at one setting each, or at all of them.
pub type Use = one_setting | every_setting

// A chart covers every position over a model's whole range, so it only pays after about this many
// zones.
const zones_per_chart = 12

pub fn Charts.new(survey: Survey, use: Use, least_zones: Size = zones_per_chart) -> Charts {
  claim result.are_of(survey)

  (breakers, models) = (survey.site.breakers[..], survey.site.models[..])
  var users = List.filled(models.size, 0)
  for breaker in breakers { users[breaker.model] += 1 }

  pairings = parallel.fold(
    breakers.size,
    1 + breakers.size / 2048,
    Map<(Size, Size), Int>(),
    (edit counts, index) => {
      var above = if users[breakers[index].model] >= min(least_zones, 2) {
        breakers[index].parent
      } else {
        none
      }

      while above is some(upstream) {
        counts.increment((breakers[index].model, breakers[upstream].model))
        above = breakers[upstream].parent
      }
    },
    (edit counts, take more) => {
      for pair, count in more { counts.get_or_insert(pair, 0) += count }
    },
  )

  pairs = pairings.filter_map((pair, count) => {
    size = models[pair.0].positions.size * models[pair.1].positions.size
    if count >= least_zones * (if use is :one_setting { size } else { 1 }) { pair } else { none }
  })

  Charts { made: Map.of_pairs(parallel.map(pairs, pair => (pair, Chart(survey, pair)))) }
}

pub inline fn Charts.find(self, lower_model: Size, upper_model: Size) -> read Chart? {
  @made.get((lower_model, upper_model))
}
