// Where two models' curves clash doesn't depend on which breakers have them. So for models that are
// often paired it's charted once, and each zone only has to lay its faults over the chart.
import parallel
import ./span { Mark, Span, Stretch }
import ./station { Fault }
import ./survey { Survey }
import ./tree

// The upper model's positions are dealt with in blocks of this many, one in each lane.
pub const lanes = tree.lanes

// A zone's faults are dealt with in groups of this many, one in each bit of a byte.
pub const group_size = 8

// The ends of a group of faults. An F32 keeps two currents in order, or else makes them equal.
pub data Group { lows: [F32; group_size], highs: [F32; group_size] }

// Any places that are left over hold a fault that meets nothing.
pub fn Group.new(faults: [Fault]) -> Group {
  var group = Group { lows: [F32.infinity(); group_size], highs: [0.0; group_size] }
  for i, fault in faults {
    (group.lows[i], group.highs[i]) = (F32(fault.range.low), F32(fault.range.high))
  }

  group
}

// In each lane, a sure stretch within the currents that might clash. Either may be empty.
data Layer {
  low: [F32; lanes] = [F32.max_value(); lanes],
  high: [F32; lanes] = [0.0; lanes],
  sure_low: [F32; lanes] = [F32.max_value(); lanes],
  sure_high: [F32; lanes] = [0.0; lanes],
}

// `starts` says where the layers begin for each lower position and block of upper ones.
pub type Chart { blocks: Size, starts: List<Size> = [0], layers: List<Layer> = [] }

// Puts the stretches of one pair of positions in a lane, with as few layers as will hold them.
fn Chart.add_lane(edit self, lane: Size, stretches: [Stretch]) {
  var end = @starts[@starts.size - 1], has_sure = false
  for i, stretch in stretches {
    (low, high) = (F32(stretch.range.low), F32(stretch.range.high))
    is_joined = i > 0 and stretches[i - 1].range.high + 1 == stretch.range.low
    if not is_joined or (has_sure and stretch.is_sure) {
      (end, has_sure) = (end + 1, false)
      @layers.grow_to(end, Layer {})
      @layers[end - 1].low[lane] = low
    }

    edit layer = @layers[end - 1]
    layer.high[lane] = high
    if stretch.is_sure {
      (layer.sure_low[lane], layer.sure_high[lane], has_sure) = (low, high, true)
    }
  }
}

simd fn Chart.new(survey: Survey, lower_model: Size, upper_model: Size) -> Chart {
  (lower, upper) = (survey.outline(lower_model), survey.outline(upper_model))
  low = Mark(max(lower.range.low, upper.range.low))
  high = Mark(min(lower.range.high, upper.range.high))
  margin = survey.site.margin_seconds()
  upper_count = survey.site.models[upper_model].positions.size

  var chart = Chart { blocks: upper_count.ceil_div(lanes) }
  var spans = List<Span>(), stretches = List<Stretch>()
  for position in 0..survey.site.models[lower_model].positions.size {
    latest = lower.edge(position, :latest)
    for first in 0..upper_count by lanes {
      for lane in 0..min(lanes, upper_count - first) {
        span.find(latest, upper.edge(first + lane, :earliest), margin, low, high, edit spans)
        span.divide_all(spans, edit stretches)
        chart.add_lane(lane, stretches)
      }

      chart.starts.push(chart.layers.size)
    }
  }

  chart.layers.shrink_to_fit()
  chart
}

// For each upper position of a block, a bit for each fault that surely clashes, and for each that
// might.
pub data Overlay { sure: [u8; lanes], maybe: [u8; lanes] }

pub inline fn Chart.overlay(self, position: Size, block: Size, group: Group) -> Overlay {
  row = position * @blocks + block
  var sure = [u32(0); lanes], maybe = [u32(0); lanes]
  for layer in @layers[@starts[row]..@starts[row + 1]] {
    for i in 0..group_size {
      (low, high, bit) = (group.lows[i], group.highs[i], u32(1) << i)
      for k in 0..lanes {
        sure[k] |= if (low < layer.sure_high[k]) & (high > layer.sure_low[k]) { bit } else { 0 }
        maybe[k] |= if (low <= layer.high[k]) & (high >= layer.low[k]) { bit } else { 0 }
      }
    }
  }

  var found = Overlay { sure: [0; lanes], maybe: [0; lanes] }
  for k in 0..lanes {
    (found.sure[k], found.maybe[k]) = (u8.wrap(sure[k]), u8.wrap(maybe[k]))
  }

  found
}

// The same for one upper position, with the faults in the lanes.
pub inline fn Chart.overlay_one(
  self,
  position: Size,
  upper_position: Size,
  group: Group,
) -> (u8, u8) {
  (row, k) = (position * @blocks + upper_position / lanes, upper_position % lanes)
  var sure: u32 = 0, maybe: u32 = 0
  for layer in @layers[@starts[row]..@starts[row + 1]] {
    (low, high, sure_low, sure_high) =
      (layer.low[k], layer.high[k], layer.sure_low[k], layer.sure_high[k])
    for i in 0..group_size {
      sure |= if (group.lows[i] < sure_high) & (group.highs[i] > sure_low) {
        u32(1) << i
      } else {
        0
      }
    }

    for i in 0..group_size {
      maybe |= if (group.lows[i] <= high) & (group.highs[i] >= low) { u32(1) << i } else { 0 }
    }
  }

  (u8.wrap(sure), u8.wrap(maybe))
}

// The charts that are worth making, by the lower model and the upper.
pub type Charts { made: Map<(Size, Size), Chart> }

// Whether the breakers are compared at one setting each, or at all of them.
pub type Use = one_setting | every_setting

// A chart covers every position over a model's whole range, so it only pays after about this many
// zones.
const zones_per_chart = 12

pub fn Charts.new(survey: Survey, use: Use, least_zones: Size = zones_per_chart) -> Charts {
  (breakers, models) = (survey.site.breakers[..], survey.site.models[..])
  var users = List.filled(models.size, 0)
  for breaker in breakers { users[breaker.model] += 1 }

  pairings = parallel.fold(
    breakers.size,
    1 + breakers.size / 2048,
    Map<(Size, Size), Int>(),
    (edit counts, index) => {
      var above = if users[breakers[index].model] >= min(least_zones, 2) {
        breakers[index].parent
      } else {
        none
      }

      while above is some(upstream) {
        counts.increment((breakers[index].model, breakers[upstream].model))
        above = breakers[upstream].parent
      }
    },
    (edit counts, take more) => {
      for pair, count in more { counts.get_or_insert(pair, 0) += count }
    },
  )

  pairs = pairings.filter_map((pair, count) => {
    size = models[pair.0].positions.size * models[pair.1].positions.size
    if count >= least_zones * (if use is :one_setting { size } else { 1 }) { pair } else { none }
  })

  Charts { made: Map.of_pairs(parallel.map(pairs, pair => (pair, Chart(survey, pair.0, pair.1)))) }
}

pub inline fn Charts.find(self, lower_model: Size, upper_model: Size) -> read Chart? {
  @made.get((lower_model, upper_model))
}
