// What a drawing of one breaker's zone shows, whether it's made of characters or is an SVG.
import ./axis { Range }
import ./full_sweep { Verdict }
import ./equipment { Band, Cable }
import ./station { Station }
import ./units { Microamps, Microseconds }
import ./zone { Clash }

// A log scale from 10^low to 10^high amps or seconds.
pub data Scale { low: Int, high: Int } where low < high

// Returns the whole decades that hold these millionths.
fn scale_around(amounts: [Int]) -> Scale {
  (some(least), some(most)) = (amounts.min(), amounts.max()) else panic("a curve has corners")
  var low = 0, high = 1
  while 10.pow(low + 1) <= least { low += 1 }
  while high <= low or 10.pow(high) < most { high += 1 }
  Scale { low: low - 6, high: high - 6 }
}

// Returns how far along the scale a value is, which is 0 at its low end and 1 at its high end.
pub fn Scale.fraction(self, value: F64) -> F64 { (value.log10() - F64(@low)) / F64(@high - @low) }

pub fn Scale.value_at(self, fraction: F64) -> F64 {
  10.0.pow(F64(@low) + fraction * F64(@high - @low))
}

pub fn current_label(decade: Int) -> Text {
  if decade >= 3 { "{10.pow(decade - 3)} kA" } else { units.current_text(10.pow(decade + 6)) }
}

pub fn time_label(decade: Int) -> Text { units.time_text(10.0.powi(decade)) }

pub data Layer { label: Text, band: Band }

// One arrangement's fault currents, and the parts of them where the check found something.
pub data Strip { name: Text, faults: Range, overlaps: List<Range>, exposures: List<Range> }

// A start that the breaker carries, at the current through it.
pub data Dot { current: Microamps, time: Microseconds }

// The first layer is the breaker itself, and the rest are those above it.
pub data Figure {
  title: Text,
  layers: List<Layer>,
  cable: Cable?,
  strips: List<Strip>,
  starts: List<Dot>,
  currents: Scale,
  times: Scale,
}

fn ranges_in(clashes: [Clash], arrangement: Size) -> List<Range> {
  clashes.filter(clash => clash.arrangement == arrangement).flat_map(clash => clash.ranges)
}

pub fn Figure.new(site: Station, index: Size, verdict: Verdict) -> Figure {
  breaker = site.breakers[index]
  layers = ([index] + site.above(index)).map(at => {
    position = site.position(at)
    Layer { label: "{site.breakers[at].name} ({position.name})", band: position.band }
  })

  overlaps = verdict.pairs.flat_map(pair => pair.overlaps)
  exposures = verdict.protection.exposures + verdict.pairs.flat_map(pair => pair.exposures)
  strips = site.faults(index).map(fault => Strip {
    name: site.arrangements[fault.arrangement].name,
    faults: fault.range,
    overlaps: ranges_in(overlaps, fault.arrangement),
    exposures: ranges_in(exposures, fault.arrangement),
  })

  starts = site.starts.filter_map(start => {
    passage = try site.passages(start).first_where(passage => passage.carrier == index)
    Dot { current: passage.current, time: start.time }
  })

  // The currents run from where the curves begin to the highest fault, and on to any start.
  range = station.joined(site.faults(index))
  var currents: List<Int> = [range.low, range.high]
  var times = List<Int>()
  for layer in layers {
    currents.extend([layer.band.earliest.first().current, layer.band.latest.first().current])
    for corner in layer.band.earliest.corners + layer.band.latest.corners {
      times.push(corner.time)
    }
  }

  for start in starts {
    currents.push(start.current)
    times.push(start.time)
  }

  Figure {
    title: "Faults below {breaker.name}",
    layers,
    cable: site.cable(index),
    strips,
    starts,
    currents: scale_around(currents),
    times: scale_around(times),
  }
}
