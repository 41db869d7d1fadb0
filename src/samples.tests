// Makes small random studies. Their numbers are round, so that corners often meet exactly.
import random
import ./axis { Axis, Range }
import ./equipment { Band, Cable, Model, Position }
import ./reader
import ./station { Arrangement, Breaker, Faults, Start, Station }
import ./curve { Corner, Curve }
import ./units { Microamps }

// The kinds of small station. A rule that's tested on `each_small_station` is tried on all of them,
// so a new kind needs no new tests. The extreme, crowded and dialed stations further down are made
// from other arguments, and have tests of their own.
pub type Kind =
  | ordinary
  | ordinary_with_starts
  | ordinary_with_rare
  | backed_up  // A cable is often saved by a breaker further up than its own.
  | backed_up_with_starts
  | loaded  // An ordinary or a backed-up one, with more loads.
  | stormy  // A cable is often only at risk in a rare arrangement.
  | held    // A start often holds a breaker that's above a cable at risk.
  | held_with_loads
  | trunk  // The top breakers feed every circuit.

pub fn Kind.station(self, seed: Int) -> Station {
  reader.read(match self {
    :ordinary => study(seed)
    :ordinary_with_starts => with_starts(study(seed), seed)
    :ordinary_with_rare => with_rare(study(seed), seed)
    :backed_up => backed_up_study(seed)
    :backed_up_with_starts => with_starts(backed_up_study(seed), seed)
    :loaded => with_loads(any_study(seed), seed)
    :stormy => any_stormy_study(seed)
    :held => held_study(seed)
    :held_with_loads => with_loads(held_study(seed), seed)
    :trunk => trunk_study(seed)
  })
}

// Runs the test again for each of `count` stations of every kind. Stet gives a slow test as few as
// 200 seeds, so with one station for each, it would try too few of a kind.
pub fn each_small_station(seed: Int, count: Int = 20) -> Station {
  each(Kind.all).station(seed *% count +% each(0..count))
}

fn pick(edit rng: random.Rng, choices: [Int]) -> Int { choices[rng.below(choices.size)] }

// A sloping thermal part and then a drop, or a steep slope, to a fixed delay.
fn curve_text(edit rng: random.Rng, name: Int) -> Text {
  pickup = pick(edit rng, [3, 5, 10])
  foot = pickup + pick(edit rng, [0, 0, 1])
  knee = pick(edit rng, [1, 2, 6])
  delay = pick(edit rng, [5, 5, 20, 100, 300])
  """
    curve c{name}
      earliest 1.1x 600s, {pickup}x {knee}s, {foot}x {delay}ms, 20kA {delay}ms
      latest 1.45x 1h, {pickup * 2}x {knee * 2}s, {foot * 2}x {delay + 15}ms, 20kA {delay + 15}ms

    """
}

// Returns one arrangement's `fault` and `off` lines. The first `always_live` breakers are live, and
// each of the rest has a chance to be if its parent is. `amps` gives a fault's two ends.
fn supply_lines(
  edit rng: random.Rng,
  parents: [Int?],
  always_live: Int,
  chance: F64,
  amps: fn(edit random.Rng) -> (Int, Int),
) -> Text {
  var text = "", is_live = List<Bool>()
  for index, parent in parents {
    is_fed = if parent is some(above) { is_live[above] } else { true }
    is_live.push(index < always_live or (is_fed and rng.chance(chance)))
    (low, high) = amps(edit rng)
    text.add(if is_live[index] { "  fault b{index} {low}A {high}A\n" } else { "  off b{index}\n" })
  }

  text
}

// Returns the ends of a fault that begins at one of these currents.
fn any_range(edit rng: random.Rng, lows: [Int]) -> (Int, Int) {
  low = pick(edit rng, lows)
  (low, low * pick(edit rng, [1, 2, 3, 8]))
}

// Returns the words that put a breaker under one of the two before it, which makes a deep tree.
fn under_recent(edit rng: random.Rng, index: Int) -> Text {
  if index == 0 { "" } else { " under=b{max(index - pick(edit rng, [1, 1, 2]), 0)}" }
}

pub fn study(seed: Int) -> Text {
  var rng = random.new(seed), text = "margin {pick(edit rng, [0, 0, 50])}ms\n"
  for name in 0..4 { text.add(curve_text(edit rng, name)) }

  var parents = List<Int?>(), depths = List<Int>()
  for index in 0..rng.between(1, 6) {
    parent: Int? = if index == 0 or rng.chance(0.1) { none } else { rng.below(index) }
    depth = if parent is some(above) { depths[above] + 1 } else { 0 }
    parents.push(parent)
    depths.push(depth)

    text.add("model m{index}\n")
    position_count = 1 + rng.below(3)
    for position in 0..position_count {
      rating = pick(edit rng, [40, 80, 160, 200]) / (depth + 1)
      text.add("  position p{position} curve=c{rng.below(4)} rating={rating}A\n")
    }

    size = pick(edit rng, [2, 6, 25, 70])
    text.add("cable w{index} size={size}mm2 k=115 rating={pick(edit rng, [40, 80, 200])}A\n")
    text.add("breaker b{index} model=m{index} set=p{rng.below(position_count)}")
    if parent is some(above) { text.add(" under=b{above}") }
    if rng.chance(0.6) { text.add(" cable=w{index}") }
    if rng.chance(0.3) { text.add(" load={pick(edit rng, [20, 40, 80])}A") }
    text.add("\n")
  }

  for arrangement in 0..1 + rng.below(3) {
    text.add("arrangement a{arrangement}\n")
    always_live = if arrangement == 0 { parents.size } else { 0 }
    text.add(supply_lines(edit rng, parents, always_live, 0.8, (edit drawn) => {
      any_range(edit drawn, [60, 200, 240, 400, 800, 1000])
    }))
  }

  text
}

// Returns the study of a deep tree in which some breakers have one position and a thin cable, or
// weak faults. So a cable is often saved by a breaker further up than its own.
fn backed_up_study(seed: Int) -> Text {
  var rng = random.new(seed), text = "", faults = ["arrangement a0\n", "arrangement a1\n"].map(Text)
  for name in 0..4 { text.add(curve_text(edit rng, name)) }

  for index in 0..rng.between(2, 6) {
    is_weak = index > 0 and rng.chance(0.5)
    text.add("model m{index}\n")
    for position in 0..if is_weak { 1 + rng.below(2) } else { 3 } {
      rating = pick(edit rng, if is_weak { [30, 40, 60] } else { [20, 20, 40, 80] })
      text.add("  position p{position} curve=c{rng.below(4)} rating={rating}A\n")
    }

    size = pick(edit rng, if is_weak { [1, 2, 4, 25] } else { [6, 70, 70] })
    rating = if is_weak { pick(edit rng, [20, 40, 40]) } else { 200 }
    text.add("cable w{index} size={size}mm2 k=115 rating={rating}A\n")
    text.add("breaker b{index} model=m{index} set=p0{under_recent(edit rng, index)}")
    text.add(if rng.chance(if is_weak { 0.7 } else { 0.85 }) { " cable=w{index}\n" } else { "\n" })
    for edit lines in faults {
      low = pick(edit rng, if is_weak { [40, 40, 150, 300, 600] } else { [300, 600] })
      lines.add("  fault b{index} {low}A {low * pick(edit rng, [1, 2, 3])}A\n")
    }
  }

  text + faults.join("")
}

// Returns a study of either kind.
pub fn any_study(seed: Int) -> Text {
  if seed % 2 == 0 { study(seed / 2) } else { backed_up_study(seed / 2) }
}

// Adds some starts to a study. They're often on a drop, or as long as a curve's delay.
pub fn with_starts(text: Str, seed: Int) -> Text {
  var rng = random.new(seed), started = ""
  for line in text.lines() {
    started.add("{line}\n")
    if not line.starts_with("breaker") { continue }
    for _ in 0..pick(edit rng, [0, 1, 1, 2]) {
      amps = pick(edit rng, [30, 60, 100, 120, 200, 240, 400, 800, 2000])
      started.add("  start {amps}A {pick(edit rng, [4, 20, 50, 100, 500, 2000, 30_000])}ms\n")
    }
  }

  started
}

// Gives a load to about half of the breakers that have none. They're often equal, or at a rating.
fn with_loads(text: Str, seed: Int) -> Text {
  var rng = random.new(seed), loaded = ""
  for line in text.lines() {
    loaded.add(line)
    if line.starts_with("breaker") and not line.contains("load=") and rng.chance(0.5) {
      loaded.add(" load={pick(edit rng, [20, 25, 40, 40, 60])}A")
    }

    loaded.add("\n")
  }

  loaded
}

// Makes one of a study's arrangements an everyday one, and most of the others rare.
pub fn with_rare(text: Str, seed: Int) -> Text {
  var rng = random.new(seed), marked = "", at = 0
  everyday = rng.below(text.count("arrangement "))
  for line in text.lines() {
    marked.add(line)
    if line.starts_with("arrangement ") {
      if at != everyday and rng.chance(0.8) { marked.add(" rare") }
      at += 1
    }

    marked.add("\n")
  }

  marked
}

// Returns the study of a deep tree in which every breaker has a choice. The faults in a storm are
// often too weak for some positions to clear in time, and the everyday ones seldom are.
fn storm_study(seed: Int) -> Text {
  var rng = random.new(seed)
  var text = ""
  var calm = "arrangement calm\n"
  var storm = "arrangement storm rare\n"
  for name in 0..4 { text.add(curve_text(edit rng, name)) }

  for index in 0..rng.between(2, 6) {
    text.add("model m{index}\n")
    for position in 0..3 {
      text.add(
        "  position p{position} curve=c{rng.below(4)} rating={pick(edit rng, [10, 20, 40])}A\n"
      )
    }

    text.add("cable w{index} size={pick(edit rng, [4, 6, 10, 70])}mm2 k=115 rating=40A\n")
    text.add(
      "breaker b{index} model=m{index} set=p0 cable=w{index}{under_recent(edit rng, index)}\n"
    )
    (strong, weak) = (pick(edit rng, [100, 500, 900, 900]), pick(edit rng, [150, 250, 350]))
    calm.add("  fault b{index} {strong}A {strong + 100}A\n")
    storm.add("  fault b{index} {weak}A {weak + 50}A\n")
  }

  text + calm + storm
}

// Returns a study with rare arrangements, which is usually of that kind and may have starts.
fn any_stormy_study(seed: Int) -> Text {
  text = if seed % 4 == 0 { with_rare(any_study(seed / 4), seed) } else { storm_study(seed) }
  if seed % 3 == 0 { with_starts(text, seed) } else { text }
}

// Returns the study of a deep tree whose cables often need a shorter delay or a lower pickup, which
// a start may bar. So it often has "Left" lines, some of them above cables that are at risk.
fn held_study(seed: Int) -> Text {
  var rng = random.new(seed), text = dial_curves([3, 5, 10])
  var calm = "arrangement calm\n", storm = "arrangement storm rare\n"
  for index in 0..rng.between(2, 5) {
    is_feeder = index == 0 or rng.chance(0.4)
    text.add("model m{index}\n")
    for position in 0..rng.between(2, 3) {
      is_delayed = if position == 0 { is_feeder } else { rng.chance(0.2) }
      pickup = if is_feeder == (position == 0) { pick(edit rng, [3, 5]) } else { 10 }
      curve = "c{if rng.chance(0.2) { 5 } else { pickup }}-{if is_delayed { 320 } else { 10 }}"
      text.add("  position p{position} curve={curve} rating={pick(edit rng, [20, 20, 30])}A\n")
    }

    (size, rating) = (if is_feeder { 6 } else { 2 }, pick(edit rng, [25, 40, 40]))
    text.add("cable w{index} size={size}mm2 k=115 rating={rating}A\n")
    text.add(
      "breaker b{index} model=m{index} set=p0 cable=w{index}{under_recent(edit rng, index)}\n"
    )
    if rng.chance(0.6) {
      text.add("  start {if is_feeder { 400 } else { 150 }}A 200ms\n")
    }

    (strong, weak) = (size * pick(edit rng, [180, 250]), pick(edit rng, [200, 200, 350]))
    calm.add("  fault b{index} 350A {strong}A\n")
    storm.add("  fault b{index} {weak}A {weak + 10}A\n")
  }

  text + calm + storm
}

// Returns the study of a chain of two or three breakers with others below it, some of which may be
// off. There are too few delays to go around, and every position is safe.
fn trunk_study(seed: Int) -> Text {
  var rng = random.new(seed), text = dial_curves([3, 10]), parents = List<Int?>()
  trunk = rng.between(2, 3)
  for index in 0..trunk + rng.between(2, 3) {
    parents.push(
      if index <= trunk { Size.of(index - 1) } else { rng.between(trunk - 1, index - 1) }
    )
    text.add("model m{index}\n")
    for position in 0..rng.between(1, 3) {
      curve = "c{pick(edit rng, [3, 3, 10])}-{pick(edit rng, [10, 80, 160])}"
      text.add("  position p{position} curve={curve} rating=40A\n")
    }

    text.add("breaker b{index} model=m{index} set=p0")
    text.add(if parents[index] is some(above) { " under=b{above}\n" } else { "\n" })
  }

  for arrangement in 0..rng.between(1, 3) {
    text.add("arrangement a{arrangement}{if arrangement == 2 { " rare" } else { "" }}\n")
    always_live = if arrangement == 0 { parents.size } else { trunk }
    text.add(supply_lines(edit rng, parents, always_live, 0.7, (edit drawn) => {
      low = pick(edit drawn, [100, 200, 600])
      (low, low + 10)
    }))
  }

  text
}

const top = 1_000_000_000_000

// Returns a number of any magnitude. It's often the same as an earlier one, or very near it.
pub fn any_amount(edit rng: random.Rng, earlier: [Int]) -> Int {
  if rng.chance(0.4) and rng.choice(earlier) is some(other) {
    gaps = [0, 0, 1, 5, 1000, other / 50_000]
    return min(other + gaps[rng.below(gaps.size)], top)
  }

  10.0.pow(rng.float() * 12.0).to_int_clamped(1, top)
}

pub fn any_curve(edit rng: random.Rng) -> Curve {
  var currents = List<Int>(), times = List<Int>()
  for _ in 0..rng.between(2, 9) {
    currents.push(any_amount(edit rng, currents))
    times.push(any_amount(edit rng, times))
  }

  currents.sort()
  times.sort()
  times.reverse()
  Curve {
    corners: List.filled_by(currents.size, i => Corner { current: currents[i], time: times[i] }),
  }
}

// A coarse grid over every current, with each corner and the two currents on either side of it.
pub fn axis_around(shape: Curve) -> Axis {
  everything = axis.Range { low: 1, high: top }
  var near = List<Microamps>()
  for corner in shape.corners {
    for offset in -2..=2 {
      if Microamps.of(corner.current + offset) is some(current) { near.push(current) }
    }
  }

  axis.grid(everything, 20).with_corners(everything, near)
}

// Returns a curve and another that's often a near copy, so that they cross, touch or run together.
pub fn close_curves(edit rng: random.Rng) -> (Curve, Curve) {
  lower = any_curve(edit rng)
  if rng.chance(0.3) { return (lower, any_curve(edit rng)) }

  // One part in 10,000 is where two times stop touching.
  factors = [1.0, 1.0001, 1.0001, 1.000_09, 1.000_11, 0.5, 1.3, 3.0]
  var factor = 1.0, times = List<Int>()
  for corner in lower.corners {
    if times.is_empty() or rng.chance(0.3) { factor = factors[rng.below(factors.size)] }
    times.push((F64(corner.time) * factor).round().to_int_clamped(1, times.last() else top))
  }

  shift = pick(edit rng, [0, 0, 1, 1000])
  corners = List.filled_by(times.size, i => {
    Corner { current: min(lower.corners[i].current + shift, top), time: times[i] }
  })

  (lower, Curve { corners })
}

// Returns a margin in microseconds, which is often comparable to one of a curve's times.
pub fn any_margin(edit rng: random.Rng, shape: Curve) -> Int {
  shape.corners[rng.below(shape.corners.size)].time * pick(edit rng, [0, 0, 1, 30, 90]) / 100
}

pub const polar_base: Str = embed "../examples/polar-base.txt"

// Returns the example with a start, such as "90A 1s", for its ice drill.
pub fn with_drill_start(start: Str) -> Text {
  polar_base.replace("load=18A cable=2.5-pvc", "load=18A cable=2.5-pvc\n  start {start}")
}

// The example with a cable for main. It can take 2.4 kA for 140 ms, but not for 320 ms.
pub const short_main_cable =
  polar_base.replace("load=110A", "cable=short") + "cable short size=8mm2 k=143 rating=160A"

// A thin link feeds a long run that's thick enough for its voltage drop. At 280 A the link lasts
// 1.05 s, and the pump's breaker may take 1.42 s.
pub const thin_link = """
  curve quick
    earliest 1.05x 2h, 1.2x 200s, 2.7x 30s, 2.7x 10ms, 25kA 10ms
    latest 1.3x 2h, 1.5x 200s, 3.3x 35s, 3.3x 50ms, 25kA 50ms
  curve patient
    earliest 1.05x 2h, 1.2x 200s, 12x 3s, 12x 30ms, 25kA 30ms
    latest 1.3x 2h, 1.5x 300s, 14x 4s, 14x 50ms, 25kA 50ms
  curve D
    earliest 1.13x 1h, 3x 3.5s, 10x 0.4s, 10x 4ms, 6kA 2ms
    latest 1.45x 1h, 5x 7s, 20x 1.2s, 20x 20ms, 6kA 8ms
  model feeder
    position quick curve=quick rating=24A
    position patient curve=patient rating=24A
  model motor
    position slow curve=D rating=16A
  cable link size=2.5mm2 k=115 rating=24A
  cable long-run size=10mm2 k=115 rating=57A
  breaker hut model=feeder set=patient cable=link
  breaker pump under=hut model=motor set=slow cable=long-run
  arrangement only
    fault hut 500A 900A
    fault pump 150A 280A
  """

// Returns a chain of breakers whose curves are close to each other, at any scale. Its faults begin
// and end near the corners, and the steps are as fine as a full sweep can afford.
pub fn extreme_station(seed: u64) -> (Station, axis.StepsPerDecade) {
  var rng = random.new(seed), bands = List<Band>()
  for _ in 0..rng.between(1, 4) {
    (latest, earliest) = close_curves(edit rng)
    bands.push(Band { earliest, latest })
  }

  positions = bands.map(band => Position { name: "p", rating: 1, band })
  models = [Model { positions }, Model { positions: positions.reversed() }]
  corners = bands[0].corner_currents().map(current => Int(current))
  center = corners[rng.below(corners.size)]
  (steps, spread) = [(3, 12.0), (100, 3.0), (3000, 0.1), (100_000, 0.005)][rng.below(4)]

  // The cable's limit passes through one of the corners.
  corner = bands[0].latest.corners[0]
  amps = units.to_float(corner.current) * (units.to_float(corner.time) * 1.0001).sqrt()
  cables = [
    Cable { name: "near", area: (amps * 1e6).to_int_clamped(1, top), k: 1_000_000, rating: top },
    Cable { name: "any", area: any_amount(edit rng, []), k: any_amount(edit rng, []), rating: top },
  ]

  // These have ratings that a fault further down may be above, or on either side of.
  rated = cables.map(cable => Cable { ..cable, rating: any_amount(edit rng, [1, center]) })

  var breakers = List<Breaker>()
  for index in 0..rng.between(2, 4) {
    breakers.push(Breaker {
      name: "b{index}",
      parent: Size.of(index - 1),
      model: rng.below(2),
      setting: rng.below(bands.size),
      load: none,
      cable: Size.of(rng.below(5) - 1),
    })
  }

  var arrangements = List<Arrangement>()
  for index in 0..rng.between(1, 4) {
    var faults = Faults(breakers.size)
    for breaker in 0..breakers.size {
      var ends = List<Int>()
      for _ in 0..2 {
        anywhere = F64(center) * 10.0.pow((rng.float() - 0.5) * spread)
        end = if rng.chance(0.3) { F64(center + rng.below(3) - 1) } else { anywhere }
        ends.push(end.to_int_clamped(1, top))
      }

      faults.set(breaker, Range { low: min(ends[0], ends[1]), high: max(ends[0], ends[1]) })
    }

    arrangements.push(Arrangement { name: "a{index}", faults })
  }

  margin = any_margin(edit rng, bands[0].earliest)
  (
    Station {
      margin,
      models: copy models,
      cables: (copy cables[..]) + rated,
      breakers,
      arrangements,
    },
    steps,
  )
}

// Returns such a station with starts on and near its corners, whose times often nearly touch them.
pub fn extreme_starts(seed: u64) -> (Station, axis.StepsPerDecade) {
  (site, steps) = extreme_station(seed)
  var rng = random.new(seed), starts = List<Start>()
  corners = site.positions(0).flat_map(position => copy position.band.earliest.corners)
  for breaker in 0..site.breakers.size {
    for _ in 0..rng.below(3) {
      corner = corners[rng.below(corners.size)]
      share = [0.5, 0.9997, 0.9999, 1.0, 2.0][rng.below(5)]
      starts.push(Start {
        breaker,
        current: (corner.current + pick(edit rng, [-1, 0, 0, 1, corner.current])).clamp(1, top),
        time: (F64(corner.time) * share).to_int_clamped(1, top),
      })
    }
  }

  (Station { ..site, starts }, steps)
}

const delays = [10, 80, 160, 240, 320]

// Returns a curve for each pickup and delay of a trip unit.
fn dial_curves(pickups: [Int]) -> Text {
  var text = ""
  for pickup in pickups {
    (low, high) = ((0.9 * F64(pickup)).to_fixed(3), (1.1 * F64(pickup)).to_fixed(3))
    (soon, late) =
      ((200.0 / F64(pickup.pow(2))).to_fixed(3), (300.0 / F64(pickup.pow(2))).to_fixed(3))
    for ms in delays {
      text.add("""
        curve c{pickup}-{ms}
          earliest 1.05x 2h, {low}x {soon}s, {low}x {ms}ms, 65kA {ms}ms
          latest 1.2x 2h, {high}x {late}s, {high}x {ms + 50}ms, 65kA {ms + 50}ms

        """)
    }
  }

  text
}

// Returns a position for each way to set a trip unit's three dials.
fn dial_positions(ratings: [Int], pickups: [Int]) -> List<Text> {
  ratings.flat_map(amps => pickups.flat_map(pickup => delays.map(ms => {
    "  position {amps}A/{pickup}x/{ms}ms curve=c{pickup}-{ms} rating={amps}A\n"
  })))
}

// Returns a study of 40 breakers in four levels. Those of the first three have 150 positions each.
pub fn three_dials() -> Text {
  pickups = [10, 8, 6, 5, 4, 3]
  var text = "margin 10ms\n" + dial_curves(pickups)
  for level, ratings in [
    [630, 617, 598, 567, 504],
    [250, 245, 238, 225, 200],
    [100, 98, 95, 90, 80],
  ] {
    text.add("model m{level}\n{dial_positions(ratings, pickups).join("")}")
    text.add("cable w{level} size={ratings[0] / 2}mm2 k=143 rating={ratings[0] * 11 / 10}A\n")
  }

  text.add("""
    curve C
      earliest 1.13x 1h, 2x 12s, 5x 1.2s, 5x 4ms, 10kA 2ms
      latest 1.45x 1h, 5x 7s, 10x 2s, 10x 20ms, 10kA 8ms
    model m3
      position fixed curve=C rating=16A
    cable w3 size=4mm2 k=115 rating=32A

    """)

  // A name has a digit for each step down from the top.
  var names: List<Text> = ["b"]
  for at in 0..13 {
    names.append(["{names[at]}0", "{names[at]}1", "{names[at]}2"])
  }

  names.sort()
  for name in names {
    level = name.size - 1
    setting = ["630A/10x/10ms", "250A/10x/10ms", "100A/10x/10ms", "fixed"][level]
    text.add("breaker {name} model=m{level} set={setting} cable=w{level}")
    text.add(if level > 0 { " under={name.first_bytes(level)}\n" } else { "\n" })
  }

  for (arrangement, percent) in [("two", 100), ("one", 70)] {
    text.add("arrangement {arrangement}\n")
    for name in names {
      (low, high) = [(70, 90), (40, 80), (20, 70), (4, 30)][name.size - 1]
      text.add("  fault {name} {low * percent}A {high * percent}A\n")
    }
  }

  text
}

// Returns a study of `count` breakers in which no path has more than three with a choice. Those
// list `size` of a trip unit's 405 positions, in any order.
pub fn dialed_study(seed: Int, count: Size, size: Size) -> Text {
  pickups = [10, 9, 8, 7, 6, 5, 4, 3, 2]
  var rng = random.new(seed), text = "margin 10ms\n" + dial_curves(pickups), choosers = List<Int>()
  text.add("cable w size=300mm2 k=143 rating=500A\n")
  for index in 0..count {
    parent: Int? = if index == 0 { none } else { max(index - pick(edit rng, [1, 1, 1, 2, 3]), 0) }
    above = if parent is some(at) { choosers[at] } else { 0 }
    has_choice = above < 3 and rng.chance(0.8)
    choosers.push(above + Int(has_choice))

    var positions = dial_positions(List.filled_by(9, i => (400 - 30 * i) / (above + 1)), pickups)
    rng.shuffle(edit positions)
    positions.truncate(if has_choice { size } else { 1 })
    setting = positions[rng.below(positions.size)].words().list()[1]
    text.add("model m{index}\n{positions.join("")}")
    text.add("breaker b{index} model=m{index} set={setting} cable=w")
    text.add(if parent is some(at) { " under=b{at}\n" } else { "\n" })
  }

  for arrangement in 0..pick(edit rng, [1, 2, 9]) {
    text.add("arrangement a{arrangement}\n")
    for index in 0..count {
      low = rng.between(600, 3000)
      text.add("  fault b{index} {low}A {low * pick(edit rng, [1, 2, 4])}A\n")
    }
  }

  text
}

// Returns a study of `count` breakers that share two models, one of which has 19 positions, in 11
// arrangements.
pub fn crowded_study(seed: Int, count: Size) -> Text {
  var rng = random.new(seed), text = "margin {pick(edit rng, [0, 10])}ms\n"
  for name in 0..6 { text.add(curve_text(edit rng, name)) }

  sizes = [19, 3]
  for model, size in sizes {
    text.add("model m{model}\n")
    for position in 0..size {
      rating = pick(edit rng, [10, 20, 40, 80])
      text.add("  position p{position} curve=c{rng.below(6)} rating={rating}A\n")
    }
  }

  text.add("cable w size=25mm2 k=115 rating=50A\n")
  var parents = List<Int?>()
  for index in 0..count {
    model = if index == 0 { 0 } else { rng.below(2) }
    parents.push(if index == 0 { none } else { rng.below(index) })
    text.add("breaker b{index} model=m{model} set=p{rng.below(sizes[model])}")
    if parents[index] is some(above) { text.add(" under=b{above}") }
    text.add(if rng.chance(0.3) { " cable=w\n" } else { "\n" })
  }

  for arrangement in 0..11 {
    text.add("arrangement a{arrangement}\n")
    always_live = if arrangement == 0 { parents.size } else { 1 }
    text.add(supply_lines(edit rng, parents, always_live, 0.9, (edit drawn) => {
      any_range(edit drawn, [120, 200, 240, 400, 800])
    }))
  }

  text
}
