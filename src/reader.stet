// Reads a whole study, and refuses one that leaves anything unknown.
import parallel
import ./axis { Range }
import ./catalog { Catalog }
import ./station { Arrangement, Breaker, Faults, Start, Station }
import ./syntax { Block, Blocks, Line, Mistake, Names, skip_blanks }
import ./units { Microamps }

fn read_breaker(line: Line, index: Size, blocks: Blocks, listed: Catalog) -> Breaker {
  fields = line.fields(["under", "model", "set", "load", "cable"])
  (kind, set) = (fields.required("model"), fields.required("set"))
  names = blocks.names_of(:breaker)
  block = blocks.names_of(:model).find(kind) else fail line.mistake("there's no model named {kind}")
  model = listed.model_of[block]
  setting = listed.models[model].positions.find_where(position => position.name == set)
    else fail line.mistake("model {kind} has no position named {set}")

  var breaker = Breaker { name: fields.name, parent: none, model, setting, load: none, cable: none }
  if fields.optional("under") is some(name) {
    parent = names.find(name) else index
    if parent >= index {
      fail line.mistake("no earlier line has a breaker named {name}")
    }

    breaker.parent = parent
  }

  if fields.optional("cable") is some(name) {
    cable =
      blocks.names_of(:cable).find(name) else fail line.mistake("there's no cable named {name}")
    breaker.cable = cable
  }

  if fields.optional("load") is some(load) { breaker.load = line.quantity(load, :current) }
  names.refuse_repeat(line, fields.name, index)
  breaker
}

fn read_starts(blocks: [Block]) -> List<Start> {
  var starts = List<Start>()
  for breaker, block in blocks {
    if block.body.is_empty() { continue }
    for line in block.lines() {
      [current, time] = line.rest.words().list()
        else fail line.mistake("expected a current and a time, as in 'start 90A 1s'")
      starts.push(Start {
        breaker,
        current: line.quantity(current, :current),
        time: line.quantity(time, :time),
      })
    }
  }

  starts
}

// What an arrangement says about one breaker. `faults` is none if it's off.
data Supply { name: [u8], faults: Range? }

fn read_supply(line: Line) -> Supply {
  if line.keyword is :off { return Supply { name: line.only_name(), faults: none } }

  [name, least, most] = line.rest.words().list()
    else fail line.mistake("expected a breaker and two currents, as in 'fault heater 300A 900A'")
  (low, high) = (line.quantity(least, :current), line.quantity(most, :current))
  if low > high { fail line.mistake("the lower current has to come first") }
  Supply { name, faults: Range { low, high } }
}

// Reads an ordinary fault line in one pass, and returns where it ends. It returns none for any
// other line, which `read_supply` can then read or refuse.
inline fn scan_fault(body: [u8], start: Size) -> (Supply, Size)? {
  keyword = skip_blanks(body, start)
  if not body[keyword..].starts_with("fault ") { return none }

  name = skip_blanks(body, keyword + 6)
  var name_end = name
  while name_end < body.size and body[name_end] > '#' { name_end += 1 }
  least = skip_blanks(body, name_end)
  (low, low_end) = try units.scan_current(body, least)
  most = skip_blanks(body, low_end)
  (high, high_end) = try units.scan_current(body, most)
  var end = skip_blanks(body, high_end)
  if body.get(end) == '\r' { end += 1 }
  if most == low_end or low > high or (body.get(end) else '\n') != '\n' { return none }
  (Supply { name: body[name..name_end], faults: Range { low, high } }, end)
}

// Every breaker has to be accounted for, so that a forgotten line can't pass for a safe circuit.
fn read_faults(block: Block, breakers: [Breaker], names: Names) -> Faults {
  var faults = Faults(breakers.size)
  var lines = List.filled(breakers.size, Size(0))  // Each breaker's line, or 0 until it has one.
  var at: Size = 0, number = block.head.number, next: Size = 0
  body = block.body
  while at < body.size {
    number += 1
    (supply, end) = scan_fault(body, at) else {
      bytes = body[at..].cut('\n').0
      line = syntax.read_line(number, bytes) else {
        at += bytes.size + 1
        continue
      }

      (read_supply(line), at + bytes.size)
    }

    // The lines are usually in the breakers' order, which saves looking the name up.
    index = if next < breakers.size and breakers[next].name.bytes == supply.name {
      next
    } else {
      names.find(supply.name) else fail Mistake {
        line: number,
        message: "there's no breaker named {supply.name.utf8_lossy()}",
      }
    }

    if lines[index] != 0 {
      fail Mistake {
        line: number,
        message: "this arrangement already has a line for {breakers[index].name}",
      }
    }

    if supply.faults is some(range) { faults.set(index, range) }
    lines[index] = number
    (at, next) = (end + 1, index + 1)
  }

  for index, breaker in breakers {
    is_fed = if breaker.parent is some(parent) { faults.of(parent) is not none } else { true }
    if is_fed and lines[index] == 0 {
      fail block.head.mistake("this needs a fault or off line for {breaker.name}")
    }

    if not is_fed and faults.of(index) is not none {
      fail Mistake { line: lines[index], message: "{breaker.name} is under a breaker that's off" }
    }
  }

  faults
}

// Says which of a breaker's positions stops short of a current, if any does. `reaches` has how far
// all of each model's go.
inline fn shortfall(site: Station, reaches: [Microamps?], index: Size, current: Int) -> Text? {
  if current <= (reaches[site.breakers[index].model] else 0) { return none }

  short = try site.positions(index).first_where(position => position.band.reach() < current)
  "position {short.name}'s curve ends at {units.current_text(short.band.reach())}"
}

// Refuses a breaker that's never tested, or whose curves stop short of a fault or a start that it
// would carry.
fn check_coverage(site: Station, blocks: [Block]) {
  var highest = List.filled(site.breakers.size, 0)
  for arrangement in site.arrangements {
    for index, edit current in highest {
      current = max(current, arrangement.faults.of(index)?.high else 0)
    }
  }

  reaches = site.models.map(model => model.positions.map(position => position.band.reach()).min())
  for index, breaker in reverse site.breakers {
    (line, current) = (blocks[index].head, highest[index])

    // Those below it would be off too, and have been refused already.
    if current == 0 {
      fail line.mistake("{breaker.name} is off in every arrangement")
    }

    if breaker.parent is some(parent) { highest[parent] = max(highest[parent], current) }
    if shortfall(site, reaches, index, current) is some(reason) {
      fail line.mistake(
        "{breaker.name} carries faults of {units.current_text(current)}, but {reason}"
      )
    }
  }

  for start in site.starts {
    for passage in site.passages(start) {
      reason = shortfall(site, reaches, passage.carrier, passage.current) else continue
      (name, starter) =
        (site.breakers[passage.carrier].name[..], site.breakers[start.breaker].name[..])
      fail blocks[passage.carrier].head.mistake(
        "{name} carries {units.current_text(passage.current)} when {starter} starts, but {reason}"
      )
    }
  }
}

fn read_margin(blocks: [Block]) -> Size {
  if blocks.get(1) is some(second) { fail second.head.mistake("the margin is given twice") }
  block = blocks.first() else return 0
  [time] = block.head.rest.words().list()
    else fail block.head.mistake("expected one time, as in 'margin 50ms'")
  if units.is_zero(time, :time) { 0 } else { block.head.quantity(time, :time) }
}

fn read_arrangements(all: Blocks, breakers: [Breaker]) -> List<Arrangement> {
  blocks = all.of(:arrangement)
  if blocks.is_empty() {
    fail Mistake { line: none, message: "there are no arrangements" }
  }

  arrangements = parallel.filled_by(blocks.size, index => {
    (name, is_rare) = blocks[index].head.name_and_flag("rare")
    all.names_of(:arrangement).refuse_repeat(blocks[index].head, name, index)
    faults = read_faults(blocks[index], breakers, all.names_of(:breaker))
    Arrangement { name, faults, is_rare }
  })

  if arrangements.all(arrangement => arrangement.is_rare) {
    fail Mistake { line: none, message: "every arrangement is rare, but one has to be everyday" }
  }

  arrangements
}

// If there are several mistakes, it fails with the same one however the work is shared out.
pub fn read(file: [u8], part_size: Size = syntax.usual_part_size) -> Station {
  require part_size > 0

  blocks = syntax.read_blocks(file, part_size)
  margin = read_margin(blocks.of(:margin))
  lines = blocks.of(:breaker)
  listed = catalog.read(blocks)
  if lines.is_empty() {
    fail Mistake { line: none, message: "there are no breakers" }
  }

  breakers =
    parallel.filled_by(lines.size, index => read_breaker(lines[index].head, index, blocks, listed))
  starts = read_starts(lines)
  arrangements = read_arrangements(blocks, breakers)
  site = Station {
    margin,
    models: take listed.models,
    cables: take listed.cables,
    breakers,
    arrangements,
    starts,
  }

  check_coverage(site, lines)
  site
}
