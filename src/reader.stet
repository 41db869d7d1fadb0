// Reads a whole study, and refuses one that leaves anything unknown.
import ./axis { Range }
import ./catalog { Catalog, add_named }
import ./station { Arrangement, Breaker, Station }
import ./syntax { Block, Keyword, Line, Mistake }
import ./units

// The breakers that have been declared, with the line of each and its index by name.
type Tree { breakers: List<Breaker> = [], lines: List<Line> = [], by_name: Map<Text, Size> = Map() }

fn Tree.add(edit self, line: Line, listed: Catalog) {
  fields = line.fields(["under", "model", "set", "load", "cable"])
  (kind, set) = (fields.required("model"), fields.required("set"))
  model = listed.models.position(kind) else fail line.mistake("there's no model named {kind}")
  setting = listed.models.value_at(model).positions.find_where(position => position.name == set)
    else fail line.mistake("model {kind} has no position named {set}")

  var breaker = Breaker { name: fields.name, parent: none, model, setting, load: none, cable: none }

  if fields.optional("under") is some(name) {
    parent = @by_name.get(name) else fail line.mistake("no earlier line has a breaker named {name}")
    breaker.parent = parent
  }

  if fields.optional("cable") is some(name) {
    cable = listed.cables.position(name) else fail line.mistake("there's no cable named {name}")
    breaker.cable = cable
  }

  if fields.optional("load") is some(load) { breaker.load = line.quantity(load, :current) }
  add_named(edit @by_name, line, breaker.name, @breakers.size)
  @breakers.push(breaker)
  @lines.push(line)
}

// What an arrangement says about one breaker.
type Supply = off | fault(Line, Range)

fn read_supply(line: Line) -> (Text, Supply) {
  if line.keyword is :off { return (line.only_name(), :off) }

  [name, least, most] = line.words
    else fail line.mistake("expected a breaker and two currents, as in 'fault heater 300A 900A'")
  (low, high) = (line.quantity(least, :current), line.quantity(most, :current))
  if low > high { fail line.mistake("the lower current has to come first") }
  (name, :fault(line, Range { low, high }))
}

// Every breaker has to be accounted for, so that a forgotten line can't pass for a safe circuit.
fn Tree.read_faults(self, block: Block) -> List<Range?> {
  var supplies = Map<Size, Supply>()
  for line in block.body {
    (name, supply) = read_supply(line)
    index = @by_name.get(name) else fail line.mistake("there's no breaker named {name}")
    if supplies.has(index) {
      fail line.mistake("this arrangement already has a line for {name}")
    }

    supplies[index] = supply
  }

  var faults = List<Range?>()
  for index, breaker in @breakers {
    is_fed = if breaker.parent is some(parent) { faults[parent] is not none } else { true }
    if is_fed and not supplies.has(index) {
      fail block.head.mistake("this needs a fault or off line for {breaker.name}")
    }

    if supplies.get(index) is some(:fault(line, range)) {
      if not is_fed {
        fail line.mistake("{breaker.name} is under a breaker that's off")
      }

      faults.push(range)
    } else {
      faults.push(none)
    }
  }

  faults
}

// Refuses a breaker that's never tested, or whose curves stop short of a fault that it would carry.
fn check_coverage(site: Station, lines: [Line]) {
  var highest = List.filled(site.breakers.size, 0)
  for index, breaker in reverse site.breakers {
    (line, faults) = (lines[index], site.faults(index))
    if faults.is_empty() {
      fail line.mistake("{breaker.name} is off in every arrangement")
    }

    current = max(highest[index], station.joined(faults).high)
    if breaker.parent is some(parent) { highest[parent] = max(highest[parent], current) }
    if site.positions(index).first_where(position => position.band.reach() < current)
        is some(short) {
      fail line.mistake(
        "{breaker.name} carries faults of {units.current_text(current)}, but position {short.name}'s curve ends at {units.current_text(short.band.reach())}"
      )
    }
  }
}

fn read_margin(blocks: [Block]) -> Size {
  if blocks.get(1) is some(second) { fail second.head.mistake("the margin is given twice") }
  block = blocks.first() else return 0
  [time] = block.head.words else fail block.head.mistake("expected one time, as in 'margin 50ms'")
  if units.is_zero(time, :time) { 0 } else { block.head.quantity(time, :time) }
}

fn of_kind(blocks: [Block], keyword: Keyword) -> List<Block> {
  blocks.filter(block => block.head.keyword == keyword)
}

pub fn read(file: [u8]) -> Station {
  blocks = syntax.read_blocks(file)
  margin = read_margin(of_kind(blocks, :margin))
  listed = catalog.read(blocks)

  var tree = Tree {}, arrangements = Map<Text, Arrangement>()
  for block in of_kind(blocks, :breaker) { tree.add(block.head, listed) }
  if tree.breakers.is_empty() {
    fail Mistake { line: none, message: "there are no breakers" }
  }

  for block in of_kind(blocks, :arrangement) {
    name = block.head.only_name()
    add_named(edit arrangements, block.head, name, Arrangement { name, faults: [] })
    arrangements[name].faults = tree.read_faults(block)
  }

  if arrangements.is_empty() {
    fail Mistake { line: none, message: "there are no arrangements" }
  }

  site = Station {
    margin,
    models: listed.models.values(),
    cables: listed.cables.values(),
    breakers: tree.breakers,
    arrangements: arrangements.values(),
  }

  check_coverage(site, tree.lines)
  site
}
