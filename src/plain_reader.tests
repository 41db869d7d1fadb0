// The reader without its tuning: a line at a time, with a copy of every word.
import ./axis { Range }
import ./curve { Corner, Curve }
import ./equipment { Band, Cable, Model, Position }
import ./plain
import ./station { Arrangement, Breaker, Faults, Start, Station }
import ./syntax { Keyword, Mistake }
import ./units { Kind, Microamps, Microseconds, Millionths }

// `words` has what follows the keyword.
data Line { number: Size, keyword: Keyword, words: List<Text> }

data Block { head: Line, body: List<Line> }

fn Line.mistake(self, message: Str) -> Mistake { Mistake { line: @number, message } }

// Returns the first word, for a line that has just a name.
fn Line.only_name(self) -> Text { @fields([]).name }

fn Line.quantity(self, word: Str, kind: Kind) -> Millionths {
  units.parse(word, kind) catch problem {
    fail @mistake(match problem {
      :malformed => "expected {kind.example}, but found '{word}'"
      :out_of_range => "{word} is outside the range {kind.range}"
      :too_precise => "{word} has too many decimal places"
    })
  }
}

// A line of the form `KEYWORD NAME key=value key=value`.
type Fields { line: Line, name: Text, values: Map<Text, Text> }

fn Line.fields(self, keys: [Str]) -> Fields {
  name = @words.first() else fail @mistake("{@keyword.name} needs a name")
  if name.has('=') { fail @mistake("{@keyword.name} needs a name before {name}") }

  var values = Map<Text, Text>()
  for word in @words[1..] {
    (key, after) = word.cut('=')
    if after is some(value) and keys.has(key) {
      if values.has(key) { fail @mistake("{key}= is given twice") }
      values[key] = value
    } else if keys.is_empty() {
      fail @mistake("unexpected '{word}' after the name")
    } else {
      fail @mistake("expected one of {keys.join("= ")}=, but found '{word}'")
    }
  }

  Fields { line: self, name, values }
}

fn Fields.optional(self, key: Str) -> Text? { @values.get(key) }

fn Fields.required(self, key: Str) -> Text {
  @optional(key) else fail @line.mistake("{@line.keyword.name} {@name} needs {key}=")
}

fn Fields.quantity(self, key: Str, kind: Kind) -> Millionths {
  @line.quantity(@required(key), kind)
}

// Returns none for a line that's blank or only a comment.
fn read_line(number: Size, bytes: [u8]) -> Line? {
  if bytes.find('#') is some(start) {
    if start > 0 and not bytes[start - 1].is_space() {
      fail Mistake {
        line: number,
        message: "a # can't be in a word, and a comment needs a space before it",
      }
    }

    for char in bytes[start..].trim_end().utf8_lossy().chars {
      if Int(char) is 0x0B..=0x0D | 0x85 | 0x2028 | 0x2029 {
        fail Mistake {
          line: number,
          message: "this comment has a line break that isn't LF or CR LF",
        }
      }
    }
  }

  text = bytes.cut('#').0.utf8() else fail Mistake { line: number, message: "this isn't UTF-8" }
  words = text.words().map(word => Text(word))
  first = try words.first()
  if words.any(word => word.char_list().any(char => char.is_unsafe_to_print())) {
    fail Mistake { line: number, message: "this has a control character" }
  }

  keyword = Keyword.from_name(first)
    else fail Mistake { line: number, message: "'{first}' isn't a keyword" }
  Line { number, keyword, words: words[1..] }
}

const byte_order_mark: [u8] = [0xEF, 0xBB, 0xBF]

fn read_blocks(file: [u8]) -> List<Block> {
  var blocks = List<Block>(), number: Size = 0
  for bytes in (file.strip_prefix(byte_order_mark) else file).split('\n') {
    number += 1
    line = read_line(number, bytes) else continue
    if line.keyword.belongs_to is some(owner) {
      if blocks.last()?.head.keyword.name != owner {
        fail line.mistake("{line.keyword.name} belongs under a line that begins with {owner}")
      }

      blocks[blocks.size - 1].body.push(line)
    } else {
      blocks.push(Block { head: line, body: [] })
    }
  }

  blocks
}

data Catalog { models: Map<Text, Model>, cables: Map<Text, Cable> }

// A curve's point as it's written, before a position gives it a rating.
data Point { line: Size, current: PointCurrent, time: Microseconds }
type PointCurrent = fixed(Microamps) | times_rating(Millionths)
data Template { earliest: List<Point> = [], latest: List<Point> = [] }

// Reads a line such as `earliest 1.13x 1h, 5x 2s, 10kA 10ms`.
fn read_points(line: Line) -> List<Point> {
  var points = List<Point>()
  for point in line.words.join(" ").trim_suffix(",").split(',') {
    [amount, time] = point.words().list() else fail line.mistake(
      "expected points such as '5x 2s, 10kA 10ms', but found '{point.trim()}'"
    )
    current: PointCurrent = if amount.ends_with("x") {
      :times_rating(line.quantity(amount, :multiple))
    } else {
      :fixed(line.quantity(amount, :current))
    }

    points.push(Point { line: line.number, current, time: line.quantity(time, :time) })
  }

  points
}

fn read_template(block: Block) -> Template {
  var template = Template {}
  for line in block.body {
    edit points = if line.keyword is :earliest { template.earliest } else { template.latest }
    points.append(read_points(line))
  }

  if template.earliest.size < 2 or template.latest.size < 2 {
    fail block.head.mistake("a curve needs two or more earliest points, and two or more latest")
  }

  template
}

// Points in amps may be mixed with multiples, so their order is only known once there's a rating.
fn scale(points: [Point], rating: Microamps) -> Curve {
  at_rating = "at a rating of {units.current_text(rating)}"
  var corners = List<Corner>()
  for point in points {
    current = match point.current {
      :fixed(amount) => amount
      :times_rating(multiple) => units.multiply(rating, multiple) else fail Mistake {
        line: point.line,
        message: "{at_rating}, a current is outside the range {units.Kind.current.range}",
      }
    }

    corner = Corner { current, time: point.time }
    if corners.last() is some(before) and not curve.may_follow(before, corner) {
      fail Mistake {
        line: point.line,
        message: "{at_rating}, the point at {units.current_text(current)} has less current or more time than the one before",
      }
    }

    corners.push(corner)
  }

  Curve { corners }
}

fn read_position(line: Line, templates: Map<Text, Template>) -> Position {
  fields = line.fields(["curve", "rating"])
  name = fields.required("curve")
  template = templates.get(name) else fail line.mistake("there's no curve named {name}")
  rating = fields.quantity("rating", :current)
  band = Band { earliest: scale(template.earliest, rating), latest: scale(template.latest, rating) }
  if band.find_crossing() is some(current) {
    fail line.mistake(
      "curve {name}'s earliest time is later than its latest at {units.current_text(current)}"
    )
  }

  if plain.trip_time(band.earliest, :earliest, rating - 1).is_finite() {
    fail line.mistake(
      "position {fields.name} is rated {units.current_text(rating)}, but curve {name} begins at {units.current_text(band.earliest.corners[0].current)}. Its rating has to be the current that it carries as set"
    )
  }

  Position { name: fields.name, rating, band }
}

fn read_positions(block: Block, templates: Map<Text, Template>) -> List<Position> {
  var positions = Map<Text, Position>()
  for line in block.body {
    position = read_position(line, templates)
    add_named(edit positions, line, position.name, position)
  }

  if positions.is_empty() {
    fail block.head.mistake("a model needs at least one position")
  }

  positions.values()
}

fn read_cable(line: Line) -> Cable {
  fields = line.fields(["size", "k", "rating"])
  Cable {
    name: fields.name,
    area: fields.quantity("size", :area),
    k: fields.quantity("k", :number),
    rating: fields.quantity("rating", :current),
  }
}

// Adds what a line declares, unless its name is taken.
fn add_named<T: Owned>(edit known: Map<Text, T>, line: Line, name: Str, take item: T) {
  if known.has(name) {
    fail line.mistake("{line.keyword.name} {name} is given twice")
  }

  known[name] = item
}

fn read_catalog(blocks: [Block]) -> Catalog {
  var templates = Map<Text, Template>(), catalog = Catalog { models: Map(), cables: Map() }
  for block in blocks {
    if block.head.keyword is :curve {
      add_named(edit templates, block.head, block.head.only_name(), read_template(block))
    }
  }

  for block in blocks {
    line = block.head
    if line.keyword is :model {
      model = Model { positions: read_positions(block, templates) }
      add_named(edit catalog.models, line, line.only_name(), model)
    } else if line.keyword is :cable {
      cable = read_cable(line)
      add_named(edit catalog.cables, line, cable.name, cable)
    }
  }

  catalog
}

// The breakers that have been declared, with the line of each and its index by name.
type Tree { breakers: List<Breaker> = [], lines: List<Line> = [], by_name: Map<Text, Size> = Map() }

fn Tree.add(edit self, line: Line, listed: Catalog) {
  fields = line.fields(["under", "model", "set", "load", "cable"])
  (kind, set) = (fields.required("model"), fields.required("set"))
  model = listed.models.position(kind) else fail line.mistake("there's no model named {kind}")
  setting = listed.models.value_at(model).positions.find_where(position => position.name == set)
    else fail line.mistake("model {kind} has no position named {set}")

  var breaker = Breaker { name: fields.name, parent: none, model, setting, load: none, cable: none }

  if fields.optional("under") is some(name) {
    parent = @by_name.get(name) else fail line.mistake("no earlier line has a breaker named {name}")
    breaker.parent = parent
  }

  if fields.optional("cable") is some(name) {
    cable = listed.cables.position(name) else fail line.mistake("there's no cable named {name}")
    breaker.cable = cable
  }

  if fields.optional("load") is some(load) { breaker.load = line.quantity(load, :current) }
  add_named(edit @by_name, line, breaker.name, @breakers.size)
  @breakers.push(breaker)
  @lines.push(line)
}

fn read_start(line: Line, breaker: Size) -> Start {
  [current, time] =
    line.words else fail line.mistake("expected a current and a time, as in 'start 90A 1s'")
  Start { breaker, current: line.quantity(current, :current), time: line.quantity(time, :time) }
}

// What an arrangement says about one breaker.
type Supply = off | fault(Line, Range)

fn read_supply(line: Line) -> (Text, Supply) {
  if line.keyword is :off { return (line.only_name(), :off) }

  [name, least, most] = line.words
    else fail line.mistake("expected a breaker and two currents, as in 'fault heater 300A 900A'")
  (low, high) = (line.quantity(least, :current), line.quantity(most, :current))
  if low > high { fail line.mistake("the lower current has to come first") }
  (name, :fault(line, Range { low, high }))
}

// Every breaker has to be accounted for, so that a forgotten line can't pass for a safe circuit.
fn Tree.read_faults(self, block: Block) -> Faults {
  var supplies = Map<Size, Supply>()
  for line in block.body {
    (name, supply) = read_supply(line)
    index = @by_name.get(name) else fail line.mistake("there's no breaker named {name}")
    if supplies.has(index) {
      fail line.mistake("this arrangement already has a line for {name}")
    }

    supplies[index] = supply
  }

  var faults = Faults(@breakers.size)
  for index, breaker in @breakers {
    is_fed = if breaker.parent is some(parent) { faults.of(parent) is not none } else { true }
    if is_fed and not supplies.has(index) {
      fail block.head.mistake("this needs a fault or off line for {breaker.name}")
    }

    if supplies.get(index) is some(:fault(line, range)) {
      if not is_fed {
        fail line.mistake("{breaker.name} is under a breaker that's off")
      }

      faults.set(index, range)
    }
  }

  faults
}

// Refuses a breaker that's never tested, or whose curves stop short of a fault that it would carry.
fn check_coverage(site: Station, lines: [Line]) {
  var highest = List.filled(site.breakers.size, 0)
  for index, breaker in reverse site.breakers {
    (line, faults) = (lines[index], site.faults(index))
    if faults.is_empty() {
      fail line.mistake("{breaker.name} is off in every arrangement")
    }

    current = max(highest[index], station.joined(faults).high)
    if breaker.parent is some(parent) { highest[parent] = max(highest[parent], current) }
    if site.positions(index).first_where(position => position.band.reach() < current)
        is some(short) {
      fail line.mistake(
        "{breaker.name} carries faults of {units.current_text(current)}, but position {short.name}'s curve ends at {units.current_text(short.band.reach())}"
      )
    }
  }
}

fn check_starts(site: Station, lines: [Line]) {
  for start in site.starts {
    for index, breaker in reverse site.breakers {
      current = plain.carried(site, start, index) else continue
      short =
        site.positions(index).first_where(position => position.band.reach() < current) else continue
      fail lines[index].mistake(
        "{breaker.name} carries {units.current_text(current)} when {site.breakers[start.breaker].name} starts, but position {short.name}'s curve ends at {units.current_text(short.band.reach())}"
      )
    }
  }
}

fn read_margin(blocks: [Block]) -> Size {
  if blocks.get(1) is some(second) { fail second.head.mistake("the margin is given twice") }
  block = blocks.first() else return 0
  [time] = block.head.words else fail block.head.mistake("expected one time, as in 'margin 50ms'")
  if units.is_zero(time, :time) { 0 } else { block.head.quantity(time, :time) }
}

fn of_kind(blocks: [Block], keyword: Keyword) -> List<Block> {
  blocks.filter(block => block.head.keyword == keyword)
}

pub fn read(file: [u8]) -> Station {
  blocks = read_blocks(file)
  margin = read_margin(of_kind(blocks, :margin))
  listed = read_catalog(blocks)

  var tree = Tree {}, arrangements = Map<Text, Arrangement>()
  for block in of_kind(blocks, :breaker) { tree.add(block.head, listed) }
  if tree.breakers.is_empty() {
    fail Mistake { line: none, message: "there are no breakers" }
  }

  var starts = List<Start>()
  for breaker, block in of_kind(blocks, :breaker) {
    for line in block.body { starts.push(read_start(line, breaker)) }
  }

  for block in of_kind(blocks, :arrangement) {
    (words, is_rare) = match block.head.words {
      [_, "rare", ..] => (block.head.words[..1] + block.head.words[2..], true)
      else => (copy block.head.words, false)
    }

    name = Line { ..block.head, words }.only_name()
    add_named(edit arrangements, block.head, name, Arrangement { name, faults: Faults(0), is_rare })
    arrangements[name].faults = tree.read_faults(block)
  }

  if arrangements.is_empty() {
    fail Mistake { line: none, message: "there are no arrangements" }
  }

  if not arrangements.values().any(arrangement => not arrangement.is_rare) {
    fail Mistake { line: none, message: "every arrangement is rare, but one has to be everyday" }
  }

  site = Station {
    margin,
    models: listed.models.values(),
    cables: listed.cables.values(),
    breakers: tree.breakers,
    arrangements: arrangements.values(),
    starts,
  }

  check_coverage(site, tree.lines)
  check_starts(site, tree.lines)
  site
}
