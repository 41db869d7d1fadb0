// Reads the curves, breaker models and cables that a study lists.
import ./curve { Corner, Curve, Edge }
import ./equipment { Band, Cable, Model, Position }
import ./syntax { Block, Line, Mistake }
import ./units { Microamps, Microseconds, Millionths }

pub data Catalog { models: Map<Text, Model>, cables: Map<Text, Cable> }

// A curve's point as it's written, before a position gives it a rating.
data Point { line: Size, current: PointCurrent, time: Microseconds }
type PointCurrent = fixed(Microamps) | times_rating(Millionths)
data Template { earliest: List<Point> = [], latest: List<Point> = [] }

// Reads a line such as `earliest 1.13x 1h, 5x 2s, 10kA 10ms`.
fn read_points(line: Line) -> List<Point> {
  var points = List<Point>()
  for point in line.words.join(" ").trim_suffix(",").split(',') {
    [amount, time] = point.words().list() else fail line.mistake(
      "expected points such as '5x 2s, 10kA 10ms', but found '{point.trim()}'"
    )
    current: PointCurrent = if amount.ends_with("x") {
      :times_rating(line.quantity(amount, :multiple))
    } else {
      :fixed(line.quantity(amount, :current))
    }

    points.push(Point { line: line.number, current, time: line.quantity(time, :time) })
  }

  points
}

fn read_template(block: Block) -> Template {
  var template = Template {}
  for line in block.body {
    edit points = if line.keyword is :earliest { template.earliest } else { template.latest }
    points.append(read_points(line))
  }

  if template.earliest.size < 2 or template.latest.size < 2 {
    fail block.head.mistake("a curve needs two or more earliest points, and two or more latest")
  }

  template
}

// Points in amps may be mixed with multiples, so their order is only known once there's a rating.
fn scale(points: [Point], rating: Microamps) -> Curve {
  at_rating = "at a rating of {units.current_text(rating)}"
  var corners = List<Corner>()
  for point in points {
    current = match point.current {
      :fixed(amount) => amount
      :times_rating(multiple) => units.multiply(rating, multiple) else fail Mistake {
        line: point.line,
        message: "{at_rating}, a current is outside the range {units.Kind.current.range}",
      }
    }

    corner = Corner { current, time: point.time }
    if corners.last() is some(before) and not curve.may_follow(before, corner) {
      fail Mistake {
        line: point.line,
        message: "{at_rating}, the point at {units.current_text(current)} has less current or more time than the one before",
      }
    }

    corners.push(corner)
  }

  Curve { corners }
}

fn read_position(line: Line, templates: Map<Text, Template>) -> Position {
  fields = line.fields(["curve", "rating"])
  name = fields.required("curve")
  template = templates.get(name) else fail line.mistake("there's no curve named {name}")
  rating = fields.quantity("rating", :current)
  band = Band { earliest: scale(template.earliest, rating), latest: scale(template.latest, rating) }
  if band.find_crossing() is some(current) {
    fail line.mistake(
      "curve {name}'s earliest time is later than its latest at {units.current_text(current)}"
    )
  }

  Position { name: fields.name, rating, band }
}

fn read_positions(block: Block, templates: Map<Text, Template>) -> List<Position> {
  var positions = Map<Text, Position>()
  for line in block.body {
    position = read_position(line, templates)
    add_named(edit positions, line, position.name, position)
  }

  if positions.is_empty() {
    fail block.head.mistake("a model needs at least one position")
  }

  positions.values()
}

fn read_cable(line: Line) -> Cable {
  fields = line.fields(["size", "k", "rating"])
  Cable {
    name: fields.name,
    area: fields.quantity("size", :area),
    k: fields.quantity("k", :number),
    rating: fields.quantity("rating", :current),
  }
}

// Adds what a line declares, unless its name is taken.
pub fn add_named<T: Owned>(edit known: Map<Text, T>, line: Line, name: Str, take item: T) {
  if known.has(name) {
    fail line.mistake("{line.keyword.name} {name} is given twice")
  }

  known[name] = item
}

pub fn read(blocks: [Block]) -> Catalog {
  var templates = Map<Text, Template>(), catalog = Catalog { models: Map(), cables: Map() }
  for block in blocks {
    if block.head.keyword is :curve {
      add_named(edit templates, block.head, block.head.only_name(), read_template(block))
    }
  }

  for block in blocks {
    line = block.head
    if line.keyword is :model {
      model = Model { positions: read_positions(block, templates) }
      add_named(edit catalog.models, line, line.only_name(), model)
    } else if line.keyword is :cable {
      cable = read_cable(line)
      add_named(edit catalog.cables, line, cable.name, cable)
    }
  }

  catalog
}
