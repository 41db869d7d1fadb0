// Reads the curves, breaker models and cables that a study lists.
import parallel
import ./curve { Corner, Curve, Edge }
import ./equipment { Band, Cable, Model, Position }
import ./syntax { Block, Blocks, Line, Mistake, Names }
import ./units { Microamps, Microseconds, Millionths }

// Models whose positions are written in just the same way are kept once. `model_of` has the index
// in `models` for each block.
pub data Catalog { models: List<Model>, model_of: List<Size>, cables: List<Cable> }

// A curve's point as it's written, before a position gives it a rating.
data Point { line: Size, current: PointCurrent, time: Microseconds }
type PointCurrent = fixed(Microamps) | times_rating(Millionths)
data Template { earliest: List<Point> = [], latest: List<Point> = [] }

// Reads a line such as `earliest 1.13x 1h, 5x 2s, 10kA 10ms`.
fn read_points(line: Line) -> List<Point> {
  var points = List<Point>()
  for point in line.rest.words().list().join(" ").trim_suffix(",").split(',') {
    [amount, time] = point.words().list() else fail line.mistake(
      "expected points such as '5x 2s, 10kA 10ms', but found '{point.trim()}'"
    )
    current: PointCurrent = if amount.ends_with("x") {
      :times_rating(line.quantity(amount, :multiple))
    } else {
      :fixed(line.quantity(amount, :current))
    }

    points.push(Point { line: line.number, current, time: line.quantity(time, :time) })
  }

  points
}

fn read_template(block: Block) -> Template {
  var template = Template {}
  for line in block.lines() {
    edit points = if line.keyword is :earliest { template.earliest } else { template.latest }
    points.append(read_points(line))
  }

  if template.earliest.size < 2 or template.latest.size < 2 {
    fail block.head.mistake("a curve needs two or more earliest points, and two or more latest")
  }

  template
}

fn at_rating(rating: Microamps) -> Text { "at a rating of {units.current_text(rating)}" }

// Points in amps may be mixed with multiples, so their order is only known once there's a rating.
fn scale(points: [Point], rating: Microamps) -> Curve {
  var corners = List<Corner>()
  corners.reserve_exact(points.size)
  for point in points {
    current = match point.current {
      :fixed(amount) => amount
      :times_rating(multiple) => units.multiply(rating, multiple) else fail Mistake {
        line: point.line,
        message: "{at_rating(rating)}, a current is outside the range {units.Kind.current.range}",
      }
    }

    corner = Corner { current, time: point.time }
    if corners.last() is some(before) and not curve.may_follow(before, corner) {
      fail Mistake {
        line: point.line,
        message: "{at_rating(rating)}, the point at {units.current_text(current)} has less current or more time than the one before",
      }
    }

    corners.push(corner)
  }

  Curve { corners }
}

fn read_position(line: Line, templates: Map<Text, Template>) -> Position {
  fields = line.fields(["curve", "rating"])
  name = fields.required("curve")
  template = templates.get(name) else fail line.mistake("there's no curve named {name}")
  rating = fields.quantity("rating", :current)
  band = Band { earliest: scale(template.earliest, rating), latest: scale(template.latest, rating) }
  if band.find_crossing() is some(current) {
    fail line.mistake(
      "curve {name}'s earliest time is later than its latest at {units.current_text(current)}"
    )
  }

  pickup = band.earliest.first().current
  if pickup < rating {
    fail line.mistake(
      "position {fields.name} is rated {units.current_text(rating)}, but curve {name} begins at {units.current_text(pickup)}. Its rating has to be the current that it carries as set"
    )
  }

  Position { name: fields.name, rating, band }
}

fn read_model(block: Block, templates: Map<Text, Template>) -> Model {
  var positions = List<Position>(), names = Set<Text>()
  for line in block.lines() {
    position = read_position(line, templates)
    if names.has(position.name) { fail line.mistake("position {position.name} is given twice") }
    names.add(position.name)
    positions.push(position)
  }

  if positions.is_empty() {
    fail block.head.mistake("a model needs at least one position")
  }

  Model { positions }
}

fn read_cable(line: Line) -> Cable {
  fields = line.fields(["size", "k", "rating"])
  Cable {
    name: fields.name,
    area: fields.quantity("size", :area),
    k: fields.quantity("k", :number),
    rating: fields.quantity("rating", :current),
  }
}

fn read_templates(blocks: [Block], names: Names) -> Map<Text, Template> {
  Map.of_pairs(parallel.filled_by(blocks.size, index => {
    name = blocks[index].head.only_name()
    template = read_template(blocks[index])
    names.refuse_repeat(blocks[index].head, name, index)
    (Text(name), template)
  }))
}

// Returns the different models, and which of them each block has.
fn read_models(
  blocks: [Block],
  names: Names,
  templates: Map<Text, Template>,
) -> (List<Model>, List<Size>) {
  var firsts = Map<[u8], Size>(), model_of = List<Size>()
  for index, block in blocks { model_of.push(firsts.position_or_insert(block.body, index)) }

  found = parallel.filled_by(blocks.size, index => {
    block = blocks[index]
    is_first = firsts.value_at(model_of[index]) == index
    model: Model? = if is_first { read_model(block, templates) } else { none }
    names.refuse_repeat(block.head, block.head.only_name(), index)
    model
  })

  var models = List<Model>()
  for item in take found {
    if take item is some(model) { models.push(model) }
  }

  (models, model_of)
}

pub fn read(blocks: Blocks) -> Catalog {
  templates = read_templates(blocks.of(:curve), blocks.names_of(:curve))
  (model_blocks, cable_blocks) = (blocks.of(:model), blocks.of(:cable))
  (model_names, cable_names) = (blocks.names_of(:model), blocks.names_of(:cable))
  cables = parallel.filled_by(cable_blocks.size, index => {
    cable = read_cable(cable_blocks[index].head)
    cable_names.refuse_repeat(cable_blocks[index].head, cable.name, index)
    cable
  }) catch mistake {
    // A mistake in a model comes first if the model does.
    earlier = model_blocks.partition_point(block => block.head.number < (mistake.line else 0))
    _ = read_models(model_blocks[..earlier], model_names, templates)
    fail mistake
  }

  (models, model_of) = read_models(model_blocks, model_names, templates)
  Catalog { models, model_of, cables }
}
