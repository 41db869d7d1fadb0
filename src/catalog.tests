const sample = """
  curve C
    earliest 1.1x 1h, 5x 2s,
    earliest 5x 5ms, 10kA 5ms
    latest 1.45x 1h, 10x 1s, 10x 20ms, 10kA 20ms
  model m
    position low curve=C rating=16A
    position high curve=C rating=32A
  cable thin size=2.5mm2 k=115 rating=24A
  """

test "multiples follow a position's rating, and amps stay as they are" {
  blocks = syntax.read_blocks(sample)
  catalog = read(blocks)
  positions = catalog.models[0].positions
  expect positions.map(position => position.name) == ["low", "high"]
  expect positions[1].band.earliest.corners == [
    Corner { current: 35_200_000, time: 3_600_000_000 },
    Corner { current: 160_000_000, time: 2_000_000 },
    Corner { current: 160_000_000, time: 5000 },
    Corner { current: 10_000_000_000, time: 5000 },
  ]
  expect catalog.cables[0]
    == Cable { name: "thin", area: 2_500_000, k: 115_000_000, rating: 24_000_000 }
}

// Returns the complaint about the sample once it's been changed.
fn complaint(from: Str, to: Str) -> Text {
  _ = read(syntax.read_blocks(sample.replace(from, to))) catch mistake {
    return "{mistake.line else 0}: {mistake.message}"
  }

  "accepted"
}

test complaint {
  "5x 2s,", "5x 2s"             => "accepted"
  "1h, 5x", "1h 5x"             => "2: expected points such as '5x 2s, 10kA 10ms', but found '1.1x 1h 5x 2s'"
  "5x 2s", "2s 5x"              => "2: expected a current, such as 160A or 1.2kA, but found '2s'"
  "latest", "earliest"          => "1: a curve needs two or more earliest points, and two or more latest"
  "5x 5ms", "5x 5s"             => "3: at a rating of 16 A, the point at 80 A has less current or more time than the one before"
  "32A", "2kA"                  => "4: at a rating of 2000 A, the point at 10000 A has less current or more time than the one before"
  "32A", "1000kA"               => "2: at a rating of 1000000 A, a current is outside the range 0.000001A to 1000kA"
  "20ms", "2ms"                 => "6: curve C's earliest time is later than its latest at 160 A"
  "1.1x", "1x"                  => "accepted"
  "1.1x", "0.999x"              => "6: position low is rated 16 A, but curve C begins at 15.98 A. Its rating has to be the current that it carries as set"
  "1.1x", "32A"                 => "6: curve C's earliest time is later than its latest at 23.2 A"
  "1.1x", "20A"                 => "7: position high is rated 32 A, but curve C begins at 20 A. Its rating has to be the current that it carries as set"
  "curve=C", "curve=D"          => "6: there's no curve named D"
  "high", "low"                 => "7: position low is given twice"
  "model m", "model n\nmodel m" => "5: a model needs at least one position"
  "k=115 ", ""                  => "8: cable thin needs k="
}
