import random
import ./plain
import ./plain_reader
import ./samples
import ./losses { Loss, Losses }
import ./station { Fault, Start }

const sample = """
  curve C
    earliest 1.1x 1h, 10kA 5ms
    latest 1.4x 1h, 10kA 20ms
  model m
    position low curve=C rating=16A
    position high curve=C rating=32A
  cable thin size=2.5mm2 k=115 rating=24A
  margin 50ms
  breaker main model=m set=high
  breaker hut under=main model=m set=high
  breaker stove under=hut model=m set=low load=9A cable=thin
  breaker radio under=main model=m set=low
  arrangement winter
    fault main 1kA 2kA
    fault hut 500A 2kA
    fault stove 300A 900A
    fault radio 200A 800A
  arrangement storm
    fault radio 100A 100A
    off hut
    fault main 150A 400A
  """

test "a study's tree and faults are read" {
  site = read(sample)
  expect site.margin == 50_000
    and site.arrangements.map(arrangement => arrangement.name) == ["winter", "storm"]
  expect site.above(2) == [1, 0] and site.above(0).is_empty()

  (stove, radio) = (2, 3)
  expect site.position(stove).name == "low"
    and site.breakers[stove].load == 9_000_000
    and site.cable(stove)?.name == "thin"
  expect site.faults(stove)
    == [Fault { arrangement: 0, range: Range { low: 300_000_000, high: 900_000_000 } }]
  expect station.joined(site.faults(radio)) == Range { low: 100_000_000, high: 800_000_000 }
  expect read(sample.replace("50ms", "0ms")).margin == 0
}

test "only live circuits count toward a blackout" {
  losses = Losses(read(sample))
  winter = List.filled_by(4, index => losses.of(0, index))
  expect winter.map(loss => loss.dark) == [2, 1, 1, 1]
  expect winter.map(loss => loss.is_blackout()) == [true, false, false, false]
  expect losses.of(1, 3) == Loss { dark: 1, total: 1 } and losses.of(1, 1).dark == 0
}

// Returns the complaint about the sample once it's been changed.
fn complaint(from: Str, to: Str) -> Text {
  _ = read(sample.replace(from, to)) catch mistake {
    return "{mistake.line else 0}: {mistake.message}"
  }

  "accepted"
}

test complaint {
  "margin 50ms", "margin"                 => "8: expected one time, as in 'margin 50ms'"
  "margin 50ms", "margin 0"               => "8: expected a time, such as 20ms, 5s, 2min or 1h, but found '0'"
  "margin 50ms", "margin 1s\nmargin 2s"   => "9: the margin is given twice"
  "model=m", "model=n"                    => "9: there's no model named n"
  "set=low", "set=lo"                     => "11: model m has no position named lo"
  "under=hut", "under=stove"              => "11: no earlier line has a breaker named stove"
  "cable=thin", "cable=thick"             => "11: there's no cable named thick"
  "breaker radio", "breaker hut"          => "12: breaker hut is given twice"
  "fault stove 300A 900A", ""             => "13: this needs a fault or off line for stove"
  "300A 900A", "900A 300A"                => "16: the lower current has to come first"
  "300A 900A", "300A"                     => "16: expected a breaker and two currents, as in 'fault heater 300A 900A'"
  "storm", "winter"                       => "18: arrangement winter is given twice"
  "storm", "winter rare"                  => "18: arrangement winter is given twice"
  "storm", "storm seldom"                 => "18: unexpected 'seldom' after the name"
  "storm", "storm Rare"                   => "18: unexpected 'Rare' after the name"
  "storm", "storm rare rare"              => "18: unexpected 'rare' after the name"
  "storm", "storm rare wind"              => "18: unexpected 'wind' after the name"
  "storm", "storm wind rare"              => "18: unexpected 'wind' after the name"
  "storm", ""                             => "18: arrangement needs a name"
  "storm", "a=b rare"                     => "18: arrangement needs a name before a=b"
  "storm", "storm rare a=b"               => "18: unexpected 'a=b' after the name"
  "off hut", "off hut rare"               => "20: unexpected 'rare' after the name"
  "off hut", "off shed"                   => "20: there's no breaker named shed"
  "off hut", "off radio"                  => "20: this arrangement already has a line for radio"
  "off hut", "off hut\nfault stove 1A 2A" => "21: stove is under a breaker that's off"
  "off hut", "off hut\noff stove"         => "accepted"
  "fault stove 300A 900A", "off stove"    => "11: stove is off in every arrangement"
  "900A", "10kA"                          => "accepted"
  "900A", "11kA"                          => "11: stove carries faults of 11000 A, but position low's curve ends at 10000 A"
}

// Returns the second arrangement's name and whether it's rare, when its line ends this way.
fn heading(ending: Str) -> (Text, Bool) {
  found = copy read(sample.replace("storm", ending)).arrangements[1]
  (found.name, found.is_rare)
}

test heading {
  "storm"                => ("storm", false)
  "storm rare"           => ("storm", true)
  "storm\trare\r"        => ("storm", true)
  "storm rare # At sea." => ("storm", true)
  "storm # rare"         => ("storm", false)
  "rare"                 => ("rare", false)
  "rare rare"            => ("rare", true)
}

test "starts are read in the study's order, whatever comes between their lines" {
  study = sample
    .replace("cable=thin", "cable=thin\n  start 90A 1s  # Cold.\r\n\n# Warm.\nstart 0.1kA 20ms")
    .replace("\nbreaker hut", "\nstart 1A 1h\nbreaker hut")
  expect read(study, each(1, 30, 1000)).starts == [
    Start { breaker: 0, current: 1_000_000, time: 3_600_000_000 },
    Start { breaker: 2, current: 90_000_000, time: 1_000_000 },
    Start { breaker: 2, current: 100_000_000, time: 20_000 },
  ]
}

test "a breaker carries a start with the largest load on the way, less the starter's" (seed: Int) {
  site = read(samples.with_starts(samples.study(seed), seed))
  for start in site.starts {
    passages = site.passages(start)
    expect passages.map(passage => Int(passage.carrier)) == plain.path(site, start.breaker)
    expect passages.all(passage => plain.carried(site, start, passage.carrier) == passage.current)
  }
}

// The same for a line after the stove's, when the hut has a load.
fn start_complaint(line: Str, load: Str) -> Text {
  stove = "breaker stove under=hut model=m set=low load=9A cable=thin"
  complaint("\n{stove}", " load={load}\n{stove}\n{line}")
}

test start_complaint {
  "start", "9A"                 => "12: expected a current and a time, as in 'start 90A 1s'"
  "start 90A", "9A"             => "12: expected a current and a time, as in 'start 90A 1s'"
  "start 90A 1s 2s", "9A"       => "12: expected a current and a time, as in 'start 90A 1s'"
  "start 5x 1s", "9A"           => "12: expected a current, such as 160A or 1.2kA, but found '5x'"
  "start 90A 0s", "9A"          => "12: 0s is outside the range 0.001ms to 1000000s"
  "curve D\nstart 90A 1s", "9A" => "13: start belongs under a line that begins with breaker"
  "start 10kA 1s", "9A"         => "accepted"
  "start 11kA 1s", "9A"         => "11: stove carries 11000 A when stove starts, but position low's curve ends at 10000 A"
  "start 10kA 1s", "10A"        => "10: hut carries 10001 A when stove starts, but position low's curve ends at 10000 A"
  "start 10kA 1s", "1000kA"     => "10: hut carries 1009991 A when stove starts, but position low's curve ends at 10000 A"
}

test "a curve that begins below a rating is refused even in a model that no breaker has" {
  spare = "curve S\nearliest 15.999999A 1h, 2kA 5ms\nlatest 2x 1h, 2kA 9ms\nmodel s\nposition p curve=S rating=16A"
  expect read("{sample}\n{spare}") fails Mistake { line: 26, .. }
  expect read("{sample}\n{spare.replace("15.999999A", "16A")}").models.size == 2
}

test "a # in a model's name doesn't take a breaker off the tree" {
  study = sample
    .replace("model m", "model m#1")
    .replace("under=main model=m set=low", "set=low model=m#1 under=main")
  expect read(study) fails Mistake { line: 4, .. }
}

test "a stray line ending doesn't hide the margin in a comment" {
  expect read(sample.replace("\nmargin", " # PVC\rmargin")) fails Mistake { line: 7, .. }
}

test "a curve has to reach the faults further down the tree too" {
  short = "curve S\nearliest 1x 1h, 2kA 5ms\nlatest 2x 1h, 2kA 9ms\nmodel s\nposition high curve=S rating=9A"
  study = sample.replace("breaker main model=m", "breaker main model=s").replace("900A", "3kA")
  expect read("{study}\n{short}") fails Mistake {
    line: 9,
    message: "main carries faults of 3000 A, but position high's curve ends at 2000 A",
  }
}

expect read("") fails Mistake { line: none, message: "there are no breakers" }

expect read(sample.cut_text("arrangement").0) fails Mistake {
  line: none,
  message: "there are no arrangements",
}

// Returns all that was read, in a form that doesn't depend on which models are shared.
fn outcome(reading: fn() -> Station fails Mistake) -> Text {
  site = reading() catch mistake { return "{mistake.line else 0}: {mistake.message}" }
  breakers = List.filled_by(site.breakers.size, index => {
    (Breaker { ..site.breakers[index], model: 0 }, copy site.positions(index), site.faults(index))
  })

  headings = site.arrangements.map(found => (found.name, found.is_rare))
  "{site.margin} {site.cables} {breakers} {site.starts} {headings}"
}

const slips: List<Text> = [
  "",
  " ",
  "\t",
  "\r",
  "\n",
  "\u{c}",
  "\u{b}",
  "\u{202e}",
  "#",
  " #",
  " #\r",
  "!",
  "é",
  "=",
  ",",
  ".",
  "0",
  "1",
  "0000000",
  "k",
  "A",
  "x",
  "b0",
  " b1",
  "\nfault ",
  "\noff b1\n",
  "\nstart ",
  " rare",
]

// Makes a typing mistake, or one that does no harm.
fn slip(edit rng: random.Rng, text: [u8]) -> List<u8> {
  var lines = text.split('\n').map(line => copy line)
  (at, other) = (rng.below(lines.size), rng.below(lines.size))
  match rng.below(8) {
    0 => lines.swap(at, other)
    1 => lines.insert(at, copy lines[other])
    2 => lines[at].clear()
    3 => lines[at].push(0xFF)
    else => {
      start = rng.below(lines[at].size + 1)
      end = min(start + rng.below(2), lines[at].size)
      lines[at].replace_range(start, end, copy slips[rng.below(slips.size)].bytes)
    }
  }

  lines.join("\n")
}

test "a study is read or refused just as the plain reader would, however it's cut up" (seed: Int) {
  study = samples.with_starts(samples.study(seed), seed)
  var rng = random.new(seed), file = each(study, samples.with_rare(study, seed)).into_bytes()
  for _ in 0..rng.below(4) { file = slip(edit rng, file) }
  part_size = 1 + rng.below(400)
  expect outcome(() => read(file, part_size)) == outcome(() => plain_reader.read(file))
}

test "a fault line is read as the plain reader would, with a slip anywhere in it" {
  line = "fault hut 500.5A 2kA"
  (at, width) = (each(0..line.size), each(0, 1))
  study = sample.replace("fault hut 500A 2kA", "{line[..at]}{each(slips)}{line[at + width..]}")
  expect outcome(() => read(study)) == outcome(() => plain_reader.read(study))
}

test "models that are written the same way are kept once" {
  twin = "model n\n  position low curve=C rating=16A\n  position high curve=C rating=32A"
  site = read("{sample.replace("radio under=main model=m", "radio under=main model=n")}\n{twin}")
  expect site.models.size == 1 and site.position(3).name == "low"
}

// What a study says about its breakers, apart from any names, or none if it's refused.
fn meaning(study: Str) -> Text? {
  site = read(study) catch _ { return none }
  breakers =
    site.breakers.map(breaker => (breaker.parent, breaker.setting, breaker.load, breaker.cable))
  "{site.margin} {breakers} {List.filled_by(breakers.size, index => site.faults(index))}"
}

fn sample_with_keys_shuffled(seed: u64) -> Text {
  var rng = random.new(seed), study = ""
  var keys: List<Str> = ["under", "model", "set", "load", "cable", "curve", "rating", "size", "k"]
  rng.shuffle(edit keys)
  for line in sample.lines() {
    var words = line.words().list()
    if line.contains("=") {
      words[2..].sort_by(word => keys.find(word.cut('=').0) else panic("it's a key"))
    }

    study.add("{words.join(" ")} \n")
  }

  study
}

test "whatever punctuation is in a name, a study is refused or means the same" (seed: u64) {
  (shuffled, expected) = (sample_with_keys_shuffled(seed), meaning(sample))
  expect meaning(shuffled) == expected
  for name in ["C", "m", "low", "thin", "hut", "storm"] {
    for mark in "#=,;:/!.-".chars {
      odd = "{name}{mark}2"
      study = shuffled.replace(" {name} ", " {odd} ").replace("={name} ", "={odd} ")
      expect meaning(study) is none or meaning(study) == expected
    }
  }
}

test "whatever ends a line that has a comment, a study is refused or means the same" {
  ending = each("\r\n", "\r", "\u{b}", "\u{c}", "\u{85}", "\u{2028}", "\u{2029}")
  lines = sample.lines()
  at = each(1..lines.size)
  study = "{lines[..at].join("\n")} # A note.{ending}{lines[at..].join("\n")}"
  expect meaning(study) is none or meaning(study) == meaning(sample)
}
