test "lines are grouped into blocks, whatever their spacing and comments" {
  blocks = read_blocks("\u{FEFF}# Notes\r\n\r\nmodel\tm # one\r\nposition a  b\r\n  cable c")
  expect Keyword.all.sum(keyword => blocks.of(keyword).size) == 2
  (model, cable) = (blocks.of(:model)[0], blocks.of(:cable)[0])
  expect model.head == Line { number: 3, keyword: :model, rest: "\tm " }
  expect model.lines() == [Line { number: 4, keyword: :position, rest: " a  b\r" }]
  expect cable == Block { head: Line { number: 5, keyword: :cable, rest: " c" }, body: [] }
}

// Reads the first line as one that needs `size=`, and may have `k=`.
fn outcome(file: [u8]) -> Text {
  {
    blocks = read_blocks(file)
    fields = blocks.of(:cable)[0].head.fields(["size", "k"])
    "{fields.name} {fields.quantity("size", :area)}"
  } catch mistake {
    "{mistake.line else 0}: {mistake.message}"
  }
}

test outcome {
  "cable é size=1mm2"          => "é 1000000"
  "\ncabel c"                  => "2: 'cabel' isn't a keyword"
  "fault a"                    => "1: fault belongs under a line that begins with arrangement"
  "model m\nlatest a"          => "2: latest belongs under a line that begins with curve"
  "cable a\u{1b}b"             => "1: this has a control character"
  "cable c size=1mm2 ##1\r\n"  => "c 1000000"
  "cable c#1 size=1mm2"        => "1: a # can't be in a word, and a comment needs a space before it"
  "# Notes\rcable c size=1mm2" => "1: this comment has a line break that isn't LF or CR LF"
  "cable"                      => "1: cable needs a name"
  "cable k=1"                  => "1: cable needs a name before k=1"
  "cable c k=1"                => "1: cable c needs size="
  "cable c k=1 k=2"            => "1: k= is given twice"
  "cable c area=1mm2"          => "1: expected one of size= k=, but found 'area=1mm2'"
  "cable c size=1"             => "1: expected an area, such as 2.5mm2, but found '1'"
  "cable c size=0mm2"          => "1: 0mm2 is outside the range 0.000001mm2 to 1000000mm2"
  "cable c size=0.0000001mm2"  => "1: 0.0000001mm2 has too many decimal places"
}

expect outcome([0xFF]) == "1: this isn't UTF-8"

expect read_blocks("model a b").of(:model)[0].head.only_name() fails Mistake {
  line: 1,
  message: "unexpected 'b' after the name",
}
