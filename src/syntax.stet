// The shape of a study file: lines of words, grouped into blocks.
import ./units { Kind, Millionths }

// What's wrong with a study. `line` is none if it's about the whole file.
pub data Mistake { line: Size?, message: Text }

// A keyword that belongs to another may only come in the block that the other begins.
pub table Keyword | belongs_to: Str? {
  margin          | none
  curve           | none
  earliest        | "curve"
  latest          | "curve"
  model           | none
  position        | "model"
  cable           | none
  breaker         | none
  arrangement     | none
  fault           | "arrangement"
  off             | "arrangement"
}

// `words` has what follows the keyword.
pub data Line { number: Size, keyword: Keyword, words: List<Text> }

pub data Block { head: Line, body: List<Line> }

pub fn Line.mistake(self, message: Str) -> Mistake { Mistake { line: @number, message } }

// Returns the first word, for a line that has just a name.
pub fn Line.only_name(self) -> Text { @fields([]).name }

pub fn Line.quantity(self, word: Str, kind: Kind) -> Millionths {
  units.parse(word, kind) catch problem {
    fail @mistake(match problem {
      :malformed => "expected {kind.example}, but found '{word}'"
      :out_of_range => "{word} is outside the range {kind.range}"
      :too_precise => "{word} has too many decimal places"
    })
  }
}

// A line of the form `KEYWORD NAME key=value key=value`.
pub type Fields { line: Line, pub readonly name: Text, values: Map<Text, Text> }

pub fn Line.fields(self, keys: [Str]) -> Fields {
  name = @words.first() else fail @mistake("{@keyword.name} needs a name")
  if name.has('=') { fail @mistake("{@keyword.name} needs a name before {name}") }

  var values = Map<Text, Text>()
  for word in @words[1..] {
    (key, after) = word.cut('=')
    if after is some(value) and keys.has(key) {
      if values.has(key) { fail @mistake("{key}= is given twice") }
      values[key] = value
    } else if keys.is_empty() {
      fail @mistake("unexpected '{word}' after the name")
    } else {
      fail @mistake("expected one of {keys.join("= ")}=, but found '{word}'")
    }
  }

  Fields { line: self, name, values }
}

pub fn Fields.optional(self, key: Str) -> Text? { @values.get(key) }

pub fn Fields.required(self, key: Str) -> Text {
  @optional(key) else fail @line.mistake("{@line.keyword.name} {@name} needs {key}=")
}

pub fn Fields.quantity(self, key: Str, kind: Kind) -> Millionths {
  @line.quantity(@required(key), kind)
}

// Returns none for a line that's blank or only a comment.
fn read_line(number: Size, bytes: [u8]) -> Line? {
  text = bytes.cut('#').0.utf8() else fail Mistake { line: number, message: "this isn't UTF-8" }
  words = text.words().map(word => Text(word))
  first = try words.first()
  if words.any(word => word.char_list().any(char => char.is_unsafe_to_print())) {
    fail Mistake { line: number, message: "this has a control character" }
  }

  keyword = Keyword.from_name(first)
    else fail Mistake { line: number, message: "'{first}' isn't a keyword" }
  Line { number, keyword, words: words[1..] }
}

const byte_order_mark: [u8] = [0xEF, 0xBB, 0xBF]

pub fn read_blocks(file: [u8]) -> List<Block> {
  var blocks = List<Block>(), number: Size = 0
  for bytes in (file.strip_prefix(byte_order_mark) else file).split('\n') {
    number += 1
    line = read_line(number, bytes) else continue
    if line.keyword.belongs_to is some(owner) {
      if blocks.last()?.head.keyword.name != owner {
        fail line.mistake("{line.keyword.name} belongs under a line that begins with {owner}")
      }

      blocks[blocks.size - 1].body.push(line)
    } else {
      blocks.push(Block { head: line, body: [] })
    }
  }

  blocks
}
