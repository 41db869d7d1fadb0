// The shape of a study file: lines of words, grouped into blocks.
import parallel
import ./units { Kind, Millionths }

// What's wrong with a study. `line` is none if it's about the whole file.
pub data Mistake { line: Size?, message: Text }

// A keyword that belongs to another may only come in the block that the other begins.
pub table Keyword | belongs_to: Str? {
  margin          | none
  curve           | none
  earliest        | "curve"
  latest          | "curve"
  model           | none
  position        | "model"
  cable           | none
  breaker         | none
  start           | "breaker"
  arrangement     | none
  fault           | "arrangement"
  off             | "arrangement"
}

// `rest` is what follows the keyword, without any comment.
pub data Line { number: Size, keyword: Keyword, rest: Str }

// `body` has the lines after the head, up to the last one that belongs to it.
pub data Block { head: Line, body: [u8] }

pub fn Line.mistake(self, message: Str) -> Mistake { Mistake { line: @number, message } }

// Returns the first word, for a line that has just a name.
pub fn Line.only_name(self) -> Str { @fields([]).name }

// The same for a line that may have one fixed word after its name. It also returns whether it has.
pub fn Line.name_and_flag(self, flag: Str) -> (Str, Bool) {
  var words = @rest.words()
  name = @as_name(words.next())
  second = words.next() else return (name, false)
  if second != flag { fail @unexpected(second) }
  if words.next() is some(third) { fail @unexpected(third) }
  (name, true)
}

// Refuses a first word that's missing, or that can't be a name.
inline fn Line.as_name(self, word: Str?) -> Str {
  name = word else fail @mistake("{@keyword.name} needs a name")
  if name.has('=') { fail @mistake("{@keyword.name} needs a name before {name}") }
  name
}

fn Line.unexpected(self, word: Str) -> Mistake { @mistake("unexpected '{word}' after the name") }

pub fn Line.quantity(self, word: Str, kind: Kind) -> Millionths {
  units.parse(word, kind) catch problem {
    fail @mistake(match problem {
      :malformed => "expected {kind.example}, but found '{word}'"
      :out_of_range => "{word} is outside the range {kind.range}"
      :too_precise => "{word} has too many decimal places"
    })
  }
}

const most_keys = 5

// A line of the form `KEYWORD NAME key=value key=value`. `values` are in the order of `keys`.
pub type Fields { line: Line, pub readonly name: Str, keys: [Str], values: [Str?; most_keys] }

pub fn Line.fields(self, keys: [Str]) -> Fields {
  require keys.size <= most_keys

  var words = @rest.words(), values: [Str?; most_keys] = [none; most_keys]
  name = @as_name(words.next())
  while words.next() is some(word) {
    (key, after) = word.cut('=')
    if after is some(value) and keys.find(key) is some(at) {
      if values[at] is not none { fail @mistake("{key}= is given twice") }
      values[at] = value
    } else if keys.is_empty() {
      fail @unexpected(word)
    } else {
      fail @mistake("expected one of {keys.join("= ")}=, but found '{word}'")
    }
  }

  Fields { line: self, name, keys, values }
}

pub inline fn Fields.optional(self, key: Str) -> Str? { @values[try @keys.find(key)] }

pub inline fn Fields.required(self, key: Str) -> Str {
  @optional(key) else fail @line.mistake("{@line.keyword.name} {@name} needs {key}=")
}

pub fn Fields.quantity(self, key: Str, kind: Kind) -> Millionths {
  @line.quantity(@required(key), kind)
}

// Which of some blocks is the first to have each name, and the first to repeat one. With that
// known, they can be read in any order.
pub type Names { firsts: Map<[u8], Size>, repeat: Size? }

fn Names.new(blocks: [Block]) -> Names {
  var firsts = Map<[u8], Size>(), repeat: Size? = none
  firsts.reserve(blocks.size)
  for index, block in blocks {
    name = block.head.rest.bytes.words().first() else continue
    if firsts.get_or_insert(name, index) != index and repeat is none { repeat = index }
  }

  Names { firsts, repeat }
}

pub fn Names.find(self, name: [u8]) -> Size? { @firsts.get(name) }

// Fails if this is the first block to repeat a name.
pub fn Names.refuse_repeat(self, line: Line, name: Str, index: Size) {
  if @repeat == index {
    fail line.mistake("{line.keyword.name} {name} is given twice")
  }
}

// Whether there's no comment, and every byte is printable ASCII, a tab or part of a line's ending.
simd fn is_plain(bytes: [u8]) -> Bool {
  var odd: u8 = 0
  for byte in bytes {
    odd |= u8(byte == '#')
    odd |= u8(((byte < ' ') | (byte > '~')) & (byte != '\n') & (byte != '\r') & (byte != '\t'))
  }

  odd == 0
}

// An editor may show any of these as the end of a line.
const stray_line_breaks: List<Text> = ["\r", "\u{b}", "\u{c}", "\u{85}", "\u{2028}", "\u{2029}"]

// Cuts off a line's comment, and refuses one that may have been meant as part of the study.
fn without_comment(number: Size, bytes: [u8]) -> [u8] {
  (kept, some(comment)) = bytes.cut('#') else return bytes
  if kept.last() is some(byte) and not byte.is_space() {
    fail Mistake {
      line: number,
      message: "a # can't be in a word, and a comment needs a space before it",
    }
  }

  if stray_line_breaks.any(stray => comment.trim_end().contains(stray)) {
    fail Mistake { line: number, message: "this comment has a line break that isn't LF or CR LF" }
  }

  kept
}

// Returns none for a line that's blank or only a comment.
pub fn read_line(number: Size, bytes: [u8]) -> Line? {
  text = without_comment(number, bytes).utf8()
    else fail Mistake { line: number, message: "this isn't UTF-8" }
  words = text.trim_start()
  first = try words.words().first()
  if not is_plain(words)
      and words.words().any(word => word.char_list().any(char => char.is_unsafe_to_print())) {
    fail Mistake { line: number, message: "this has a control character" }
  }

  keyword = Keyword.from_name(first)
    else fail Mistake { line: number, message: "'{first}' isn't a keyword" }
  Line { number, keyword, rest: words[first.size..] }
}

pub fn Block.lines(self) -> List<Line> {
  var lines = List<Line>(), number = @head.number
  for bytes in @body.split('\n') {
    number += 1
    if read_line(number, bytes) is some(line) { lines.push(line) }
  }

  lines
}

// Returns where the spaces and tabs from `start` end.
pub inline fn skip_blanks(bytes: [u8], start: Size) -> Size {
  var at = start
  while at < bytes.size and (bytes[at] == ' ' or bytes[at] == '\t') { at += 1 }
  at
}

// A line that begins a block, or the first of a run of lines that belong to the same kind of block.
// Either way, `end` is where its last line ends in the file.
data Run { first: Line, end: Size }

// What's in one part of a file, up to any mistake. Its lines are numbered from the part's start.
data Part { runs: List<Run> = [], line_count: Size = 0, mistake: Mistake? = none }

fn read_part(file: [u8], start: Size, end: Size) -> Part {
  from file

  var part = Part {}, at = start, owner: Str? = none, in_arrangement = false
  is_all_plain = is_plain(file[start..end])
  while at < end {
    bytes = file[at..at + file[at..end].find_or_end('\n')]
    line_end = at + bytes.size
    at = line_end + 1
    part.line_count += 1

    // Most of a large study is fault lines, whose words are read later.
    if in_arrangement
        and bytes[skip_blanks(bytes, 0)..].starts_with("fault ")
        and (is_all_plain or is_plain(bytes)) {
      part.runs[part.runs.size - 1].end = line_end
      continue
    }

    found = read_line(part.line_count, bytes) catch mistake {
      part.mistake = mistake
      break
    }

    line = found else continue
    if owner is not none and line.keyword.belongs_to == owner {
      part.runs[part.runs.size - 1].end = line_end
    } else {
      part.runs.push(Run { first: line, end: line_end })
      owner = line.keyword.belongs_to
      in_arrangement = owner == "arrangement"
    }
  }

  part
}

// A study's blocks, by the keyword of their heads.
pub type Blocks { lists: List<List<Block>>, names: List<Names> }

pub fn Blocks.of(self, keyword: Keyword) -> [Block] { @lists[Int(keyword)] }

pub fn Blocks.names_of(self, keyword: Keyword) -> read Names { @names[Int(keyword)] }

const byte_order_mark: [u8] = [0xEF, 0xBB, 0xBF]

pub const usual_part_size = 64 * 1024

// The file is cut into parts of whole lines, of about `part_size` bytes, that are read side by
// side.
pub fn read_blocks(marked: [u8], part_size: Size = usual_part_size) -> Blocks {
  require part_size > 0

  file = marked.strip_prefix(byte_order_mark) else marked
  var cuts: List<Size> = [0]
  while cuts[cuts.size - 1] < file.size {
    near = min(cuts[cuts.size - 1] + part_size, file.size)
    cuts.push(min(near + file[near..].find_or_end('\n') + 1, file.size))
  }

  parts = parallel.filled_by(cuts.size - 1, at => read_part(file, cuts[at], cuts[at + 1]))
  var lists = List.filled(Keyword.all.size, List<Block>()), counts = List.filled(lists.size, 0)
  for part in parts {
    for run in part.runs { counts[Int(run.first.keyword)] += 1 }
  }

  for at, edit list in lists { list.reserve_exact(counts[at]) }

  var lines_before: Size = 0, head: Keyword? = none, head_end: Size = 0
  for part in take parts {
    for run in part.runs {
      line = Line { ..run.first, number: lines_before + run.first.number }
      if line.keyword.belongs_to is not some(owner) {
        lists[Int(line.keyword)].push(Block { head: line, body: [] })
        (head, head_end) = (line.keyword, run.end)
      } else if head is some(keyword) and keyword.name == owner {
        edit blocks = lists[Int(keyword)]
        blocks[blocks.size - 1].body = file[head_end + 1..run.end]
      } else {
        fail line.mistake("{line.keyword.name} belongs under a line that begins with {owner}")
      }
    }

    if part.mistake is some(mistake) {
      fail Mistake { line: lines_before + part.line_count, message: mistake.message }
    }

    lines_before += part.line_count
  }

  names = if file.size > part_size {
    parallel.map(lists, list => Names(list))
  } else {
    lists.map(list => Names(list))
  }

  Blocks { lists, names }
}
