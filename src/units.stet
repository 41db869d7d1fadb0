// Quantities as a study writes them and a report prints them.
//
// Each is held as a whole number of millionths of its unit. So 3.2 times 50 A is exactly 160 A,
// and two curves whose corners meet on paper meet here too.

pub const million = 1_000_000

// From a millionth to a million. The vector code relies on this to keep every time inside an F32.
pub type Millionths = Int where 1 <= it <= million * million
pub type Microamps = Millionths
pub type Microseconds = Millionths

pub table Kind | example: Str                              | range: Str {
  current      | "a current, such as 160A or 1.2kA"        | "0.000001A to 1000kA"
  multiple     | "a multiple of the rating, such as 1.45x" | "0.000001x to 1000000x"
  time         | "a time, such as 20ms, 5s, 2min or 1h"    | "0.001ms to 1000000s"
  area         | "an area, such as 2.5mm2"                 | "0.000001mm2 to 1000000mm2"
  number       | "a number, such as 115"                   | "0.000001 to 1000000"
}

// A unit's size is in thousandths of the base unit of its kind.
table Unit     | suffix: Str | kind: Kind | size: Int {
  amp          | "A"         | :current   | 1000
  kiloamp      | "kA"        | :current   | 1_000_000
  times_rating | "x"         | :multiple  | 1000
  millisecond  | "ms"        | :time      | 1
  second       | "s"         | :time      | 1000
  minute       | "min"       | :time      | 60_000
  hour         | "h"         | :time      | 3_600_000
  square_mm    | "mm2"       | :area      | 1000
  bare         | ""          | :number    | 1000
}

pub type Problem = malformed | out_of_range | too_precise

const powers_of_ten = [1, 10, 100, 1000, 10_000, 100_000, 1_000_000]

const number_chars = ascii_set("0123456789.")

// Returns the millionths in a number and its unit, with no limit on their range.
fn parse_unlimited(word: Str, kind: Kind) -> i128 {
  end = word.skip(0, number_chars)
  unit = Unit.all.first_where(
    each_unit => each_unit.kind == kind and each_unit.suffix == word[end..]
  ) else fail Problem.malformed
  (whole, after_point) = word[..end].cut('.')
  fraction = after_point else "0"
  if whole.is_empty() or fraction.is_empty() or fraction.has('.') { fail Problem.malformed }
  if fraction.size > 6 { fail Problem.too_precise }

  whole_part = whole.parse_digits(10) else fail Problem.out_of_range
  fraction_part = fraction.parse_digits(10) else panic("it's one to six digits")
  digits = Int.of(
    i128(whole_part) * million + i128(fraction_part * powers_of_ten[6 - fraction.size])
  ) else fail Problem.out_of_range
  if unit.size % 1000 == 0 { return i128(digits) * i128(unit.size / 1000) }
  if digits % 1000 != 0 { fail Problem.too_precise }
  i128(digits / 1000) * i128(unit.size)
}

// Reads a number and its unit, such as "1.2kA".
pub fn parse(word: Str, kind: Kind) -> Millionths {
  Millionths.of(parse_unlimited(word, kind)) else fail Problem.out_of_range
}

// Reads the current that begins at `start`, and returns it with where it ends. It returns none for
// anything unusual, which `parse` can then read or refuse.
pub inline fn scan_current(bytes: [u8], start: Size) -> (Microamps, Size)? {
  var at = start, digits = 0, places = 0
  while at < bytes.size and bytes[at].is_digit() and at < start + 7 {
    digits = digits * 10 + Int(bytes[at] - '0')
    at += 1
  }

  if at == start { return none }
  if bytes.get(at) == '.' {
    at += 1
    while at < bytes.size and bytes[at].is_digit() and places < 6 {
      digits = digits * 10 + Int(bytes[at] - '0')
      (at, places) = (at + 1, places + 1)
    }

    if places == 0 { return none }
  }

  var microamps = digits * powers_of_ten[6 - places]
  if bytes.get(at) == 'k' { (microamps, at) = (microamps * 1000, at + 1) }
  if bytes.get(at) != 'A' { return none }
  (try Microamps.of(microamps), at + 1)
}

// Whether this is a well-formed zero, such as "0ms", which has no place on a log scale.
pub fn is_zero(word: Str, kind: Kind) -> Bool {
  (parse_unlimited(word, kind) == 0) catch _ { false }
}

// Returns a multiple of a current, to the nearest microamp, or none if that's out of range.
pub fn multiply(current: Microamps, multiple: Millionths) -> Microamps? {
  Microamps.of((i128(current) * i128(multiple) + million / 2) / million)
}

// Converts to amps, seconds or square millimeters.
pub fn to_float(amount: Int) -> F64 { F64(amount) / 1e6 }

// Rounds a positive number to this many significant digits, but keeps all of its whole part.
fn rounded(value: F64, digits: Int) -> Text {
  places = (F64(digits - 1) - value.log10().floor()).to_int_clamped(0, 60)
  text = value.to_fixed(places)
  if places == 0 { return text }
  var end = text.size
  while text[end - 1] == '0' { end -= 1 }
  text[..end].trim_suffix(".")
}

pub fn current_text(current: Int) -> Text { "{rounded(to_float(current), 4)} A" }

pub fn time_text(seconds: F64) -> Text {
  if seconds == 0.0 { return "0 s" }
  if seconds < 0.9995 { "{rounded(seconds * 1000.0, 3)} ms" } else { "{rounded(seconds, 3)} s" }
}
