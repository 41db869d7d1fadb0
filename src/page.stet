// Writes a long report quickly. Each piece is stored in whole words or blocks, and the next one
// overwrites whatever went past its end. The caller makes room first, and keeps the place itself.
import ./units { Microamps, million }

// The most that a number can take, along with what's stored past its end.
pub const number_room = 80

const block_size = 32

// Some words that are used many times, followed by enough padding to be copied in blocks.
pub type Phrase { padded: List<u8> = [], pub readonly size: Size = 0 }

pub inline fn Phrase.new(parts: [Str]) -> Phrase {
  var phrase = Phrase {}
  phrase.set(parts)
  phrase
}

pub inline fn Phrase.set(edit self, parts: [Str]) {
  @padded.clear()
  for part in parts { @padded.extend(part) }
  @size = @padded.size
  @padded.extend([u8(0); block_size])
}

// Each of these functions stores something at `at`, and returns where it ends.
pub inline fn put_phrase(edit page: [u8], at: Size, phrase: Phrase) -> Size {
  for start in 0..phrase.size by block_size {
    page[at + start..at + start + block_size].copy_from(phrase.padded[start..start + block_size])
  }

  at + phrase.size
}

pub inline fn put(edit page: [u8], at: Size, text: Str) -> Size {
  page[at..at + text.size].copy_from(text)
  at + text.size
}

// The digits of each number below 10,000, with the first in the lowest byte.
const four_digits: List<u32> = List.filled_by(10_000, n => {
  u32(n / 1000 + n / 100 % 10 * 0x100 + n / 10 % 10 * 0x1_0000 + n % 10 * 0x100_0000)
})

type Digits = Int where 1 <= it < 10_000_000
type Places = Int where 0 <= it <= 3

// Puts a number that has `places` of its digits after the point, and no zeros at the end of those.
// There have to be digits before the point, and at most six in all if it has one.
inline fn put_decimal(edit page: [u8], at: Size, digits: Digits, places: Places) -> Size {
  ones = u64(four_digits[digits / 10_000]) | (u64(four_digits[digits % 10_000]) << 32)
  skipped = ones.trailing_zeros() / 8
  whole_size = 8 - skipped - places
  shown_places = max(places - ones.leading_zeros() / 8, 0)
  characters = (ones | 0x3030_3030_3030_3030) >> (8 * skipped)
  whole = characters & ((u64(1) << (8 * whole_size)) - 1)
  fraction = ((characters >> (8 * whole_size)) << 8) | u64('.')
  page.store_le64(at, whole | (fraction <<% (8 * whole_size)))
  at + whole_size + shown_places + Int(shown_places > 0)
}

pub inline fn put_count(edit page: [u8], at: Size, count: Size) -> Size {
  if Digits.of(count) is some(digits) {
    put_decimal(edit page, at, digits, 0)
  } else {
    put_slowly(edit page, at, "{count}")
  }
}

// For the few numbers that have to be made into text first. It's kept out of its callers' loops.
fn put_slowly(edit page: [u8], at: Size, text: Str) -> Size { put(edit page, at, text) }

// For each number of places, the microamps in the last digit.
const microamps_per_digit = [1_000_000, 100_000, 10_000, 1000]
const digits_per_microamp = [1e-6, 1e-5, 1e-4, 1e-3]

// Puts `units.current_text` without its unit.
pub inline fn put_amps(edit page: [u8], at: Size, current: Microamps) -> Size {
  if current < million {
    return put_slowly(edit page, at, units.current_text(current).trim_suffix(" A"))
  }

  places =
    Int(current < 10 * million) + Int(current < 100 * million) + Int(current < 1000 * million)
  scaled = F64(current).mul_add(digits_per_microamp[places], 0.5 + 1e-8)
  var digits = scaled.to_int(1, million) else panic("a current is at most a million amps")

  // That took every half upward. It should go the way that the nearest float to it lies.
  if (places > 0) & ((2 * digits - 1) * microamps_per_digit[places] == 2 * current) {
    digits -= Int(units.to_float(current).mul_add(1e6, -F64(current)) < 0.0)
  }

  put_decimal(edit page, at, digits, places)
}

const powers_of_ten = [1.0, 10.0, 100.0, 1000.0]

// Puts `units.time_text`. An F32 has few enough digits to be scaled exactly.
pub inline fn put_time(edit page: [u8], at: Size, seconds: F32) -> Size {
  if not (0.001 <= F64(seconds) <= 1e6) {
    return put_slowly(edit page, at, units.time_text(F64(seconds)))
  }

  is_short = F64(seconds) < 0.9995
  value = F64(seconds) * powers_of_ten[3 * Int(is_short)]
  places = Int(value < 10.0) + Int(value < 100.0)
  digits = value.mul_add(powers_of_ten[places], 0.5).to_int(1, million) else panic("it's in range")
  end = put_decimal(edit page, at, digits, places)
  _ = put(edit page, end, " m")
  put(edit page, end + 1 + Int(is_short), "s")
}
