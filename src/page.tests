import random
import ./units { current_text, time_text, to_float }

fn written(write: fn(edit [u8]) -> Size) -> Text {
  var page = List.filled(3 * number_room, u8(0))
  end = write(edit page)
  page[..end].utf8_lossy()
}

fn expect_plain_texts(current: Microamps, seconds: F32) {
  expect "{written((edit page) => put_amps(edit page, 0, current))} A" == current_text(current)
  expect written((edit page) => put_time(edit page, 0, seconds)) == time_text(F64(seconds))
  expect written((edit page) => put_count(edit page, 0, current)) == "{current}"
}

test "the fast texts are the plain ones at any size, and at halves" (seed: u64) {
  var rng = random.new(seed)
  for _ in 0..20 {
    digits = 1 + rng.below(10.pow(1 + rng.below(7)))
    amount = min(digits * 10.pow(rng.below(9)) * (1 + 4 * rng.below(2)), million * million)
    expect_plain_texts(amount, F32(to_float(amount)))
  }
}

test "the fast texts are the plain ones where a number gains a digit" {
  edge = 10.pow(each(0..=12)) * each(99_949, 99_950, 99_995, 100_000) / 100_000
  bits = F32(to_float(edge)).bits()
  for offset in -1..=1 {
    current = (edge + offset).clamp(1, million * million)
    expect_plain_texts(current, F32.from_bits(u32(max(Int(bits) + offset, 0))))
  }
}

test "the longest times fit in the room for a number" {
  seconds = each(F32(1e-37), F32.max_value())
  expect written((edit page) => put_time(edit page, 0, seconds)).size <= number_room
}

test "a phrase of any length is put whole" {
  text = "0123456789".repeat(7)[..each(0..70)]
  expect written((edit page) => put_phrase(edit page, 1, Phrase([text, "."])))[1..] == "{text}."
}
