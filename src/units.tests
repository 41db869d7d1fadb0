import random

test parse {
  "160A", :current      => 160_000_000
  "1.2kA", :current     => 1_200_000_000
  "1000kA", :current    => 1_000_000_000_000
  "0.000001A", :current => 1
  "1.45x", :multiple    => 1_450_000
  "20ms", :time         => 20_000
  "2min", :time         => 120_000_000
  "1h", :time           => 3_600_000_000
  "2.5mm2", :area       => 2_500_000
  "115", :number        => 115_000_000
}

test "a number needs digits and a unit of the right kind" {
  word = each("", "A", "16", "16s", "16a", ".5A", "5.A", "1.2.3A", "-5A", "1e3A", "16é")
  expect parse(word, :current) fails Problem.malformed
}

test "a number is never rounded or cut down to fit" {
  expect parse(
    each("0A", "1000.001kA", "99999999999999999999A", "9999999999999A"),
    :current,
  ) fails Problem.out_of_range
  expect parse(each("0.0000001s", "0.0001ms"), :time) fails Problem.too_precise
}

expect multiply(50_000_000, 3_200_000) == 160_000_000
expect multiply(1_000_000_000_000, 2_000_000) is none
expect multiply(1, 1) is none

test current_text {
  160_000_000    => "160 A"
  23_200_000     => "23.2 A"
  123_456_789    => "123.5 A"
  12_500_400_000 => "12500 A"
  1              => "0.000001 A"
}

test time_text {
  0.0     => "0 s"
  0.0004  => "0.4 ms"
  0.1     => "100 ms"
  0.99999 => "1 s"
  12.34   => "12.3 s"
  3600.0  => "3600 s"
}

test "a current that's scanned is the one that's parsed" {
  word = "{each("", "0", "7", "0012", "1000000", "12345678")}{each("", ".", ".5", ".000001", ".1234567")}{each("", "A", "kA", "k")}"
  if scan_current(word, 0) is some((current, end)) {
    expect end == word.size and parse(word, :current) == current
  }
}

expect scan_current("x 1.25kA y", 2) == (1_250_000_000, 8)

fn expect_plain_texts(current: Microamps, seconds: F32) {
  var out = List<u8>()
  add_amps(edit out, current)
  out.extend(" A, ")
  add_time(edit out, seconds)
  expect out.utf8() == "{current_text(current)}, {time_text(F64(seconds))}"
}

test "the fast texts are the plain ones at any size, and at halves" (seed: u64) {
  var rng = random.new(seed)
  for _ in 0..20 {
    digits = 1 + rng.below(10.pow(1 + rng.below(7)))
    amount = min(digits * 10.pow(rng.below(9)) * (1 + 4 * rng.below(2)), million * million)
    expect_plain_texts(amount, F32(to_float(amount)))
  }
}

test "and where they gain a digit" {
  edge = 10.pow(each(0..=12)) * each(99_949, 99_950, 99_995, 100_000) / 100_000
  bits = F32(to_float(edge)).bits()
  for offset in -1..=1 {
    current = (edge + offset).clamp(1, million * million)
    expect_plain_texts(current, F32.from_bits(u32(max(Int(bits) + offset, 0))))
  }
}
