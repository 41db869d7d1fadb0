test parse {
  "160A", :current      => 160_000_000
  "1.2kA", :current     => 1_200_000_000
  "1000kA", :current    => 1_000_000_000_000
  "0.000001A", :current => 1
  "1.45x", :multiple    => 1_450_000
  "20ms", :time         => 20_000
  "2min", :time         => 120_000_000
  "1h", :time           => 3_600_000_000
  "2.5mm2", :area       => 2_500_000
  "115", :number        => 115_000_000
}

test "a number needs digits and a unit of the right kind" {
  word = each("", "A", "16", "16s", "16a", ".5A", "5.A", "1.2.3A", "-5A", "1e3A", "16é")
  expect parse(word, :current) fails Problem.malformed
}

test "a number is never rounded or cut down to fit" {
  expect parse(
    each("0A", "1000.001kA", "99999999999999999999A", "9999999999999A"),
    :current,
  ) fails Problem.out_of_range
  expect parse(each("0.0000001s", "0.0001ms"), :time) fails Problem.too_precise
}

expect multiply(50_000_000, 3_200_000) == 160_000_000
expect multiply(1_000_000_000_000, 2_000_000) is none
expect multiply(1, 1) is none

test current_text {
  160_000_000    => "160 A"
  23_200_000     => "23.2 A"
  123_456_789    => "123.5 A"
  12_500_400_000 => "12500 A"
  1              => "0.000001 A"
}

test time_text {
  0.0     => "0 s"
  0.0004  => "0.4 ms"
  0.1     => "100 ms"
  0.99999 => "1 s"
  12.34   => "12.3 s"
  3600.0  => "3600 s"
}

test "a current that's scanned is the one that's parsed" {
  word = "{each("", "0", "7", "0012", "1000000", "12345678")}{each("", ".", ".5", ".000001", ".1234567")}{each("", "A", "kA", "k")}"
  if scan_current(word, 0) is some((current, end)) {
    expect end == word.size and parse(word, :current) == current
  }
}

expect scan_current("x 1.25kA y", 2) == (1_250_000_000, 8)
