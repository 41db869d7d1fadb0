import ./reader
import ./samples
import ./verdict_helpers { expect_plain_clashes }

test "an ordinary station's clashes are those of a full sweep" (seed: Int, is_fine: Bool) {
  expect_plain_clashes(reader.read(samples.study(seed)), if is_fine { 200 } else { 1 })
}

test "the clashes of extreme curves that cross, touch and run together are a full sweep's" (
  seed: u64,
) {
  (site, steps) = samples.extreme_station(seed)
  expect_plain_clashes(site, steps)
}

test "the example's clashes are those of a full sweep" {
  expect_plain_clashes(reader.read(samples.polar_base), each(1, 1000, 20_000))
}

// Both curves fall with the square of the current, as the cable's limit does, so it's rounding that
// decides where each clash is worst.
const parallel_lines = """
  curve c
    earliest 1x 100s, 100x 10ms
    latest 1x 400s, 100x 40ms
  model m
    position low curve=c rating=10A
    position high curve=c rating=15A
  cable wire size=1mm2 k=115 rating=20A
  breaker main model=m set=high
  breaker heater under=main model=m set=low cable=wire
  arrangement one
    fault main 100A 101A
    fault heater 100A 130A
  arrangement two
    fault main 100A 101A
    fault heater 110A 150A
  """

test "the clashes of parallel lines are a full sweep's, over many blocks of the grid" {
  study = parallel_lines.replace("40ms", each("40ms", "40.003ms", "39.99ms"))
  expect_plain_clashes(reader.read(study), each(1000, 30_000))
}
