import random
import ./samples

fn expect_plain_grid(range: Range, steps: StepsPerDecade) {
  (fast, plain) = (Grid(range, steps), axis.grid(range, steps))
  expect fast.currents == plain.currents and fast.logs == plain.logs
}

test "any grid is the plain one, and a current is found in it" (seed: u64) {
  var rng = random.new(seed)
  low = samples.any_amount(edit rng, [])
  steps = try rng.choice([1, 7, 1000, 100_000])
  range = Range { low, high: min(low + rng.below(low * 200 / steps + 3), 1_000_000_000_000) }
  expect_plain_grid(range, steps)

  grid = Grid(range, steps)
  for _ in 0..20 {
    current = samples.any_amount(edit rng, grid.currents.map(found => Int(found)))
    expect grid.count_below(current) == grid.currents.count(other => other < current)
    expect grid.has(current) == grid.currents.has(current)
  }
}

test "the widest grid is the plain one, and so are the finest ones at both ends" {
  expect_plain_grid(Range { low: 1, high: 1_000_000_000_000 }, 1000)
  expect_plain_grid(Range { low: 40_000, high: 50_000 }, 100_000)
  expect_plain_grid(Range { low: 800_000_000_000, high: 1_000_000_000_000 }, 100_000)
}
