import random
import ./samples

fn expect_plain_grid(range: Range, steps: StepsPerDecade) {
  (fast, plain) = (Grid(range, steps), axis.grid(range, steps))
  expect List.filled_by(fast.size(), index => fast.current(index)) == plain.currents
  expect fast.logs == plain.logs

  for current in [range.low, range.high] + plain.currents {
    for near in max(current - 1, range.low)..=min(current + 1, range.high) {
      expect fast.window(near, near) == plain.window(Range { low: near, high: near })
    }
  }
}

test "any grid is the plain one, and any current is found in it" (seed: u64) {
  var rng = random.new(seed)
  steps = try rng.choice([1, 7, 1000, 100_000])
  low = samples.any_amount(edit rng, [max(steps - 3, 1)])
  range = Range { low, high: min(low + rng.below(low * 200 / steps + 3), 1_000_000_000_000) }
  expect_plain_grid(range, steps)

  (fast, plain) = (Grid(range, steps), axis.grid(range, steps).currents)
  for _ in 0..20 {
    current = range.low + rng.below(range.high - range.low + 1)
    expect fast.count_below(current) == plain.count(other => other < current)
    expect fast.has(current) == plain.has(current)
  }
}

test "the widest grid is the plain one, and so are the finest ones at both ends" {
  expect_plain_grid(Range { low: 1, high: 1_000_000_000_000 }, 1000)
  expect_plain_grid(Range { low: 40_000, high: 50_000 }, 100_000)
  expect_plain_grid(Range { low: 95_000, high: 105_000 }, 100_000)
  expect_plain_grid(Range { low: 800_000_000_000, high: 1_000_000_000_000 }, 100_000)
}

test "a rough logarithm is as near as it's said to be" {
  for step in 0..=4000 {
    current = nearest(step * 3, 1000)
    expect (rough_log(current) - axis.log_of(current)).abs() < 0.6 * rough_log_error
  }
}

// If this were false, the claims that have it as a condition would say nothing.
test "a grid matches its plain list at every current of a narrow range" {
  (low, high, steps) = each((1, 150, 40), (900, 1100, 1000), (999_900, 1_000_100, 100_000))
  range = Range { low, high }
  claim Grid(range, steps).matches(axis.grid(range, steps))
  claim not Grid(range, steps).matches(axis.grid(range, steps / 2))
}
