import random
import ./samples

test "a range is said to have a corner just when it does" (seed: u64) {
  var rng = random.new(seed), known = List<Int>()
  for _ in 0..rng.below(12) { known.push(samples.any_amount(edit rng, known)) }
  corners = known.map(corner => Microamps(corner))
  index = Corners([corners[..corners.size / 2], corners], Range { low: 1, high: 1_000_000_000_000 })
  for _ in 0..20 {
    low = max(samples.any_amount(edit rng, known) - rng.below(2), 1)
    high = low + rng.below(10.pow(rng.below(8)))
    expect index.may_have(low, high) == known.any(corner => low <= corner <= high)
  }
}

test "with too many corners to index, any range may have one" {
  corners = List.filled_by(most_corners + 1, at => Microamps(10 + at))
  expect Corners([corners[..]], Range { low: 1, high: 100_000 }).may_have(1, 2)
}
