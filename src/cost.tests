fn cost_of(kind: Kind, blackouts: u32 = 0, overlaps: u32 = 0, moot: u32 = 0) -> Cost {
  var key = key_of(kind)
  key.add_overlaps(:blackout, blackouts)
  key.add_overlaps(:overlap, overlaps)
  key.add_overlaps(:moot, moot)
  key.cost()
}

test "each count outweighs the most that there's room for of those after it" {
  most = u32.max_value()
  expect cost_of(:stays_unfit) > cost_of(:changes_rating, (1 << 28) - 1, most, most)
  expect cost_of(:stays, blackouts: 1) > cost_of(:changes_rating, overlaps: most, moot: most)
  expect cost_of(:stays, overlaps: 1) > cost_of(:changes_rating, moot: most)

  // These become 2^30 changes each.
  var changes = cost_of(:changes), new_ratings = cost_of(:changes_rating)
  for _ in 0..30 {
    (changes, new_ratings) = (changes.plus(changes), new_ratings.plus(new_ratings))
  }

  expect cost_of(:stays, moot: 1) > new_ratings
  expect changes.plus(cost_of(:changes)) > new_ratings and new_ratings > changes
}

// The search drops a choice by the order of its kind, so that has to be the order of their costs.
test "a later kind of choice costs more" {
  (one, other) = (each(Kind.all), each(Kind.all))
  expect (cost_of(one) < cost_of(other)) == (Int(one) < Int(other))
}
