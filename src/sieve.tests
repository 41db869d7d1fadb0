import ./chart { Charts }
import ./reader
import ./samples
import ./station { Station }
import ./zone { Zone }
import ./axis

// Expects each pair of positions to clash in just the faults that a full sweep says.
fn expect_plain_bits(site: Station, steps: axis.StepsPerDecade, is_charted: Bool) {
  (surveyed, fine) = (Survey(site, steps), zone.grid_for(site, steps))
  charts = Charts(surveyed, :every_setting, if is_charted { 1 } else { 1000 })
  var sieve = Sieve(surveyed)
  for index, breaker in site.breakers {
    below = Zone(site, index, fine)
    sieve.move_to(index)
    for upstream in site.above(index) {
      charted = charts.find(breaker.model, site.breakers[upstream].model)
      expect (charted is not none) == is_charted
      for upper_at, upper in site.positions(upstream) {
        (block, lane) = (upper_at / lanes, upper_at % lanes)
        var wanted = [u8(0); lanes]
        wanted[lane] = 255
        earliest = below.earliest(upper)
        for at, lower in site.positions(index) {
          clashes = below.clashes(below.latest(lower), earliest, site.margin_seconds())
          var rows = List.filled(sieve.group_count(), [u8(0); lanes])
          sieve.fill_clashes(charted, at, upstream, block, wanted, edit rows)
          for i, fault in below.faults {
            bits = rows[i / group_size][lane]
            expect bits == sieve.pair_clashes(charted, at, upstream, upper_at, i / group_size)
            expect ((bits >> (i % group_size)) & 1 == 1)
              == clashes.any(clash => clash.arrangement == fault.arrangement)
          }
        }
      }
    }
  }
}

test "an ordinary station's clashes are a full sweep's, with charts or without" (
  seed: Int,
  is_charted: Bool,
) {
  expect_plain_bits(reader.read(samples.study(seed)), 10, is_charted)
}

test "an extreme station's clashes are a full sweep's, with charts or without" (
  seed: u64,
  is_charted: Bool,
) {
  (site, steps) = samples.extreme_station(seed)
  expect_plain_bits(site, steps, is_charted)
}

test "clashes are a full sweep's past a block of positions, and past a group of faults" {
  expect_plain_bits(reader.read(samples.crowded_study(each(0..3), 3)), 1, each(true, false))
}
