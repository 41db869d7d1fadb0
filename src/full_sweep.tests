import ./axis { Range }
import ./losses { Losses }
import ./plain
import ./reader
import ./samples
import ./verdict_helpers { judge_all }

// Each curve drops from a slow time to a fast one. The small one has dropped by 100 A, and the
// large one starts to at 500 A.
const sample = """
  curve step
    earliest 1x 10s, 5x 10s, 5x 10ms, 10kA 10ms
    latest 1.4x 20s, 10x 20s, 10x 20ms, 10kA 20ms
  model m
    position small curve=step rating=10A
    position large curve=step rating=100A
  cable wire size=2.5mm2 k=115 rating=20A
  breaker main model=m set=large
  breaker heater under=main model=m set=small cable=wire
  arrangement only
    fault main 200A 900A
    fault heater 150A 499A
  """

// Uses the coarsest grid, so that only the corners and the ends can find anything.
fn verdicts(study: Str) -> List<Verdict> {
  site = reader.read(study)
  verdict_helpers.expect_plain_clashes(site, 1)
  judge_all(site, zone.grid_for(site, 1))
}

fn amps(low: Int, high: Int) -> Range { Range { low: low * 1_000_000, high: high * 1_000_000 } }

fn heater_overlaps(study: Str) -> List<Range> {
  verdicts(study)[1].pairs[0].overlaps.flat_map(clash => clash.ranges)
}

fn heater_exposures(study: Str) -> List<Range> {
  verdicts(study)[1].protection.exposures.flat_map(clash => clash.ranges)
}

expect verdicts(sample).all(verdict => verdict_helpers.is_clear(verdict))

test "an overlap starts exactly at the upstream breaker's drop" {
  expect heater_overlaps(sample.replace("499A", "500A")) == [amps(500, 500)]
  expect heater_overlaps(sample.replace("499A", "800A")) == [amps(500, 800)]
}

test "two corners that only touch are an overlap, between any two steps of the grid" {
  study = sample.replace("rating=100A", "rating=101A").replace("rating=10A", "rating=10.1A")
  expect heater_overlaps(study.replace("150A", "30A")) == [amps(101, 101)]
  expect heater_overlaps(study.replace("150A", "30A").replace("101A", "101.000001A")).is_empty()
}

test "the margin has to fit between the bands" {
  expect heater_overlaps("{sample}\nmargin 9.9s").is_empty()
  expect heater_overlaps("{sample}\nmargin 9.98s") == [amps(150, 499)]
}

test "a breaker that passes its parent is still compared with the one above" {
  study = sample
    .replace("499A", "600A")
    .replace(
      "breaker heater under=main",
      "breaker hut under=main model=n set=slow\nbreaker heater under=hut",
    )
  pairs =
    verdicts("{study}\nfault hut 2kA 3kA\nmodel n\nposition slow curve=step rating=900A")[2].pairs
  expect pairs.map(pair => (pair.upstream, pair.is_passed())) == [(1, true), (0, false)]
}

test "a cable is exposed by a weak fault that lasts, or by a strong one" {
  // It can take 20 s of 64.3 A, and 20 ms of 2033 A.
  expect heater_exposures(sample.replace("150A 499A", "20A 64A")).is_empty()
  expect heater_exposures(sample.replace("150A 499A", "65A 499A")) == [amps(65, 100)]
  expect heater_exposures(sample.replace("499A", "2032A")).is_empty()
  expect heater_exposures(sample.replace("499A", "2034A")) == [amps(2034, 2034)]
}

test "a fault that may never trip its breaker is found, even with no cable" {
  [clash] = verdicts(sample.replace("200A", "139A"))[0].protection.exposures else panic("one")
  expect clash.ranges == [amps(139, 139)] and clash.worst.first == F32.infinity()
}

// With the cable above the heater's breaker, in place of below it.
fn main_exposures(faults: Str) -> List<Range> {
  study = sample.replace(" cable=wire", "").replace("set=large", "set=large cable=wire")
  verdicts(study.replace("150A 499A", faults))[1].pairs[0].exposures.flat_map(clash => clash.ranges)
}

test "a cable further up is exposed by a fault, but only above its rating" {
  expect main_exposures("20A 64A").is_empty()
  expect main_exposures("65A 499A") == [amps(65, 100)]
  expect main_exposures("150A 2034A") == [amps(2034, 2034)]
  expect main_exposures("1A 20A").is_empty()  // Though the heater's breaker may never trip.
  expect main_exposures("1A 499A") == [amps(100, 100)]
}

expect verdicts(sample.replace("rating=20A", "rating=9A"))[1].protection.overload == :rated_too_high

// A pass has to hold at every probe, even those that the program didn't test. A clash has to be
// real at its worst current, and at both ends of each range, give or take the clearance.
fn expect_fair(clashes: [Clash], fault: station.Fault, probes: [Int], share: fn([Int]) -> F64) {
  if clashes.first_where(clash => clash.arrangement == fault.arrangement) is some(clash) {
    expect share([clash.worst.current]) >= share(probes) * 0.9999
    for range in clash.ranges {
      expect fault.range.low <= range.low and range.high <= fault.range.high
      expect share([range.low]) > 0.9998 and share([range.high]) > 0.9998
    }
  } else {
    expect share(probes) < 1.0
  }
}

fn expect_plain_verdicts(seed: Int, steps: axis.StepsPerDecade) {
  site = reader.read(samples.study(seed))
  verdict_helpers.expect_plain_clashes(site, steps)
  losses = Losses(site)
  for index, verdict in judge_all(site, zone.grid_for(site, steps)) {
    lower = site.position(index)
    expect verdict.pairs.map(pair => Int(pair.upstream)) == plain.path(site, index)[1..]
    expect (verdict.protection.overload is not none)
      == plain.allows_overload(lower, site.cable(index))
    for fault in site.faults(index) {
      expect losses.of(fault.arrangement, index).is_blackout()
        == plain.blacks_out(site, index, fault.arrangement)
      expect_fair(
        verdict.protection.exposures,
        fault,
        plain.probes(fault.range, [lower]),
        currents => { plain.cable_share(lower, site.cable(index), currents) },
      )
      for pair in verdict.pairs {
        if site.cable(pair.upstream) is some(cable) and fault.range.low > cable.rating {
          expect_fair(
            pair.exposures,
            fault,
            plain.probes(fault.range, [lower]),
            currents => plain.cable_share(lower, cable, currents),
          )
        }

        upper = site.position(pair.upstream)
        expect_fair(pair.overlaps, fault, plain.probes(fault.range, [lower, upper]), currents => {
          plain.pair_share(lower, upper, site.margin, currents)
        })
      }
    }
  }
}

test "any station's verdicts agree with the plain version" (seed: Int, is_fine: Bool) {
  expect_plain_verdicts(seed, if is_fine { 200 } else { 1 })
}

test "the random stations have both passes and failures to find" {
  all = List.filled_by(60, seed => verdicts(samples.study(seed))).flat_map(found => found)
  pairs = all.flat_map(verdict => verdict.pairs)
  passed = pairs.count(pair => pair.is_passed())
  protected = all.count(verdict => verdict.protection.is_complete())
  expect pairs.size / 5 < passed < pairs.size * 4 / 5
  expect all.size / 5 < protected < all.size * 4 / 5
}
