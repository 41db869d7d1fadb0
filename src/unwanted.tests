import ./plain
import ./reader
import ./samples

// The breaker may trip in 10 s from 10 A, and in 10 ms from 50 A.
const sample = """
  margin 1s
  curve step
    earliest 1x 10s, 5x 10s, 5x 10ms, 10kA 10ms
    latest 1.4x 20s, 10x 20s, 10x 20ms, 10kA 20ms
  model m
    position p curve=step rating=10A
  arrangement only
    fault drill 200A 900A
  breaker drill model=m set=p
  """

fn passes(start: Str) -> Bool {
  site = reader.read("{sample}\nstart {start}")
  Trips(site, site.settings()).passed == 1
}

test passes {
  "9.999999A 1000000s" => true
  "10A 1000000s"       => false
  "10A 9.998s"         => true
  "10A 9.9995s"        => false
  "49.999999A 1s"      => true
  "50A 1s"             => false
  "10kA 9ms"           => true
  "10kA 10ms"          => false
}

// Times that nearly touch may go either way, but then they can't be apart by twice the clearance.
fn expect_fair_trips(site: Station) {
  trips = Trips(site, site.settings())
  var passed = 0
  for at, start in site.starts {
    var is_ridden = true
    for carrier in 0..site.breakers.size {
      found = trips.of(carrier).filter(trip => trip.start == at)
      current = plain.carried(site, start, carrier)
      share = plain.start_share(site, start, carrier)
      if found is [trip] {
        expect share > 0.9998 and trip.current == current
        is_ridden = false
      } else {
        expect found.is_empty() and share < 1.0
      }
    }

    passed += Int(is_ridden)
  }

  expect trips.passed == passed
}

test "a start is passed just if every breaker on its way rides through it" (seed: Int) {
  expect_fair_trips(reader.read(samples.with_starts(samples.any_study(seed), seed)))
}

test "an extreme start is passed just if every breaker on its way rides through it" (seed: u64) {
  expect_fair_trips(samples.extreme_starts(seed).0)
}

test "the random starts have both passes and trips to find" {
  sites = List.filled_by(60, seed => reader.read(samples.with_starts(samples.study(seed), seed)))
  starts = sites.sum(site => site.starts.size)
  expect starts / 5 < sites.sum(site => Trips(site, site.settings()).passed) < starts * 4 / 5
}
