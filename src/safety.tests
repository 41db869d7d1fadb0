import ./axis { StepsPerDecade }
import ./plain
import ./reader
import ./samples

// A check that refused a safe position would stop `suggest`, so it has to be exact both ways.
fn expect_plain_answers(site: Station, steps: StepsPerDecade) {
  (surveyed, grid) = (Survey(site, steps), zone.grid_for(site, steps))
  for index, breaker in site.breakers {
    below = Zone(site, index, grid)
    for at, position in site.positions(index) {
      is_right = position.rating >= plain.largest_load_fed(site, index).1
        and (breaker.cable is not none or position.rating <= site.position(index).rating)
        and full_sweep.protection(below, site.cable(index), position).is_complete()
      expect is_safe(surveyed, index, at, grid) == is_right
      expect is_right or not is_plainly_safe(surveyed, index, at)
    }
  }
}

test "a position of an ordinary station is safe just when a full sweep says so" (seed: Int) {
  expect_plain_answers(reader.read(samples.study(seed)), 10)
}

test "a position of an extreme station is safe just when a full sweep says so" (seed: u64) {
  (site, steps) = samples.extreme_station(seed)
  expect_plain_answers(site, steps)
}

// The cable can take 20 s of 64.29 A, and 20 ms of 2032.9 A.
const sample = """
  curve c
    earliest 1x 10s, 5x 10s, 5x 10ms, 10kA 10ms
    latest 1.4x 20s, 10x 20s, 10x 20ms, 10kA 20ms
  model m
    position p curve=c rating=10A
  cable wire size=2.5mm2 k=115 rating=20A
  breaker heater model=m set=p cable=wire
  arrangement weak
    fault heater 150A 160A
  arrangement strong
    fault heater 150A 900A
  """

type Finding = plainly_safe | safe_when_swept | unsafe

fn finding(from: Str, to: Str) -> Finding {
  site = reader.read(sample.replace(from, to))
  surveyed = Survey(site, 10)
  if is_plainly_safe(surveyed, 0, 0) { return :plainly_safe }
  if is_safe(surveyed, 0, 0, zone.grid_for(site, 10)) { :safe_when_swept } else { :unsafe }
}

test finding {
  "900A", "2030A"                 => :plainly_safe
  "900A", "2032A"                 => :safe_when_swept
  "900A", "2033A"                 => :unsafe
  "150A 160A", "100.000001A 160A" => :plainly_safe
  "150A 160A", "100A 160A"        => :unsafe
  "150A 160A", "14A 64A"          => :safe_when_swept
  "150A 160A", "13.999999A 64A"   => :unsafe
  "rating=20A", "rating=9A"       => :unsafe
  "cable=wire", "load=10A"        => :plainly_safe
  "cable=wire", "load=10.000001A" => :unsafe
}
