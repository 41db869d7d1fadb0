import sim
import tasks
import ./reader
import ./samples { polar_base }

fn with_setting(take site: Station, setting: Size) -> Station {
  site.breakers[0].setting = setting
  site
}

test "no station can hold a breaker that's past its last position" {
  sim.allow_panics(1)
  site = reader.read(polar_base)
  last = site.positions(0).size - 1
  expect tasks.isolated(() => with_setting(site, last).breakers[0].setting) == last
  expect tasks.isolated(() => with_setting(site, last + 1).breakers[0].setting) fails _
}
