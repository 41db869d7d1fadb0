import ./reader
import ./samples
import ./zone { Zone }

test "the currents that are looked up are those that a zone lists" (seed: Int, is_fine: Bool) {
  site = reader.read(samples.study(seed))
  steps: axis.StepsPerDecade = if is_fine { 30 } else { 1 }
  (surveyed, grid) = (Survey(site, steps), zone.grid_for(site, steps))
  var tested = Currents(surveyed), total = 0
  for index in 0..site.breakers.size {
    tested.move_to(index)
    listed = Zone(site, index, grid).tested.currents
    total += listed.size
    for i, current in listed {
      expect tested.at_least(current) == current and tested.at_most(current) == current
      next = listed.get(i + 1) else continue
      expect tested.at_least(current + 1) == next and tested.at_most(next - 1) == current
    }
  }

  expect count_all(surveyed) == total
}
