// The search never offers an unsafe change, so these tests hand some to the checks themselves.
import ./reader
import ./samples { short_main_cable, thin_link, with_drill_start }
import ./suggest

test "one unsafe change among safe ones is refused" {
  site = reader.read(short_main_cable)
  safe = suggest.suggest(site, 10).changes
  delayed = try site.positions(0).find_where(position => position.name == "125A/0.3s")
  expect not safe.is_empty() and are_safe(Survey(site, 10), safe)
  expect not are_safe(Survey(site, 10), safe + [Change { breaker: 0, position: delayed }])
}

// Checks some settings that come with no "Left" line.
fn are_safe_alone(survey: Survey, settings: [Size]) -> Bool {
  are_cables_safe(survey, settings, settings)
}

test "a change at either end of a fault that may outlast a cable further up is refused" {
  site = reader.read(
    thin_link.replace(
      "model motor\n",
      "model motor\nposition twin curve=D rating=16A\nposition fast curve=quick rating=16A\n",
    )
  )
  (quick, patient, twin, fast, slow) = (0, 1, 0, 1, 2)
  surveyed = Survey(site, 10)
  expect are_safe_alone(surveyed, [patient, slow]) and are_safe_alone(surveyed, [quick, fast])
  expect not are_safe_alone(surveyed, [quick, slow])
  expect not are_safe_alone(surveyed, [patient, twin])

  // A "Left" line's position has to spare the cables too.
  expect are_cables_safe(surveyed, [patient, slow], [patient, fast])
  expect not are_cables_safe(surveyed, [patient, slow], [patient, twin])
}

test "a change or a Left line that takes away a cable's last protection is refused" {
  study = """
    curve c
      earliest 1.1x 10s, 5x 10s, 5x 10ms, 10kA 10ms
      latest 1.4x 20s, 10x 20s, 10x 20ms, 10kA 20ms
    model feeder
      position 10A curve=c rating=10A
      position 16A curve=c rating=16A
      position 40A curve=c rating=40A
    cable thin size=1.5mm2 k=115 rating=17A
    breaker hut model=feeder set=10A
    breaker pump under=hut model=feeder set=40A cable=thin
    arrangement only
      fault hut 900A 900A
      fault pump 200A 300A
    """

  // The cable needs the hut against both faults and overloads, or just one of them.
  site = reader.read(
    each(study, study.replace("rating=17A", "rating=40A"), study.replace("1.5mm2", "50mm2"))
  )
  surveyed = Survey(site, 10)
  expect are_safe_alone(surveyed, [1, 2]) and not are_safe_alone(surveyed, [2, 2])

  // The hut's line may be followed without the pump's.
  pump = each(2, 0)
  expect are_cables_safe(surveyed, [0, 2], [1, pump])
  expect not are_cables_safe(surveyed, [0, 2], [2, pump])
}

test "a change that adds an unwanted trip is refused" {
  site = reader.read(with_drill_start("90A 1s"))
  (living, drill) = (1, 6)
  (breaker, position, is_allowed) =
    each((drill, 1, true), (drill, 0, false), (living, 2, true), (living, 0, false))
  var settings = site.settings()
  settings[breaker] = position
  expect unwanted.is_none_added(Survey(site, 10), settings) == is_allowed
}
