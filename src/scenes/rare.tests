// A rare arrangement is checked like any other, but its overlaps don't choose the settings.
import server/scenarios { CommandResult }
import /src/main { with_tool }
import ./stage { expect_output, run_on }

with scenarios

// This is what several of the studies have in common.
const two_pickups = """
  curve high
    earliest 1.05x 2h, 9x 4s, 9x 80ms, 25kA 80ms
    latest 1.3x 2h, 11x 5s, 11x 140ms, 25kA 140ms
  model incomer
    position fixed curve=late rating=125A
  model feeder
    position low curve=delayed rating=50A
    position high curve=high rating=50A
  model D16
    position fixed curve=D rating=16A
  model B10
    position fixed curve=B rating=10A
  cable bus size=70mm2 k=143 rating=200A
  cable thick size=35mm2 k=143 rating=120A
  cable thin size=6mm2 k=115 rating=40A

  """

// The hut's high pickup is too slow for main on the emergency generator.
const emergency = two_pickups + """
  breaker main model=incomer set=fixed cable=bus
  breaker hut under=main model=feeder set=high cable=thick
  breaker drill under=hut model=D16 set=fixed cable=thin
  breaker lights under=main model=B10 set=fixed cable=thin
  arrangement summer
    fault main 1.5kA 2kA
    fault hut 800A 900A
    fault drill 400A 600A
    fault lights 300A 600A
  arrangement emergency rare
    fault main 500A 600A
    fault hut 400A 450A
    off drill
    fault lights 200A 300A
  """

test "check reports a finding in a rare arrangement" {
  expect_output("check", emergency, 1, """
    Blackouts: 1
      With emergency, a fault below hut may trip main and cut off every circuit.
        Faults of 400 A to 450 A.
        Worst at 400 A: hut may take 14.8 s, and main may trip in 240 ms.

    Pairs passed: 3 of 4, with a margin of 0 s
    Cables protected: 4 of 4
    Currents evaluated: 1,628

    """)
}

test "no setting is changed for the sake of a blackout in a rare arrangement" {
  expect_output("suggest", emergency, 1, """
    Suggested settings, for review: 0
      Treated as rare: emergency.

    Findings: 1 now, and 1 with these settings, as follows.

    Blackouts: 1
      With emergency, a fault below hut may trip main and cut off every circuit.
        Faults of 400 A to 450 A.
        Worst at 400 A: hut may take 14.8 s, and main may trip in 240 ms.

    Pairs passed: 3 of 4, with a margin of 0 s
    Cables protected: 4 of 4
    Currents evaluated: 1,628

    """)
}

// With its low pickup, the hut overlaps with the drill all summer.
const daily_overlap = emergency.replace("set=high", "set=low").replace("400A 600A", "200A 300A")

test "an everyday overlap is ended even if that adds a rare blackout" {
  expect_output("suggest", daily_overlap, 1, """
    Suggested settings, for review: 1
      Set hut to high (now low).
      Treated as rare: emergency.

    Findings: 1 now, and 1 with these settings, as follows.

    Blackouts: 1
      With emergency, a fault below hut may trip main and cut off every circuit.
        Faults of 400 A to 450 A.
        Worst at 400 A: hut may take 14.8 s, and main may trip in 240 ms.
        The suggested settings add this one.

    Pairs passed: 3 of 4, with a margin of 0 s
    Cables protected: 4 of 4
    Currents evaluated: 1,625

    """)
}

test "the word rare only changes a drawing of the suggested settings" {
  with_tool(() => {
    unmarked = daily_overlap.replace(" rare", "")
    expect run_on("draw", daily_overlap, "hut") == run_on("draw", unmarked, "hut")
    expect run_on("draw", daily_overlap, "hut --suggested").stdout.contains("hut (high)")
    expect run_on("draw", unmarked, "hut --suggested").stdout.contains("hut (low)")
  })
}

test "an unwanted trip counts for a breaker that's only live in a rare arrangement" {
  study = two_pickups + """
    breaker hut model=feeder set=low cable=thick
    breaker lights under=hut model=B10 set=fixed cable=thin
    breaker pump under=hut model=motor set=5x cable=thin
      start 96A 0.5s
    arrangement storm rare   # the pump is only live here
      fault hut 600A 700A
      fault lights 200A 300A
      fault pump 350A 400A
    arrangement summer
      fault hut 800A 900A
      fault lights 300A 600A
      off pump
    arrangement emergency rare
      fault hut 400A 450A
      fault lights 200A 300A
      off pump
    """
  expect_output("suggest", study, 0, """
    Suggested settings, for review: 1
      Set pump to 20x (now 5x).
      Treated as rare: storm, emergency.

    Findings: 1 now, and none with these settings.

    Pairs passed: 2 of 2, with a margin of 0 s
    Cables protected: 3 of 3
    Starts passed: 1 of 1
    Currents evaluated: 901

    """)
}

test "a cable that's only unprotected in a rare arrangement is protected" {
  study = """
    model mcb
      position C curve=C rating=16A
      position B curve=B rating=16A
    cable 1.5-pvc size=1.5mm2 k=115 rating=17.5A
    breaker heater model=mcb set=C load=10A cable=1.5-pvc
    arrangement everyday
      fault heater 260A 1.4kA
    arrangement emergency rare
      fault heater 90A 300A
    """
  expect_output("suggest", study, 0, """
    Suggested settings, for review: 1
      Set heater to B (now C).
      Treated as rare: emergency.

    Findings: 1 now, and none with these settings.

    Pairs passed: 0 of 0, with a margin of 0 s
    Cables protected: 1 of 1
    Currents evaluated: 1,197

    """)
}

// Only a fault in a storm is too weak for the pump's 20x.
const stormy_pump = """
  model feeder
    position quick curve=instant rating=50A
    position patient curve=patient rating=50A
    position delayed curve=delayed rating=50A
  cable thick size=16mm2 k=115 rating=63A
  cable thin size=1.5mm2 k=115 rating=17A
  breaker hut model=feeder set=quick cable=thick
  breaker pump under=hut model=motor set=20x cable=thin
  arrangement summer
    fault hut 800A 900A
    fault pump 400A 400A
  arrangement storm rare
    fault hut 800A 900A
    fault pump 200A 280A
  """

test "mending a cable that's unprotected in a rare arrangement frees the breaker above" {
  expect_output("suggest", stormy_pump, 0, """
    Suggested settings, for review: 2
      Set hut to patient (now quick).
      Set pump to 5x (now 20x).
      Treated as rare: storm.

    Findings: 3 now, and none with these settings.

    Pairs passed: 1 of 1, with a margin of 0 s
    Cables protected: 2 of 2
    Currents evaluated: 358

    """)
}

test "a cable that can't be mended in a rare arrangement is reported, and still saved from above" {
  // The hut's patient position would end the summer's blackout too, but wouldn't save the cable.
  study = stormy_pump.replace("model=motor", "model=D16")
  expect_output("suggest", "{study}\nmodel D16\nposition 20x curve=D rating=16A", 1, """
    Suggested settings, for review: 1
      Set hut to delayed (now quick).
      Treated as rare: storm.

    Findings: 3 now, and 2 with these settings, as follows.

    Blackouts: 1
      With storm, a fault below pump may trip hut and cut off every circuit.
        Faults of 200 A to 280 A.
        Worst at 200 A: pump may take 2.18 s, and hut may trip in 80 ms.

    Unprotected: 1
      With storm, a fault below pump may overheat its cable, thin.
        Faults of 200 A to 280 A.
        Worst at 280 A: pump may take 1.42 s, and the cable lasts 380 ms.

    Pairs passed: 0 of 1, with a margin of 0 s
    Cables protected: 1 of 2
    Currents evaluated: 358

    """)
}

test "an arrangement that's named rare is an everyday one" {
  expect_output("suggest", emergency.replace("emergency rare", "rare"), 0, """
    Suggested settings, for review: 1
      Set hut to low (now high).

    Findings: 1 now, and none with these settings.

    Pairs passed: 4 of 4, with a margin of 0 s
    Cables protected: 4 of 4
    Currents evaluated: 1,628

    """)
}

test "a study with no everyday arrangement is refused, and so is a word other than rare" {
  with_tool(() => {
    expect run_on("check", emergency.replace("summer", "summer rare")) == CommandResult {
      exit_code: 2,
      stderr: "breakers: study: every arrangement is rare, but one has to be everyday\n",
    }

    expect run_on("suggest", emergency.replace("rare", "seldom")) == CommandResult {
      exit_code: 2,
      stderr: "breakers: study:25: unexpected 'seldom' after the name\n",
    }
  })
}
