// These tests run the real main on a simulated machine.
import server/scenarios { CommandResult, read_file, run_command }
import ./samples { polar_base }
import ./scenes/stage { expect_output, one_breaker, run_changed, run_on, run_on_file }

with scenarios

const polar_base_check: Str = embed "../test/expected/check.txt"
const polar_base_suggest: Str = embed "../test/expected/suggest.txt"
const polar_base_draw: Str = embed "../test/expected/draw.txt"

pub fn with_tool(scene: fn()) {
  scenarios.run(main, autostart: false, files: [("base", polar_base)], scene)
}

test "check reports the example's blackouts, overlaps and cable" {
  with_tool(() => {
    expect run_command("check base") == CommandResult { exit_code: 1, stdout: polar_base_check }
  })
}

test "a station with nothing wrong exits with 0" {
  with_tool(() => {
    expect run_on_file("check", one_breaker) == CommandResult {
      stdout: "Pairs passed: 0 of 0, with a margin of 0 s\nCables protected: 1 of 1\nCurrents evaluated: 1\n",
    }
  })
}

test "a study that can't be used exits with 2, and prints no verdict" {
  with_tool(() => {
    expect run_changed("check", "set=p", "set=q") == CommandResult {
      exit_code: 2,
      stderr: "breakers: study:7: model m has no position named q\n",
    }

    expect run_changed("check", one_breaker, "")
      == CommandResult { exit_code: 2, stderr: "breakers: study: there are no breakers\n" }
    expect run_command("check x")
      == CommandResult { exit_code: 2, stderr: "breakers: x: no such file or folder\n" }
    expect run_on_file("check", one_breaker, "--steps 0").exit_code == 2
  })
}

test "suggest clears the example" {
  with_tool(() => {
    expect run_command("suggest base") == CommandResult { stdout: polar_base_suggest }
  })
}

test "three levels of 150 positions each get the best settings" {
  with_tool(() => {
    expect run_on_file("suggest", samples.three_dials()) == CommandResult {
      stdout: """
        Suggested settings, for review: 13
          Set b to 630A/10x/240ms (now 630A/10x/10ms).
          Set b0 to 250A/10x/160ms (now 250A/10x/10ms).
          Set b00 to 100A/10x/80ms (now 100A/10x/10ms).
          Set b01 to 100A/10x/80ms (now 100A/10x/10ms).
          Set b02 to 100A/10x/80ms (now 100A/10x/10ms).
          Set b1 to 250A/10x/160ms (now 250A/10x/10ms).
          Set b10 to 100A/10x/80ms (now 100A/10x/10ms).
          Set b11 to 100A/10x/80ms (now 100A/10x/10ms).
          Set b12 to 100A/10x/80ms (now 100A/10x/10ms).
          Set b2 to 250A/10x/160ms (now 250A/10x/10ms).
          Set b20 to 100A/10x/80ms (now 100A/10x/10ms).
          Set b21 to 100A/10x/80ms (now 100A/10x/10ms).
          Set b22 to 100A/10x/80ms (now 100A/10x/10ms).

        Findings: 111 now, and none with these settings.

        Pairs passed: 102 of 102, with a margin of 10 ms
        Cables protected: 40 of 40
        Currents evaluated: 40,258

        """,
    }
  })
}

// This is what the studies of rare arrangements have in common.
const two_pickups = """
  curve high
    earliest 1.05x 2h, 9x 4s, 9x 80ms, 25kA 80ms
    latest 1.3x 2h, 11x 5s, 11x 140ms, 25kA 140ms
  model incomer
    position fixed curve=late rating=125A
  model feeder
    position low curve=delayed rating=50A
    position high curve=high rating=50A
  model D16
    position fixed curve=D rating=16A
  model B10
    position fixed curve=B rating=10A
  cable bus size=70mm2 k=143 rating=200A
  cable thick size=35mm2 k=143 rating=120A
  cable thin size=6mm2 k=115 rating=40A

  """

// The hut's high pickup is too slow for main on the emergency generator.
const emergency = two_pickups + """
  breaker main model=incomer set=fixed cable=bus
  breaker hut under=main model=feeder set=high cable=thick
  breaker drill under=hut model=D16 set=fixed cable=thin
  breaker lights under=main model=B10 set=fixed cable=thin
  arrangement summer
    fault main 1.5kA 2kA
    fault hut 800A 900A
    fault drill 400A 600A
    fault lights 300A 600A
  arrangement emergency rare
    fault main 500A 600A
    fault hut 400A 450A
    off drill
    fault lights 200A 300A
  """

test "check reports a finding in a rare arrangement" {
  expect_output("check", emergency, 1, """
    Blackouts: 1
      With emergency, a fault below hut may trip main and cut off every circuit.
        Faults of 400 A to 450 A.
        Worst at 400 A: hut may take 14.8 s, and main may trip in 240 ms.

    Pairs passed: 3 of 4, with a margin of 0 s
    Cables protected: 4 of 4
    Currents evaluated: 1,628

    """)
}

test "no setting is changed for the sake of a blackout in a rare arrangement" {
  expect_output("suggest", emergency, 1, """
    Suggested settings, for review: 0
      Treated as rare: emergency.

    Findings: 1 now, and 1 with these settings, as follows.

    Blackouts: 1
      With emergency, a fault below hut may trip main and cut off every circuit.
        Faults of 400 A to 450 A.
        Worst at 400 A: hut may take 14.8 s, and main may trip in 240 ms.

    Pairs passed: 3 of 4, with a margin of 0 s
    Cables protected: 4 of 4
    Currents evaluated: 1,628

    """)
}

// With its low pickup, the hut overlaps with the drill all summer.
const daily_overlap = emergency.replace("set=high", "set=low").replace("400A 600A", "200A 300A")

test "an everyday overlap is ended even if that adds a rare blackout" {
  expect_output("suggest", daily_overlap, 1, """
    Suggested settings, for review: 1
      Set hut to high (now low).
      Treated as rare: emergency.

    Findings: 1 now, and 1 with these settings, as follows.

    Blackouts: 1
      With emergency, a fault below hut may trip main and cut off every circuit.
        Faults of 400 A to 450 A.
        Worst at 400 A: hut may take 14.8 s, and main may trip in 240 ms.
        The suggested settings add this one.

    Pairs passed: 3 of 4, with a margin of 0 s
    Cables protected: 4 of 4
    Currents evaluated: 1,625

    """)
}

test "the word only changes a drawing of the suggested settings" {
  with_tool(() => {
    unmarked = daily_overlap.replace(" rare", "")
    expect run_on("draw", daily_overlap, "hut") == run_on("draw", unmarked, "hut")
    expect run_on("draw", daily_overlap, "hut --suggested").stdout.contains("hut (high)")
    expect run_on("draw", unmarked, "hut --suggested").stdout.contains("hut (low)")
  })
}

test "an unwanted trip counts for a breaker that's only live in a rare one" {
  study = two_pickups + """
    breaker hut model=feeder set=low cable=thick
    breaker lights under=hut model=B10 set=fixed cable=thin
    breaker pump under=hut model=motor set=5x cable=thin
      start 96A 0.5s
    arrangement storm rare   # the pump is only live here
      fault hut 600A 700A
      fault lights 200A 300A
      fault pump 350A 400A
    arrangement summer
      fault hut 800A 900A
      fault lights 300A 600A
      off pump
    arrangement emergency rare
      fault hut 400A 450A
      fault lights 200A 300A
      off pump
    """
  expect_output("suggest", study, 0, """
    Suggested settings, for review: 1
      Set pump to 20x (now 5x).
      Treated as rare: storm, emergency.

    Findings: 1 now, and none with these settings.

    Pairs passed: 2 of 2, with a margin of 0 s
    Cables protected: 3 of 3
    Starts passed: 1 of 1
    Currents evaluated: 901

    """)
}

// Only a fault in a storm is too weak for the pump's 20x.
const stormy_pump = """
  model feeder
    position quick curve=instant rating=50A
    position patient curve=patient rating=50A
    position delayed curve=delayed rating=50A
  cable thick size=16mm2 k=115 rating=63A
  cable thin size=1.5mm2 k=115 rating=17A
  breaker hut model=feeder set=quick cable=thick
  breaker pump under=hut model=motor set=20x cable=thin
  arrangement summer
    fault hut 800A 900A
    fault pump 400A 400A
  arrangement storm rare
    fault hut 800A 900A
    fault pump 200A 280A
  """

test "a cable that's unprotected in a rare one is mended, which frees the breaker above" {
  expect_output("suggest", stormy_pump, 0, """
    Suggested settings, for review: 2
      Set hut to patient (now quick).
      Set pump to 5x (now 20x).
      Treated as rare: storm.

    Findings: 3 now, and none with these settings.

    Pairs passed: 1 of 1, with a margin of 0 s
    Cables protected: 2 of 2
    Currents evaluated: 358

    """)
}

test "if it can't be mended it's reported, and is still saved from above" {
  // The hut's patient position would end the summer's blackout too, but wouldn't save the cable.
  study = stormy_pump.replace("model=motor", "model=D16")
  expect_output("suggest", "{study}\nmodel D16\nposition 20x curve=D rating=16A", 1, """
    Suggested settings, for review: 1
      Set hut to delayed (now quick).
      Treated as rare: storm.

    Findings: 3 now, and 2 with these settings, as follows.

    Blackouts: 1
      With storm, a fault below pump may trip hut and cut off every circuit.
        Faults of 200 A to 280 A.
        Worst at 200 A: pump may take 2.18 s, and hut may trip in 80 ms.

    Unprotected: 1
      With storm, a fault below pump may overheat its cable, thin.
        Faults of 200 A to 280 A.
        Worst at 280 A: pump may take 1.42 s, and the cable lasts 380 ms.

    Pairs passed: 0 of 1, with a margin of 0 s
    Cables protected: 1 of 2
    Currents evaluated: 358

    """)
}

test "an arrangement that's named rare is an everyday one" {
  expect_output("suggest", emergency.replace("emergency rare", "rare"), 0, """
    Suggested settings, for review: 1
      Set hut to low (now high).

    Findings: 1 now, and none with these settings.

    Pairs passed: 4 of 4, with a margin of 0 s
    Cables protected: 4 of 4
    Currents evaluated: 1,628

    """)
}

test "a study with no everyday arrangement is refused, and so is any other word" {
  with_tool(() => {
    expect run_on("check", emergency.replace("summer", "summer rare")) == CommandResult {
      exit_code: 2,
      stderr: "breakers: study: every arrangement is rare, but one has to be everyday\n",
    }

    expect run_on("suggest", emergency.replace("rare", "seldom")) == CommandResult {
      exit_code: 2,
      stderr: "breakers: study:25: unexpected 'seldom' after the name\n",
    }
  })
}

test "a cable that's only unprotected in a rare arrangement is protected" {
  study = """
    model mcb
      position C curve=C rating=16A
      position B curve=B rating=16A
    cable 1.5-pvc size=1.5mm2 k=115 rating=17.5A
    breaker heater model=mcb set=C load=10A cable=1.5-pvc
    arrangement everyday
      fault heater 260A 1.4kA
    arrangement emergency rare
      fault heater 90A 300A
    """
  expect_output("suggest", study, 0, """
    Suggested settings, for review: 1
      Set heater to B (now C).
      Treated as rare: emergency.

    Findings: 1 now, and none with these settings.

    Pairs passed: 0 of 0, with a margin of 0 s
    Cables protected: 1 of 1
    Currents evaluated: 1,197

    """)
}

// A fault just below main cuts off every circuit, whether main or the generator trips.
const one_bus = """
  model genset
    position fixed curve=delayed rating=110A
  model incomer
    position instant curve=instant rating=100A
    position delayed curve=delayed rating=100A
  model C16
    position fixed curve=C-straight rating=16A
  cable bus size=35mm2 k=143 rating=125A
  breaker generator model=genset set=fixed
  breaker main under=generator model=incomer set=delayed cable=bus
  breaker heater under=main model=C16 set=fixed
  breaker lights under=main model=C16 set=fixed
  arrangement summer
    fault generator 1kA 2kA
    fault main 900A 2kA
    fault heater 200A 260A
    fault lights 170A 240A
  arrangement winter
    fault generator 1kA 3kA
    fault main 900A 3kA
    fault heater 200A 400A
    fault lights 170A 250A
  """

test "no real blackout is added to end one that either breaker's trip would cause" {
  expect_output("suggest", one_bus, 1, """
    Suggested settings, for review: 0

    Findings: 2 now, and 2 with these settings, as follows.

    Blackouts: 2
      With summer, a fault below main may trip generator and cut off every circuit.
        Faults of 900 A to 2000 A.
        Worst at 900 A: main may take 140 ms, and generator may trip in 80 ms.
      With winter, a fault below main may trip generator and cut off every circuit.
        Faults of 900 A to 3000 A.
        Worst at 900 A: main may take 140 ms, and generator may trip in 80 ms.

    Pairs passed: 4 of 5, with a margin of 0 s
    Cables protected: 1 of 1 (none is given for 3 breakers)
    Currents evaluated: 1,484

    """)
}

test "nor is any other overlap" {
  study = """
    model genset
      position fixed curve=late rating=160A
    model incomer
      position delayed curve=delayed rating=125A
      position late    curve=late    rating=125A
    model feeder
      position instant curve=instant rating=100A
      position delayed curve=delayed rating=100A
    model C16
      position fixed curve=C-straight rating=16A
    breaker generator model=genset set=fixed
    breaker main under=generator model=incomer set=late
    breaker hut under=main model=feeder set=delayed
    breaker heater under=hut model=C16 set=fixed
    breaker lights under=main model=C16 set=fixed
    arrangement summer
      fault generator 1kA 2kA
      fault main 900A 2kA
      fault hut 700A 1.5kA
      fault heater 200A 260A
      fault lights 170A 240A
    arrangement winter
      fault generator 1kA 3kA
      fault main 900A 3kA
      fault hut 700A 2kA
      fault heater 200A 400A
      fault lights 170A 250A
    """
  expect_output("suggest", study, 1, """
    Suggested settings, for review: 0

    Findings: 2 now, and 2 with these settings, as follows.

    Blackouts: 2
      With summer, a fault below main may trip generator and cut off every circuit.
        Faults of 900 A to 2000 A.
        Worst at 900 A: main may take 320 ms, and generator may trip in 240 ms.
      With winter, a fault below main may trip generator and cut off every circuit.
        Faults of 900 A to 3000 A.
        Worst at 900 A: main may take 320 ms, and generator may trip in 240 ms.

    Pairs passed: 7 of 8, with a margin of 0 s
    Cables protected: 0 of 0 (none is given for 5 breakers)
    Currents evaluated: 1,944

    """)
}

// Now main's instant position is apart from the heater all year.
const spare_bus = one_bus.replace("heater 200A 400A", "heater 200A 260A")

test "but it's ended if that only costs a change" {
  expect_output("suggest", spare_bus, 0, """
    Suggested settings, for review: 1
      Set main to instant (now delayed).

    Findings: 2 now, and none with these settings.

    Pairs passed: 5 of 5, with a margin of 0 s
    Cables protected: 1 of 1 (none is given for 3 breakers)
    Currents evaluated: 1,291

    """)
}

test "unless it's only in a rare arrangement" {
  // In summer a fault below main is too weak to trip the generator.
  study = spare_bus
    .replace("rating=110A", "rating=400A")
    .replace("main 900A 2kA", "main 340A 400A")
    .replace("generator 1kA", "generator 1.5kA")
  with_tool(() => {
    expect run_on("suggest", study).stdout.contains("Set main to instant")
    result = run_on("suggest", study.replace("winter", "winter rare"))
    expect result.exit_code == 1 and result.stdout.starts_with("Suggested settings, for review: 0")
  })
}

test "draw shows a breaker at its present or its suggested setting" {
  with_tool(() => {
    expect run_command("draw base ice-drill") == CommandResult { stdout: polar_base_draw }
    mended = run_command("draw base ice-drill --suggested").stdout
    expect mended.contains("1 ice-drill (5x)")
      and mended.contains(" {"=".repeat(27)} two-generators")
    expect run_command("draw base sauna")
      == CommandResult { exit_code: 2, stderr: "breakers: there's no breaker named sauna\n" }
  })
}

test "draw saves a picture, but never over the study" {
  with_tool(() => {
    expect run_command("draw base heater --svg heater.svg") == CommandResult {}
    expect read_file("heater.svg") is some(text) and text.contains("Faults below heater")
    expect run_command("draw base heater --svg ./base")
      == CommandResult { exit_code: 2, stderr: "breakers: the picture would overwrite the study\n" }
    expect read_file("base") == polar_base
    expect run_command("draw base heater --svg nowhere/heater.svg").exit_code == 3
  })
}
