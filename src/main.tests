// These tests run the real main on a simulated machine.
import server/scenarios { CommandResult, read_file, run_command }
import ./samples { polar_base }
import ./scenes/stage { expect_output, one_breaker, run_changed, run_on, run_on_file }

with scenarios

const polar_base_check: Str = embed "../test/expected/check.txt"
const polar_base_suggest: Str = embed "../test/expected/suggest.txt"
const polar_base_draw: Str = embed "../test/expected/draw.txt"

pub fn with_tool(scene: fn()) {
  scenarios.run(main, autostart: false, files: [("base", polar_base)], scene)
}

test "check reports the example's blackouts, overlaps and cable" {
  with_tool(() => {
    expect run_command("check base") == CommandResult { exit_code: 1, stdout: polar_base_check }
  })
}

test "a station with nothing wrong exits with 0" {
  with_tool(() => {
    expect run_on_file("check", one_breaker) == CommandResult {
      stdout: "Pairs passed: 0 of 0, with a margin of 0 s\nCables protected: 1 of 1\nCurrents evaluated: 1\n",
    }
  })
}

test "a study that can't be used exits with 2, and prints no verdict" {
  with_tool(() => {
    expect run_changed("check", "set=p", "set=q") == CommandResult {
      exit_code: 2,
      stderr: "breakers: study:7: model m has no position named q\n",
    }

    expect run_changed("check", one_breaker, "")
      == CommandResult { exit_code: 2, stderr: "breakers: study: there are no breakers\n" }
    expect run_command("check x")
      == CommandResult { exit_code: 2, stderr: "breakers: x: no such file or folder\n" }
    expect run_on_file("check", one_breaker, "--steps 0").exit_code == 2
  })
}

test "suggest clears the example" {
  with_tool(() => {
    expect run_command("suggest base") == CommandResult { stdout: polar_base_suggest }
  })
}

test "three levels of 150 positions each get the best settings" {
  with_tool(() => {
    expect run_on_file("suggest", samples.three_dials()) == CommandResult {
      stdout: """
        Suggested settings, for review: 13
          Set b to 630A/10x/240ms (now 630A/10x/10ms).
          Set b0 to 250A/10x/160ms (now 250A/10x/10ms).
          Set b00 to 100A/10x/80ms (now 100A/10x/10ms).
          Set b01 to 100A/10x/80ms (now 100A/10x/10ms).
          Set b02 to 100A/10x/80ms (now 100A/10x/10ms).
          Set b1 to 250A/10x/160ms (now 250A/10x/10ms).
          Set b10 to 100A/10x/80ms (now 100A/10x/10ms).
          Set b11 to 100A/10x/80ms (now 100A/10x/10ms).
          Set b12 to 100A/10x/80ms (now 100A/10x/10ms).
          Set b2 to 250A/10x/160ms (now 250A/10x/10ms).
          Set b20 to 100A/10x/80ms (now 100A/10x/10ms).
          Set b21 to 100A/10x/80ms (now 100A/10x/10ms).
          Set b22 to 100A/10x/80ms (now 100A/10x/10ms).

        Findings: 111 now, and none with these settings.

        Pairs passed: 102 of 102, with a margin of 10 ms
        Cables protected: 40 of 40
        Currents evaluated: 40,258

        """,
    }
  })
}

// A fault just below main cuts off every circuit, whether main or the generator trips.
const one_bus = """
  model genset
    position fixed curve=delayed rating=110A
  model incomer
    position instant curve=instant rating=100A
    position delayed curve=delayed rating=100A
  model C16
    position fixed curve=C-straight rating=16A
  cable bus size=35mm2 k=143 rating=125A
  breaker generator model=genset set=fixed
  breaker main under=generator model=incomer set=delayed cable=bus
  breaker heater under=main model=C16 set=fixed
  breaker lights under=main model=C16 set=fixed
  arrangement summer
    fault generator 1kA 2kA
    fault main 900A 2kA
    fault heater 200A 260A
    fault lights 170A 240A
  arrangement winter
    fault generator 1kA 3kA
    fault main 900A 3kA
    fault heater 200A 400A
    fault lights 170A 250A
  """

test "no real blackout is added to end one that either breaker's trip would cause" {
  expect_output("suggest", one_bus, 1, """
    Suggested settings, for review: 0

    Findings: 2 now, and 2 with these settings, as follows.

    Blackouts: 2
      With summer, a fault below main may trip generator and cut off every circuit.
        Faults of 900 A to 2000 A.
        Worst at 900 A: main may take 140 ms, and generator may trip in 80 ms.
      With winter, a fault below main may trip generator and cut off every circuit.
        Faults of 900 A to 3000 A.
        Worst at 900 A: main may take 140 ms, and generator may trip in 80 ms.

    Pairs passed: 4 of 5, with a margin of 0 s
    Cables protected: 1 of 1 (none is given for 3 breakers)
    Currents evaluated: 1,484

    """)
}

test "nor is any other overlap" {
  study = """
    model genset
      position fixed curve=late rating=160A
    model incomer
      position delayed curve=delayed rating=125A
      position late    curve=late    rating=125A
    model feeder
      position instant curve=instant rating=100A
      position delayed curve=delayed rating=100A
    model C16
      position fixed curve=C-straight rating=16A
    breaker generator model=genset set=fixed
    breaker main under=generator model=incomer set=late
    breaker hut under=main model=feeder set=delayed
    breaker heater under=hut model=C16 set=fixed
    breaker lights under=main model=C16 set=fixed
    arrangement summer
      fault generator 1kA 2kA
      fault main 900A 2kA
      fault hut 700A 1.5kA
      fault heater 200A 260A
      fault lights 170A 240A
    arrangement winter
      fault generator 1kA 3kA
      fault main 900A 3kA
      fault hut 700A 2kA
      fault heater 200A 400A
      fault lights 170A 250A
    """
  expect_output("suggest", study, 1, """
    Suggested settings, for review: 0

    Findings: 2 now, and 2 with these settings, as follows.

    Blackouts: 2
      With summer, a fault below main may trip generator and cut off every circuit.
        Faults of 900 A to 2000 A.
        Worst at 900 A: main may take 320 ms, and generator may trip in 240 ms.
      With winter, a fault below main may trip generator and cut off every circuit.
        Faults of 900 A to 3000 A.
        Worst at 900 A: main may take 320 ms, and generator may trip in 240 ms.

    Pairs passed: 7 of 8, with a margin of 0 s
    Cables protected: 0 of 0 (none is given for 5 breakers)
    Currents evaluated: 1,944

    """)
}

// Now main's instant position is apart from the heater all year.
const spare_bus = one_bus.replace("heater 200A 400A", "heater 200A 260A")

test "but it's ended if that only costs a change" {
  expect_output("suggest", spare_bus, 0, """
    Suggested settings, for review: 1
      Set main to instant (now delayed).

    Findings: 2 now, and none with these settings.

    Pairs passed: 5 of 5, with a margin of 0 s
    Cables protected: 1 of 1 (none is given for 3 breakers)
    Currents evaluated: 1,291

    """)
}

test "unless it's only in a rare arrangement" {
  // In summer a fault below main is too weak to trip the generator.
  study = spare_bus
    .replace("rating=110A", "rating=400A")
    .replace("main 900A 2kA", "main 340A 400A")
    .replace("generator 1kA", "generator 1.5kA")
  with_tool(() => {
    expect run_on("suggest", study).stdout.contains("Set main to instant")
    result = run_on("suggest", study.replace("winter", "winter rare"))
    expect result.exit_code == 1 and result.stdout.starts_with("Suggested settings, for review: 0")
  })
}

test "draw shows a breaker at its present or its suggested setting" {
  with_tool(() => {
    expect run_command("draw base ice-drill") == CommandResult { stdout: polar_base_draw }
    mended = run_command("draw base ice-drill --suggested").stdout
    expect mended.contains("1 ice-drill (5x)")
      and mended.contains(" {"=".repeat(27)} two-generators")
    expect run_command("draw base sauna")
      == CommandResult { exit_code: 2, stderr: "breakers: there's no breaker named sauna\n" }
  })
}

test "draw saves a picture, but never over the study" {
  with_tool(() => {
    expect run_command("draw base heater --svg heater.svg") == CommandResult {}
    expect read_file("heater.svg") is some(text) and text.contains("Faults below heater")
    expect run_command("draw base heater --svg ./base")
      == CommandResult { exit_code: 2, stderr: "breakers: the picture would overwrite the study\n" }
    expect read_file("base") == polar_base
    expect run_command("draw base heater --svg nowhere/heater.svg").exit_code == 3
  })
}
