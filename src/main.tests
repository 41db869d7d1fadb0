// These tests run the real main on a simulated machine.
import server/scenarios { CommandResult, read_file, run_command, write_file }
import ./samples { thin_link }

const polar_base: Str = embed "../examples/polar-base.txt"
const polar_base_check: Str = embed "../test/expected/check.txt"
const polar_base_suggest: Str = embed "../test/expected/suggest.txt"
const polar_base_draw: Str = embed "../test/expected/draw.txt"

const one_breaker = """
  curve c
    earliest 1.1x 1s, 1kA 5ms
    latest 1.4x 2s, 1kA 20ms
  model m
    position p curve=c rating=10A
  cable wire size=2.5mm2 k=115 rating=20A
  breaker main model=m set=p cable=wire
  arrangement only
    fault main 100A 100A
  """

fn with_tool(scene: fn()) {
  scenarios.run(main, autostart: false, files: [("base", polar_base), ("one", one_breaker)], scene)
}

// Runs a command on the study of one breaker, once it's been changed.
fn run_changed(command: Str, from: Str, to: Str) -> CommandResult {
  write_file("changed", one_breaker.replace(from, to))
  run_command("{command} changed")
}

test "check reports the example's blackouts, overlaps and cable" with scenarios {
  with_tool(() => {
    expect run_command("check base") == CommandResult { exit_code: 1, stdout: polar_base_check }
  })
}

test "a station with nothing wrong exits with 0" with scenarios {
  with_tool(() => {
    expect run_command("check one") == CommandResult {
      stdout: "Pairs passed: 0 of 0, with a margin of 0 s\nCables protected: 1 of 1\nCurrents evaluated: 1\n",
    }
  })
}

test "overloads and faults that never trip are explained" with scenarios {
  (from, to, explanation) = each(
    ("rating=20A", "rating=9A", "wire.\n    main is rated 10 A, which is above the cable's 9 A.\n"),
    (
      "1.4x",
      "3x",
      "main is only sure to trip at 30 A, which is over 1.45 times the cable's 20 A.\n",
    ),
    ("100A 100A", "13A 13A", "Worst at 13 A: main may never trip, and the cable lasts 489 s.\n"),
    (
      " cable=wire\narrangement only\n  fault main 100A",
      "\narrangement only\nfault main 13A",
      "a fault below main may not trip it.\n",
    ),
  )
  with_tool(() => {
    result = run_changed("check", from, to)
    expect result.exit_code == 1 and result.stdout.starts_with("Unprotected: 1\n")
    expect result.stdout.contains(explanation)
  })
}

test "a cable that a fault further down would overheat isn't called protected" with scenarios {
  with_tool(() => {
    write_file("link", thin_link)
    result = run_command("check link")
    expect result.exit_code == 1
    expect result.stdout.starts_with("""
      Unprotected further up: 1
        With only, a fault below pump may overheat the cable of hut, link.
          Faults of 185.8 A to 280 A.
          Worst at 280 A: pump may take 1.42 s, and the cable lasts 1.05 s.

      Pairs passed: 1 of 1, with a margin of 0 s
      Cables protected: 1 of 2
      """)
    expect run_command("draw link pump").stdout.contains("==!!!!!!! only")
  })
}

test "a study that can't be used exits with 2, and prints no verdict" with scenarios {
  with_tool(() => {
    expect run_changed("check", "set=p", "set=q") == CommandResult {
      exit_code: 2,
      stderr: "breakers: changed:7: model m has no position named q\n",
    }

    expect run_changed("check", one_breaker, "")
      == CommandResult { exit_code: 2, stderr: "breakers: changed: there are no breakers\n" }
    expect run_command("check x")
      == CommandResult { exit_code: 2, stderr: "breakers: x: no such file or folder\n" }
    expect run_command("check one --steps 0").exit_code == 2
  })
}

test "suggest clears the example" with scenarios {
  with_tool(() => {
    expect run_command("suggest base") == CommandResult { stdout: polar_base_suggest }
  })
}

test "a breaker that no position can make safe is left alone, and still reported" with scenarios {
  with_tool(() => {
    result = run_changed("suggest", "rating=20A", "rating=9A")
    expect result.exit_code == 1
    expect result.stdout.starts_with("""
      Suggested settings, for review: 0

      Findings: 1 now, and 1 with these settings, as follows.

      Unprotected: 1
      """)
  })
}

test "a suggestion owns up to a lower rating, and to an overlap that it adds" with scenarios {
  // The feeders have to come down to 50 A for their cables, and no such position has a delay.
  study = polar_base
    .replace("16mm2  k=143 rating=80A", "16mm2 k=143 rating=55A")
    .replace("load=55A", "")
    .replace("50A/0.1s    curve=delay-100", "50A/quick curve=instant")
  with_tool(() => {
    write_file("tight", study)
    result = run_command("suggest tight")
    expect result.exit_code == 1
    expect result.stdout.contains("""
      Set living to 50A/instant (now 63A/0.1s).
          No load is given for it. Check that 50 A is enough.
      """)
    expect result.stdout.contains(
      "living may trip in 10 ms.\n    The suggested settings add this one.\n"
    )
  })
}

test "draw shows a breaker at its present or its suggested setting" with scenarios {
  with_tool(() => {
    expect run_command("draw base ice-drill") == CommandResult { stdout: polar_base_draw }
    mended = run_command("draw base ice-drill --suggested").stdout
    expect mended.contains("1 ice-drill (5x)")
      and mended.contains(" {"=".repeat(27)} two-generators")
    expect run_command("draw base sauna")
      == CommandResult { exit_code: 2, stderr: "breakers: there's no breaker named sauna\n" }
  })
}

test "draw saves a picture, but never over the study" with scenarios {
  with_tool(() => {
    expect run_command("draw base heater --svg heater.svg") == CommandResult {}
    expect read_file("heater.svg") is some(text) and text.contains("Faults below heater")
    expect run_command("draw base heater --svg ./base")
      == CommandResult { exit_code: 2, stderr: "breakers: the picture would overwrite the study\n" }
    expect read_file("base") == polar_base
    expect run_command("draw base heater --svg nowhere/heater.svg").exit_code == 3
  })
}
