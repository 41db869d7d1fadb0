// These tests run the real main on a simulated machine. The scenes of each rule are in scenes/.
import server/scenarios { CommandResult, run_command }
import ./samples { polar_base }
import ./scenes/stage { one_breaker, run_changed, run_on_file }

with scenarios

const polar_base_check: Str = embed "../test/expected/check.txt"
const polar_base_suggest: Str = embed "../test/expected/suggest.txt"

// Plays a scene on a machine that has the example in the file "base".
pub fn with_tool(scene: fn()) {
  scenarios.run(main, autostart: false, files: [("base", polar_base)], scene)
}

test "check reports the example's blackouts, overlaps and cable" {
  with_tool(() => {
    expect run_command("check base") == CommandResult { exit_code: 1, stdout: polar_base_check }
  })
}

test "a station with nothing wrong exits with 0" {
  with_tool(() => {
    expect run_on_file("check", one_breaker) == CommandResult {
      stdout: "Pairs passed: 0 of 0, with a margin of 0 s\nCables protected: 1 of 1\nCurrents evaluated: 1\n",
    }
  })
}

test "a study that can't be used exits with 2, and prints no verdict" {
  with_tool(() => {
    expect run_changed("check", "set=p", "set=q") == CommandResult {
      exit_code: 2,
      stderr: "breakers: study:7: model m has no position named q\n",
    }

    expect run_changed("check", one_breaker, "")
      == CommandResult { exit_code: 2, stderr: "breakers: study: there are no breakers\n" }
    expect run_command("check x")
      == CommandResult { exit_code: 2, stderr: "breakers: x: no such file or folder\n" }
    expect run_on_file("check", one_breaker, "--steps 0").exit_code == 2
  })
}

test "suggest clears the example" {
  with_tool(() => {
    expect run_command("suggest base") == CommandResult { stdout: polar_base_suggest }
  })
}
