// What `draw` prints and saves.
import server/scenarios { CommandResult, read_file, run_command }
import /src/main { with_tool }
import /src/samples { polar_base }
import ./stage { run_on }

with scenarios

const polar_base_draw: Str = embed "../../test/expected/draw.txt"
const start_drawn: Str = embed "../../test/expected/draw-start.txt"
const start_drawn_suggested: Str = embed "../../test/expected/draw-start-suggested.txt"

test "draw shows a breaker at its present or its suggested setting" {
  with_tool(() => {
    expect run_command("draw base ice-drill") == CommandResult { stdout: polar_base_draw }
    mended = run_command("draw base ice-drill --suggested").stdout
    expect mended.contains("1 ice-drill (5x)")
      and mended.contains(" {"=".repeat(27)} two-generators")
    expect run_command("draw base sauna")
      == CommandResult { exit_code: 2, stderr: "breakers: there's no breaker named sauna\n" }
  })
}

test "draw marks a start, and the suggested band stays clear of it" {
  study = """
    model feeder
      position fixed curve=delayed rating=63A
    cable thick size=16mm2 k=115 rating=63A
    cable thin size=2.5mm2 k=115 rating=24A
    breaker hut model=feeder set=fixed load=40A cable=thick
    breaker drill under=hut model=motor set=20x load=14A cable=thin
      start 72A 0.5s
    arrangement winter
      fault hut 800A 900A
      fault drill 200A 600A
    """
  with_tool(() => {
    expect run_on("draw", study, "drill") == CommandResult { stdout: start_drawn }
    expect run_on("draw", study, "drill --suggested")
      == CommandResult { stdout: start_drawn_suggested }
  })
}

test "draw saves a picture, but never over the study" {
  with_tool(() => {
    expect run_command("draw base heater --svg heater.svg") == CommandResult {}
    expect read_file("heater.svg") is some(text) and text.contains("Faults below heater")
    expect run_command("draw base heater --svg ./base")
      == CommandResult { exit_code: 2, stderr: "breakers: the picture would overwrite the study\n" }
    expect read_file("base") == polar_base
    expect run_command("draw base heater --svg nowhere/heater.svg").exit_code == 3
  })
}
