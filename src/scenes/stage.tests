// What the scenes in this folder share. Each scene runs the real main on a small study, and each
// file has the scenes of one subject.
import server/scenarios { CommandResult, run_command, write_file }
import /src/main { with_tool }

// Any study that's given to `run_on` may use these without listing them. A curve that only one
// study needs is written there, under a name of its own.
const common_parts = """
  # Miniature breakers, which trip at once from 5, 10 or 20 times their rating.
  curve B
    earliest 1.13x 1h, 3x 3.5s, 3x 4ms, 6kA 2ms
    latest 1.45x 1h, 5x 7s, 5x 20ms, 6kA 8ms
  curve C
    earliest 1.13x 1h, 3x 3.5s, 5x 1.2s, 5x 4ms, 6kA 2ms
    latest 1.45x 1h, 5x 7s, 10x 2s, 10x 20ms, 6kA 8ms
  curve C-straight
    earliest 1.13x 1h, 5x 1.2s, 5x 4ms, 6kA 2ms
    latest 1.45x 1h, 10x 2s, 10x 20ms, 6kA 8ms
  curve D
    earliest 1.13x 1h, 3x 3.5s, 10x 0.4s, 10x 4ms, 6kA 2ms
    latest 1.45x 1h, 5x 7s, 20x 1.2s, 20x 20ms, 6kA 8ms

  # Trip units that pick up at 3 times their rating, and then wait at least 10, 80 or 240 ms.
  curve instant
    earliest 1.05x 2h, 2.7x 30s, 2.7x 10ms, 25kA 10ms
    latest 1.3x 2h, 3.3x 35s, 3.3x 50ms, 25kA 50ms
  curve delayed
    earliest 1.05x 2h, 2.7x 30s, 2.7x 80ms, 25kA 80ms
    latest 1.3x 2h, 3.3x 35s, 3.3x 140ms, 25kA 140ms
  curve late
    earliest 1.05x 2h, 2.7x 30s, 2.7x 240ms, 25kA 240ms
    latest 1.3x 2h, 3.3x 35s, 3.3x 320ms, 25kA 320ms

  # One that only picks up at 13 times its rating.
  curve patient
    earliest 1.05x 2h, 12x 3s, 12x 30ms, 25kA 30ms
    latest 1.3x 2h, 14x 4s, 14x 50ms, 25kA 50ms

  model motor
    position 5x curve=B rating=16A
    position 10x curve=C rating=16A
    position 20x curve=D rating=16A
  """

// Runs a command on a file that holds just this text. `rest` follows the file's name.
pub fn run_on_file(command: Str, text: Str, rest: Str = "") -> CommandResult {
  write_file("study", text)
  run_command("{command} study {rest}")
}

// The common parts come after the study, so that a refusal counts the study's own lines.
pub fn run_on(command: Str, study: Str, rest: Str = "") -> CommandResult {
  run_on_file(command, "{study}\n{common_parts}", rest)
}

// Expects all that a command prints for a study.
pub fn expect_output(command: Str, study: Str, exit_code: u8, stdout: Str) {
  with_tool(() => {
    expect run_on(command, study) == CommandResult { exit_code, stdout }
  })
}

pub const one_breaker = """
  curve c
    earliest 1.1x 1s, 1kA 5ms
    latest 1.4x 2s, 1kA 20ms
  model m
    position p curve=c rating=10A
  cable wire size=2.5mm2 k=115 rating=20A
  breaker main model=m set=p cable=wire
  arrangement only
    fault main 100A 100A
  """

// Runs a command on the study of one breaker, once it's been changed.
pub fn run_changed(command: Str, from: Str, to: Str) -> CommandResult {
  run_on_file(command, one_breaker.replace(from, to))
}

// Only the hut's 40A position protects its cable. That may trip on its start, and is rated below
// the heater's load.
pub const loaded_hut = """
  model feeder
    position 40A curve=instant rating=40A
    position 50A curve=late rating=50A
  cable thin size=6mm2 k=115 rating=50A
  breaker hut model=feeder set=50A cable=thin
    start 200A 100ms
  breaker heater under=hut model=motor set=5x load=45A
  arrangement summer
    fault hut 800A 2kA
    off heater
  arrangement winter rare
    fault hut 800A 900A
    fault heater 200A 280A
  """
