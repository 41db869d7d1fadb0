// The command line, the files and the exit codes. No other module reaches the outside world.
import cli
import cores
import io
import system
import ./axis { StepsPerDecade }
import ./chart { Charts }
import ./full_sweep
import ./figure { Figure }
import ./plot
import ./reader
import ./report { Report }
import ./station { Station }
import ./suggest
import ./survey { Survey }
import ./svg
import ./tally
import ./zone

// Compares circuit breakers' trip curves across a station's fault currents. Exits with 1 if it
// reports an overlap, an unprotected cable or an unwanted trip, and with 2 if the study can't be
// used.
data Options {
  steps: StepsPerDecade = 1000,  // test this many currents in each decade, besides the corners
  command: Command,
}

type Command =
  | check(study: cli.File)  // report blackouts, overlaps, unprotected cables and unwanted trips
  | suggest(study: cli.File)  // suggest settings, and report what would remain with them
  | draw(study: cli.File, breaker: Text, Drawing)  // draw a breaker's curves and those above it

data Drawing {
  svg: cli.File?,   // save a picture, in place of drawing in the terminal
  suggested: Bool,  // draw the suggested settings in place of the present ones
}

Options is cli.Cli { steps as "--steps N", command as "COMMAND" }
Drawing is cli.Cli { svg as "--svg FILE" }

// The ways that a run can fail. Each one holds the message for the user.
type Failure = bad_input(Text) | write_failed(Text)

fn load(study: cli.File) -> Station {
  bytes = io.read(study.path()) catch e { fail Failure.bad_input("{e.unquoted()}") }
  reader.read(bytes) catch mistake {
    place = if mistake.line is some(line) { "{study.text()}:{line}" } else { Text(study.text()) }
    fail Failure.bad_input("{place}: {mistake.message}")
  }
}

fn print(text: [u8]) {
  io.with_stdout(add => add(text)) catch e {
    fail Failure.write_failed("the output is incomplete: {e.text()}")
  }
}

// Prints each part while the next ones are being written, and returns the exit code.
fn print_report(found: Report) -> u8 {
  claim if succeeds {
    result == if found.is_clear() { 0 } else { 1 }
  }

  claim if succeeds { print.calls.size == found.parts.size and print never failed }
  claim if succeeds {
    every part in found.parts { print(found.text(part)) called }
  }

  _ = cores.fold(
    found.parts,
    :in_order,
    0,
    part => found.text(part),
    (edit _, take text) => print(text),
  )
  if found.is_clear() { 0 } else { 1 }
}

fn run_check(site: Station, steps: StepsPerDecade) -> u8 {
  // The exit code is 1 unless every pair, cable, load and start passes, at the present settings.
  claim if succeeds {
    result == 1 or tally.is_sound(Survey(site, steps), site.settings())
  }

  print_report(report.of_check(Survey(site, steps)))
}

fn run_suggest(site: Station, steps: StepsPerDecade) -> u8 {
  // The same, at the suggested settings.
  claim if succeeds {
    any suggest.suggest_from returned suggestion {
      result == 1 or tally.is_sound(Survey(site, steps), suggestion.settings(site))
    }
  }

  surveyed = Survey(site, steps)
  charts = Charts(surveyed, :every_setting)
  print_report(report.of_suggestion(surveyed, charts, suggest.suggest_from(surveyed, charts)))
}

fn save(out: cli.File, study: cli.File, picture: Str) {
  is_study = io.is_same_file(out.path(), study.path()) catch e {
    fail Failure.write_failed("{e.unquoted()}")
  }

  if is_study {
    fail Failure.bad_input("the picture would overwrite the study")
  }

  io.save_or_print(out.path(), add => add(picture)) catch e {
    fail Failure.write_failed("{e.unquoted()}")
  }
}

fn run_draw(study: cli.File, name: Str, drawing: Drawing, steps: StepsPerDecade) -> u8 {
  var site = load(study)
  index = site.breakers.find_where(breaker => breaker.name == name)
    else fail Failure.bad_input("there's no breaker named {name}")
  grid = zone.grid_for(site, steps)
  if drawing.suggested {
    changes = suggest.suggest(site, steps).changes
    site = suggest.apply(site, changes)
  }

  shown = Figure(site, index, full_sweep.judge(site, index, grid))
  if drawing.svg is some(out) { save(out, study, svg.draw(shown)) } else { print(plot.draw(shown)) }
  0
}

fn run(options: Options) -> u8 {
  claim if succeeds and options.command is :check(_) { run_check returned _ }
  claim if succeeds and options.command is :suggest(_) { run_suggest returned _ }

  match options.command {
    :check(study) => run_check(load(study), options.steps)
    :suggest(study) => run_suggest(load(study), options.steps)
    :draw(study, name, drawing) => run_draw(study, name, drawing, options.steps)
  }
}

// Prints the message on standard error, with any control characters escaped, and returns the code.
fn report_error(code: u8, message: Str) -> u8 {
  io.report(code, "breakers: {system.unquoted_line(message)}")
}

fn main() -> u8 {
  // Neither command's exit code is lost on the way out.
  claim every run_check returned code { result == code }
  claim every run_suggest returned code { result == code }
  claim if run failed _ { result >= 2 }

  options = cli.read<Options>("breakers") catch e { return cli.report(e) }
  run(options) catch failure {
    match failure {
      :bad_input(message) => report_error(2, message)
      :write_failed(message) => report_error(3, message)
    }
  }
}
