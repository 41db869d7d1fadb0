import cli

// Finds where one fault could trip the wrong circuit breaker.
data Options {}

Options is cli.Cli

fn main() -> u8 {
  _ = cli.read<Options>("breakers") catch e { return cli.report(e) }
  0
}
