// What the command accepts as a study, and how it refuses one. reader.tests has the rest.
import server/scenarios { CommandResult }
import /src/main { with_tool }
import ./overlaps { overridden_hut }
import ./stage { run_on, run_on_file }

with scenarios

test "a study may have a byte-order mark, CR LF, tabs, and its keys in any order" {
  lines = [
    "\u{feff}# Saved on Windows",
    "curve C",
    "  earliest 1.13x 1h, 3x 3.5s, 5x 1.2s, 5x 4ms, 6kA 2ms",
    "  latest   1.45x 1h, 5x 7s, 10x 2s, 10x 20ms, 6kA 8ms",
    "model C16",
    "\tposition fixed rating=16A curve=C   # no dials",
    "cable thin rating=24A k=115 size=2.5mm2",
    "breaker heater cable=thin set=fixed model=C16",
    "arrangement winter",
    "\tfault heater 0.2kA 900A",
  ]
  with_tool(() => {
    expect run_on_file("check", lines.join("\r\n")) == CommandResult {
      stdout: "Pairs passed: 0 of 0, with a margin of 0 s\nCables protected: 1 of 1\nCurrents evaluated: 655\n",
    }
  })
}

test "an arrangement that leaves a breaker out is refused" {
  with_tool(() => {
    expect run_on("check", overridden_hut.replace("  off radio", "")) == CommandResult {
      exit_code: 2,
      stderr: "breakers: study:22: this needs a fault or off line for radio\n",
    }
  })
}
