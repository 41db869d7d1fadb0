// How large a station `suggest` searches in full, and what it says of a larger one.
import server/scenarios { CommandResult }
import /src/main { with_tool }
import /src/samples { three_dials }
import ./stage { run_on_file }

with scenarios

test "three levels of 150 positions each get the best settings" {
  with_tool(() => {
    expect run_on_file("suggest", three_dials()) == CommandResult {
      stdout: """
        Suggested settings, for review: 13
          Set b to 630A/10x/240ms (now 630A/10x/10ms).
          Set b0 to 250A/10x/160ms (now 250A/10x/10ms).
          Set b00 to 100A/10x/80ms (now 100A/10x/10ms).
          Set b01 to 100A/10x/80ms (now 100A/10x/10ms).
          Set b02 to 100A/10x/80ms (now 100A/10x/10ms).
          Set b1 to 250A/10x/160ms (now 250A/10x/10ms).
          Set b10 to 100A/10x/80ms (now 100A/10x/10ms).
          Set b11 to 100A/10x/80ms (now 100A/10x/10ms).
          Set b12 to 100A/10x/80ms (now 100A/10x/10ms).
          Set b2 to 250A/10x/160ms (now 250A/10x/10ms).
          Set b20 to 100A/10x/80ms (now 100A/10x/10ms).
          Set b21 to 100A/10x/80ms (now 100A/10x/10ms).
          Set b22 to 100A/10x/80ms (now 100A/10x/10ms).

        Findings: 111 now, and none with these settings.

        Pairs passed: 102 of 102, with a margin of 10 ms
        Cables protected: 40 of 40
        Currents evaluated: 40,258

        """,
    }
  })
}
