// How large a station `suggest` searches in full, and what it says of a larger one.
import server/scenarios { CommandResult }
import /src/main { with_tool }
import /src/samples { three_dials }
import ./stage { expect_output, run_on_file }

with scenarios

test "three levels of 150 positions each get the best settings" {
  with_tool(() => {
    expect run_on_file("suggest", three_dials()) == CommandResult {
      stdout: """
        Suggested settings, for review: 13
          Set b to 630A/10x/240ms (now 630A/10x/10ms).
          Set b0 to 250A/10x/160ms (now 250A/10x/10ms).
          Set b00 to 100A/10x/80ms (now 100A/10x/10ms).
          Set b01 to 100A/10x/80ms (now 100A/10x/10ms).
          Set b02 to 100A/10x/80ms (now 100A/10x/10ms).
          Set b1 to 250A/10x/160ms (now 250A/10x/10ms).
          Set b10 to 100A/10x/80ms (now 100A/10x/10ms).
          Set b11 to 100A/10x/80ms (now 100A/10x/10ms).
          Set b12 to 100A/10x/80ms (now 100A/10x/10ms).
          Set b2 to 250A/10x/160ms (now 250A/10x/10ms).
          Set b20 to 100A/10x/80ms (now 100A/10x/10ms).
          Set b21 to 100A/10x/80ms (now 100A/10x/10ms).
          Set b22 to 100A/10x/80ms (now 100A/10x/10ms).

        Findings: 111 now, and none with these settings.

        Pairs passed: 102 of 102, with a margin of 10 ms
        Cables protected: 40 of 40
        Currents evaluated: 40,258

        """,
    }
  })
}

// Returns a model with eight delays, which are 100 ms apart.
fn timed_model() -> Text {
  var curves = "", model = "model timed\n"
  for step in 0..8 {
    (soon, late) = (20 + 100 * step, 70 + 100 * step)
    curves.add("""
      curve c{step}
        earliest 1.05x 2h, 3x 30s, 3x {soon}ms, 50kA {soon}ms
        latest 1.3x 2h, 4x 40s, 4x {late}ms, 50kA {late}ms

      """)
    model.add("  position p{step} curve=c{step} rating=16A\n")
  }

  curves + model
}

test "five levels of eight positions are too many to try, which is said even if nothing remains" {
  study = timed_model() + """
    cable wire size=70mm2 k=143 rating=200A
    breaker b0 model=timed set=p4 cable=wire
    breaker b1 model=timed set=p3 cable=wire under=b0
    breaker b2 model=timed set=p0 cable=wire under=b1
    breaker b3 model=timed set=p1 cable=wire under=b2
    breaker b4 model=timed set=p0 cable=wire under=b3
    arrangement summer
      fault b0 300A 2kA
      fault b1 300A 2kA
      fault b2 300A 2kA
      fault b3 300A 2kA
      fault b4 300A 2kA
    arrangement storm rare
      fault b0 200A 900A
      fault b1 200A 900A
      fault b2 200A 900A
      fault b3 200A 900A
      fault b4 200A 900A
    """
  expect_output("suggest", study, 0, """
    Suggested settings, for review: 1
      Set b2 to p2 (now p0).
      Treated as rare: storm.
      There were too many combinations to try them all, so better settings may exist.

    Findings: 4 now, and none with these settings.

    Pairs passed: 10 of 10, with a margin of 0 s
    Cables protected: 5 of 5
    Currents evaluated: 5,020

    """)
}
