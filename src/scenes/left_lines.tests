// A "Left" line names a position that would protect the cables, but that a start bars.
import server/scenarios
import /src/main { with_tool }
import ./stage { expect_output, loaded_hut, run_on }

with scenarios

test "a breaker that a start holds is named, and the one above goes on saving its cable" {
  study = """
    model feeder
      position quick curve=instant rating=50A
      position patient curve=patient rating=50A
    cable thick size=16mm2 k=115 rating=63A
    cable thin size=1.5mm2 k=115 rating=17A
    breaker hut model=feeder set=quick cable=thick
    breaker pump under=hut model=motor set=20x cable=thin
      start 96A 0.5s
    arrangement winter
      fault hut 800A 900A
      fault pump 200A 280A
    """
  expect_output("suggest", study, 1, """
    Suggested settings, for review: 0
      Left pump at 20x. Position 5x would protect the cables, but may trip on a start.

    Findings: 2 now, and 2 with these settings, as follows.

    Blackouts: 1
      With winter, a fault below pump may trip hut and cut off every circuit.
        Faults of 200 A to 280 A.
        Worst at 200 A: pump may take 2.18 s, and hut may trip in 10 ms.

    Unprotected: 1
      With winter, a fault below pump may overheat its cable, thin.
        Faults of 200 A to 280 A.
        Worst at 280 A: pump may take 1.42 s, and the cable lasts 380 ms.

    Pairs passed: 0 of 1, with a margin of 0 s
    Cables protected: 1 of 2
    Starts passed: 1 of 1
    Currents evaluated: 201

    """)
}

test "Left lines follow the changes in the study's order, each with its first position" {
  study = """
    cable thin size=1.5mm2 k=115 rating=17A
    breaker winch model=motor set=20x cable=thin
      start 100A 0.5s
    breaker fan model=motor set=20x cable=thin
    breaker hoist model=motor set=20x
      start 100A 0.5s
    breaker pump model=motor set=20x cable=thin
      start 100A 0.5s
    arrangement winter
      fault winch 200A 280A
      fault fan 200A 280A
      fault hoist 200A 280A
      fault pump 200A 280A
    """
  with_tool(() => {
    expect run_on("suggest", study).stdout.starts_with("""
      Suggested settings, for review: 1
        Set fan to 5x (now 20x).
        Left winch at 20x. Position 5x would protect the cables, but may trip on a start.
        Left pump at 20x. Position 5x would protect the cables, but may trip on a start.

      Findings: 3 now, and 2 with these settings, as follows.
      """)
  })
}

test "a Left line comes with the change that keeps a cable below it protected" {
  study = """
    curve D-straight
      earliest 1.13x 1h, 10x 0.4s, 10x 4ms, 6kA 2ms
      latest   1.45x 1h, 20x 1.2s, 20x 20ms, 6kA 8ms
    curve high-instant
      earliest 1.05x 2h, 9x 4s, 9x 40ms, 25kA 40ms
      latest   1.3x 2h, 11x 5s, 11x 80ms, 25kA 80ms
    model feeder
      position delayed curve=late rating=50A
      position quick curve=high-instant rating=50A
    model two-speed
      position 5x curve=B rating=16A
      position 20x curve=D-straight rating=16A
    cable thick size=16mm2  k=115 rating=68A
    cable thin  size=1.5mm2 k=115 rating=17A
    breaker hut model=feeder set=delayed cable=thick
      start 500A 100ms
    breaker pump under=hut model=two-speed set=20x cable=thin
    arrangement normal
      fault hut  1kA  4kA
      fault pump 400A 900A
    arrangement emergency rare
      fault hut  600A 900A
      fault pump 200A 300A
    """
  expect_output("suggest", study, 1, """
    Suggested settings, for review: 1
      Set pump to 5x (now 20x).
      Left hut at delayed. Position quick would protect the cables, but may trip on a start.
      Treated as rare: emergency.

    Findings: 3 now, and 1 with these settings, as follows.

    Unprotected: 1
      With normal, a fault below hut may overheat its cable, thick.
        Faults of 3258 A to 4000 A.
        Worst at 4000 A: hut may take 320 ms, and the cable lasts 212 ms.

    Pairs passed: 1 of 1, with a margin of 0 s
    Cables protected: 1 of 2
    Starts passed: 1 of 1
    Currents evaluated: 1,487

    """)
}

test "a Left line names no position that's rated below a load further down" {
  with_tool(() => {
    expect run_on("suggest", loaded_hut.replace("45A", "40A")).stdout.contains("Left hut")
    expect not run_on("suggest", loaded_hut).stdout.contains("Left hut")
  })
}
