// The starts that a breaker carries, and what `suggest` does about those that may trip it.
import server/scenarios { CommandResult }
import /src/main { with_tool }
import ./stage { expect_output, run_on }

with scenarios

test "unwanted trips are listed once each, by the breaker that may trip" {
  study = """
    model feeder
      position fixed curve=delayed rating=50A
    cable thick size=16mm2 k=115 rating=63A
    cable thin size=2.5mm2 k=115 rating=24A
    breaker hut model=feeder set=fixed load=55A cable=thick
    breaker drill under=hut model=motor set=5x load=14A cable=thin
      start 180A 10ms
      start 100A 0.5s
    breaker pump under=hut model=motor set=20x load=12A cable=thin
      start 70A 1s
    arrangement summer
      fault hut 900A 2kA
      fault drill 400A 900A
      fault pump 400A 900A
    arrangement winter
      fault hut 800A 900A
      fault drill 350A 600A
      off pump
    """
  expect_output("check", study, 1, """
    Unwanted trips: 4
      The load of hut may trip it.
        hut is rated 50 A, which is below its load of 55 A.
      Starting drill may trip hut.
        hut carries 141 A for 500 ms, and may trip in 80 ms.
      Starting drill may trip drill.
        drill carries 180 A for 10 ms, and may trip in 3.31 ms.
      Starting drill may trip drill.
        drill carries 100 A for 500 ms, and may trip in 3.6 ms.

    Pairs passed: 2 of 2, with a margin of 0 s
    Cables protected: 3 of 3
    Starts passed: 1 of 3
    Currents evaluated: 1,169

    """)
}

test "the margin doesn't apply to a start" {
  study = """
    margin 50ms
    model feeder
      position fixed curve=delayed rating=50A
    cable thick size=16mm2 k=115 rating=63A
    cable thin size=2.5mm2 k=115 rating=24A
    breaker hut model=feeder set=fixed load=50A cable=thick
      start 400A 75ms
    breaker pump under=hut model=motor set=10x load=12A cable=thin
      start 79A 1.2s   # just short of the drop
      start 18A 1h
    arrangement winter
      fault hut 800A 900A
      fault pump 350A 600A
    """
  expect_output("check", study, 0, """
    Pairs passed: 1 of 1, with a margin of 50 ms
    Cables protected: 2 of 2
    Starts passed: 3 of 3
    Currents evaluated: 289

    """)
}

test "a breaker above carries a start with the largest load on its way" {
  study = """
    model incomer
      position fixed curve=late rating=50A
    model feeder
      position fixed curve=delayed rating=50A
    breaker main model=incomer set=fixed
    breaker hut under=main model=feeder set=fixed load=45A
      start 200A 80ms
    breaker drill under=hut model=motor set=20x load=10A
      start 100A 0.5s
    breaker pump under=hut model=motor set=10x
      start 80A 0.5s
    arrangement winter
      fault main 900A 1kA
      fault hut 800A 900A
      fault drill 350A 600A
      fault pump 350A 600A
    """
  expect_output("check", study, 1, """
    Unwanted trips: 4
      Starting drill may trip main.
        main carries 135 A for 500 ms, and may trip in 240 ms.
      Starting hut may trip hut.
        hut carries 200 A for 80 ms, and may trip in 80 ms.
      Starting drill may trip hut.
        hut carries 135 A for 500 ms, and may trip in 80 ms.
      Starting pump may trip pump.
        pump carries 80 A for 500 ms, and may trip in 4 ms.

    Pairs passed: 5 of 5, with a margin of 0 s
    Cables protected: 0 of 0 (none is given for 4 breakers)
    Starts passed: 0 of 3
    Currents evaluated: 572

    """)
}

test "a start that's beyond the curves of a breaker above it is refused" {
  study = """
    model feeder
      position fixed curve=C rating=63A
    model big
      position fixed curve=instant rating=16A
    breaker hut model=feeder set=fixed load=60A
    breaker winch under=hut model=big set=fixed load=10A
      start 5.99kA 1ms
    arrangement winter
      fault hut 800A 900A
      fault winch 200A 280A
    """
  with_tool(() => {
    expect run_on("check", study) == CommandResult {
      exit_code: 2,
      stderr: "breakers: study:5: hut carries 6040 A when winch starts, but position fixed's curve ends at 6000 A\n",
    }
  })
}

test "a breaker isn't moved to a position that may trip on a start" {
  study = """
    model feeder
      position fixed curve=delayed rating=63A
    cable thick size=16mm2 k=115 rating=63A
    cable thin size=2.5mm2 k=115 rating=24A
    breaker hut model=feeder set=fixed load=40A cable=thick
    breaker drill under=hut model=motor set=20x load=14A cable=thin
      start 72A 1s
    arrangement winter
      fault hut 800A 900A
      fault drill 200A 600A
    """
  expect_output("suggest", study, 0, """
    Suggested settings, for review: 1
      Set drill to 10x (now 20x).

    Findings: 2 now, and none with these settings.

    Pairs passed: 1 of 1, with a margin of 0 s
    Cables protected: 2 of 2
    Starts passed: 1 of 1
    Currents evaluated: 534

    """)
}

test "a start that may already trip a breaker bars none of its positions" {
  study = """
    cable thin size=1.5mm2 k=115 rating=17A
    breaker winch model=motor set=20x load=14A cable=thin
      start 200A 20ms
      start 72A 1s
    arrangement winter
      fault winch 200A 280A
    """
  expect_output("suggest", study, 1, """
    Suggested settings, for review: 1
      Set winch to 10x (now 20x).

    Findings: 2 now, and 1 with these settings, as follows.

    Unwanted trips: 1
      Starting winch may trip winch.
        winch carries 200 A for 20 ms, and may trip in 3.45 ms.

    Pairs passed: 0 of 0, with a margin of 0 s
    Cables protected: 1 of 1
    Starts passed: 1 of 2
    Currents evaluated: 148

    """)
}

test "unwanted trips are ended even if that adds a blackout" {
  study = """
    model feeder
      position 40A curve=delayed rating=40A
      position 50A curve=delayed rating=50A
    cable thick size=16mm2 k=115 rating=63A
    cable thin size=4mm2 k=115 rating=32A
    breaker hut model=feeder set=40A load=42A cable=thick
    breaker drill under=hut model=motor set=5x load=14A cable=thin
      start 96A 0.5s
    arrangement winter
      fault hut 800A 900A
      fault drill 200A 600A
    """
  expect_output("suggest", study, 1, """
    Suggested settings, for review: 2
      Set hut to 50A (now 40A).
      Set drill to 20x (now 5x).

    Findings: 3 now, and 1 with these settings, as follows.

    Blackouts: 1
      With winter, a fault below drill may trip hut and cut off every circuit.
        Faults of 200 A to 320 A.
        Worst at 200 A: drill may take 2.18 s, and hut may trip in 80 ms.
        The suggested settings add this one.

    Pairs passed: 0 of 1, with a margin of 0 s
    Cables protected: 2 of 2
    Starts passed: 1 of 1
    Currents evaluated: 533

    """)
}
