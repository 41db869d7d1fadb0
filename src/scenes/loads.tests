// A breaker has to be rated for its own load, and for each one below it.
import server/scenarios { CommandResult }
import /src/main { with_tool }
import ./stage { expect_output, loaded_hut, run_on }

with scenarios

test "a position whose curve begins below its rating is refused, with or without a load" {
  study = """
    curve dial-1.0
      earliest 1.05x 2h, 5x 6s, 5x 10ms, 10kA 10ms
      latest   1.3x 2h, 6x 8s, 6x 40ms, 10kA 40ms
    curve dial-0.5
      earliest 0.525x 2h, 2.5x 6s, 2.5x 10ms, 10kA 10ms
      latest   0.65x 2h, 3x 8s, 3x 40ms, 10kA 40ms
    model incomer
      position fixed curve=late rating=160A
    model frame-100
      position full curve=dial-1.0 rating=100A
      position half curve=dial-0.5 rating=100A
    cable wire size=50mm2 k=143 rating=150A
    breaker main model=incomer set=fixed
    breaker heater under=main model=frame-100 set=full load=90A cable=wire
    arrangement normal
      fault main   1kA  4kA
      fault heater 500A 2kA
    """
  with_tool(() => {
    written = each(study, study.replace(" load=90A", ""))
    expect run_on(each("suggest", "check"), written) == CommandResult {
      exit_code: 2,
      stderr: "breakers: study:11: position half is rated 100 A, but curve dial-0.5 begins at 52.5 A. Its rating has to be the current that it carries as set\n",
    }
  })
}

test "a breaker that's rated below a load further down is reported, with the first of the largest" {
  study = """
    curve tight
      earliest 1x 1h, 5x 1.2s, 5x 4ms, 6kA 2ms
      latest   1.45x 1h, 10x 2s, 10x 20ms, 6kA 8ms
    model incomer
      position fixed curve=late rating=55A
    model feeder
      position fixed curve=delayed rating=50A
    model wide
      position fixed curve=delayed rating=40A
    model C63
      position fixed curve=C-straight rating=63A
    model tight-32
      position fixed curve=tight rating=32A
    breaker main model=incomer set=fixed load=58A
    breaker hut under=main model=feeder set=fixed
    breaker heater under=hut model=C63 set=fixed load=60A
    breaker melter under=hut model=C63 set=fixed load=60A
    breaker shed under=main model=wide set=fixed
    breaker saw under=shed model=tight-32 set=fixed load=32A
    breaker lathe under=shed model=tight-32 set=fixed load=30A
    arrangement normal
      fault main 1kA 3kA
      fault hut 900A 2kA
      fault heater 700A 900A
      fault melter 700A 900A
      fault shed 900A 2kA
      fault saw 400A 900A
      fault lathe 400A 900A
    """
  expect_output("check", study, 1, """
    Unwanted trips: 2
      The load of heater may trip main.
        main is rated 55 A, which is below that load of 60 A.
      The load of heater may trip hut.
        hut is rated 50 A, which is below that load of 60 A.

    Pairs passed: 10 of 10, with a margin of 0 s
    Cables protected: 0 of 0 (none is given for 7 breakers)
    Currents evaluated: 2,107

    """)
}

test "in a tie with a load below it, a breaker's own is named" {
  study = loaded_hut.replace("45A", "55A").replace("set=50A", "set=50A load=55A")
  with_tool(() => {
    expect run_on("check", study).stdout.contains("""
      Unwanted trips: 2
        The load of hut may trip it.
          hut is rated 50 A, which is below its load of 55 A.
        The load of heater may trip it.
      """)
  })
}

test "a load further down bars the positions rated below it, but warnings go by the breaker's own" {
  study = loaded_hut.replace("start 200A 100ms", "")
  with_tool(() => {
    expect run_on("suggest", study.replace("45A", "40A")).stdout.contains("""
      Set hut to 40A (now 50A).
          No load is given for it. Check that 40 A is enough.
      """)
    expect not run_on("suggest", study).stdout.contains("Set hut")
  })
}

test "a feeder is raised to carry the load below it" {
  study = """
    model feeder
      position 40A curve=delayed rating=40A
      position 50A curve=delayed rating=50A
      position 63A curve=delayed rating=63A
    model C63
      position fixed curve=C-straight rating=63A
    cable thick size=16mm2 k=143 rating=80A
    breaker hut model=feeder set=50A cable=thick
    breaker heater under=hut model=C63 set=fixed load=60A cable=thick
    arrangement normal
      fault hut 1kA 3kA
      fault heater 700A 900A
    """
  expect_output("suggest", study, 0, """
    Suggested settings, for review: 1
      Set hut to 63A (now 50A).

    Findings: 1 now, and none with these settings.

    Pairs passed: 1 of 1, with a margin of 0 s
    Cables protected: 2 of 2
    Currents evaluated: 590

    """)
}
