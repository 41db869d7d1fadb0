// An overlap is moot if its lower breaker feeds every circuit. `suggest` ranks those after the
// others.
import server/scenarios
import /src/main { with_tool }
import ./stage { expect_output, run_on }

with scenarios

// A fault just below main cuts off every circuit, whether main or the generator trips.
const one_bus = """
  model genset
    position fixed curve=delayed rating=110A
  model incomer
    position instant curve=instant rating=100A
    position delayed curve=delayed rating=100A
  model C16
    position fixed curve=C-straight rating=16A
  cable bus size=35mm2 k=143 rating=125A
  breaker generator model=genset set=fixed
  breaker main under=generator model=incomer set=delayed cable=bus
  breaker heater under=main model=C16 set=fixed
  breaker lights under=main model=C16 set=fixed
  arrangement summer
    fault generator 1kA 2kA
    fault main 900A 2kA
    fault heater 200A 260A
    fault lights 170A 240A
  arrangement winter
    fault generator 1kA 3kA
    fault main 900A 3kA
    fault heater 200A 400A
    fault lights 170A 250A
  """

test "no real blackout is added to end a moot overlap" {
  expect_output("suggest", one_bus, 1, """
    Suggested settings, for review: 0

    Findings: 2 now, and 2 with these settings, as follows.

    Blackouts: 2
      With summer, a fault below main may trip generator and cut off every circuit.
        Faults of 900 A to 2000 A.
        Worst at 900 A: main may take 140 ms, and generator may trip in 80 ms.
      With winter, a fault below main may trip generator and cut off every circuit.
        Faults of 900 A to 3000 A.
        Worst at 900 A: main may take 140 ms, and generator may trip in 80 ms.

    Pairs passed: 4 of 5, with a margin of 0 s
    Cables protected: 1 of 1 (none is given for 3 breakers)
    Currents evaluated: 1,484

    """)
}

test "no other overlap is added to end a moot one" {
  study = """
    model genset
      position fixed curve=late rating=160A
    model incomer
      position delayed curve=delayed rating=125A
      position late    curve=late    rating=125A
    model feeder
      position instant curve=instant rating=100A
      position delayed curve=delayed rating=100A
    model C16
      position fixed curve=C-straight rating=16A
    breaker generator model=genset set=fixed
    breaker main under=generator model=incomer set=late
    breaker hut under=main model=feeder set=delayed
    breaker heater under=hut model=C16 set=fixed
    breaker lights under=main model=C16 set=fixed
    arrangement summer
      fault generator 1kA 2kA
      fault main 900A 2kA
      fault hut 700A 1.5kA
      fault heater 200A 260A
      fault lights 170A 240A
    arrangement winter
      fault generator 1kA 3kA
      fault main 900A 3kA
      fault hut 700A 2kA
      fault heater 200A 400A
      fault lights 170A 250A
    """
  expect_output("suggest", study, 1, """
    Suggested settings, for review: 0

    Findings: 2 now, and 2 with these settings, as follows.

    Blackouts: 2
      With summer, a fault below main may trip generator and cut off every circuit.
        Faults of 900 A to 2000 A.
        Worst at 900 A: main may take 320 ms, and generator may trip in 240 ms.
      With winter, a fault below main may trip generator and cut off every circuit.
        Faults of 900 A to 3000 A.
        Worst at 900 A: main may take 320 ms, and generator may trip in 240 ms.

    Pairs passed: 7 of 8, with a margin of 0 s
    Cables protected: 0 of 0 (none is given for 5 breakers)
    Currents evaluated: 1,944

    """)
}

// Now main's instant position is apart from the heater all year.
const spare_bus = one_bus.replace("heater 200A 400A", "heater 200A 260A")

test "a moot overlap is ended if that only costs a change" {
  expect_output("suggest", spare_bus, 0, """
    Suggested settings, for review: 1
      Set main to instant (now delayed).

    Findings: 2 now, and none with these settings.

    Pairs passed: 5 of 5, with a margin of 0 s
    Cables protected: 1 of 1 (none is given for 3 breakers)
    Currents evaluated: 1,291

    """)
}

test "a moot overlap that's only in a rare arrangement isn't worth a change" {
  // In summer a fault below main is too weak to trip the generator.
  study = spare_bus
    .replace("rating=110A", "rating=400A")
    .replace("main 900A 2kA", "main 340A 400A")
    .replace("generator 1kA", "generator 1.5kA")
  with_tool(() => {
    expect run_on("suggest", study).stdout.contains("Set main to instant")
    result = run_on("suggest", study.replace("winter", "winter rare"))
    expect result.exit_code == 1 and result.stdout.starts_with("Suggested settings, for review: 0")
  })
}
