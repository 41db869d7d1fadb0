// How `check` reports two breakers whose bands overlap. Moot ones are in moot.tests.
import server/scenarios
import ./stage { expect_output }

with scenarios

// The hut trips at once from 1.5 kA, so it overlaps with the heater at both ends of the faults.
pub const overridden_hut = """
  margin 10ms
  curve override
    earliest 1.05x 2h, 2.7x 30s, 2.7x 80ms, 1.5kA 80ms, 1.5kA 5ms, 25kA 5ms
    latest 1.3x 2h, 3.3x 35s, 3.3x 140ms, 1.8kA 140ms, 1.8kA 30ms, 25kA 30ms
  model incomer
    position fixed curve=late rating=160A
  model feeder
    position fixed curve=override rating=50A
  model C16
    position fixed curve=C rating=16A
  breaker main model=incomer set=fixed
  breaker hut under=main model=feeder set=fixed
  breaker heater under=hut model=C16 set=fixed
  breaker lights under=hut model=C16 set=fixed
  breaker radio under=main model=C16 set=fixed
  arrangement summer
    fault main 1.5kA 3kA
    fault hut 900A 2.5kA
    fault heater 120A 2kA
    fault lights 200A 900A
    fault radio 200A 900A
  arrangement winter
    fault main 900A 1.5kA
    fault hut 700A 1.2kA
    fault heater 150A 800A
    fault lights 200A 700A
    off radio
  """

test "an overlap gives each of its ranges, and is a blackout where the other circuits are off" {
  expect_output("check", overridden_hut, 1, """
    Blackouts: 1
      With winter, a fault below heater may trip hut and cut off every circuit.
        Faults of 150 A to 160 A.
        Worst at 150 A: heater may take 2.25 s, and hut may trip in 80 ms.

    Other overlaps: 1
      With summer, a fault below heater may trip hut and cut off 2 of 3 circuits.
        Faults of 135 A to 160 A, and 1500 A to 2000 A.
        Worst at 135 A: heater may take 2.72 s, and hut may trip in 80 ms.

    Pairs passed: 5 of 6, with a margin of 10 ms
    Cables protected: 0 of 0 (none is given for 5 breakers)
    Currents evaluated: 3,636

    """)
}

test "two drops that meet at one current are an overlap there, even on the coarsest grid" {
  study = """
    model feeder
      position fixed curve=delayed rating=60A
    model dial
      position fixed curve=C rating=16.2A
    breaker hut model=feeder set=fixed
    breaker heater under=hut model=dial set=fixed
    arrangement winter
      fault hut 800A 900A
      fault heater 120A 600A
    """
  expect_output("check --steps 1", study, 1, """
    Blackouts: 1
      With winter, a fault below heater may trip hut and cut off every circuit.
        Faults of 162 A.
        Worst at 162 A: heater may take 2 s, and hut may trip in 80 ms.

    Pairs passed: 0 of 1, with a margin of 0 s
    Cables protected: 0 of 0 (none is given for 2 breakers)
    Currents evaluated: 6

    """)
}
