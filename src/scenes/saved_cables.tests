// A cable that its own breaker leaves unprotected may be saved by one above, and has to stay so.
import server/scenarios
import ./stage { expect_output }

with scenarios

test "a breaker that saves a cable below it isn't slowed" {
  study = """
    model feeder
      position quick curve=instant rating=50A
      position patient curve=patient rating=50A
    model D16
      position slow curve=D rating=16A
    cable thick size=16mm2 k=115 rating=63A
    cable thin size=1.5mm2 k=115 rating=17A
    breaker hut model=feeder set=quick cable=thick
    breaker pump under=hut model=D16 set=slow cable=thin
    arrangement winter
      fault hut 800A 900A
      fault pump 200A 280A
    """
  expect_output("suggest", study, 1, """
    Suggested settings, for review: 0

    Findings: 2 now, and 2 with these settings, as follows.

    Blackouts: 1
      With winter, a fault below pump may trip hut and cut off every circuit.
        Faults of 200 A to 280 A.
        Worst at 200 A: pump may take 2.18 s, and hut may trip in 10 ms.

    Unprotected: 1
      With winter, a fault below pump may overheat its cable, thin.
        Faults of 200 A to 280 A.
        Worst at 280 A: pump may take 1.42 s, and the cable lasts 380 ms.

    Pairs passed: 0 of 1, with a margin of 0 s
    Cables protected: 1 of 2
    Currents evaluated: 201

    """)
}

test "a breaker that saves a cable below it may be slowed as far as still saves it" {
  study = """
    model feeder
      position quick curve=instant rating=50A
      position patient curve=patient rating=50A
      position delayed curve=delayed rating=50A
    model D16
      position slow curve=D rating=16A
    model B10
      position fixed curve=B rating=10A
    cable thick size=16mm2 k=115 rating=63A
    cable thin size=1.5mm2 k=115 rating=17A
    breaker hut model=feeder set=quick cable=thick
    breaker pump under=hut model=D16 set=slow cable=thin
    breaker lights under=hut model=B10 set=fixed cable=thin
    arrangement winter
      fault hut 800A 900A
      fault pump 200A 280A
      fault lights 200A 400A
    """
  expect_output("suggest", study, 1, """
    Suggested settings, for review: 1
      Set hut to delayed (now quick).

    Findings: 3 now, and 2 with these settings, as follows.

    Blackouts: 1
      With winter, a fault below pump may trip hut and cut off every circuit.
        Faults of 200 A to 280 A.
        Worst at 200 A: pump may take 2.18 s, and hut may trip in 80 ms.

    Unprotected: 1
      With winter, a fault below pump may overheat its cable, thin.
        Faults of 200 A to 280 A.
        Worst at 280 A: pump may take 1.42 s, and the cable lasts 380 ms.

    Pairs passed: 1 of 2, with a margin of 0 s
    Cables protected: 2 of 3
    Currents evaluated: 504

    """)
}

test "a breaker that saves a cable below it may be slowed further if the lower one is made safe" {
  study = """
    model feeder
      position quick curve=instant rating=50A
      position patient curve=patient rating=50A
    model two-speed
      position slow curve=D rating=16A
      position fast curve=B rating=16A
    cable thick size=16mm2 k=115 rating=63A
    cable thin size=1.5mm2 k=115 rating=17A
    breaker hut model=feeder set=quick cable=thick
    breaker pump under=hut model=two-speed set=slow cable=thin
    arrangement winter
      fault hut 800A 900A
      fault pump 200A 280A
    """
  expect_output("suggest", study, 0, """
    Suggested settings, for review: 2
      Set hut to patient (now quick).
      Set pump to fast (now slow).

    Findings: 2 now, and none with these settings.

    Pairs passed: 1 of 1, with a margin of 0 s
    Cables protected: 2 of 2
    Currents evaluated: 201

    """)
}

test "a breaker that keeps an overload off a cable below it isn't raised" {
  study = """
    model feeder
      position 16A curve=instant rating=16A
      position 63A curve=delayed rating=63A
    model B20
      position fixed curve=B rating=20A
    cable thick size=16mm2 k=115 rating=63A
    cable thin size=1.5mm2 k=115 rating=17A
    breaker hut model=feeder set=16A cable=thick
    breaker heater under=hut model=B20 set=fixed cable=thin
    arrangement winter
      fault hut 800A 900A
      fault heater 200A 280A
    """
  expect_output("suggest", study, 1, """
    Suggested settings, for review: 0

    Findings: 2 now, and 2 with these settings, as follows.

    Blackouts: 1
      With winter, a fault below heater may trip hut and cut off every circuit.
        Faults of 200 A to 280 A.
        Worst at 200 A: heater may take 17.1 ms, and hut may trip in 10 ms.

    Unprotected: 1
      An overload below heater may overheat its cable, thin.
        heater is rated 20 A, which is above the cable's 17 A.

    Pairs passed: 0 of 1, with a margin of 0 s
    Cables protected: 1 of 2
    Currents evaluated: 202

    """)
}

test "a breaker that's all that would trip for a fault with no cable isn't raised" {
  study = """
    model feeder
      position 50A curve=instant rating=50A
      position 100A curve=instant rating=100A
    model D63
      position fixed curve=D rating=63A
    cable wide size=35mm2 k=115 rating=110A
    breaker hut model=feeder set=50A cable=wide
    breaker winch under=hut model=D63 set=fixed
    arrangement winter
      fault hut 800A 900A
      fault winch 75A 85A
    """
  expect_output("suggest", study, 1, """
    Suggested settings, for review: 0

    Findings: 2 now, and 2 with these settings, as follows.

    Blackouts: 1
      With winter, a fault below winch may trip hut and cut off every circuit.
        Faults of 75 A to 85 A.
        Worst at 75 A: winch may never trip, and hut may trip in 909 s.

    Unprotected: 1
      With winter, a fault below winch may not trip it.
        Faults of 75 A to 85 A.
        Worst at 75 A: winch may never trip.

    Pairs passed: 0 of 1, with a margin of 0 s
    Cables protected: 1 of 1 (none is given for 1 breaker)
    Currents evaluated: 109

    """)
}
