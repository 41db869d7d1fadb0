// When a cable is reported, and what `suggest` does about it, or about a breaker that has none.
import server/scenarios
import /src/main { with_tool }
import /src/samples { polar_base, thin_link }
import ./stage { expect_output, run_changed, run_on_file }

with scenarios

test "overloads and faults that never trip are explained" {
  (from, to, explanation) = each(
    ("rating=20A", "rating=9A", "wire.\n    main is rated 10 A, which is above the cable's 9 A.\n"),
    (
      "1.4x",
      "3x",
      "main is only sure to trip at 30 A, which is over 1.45 times the cable's 20 A.\n",
    ),
    ("100A 100A", "13A 13A", "Worst at 13 A: main may never trip, and the cable lasts 489 s.\n"),
    (
      " cable=wire\narrangement only\n  fault main 100A",
      "\narrangement only\nfault main 13A",
      "a fault below main may not trip it.\n",
    ),
  )
  with_tool(() => {
    result = run_changed("check", from, to)
    expect result.exit_code == 1 and result.stdout.starts_with("Unprotected: 1\n")
    expect result.stdout.contains(explanation)
  })
}

test "a cable that a fault further down would overheat isn't called protected" {
  with_tool(() => {
    result = run_on_file("check", thin_link)
    expect result.exit_code == 1
    expect result.stdout.starts_with("""
      Unprotected further up: 1
        With only, a fault below pump may overheat the cable of hut, link.
          Faults of 185.8 A to 280 A.
          Worst at 280 A: pump may take 1.42 s, and the cable lasts 1.05 s.

      Pairs passed: 1 of 1, with a margin of 0 s
      Cables protected: 1 of 2
      """)
    expect run_on_file("draw", thin_link, "pump").stdout.contains("==!!!!!!! only")
  })
}

test "a cable may be unprotected both from an overload and from a fault further down" {
  study = """
    curve lax
      earliest 1.05x 2h, 12x 3s, 12x 30ms, 25kA 30ms
      latest 1.6x 2h, 14x 4s, 14x 50ms, 25kA 50ms
    model feeder
      position fixed curve=lax rating=24A
    model D16
      position fixed curve=D rating=16A
    cable link size=2.5mm2 k=115 rating=24A
    cable long-run size=10mm2 k=115 rating=57A
    breaker hut model=feeder set=fixed cable=link
    breaker pump under=hut model=D16 set=fixed cable=long-run
    arrangement winter
      fault hut 500A 900A
      fault pump 150A 280A
    """
  expect_output("check", study, 1, """
    Unprotected: 1
      An overload below hut may overheat its cable, link.
        hut is only sure to trip at 38.4 A, which is over 1.45 times the cable's 24 A.

    Unprotected further up: 1
      With winter, a fault below pump may overheat the cable of hut, link.
        Faults of 185.8 A to 280 A.
        Worst at 280 A: pump may take 1.42 s, and the cable lasts 1.05 s.

    Pairs passed: 1 of 1, with a margin of 0 s
    Cables protected: 1 of 2
    Currents evaluated: 532

    """)
}

test "a breaker that no position can make safe is left alone, and still reported" {
  with_tool(() => {
    result = run_changed("suggest", "rating=20A", "rating=9A")
    expect result.exit_code == 1
    expect result.stdout.starts_with("""
      Suggested settings, for review: 0

      Findings: 1 now, and 1 with these settings, as follows.

      Unprotected: 1
      """)
  })
}

test "a suggestion owns up to a lower rating, and to an overlap that it adds" {
  // The feeders have to come down to 50 A for their cables, and no such position has a delay.
  study = polar_base
    .replace("16mm2  k=143 rating=80A", "16mm2 k=143 rating=55A")
    .replace("load=55A", "")
    .replace("50A/0.1s    curve=delay-100", "50A/quick curve=instant")
  with_tool(() => {
    result = run_on_file("suggest", study)
    expect result.exit_code == 1
    expect result.stdout.contains("""
      Set living to 50A/instant (now 63A/0.1s).
          No load is given for it. Check that 50 A is enough.
      """)
    expect result.stdout.contains(
      "living may trip in 10 ms.\n    The suggested settings add this one.\n"
    )
  })
}

test "a breaker with no cable isn't given a higher rating" {
  study = """
    model feeder
      position 16A curve=B rating=16A
      position 200A curve=B rating=200A
    model B10
      position fixed curve=B rating=10A
    breaker hut model=feeder set=16A
    breaker lights under=hut model=B10 set=fixed
    arrangement winter
      fault hut 800A 900A
      fault lights 200A 400A
    """
  expect_output("suggest", study, 1, """
    Suggested settings, for review: 0

    Findings: 1 now, and 1 with these settings, as follows.

    Blackouts: 1
      With winter, a fault below lights may trip hut and cut off every circuit.
        Faults of 200 A to 400 A.
        Worst at 200 A: lights may take 15.3 ms, and hut may trip in 3.26 ms.

    Pairs passed: 0 of 1, with a margin of 0 s
    Cables protected: 0 of 0 (none is given for 2 breakers)
    Currents evaluated: 358

    """)
}

test "a change to a breaker with no cable comes with a warning" {
  study = """
    model feeder
      position 63A/quick curve=instant rating=63A
      position 100A/delayed curve=delayed rating=100A
      position 50A/delayed curve=delayed rating=50A
    model B10
      position fixed curve=B rating=10A
    breaker hut model=feeder set=63A/quick
    breaker lights under=hut model=B10 set=fixed
    arrangement winter
      fault hut 800A 900A
      fault lights 200A 400A
    """
  expect_output("suggest", study, 0, """
    Suggested settings, for review: 1
      Set hut to 50A/delayed (now 63A/quick).
        No load is given for it. Check that 50 A is enough.
        No cable is given for it. Check that what it feeds is still protected.

    Findings: 1 now, and none with these settings.

    Pairs passed: 1 of 1, with a margin of 0 s
    Cables protected: 0 of 0 (none is given for 2 breakers)
    Currents evaluated: 359

    """)
}
