import ./curve { Corner }
import ./plain

// A curve that starts at one current, drops from 10 s to 10 ms at another, and ends at 1000.
fn step_curve(start: Microamps, drop: Microamps) -> Curve {
  Curve {
    corners: [
      Corner { current: start, time: 10_000_000 },
      Corner { current: drop, time: 10_000_000 },
      Corner { current: drop, time: 10_000 },
      Corner { current: 1000, time: 10_000 },
    ],
  }
}

fn crossing(earliest: Curve, latest: Curve) -> Microamps? {
  Band { earliest, latest }.find_crossing()
}

test "a band's edges may meet, but not cross" {
  expect crossing(step_curve(10, 50), step_curve(14, 100)) is none
  expect crossing(step_curve(10, 50), step_curve(10, 50)) is none
  expect crossing(step_curve(14, 50), step_curve(10, 100)) == 10
  expect crossing(step_curve(10, 100), step_curve(14, 50)) == 51  // No corner shows this one.
}

test "a cable's times match the plain version's" (area: Millionths, k: Millionths) {
  cable = Cable { name: "any", area, k, rating: 1 }
  tested = axis.grid(axis.Range { low: 1, high: 1_000_000_000_000 }, 7)
  for i, time in cable.withstand_times(tested) {
    expect plain.agrees(time, plain.withstand_time(cable, tested.currents[i]), sweep.cable_rounding)
  }
}

test "the thinnest and thickest cables' times fit" {
  size: Millionths = each(1, 1_000_000_000_000)
  cable = Cable { name: "any", area: size, k: size, rating: 1 }
  tested = axis.of([1, 1_000_000_000_000])
  for i, time in cable.withstand_times(tested) {
    expect plain.agrees(time, plain.withstand_time(cable, tested.currents[i]), sweep.cable_rounding)
  }
}

test "2.5 mm2 of copper in PVC takes 287.5 A for one second" {
  cable = Cable { name: "any", area: 2_500_000, k: 115_000_000, rating: 1 }
  expect plain.agrees(cable.withstand_times(axis.of([287_500_000]))[0], 1.0)
}

// What a cable that's rated at 100 makes of a breaker.
fn overload_of(rating: Microamps, sure_to_trip: Microamps) -> Overload? {
  band = Band { earliest: step_curve(rating, 500), latest: step_curve(sure_to_trip, 500) }
  Cable { name: "any", area: 1, k: 1, rating: 100 }.overload(Position { name: "any", rating, band })
}

test overload_of {
  100, 145 => none
  101, 130 => :rated_too_high
  100, 146 => :trips_too_late
}
