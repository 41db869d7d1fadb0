import ./full_sweep
import ./reader
import ./samples
import ./zone

fn figure_of(study: Str) -> Figure {
  site = reader.read(study)
  last = site.breakers.size - 1
  Figure(site, last, full_sweep.judge(site, last, zone.grid_for(site, 1)))
}

test "a strip shows every finding, however narrow it is" (seed: Int) {
  shown = figure_of(samples.study(seed))
  for strip in shown.strips {
    text = strip_text(shown, strip)
    expect draw(shown).contains(text)
    expect (text.has('X') or text.has('#')) == not strip.overlaps.is_empty()
    expect (text.has('!') or text.has('#')) == not strip.exposures.is_empty()
  }
}

test "the smallest and largest quantities can be drawn" {
  (low, high) = each(("0.000001A", "0.000001A"), ("0.000001A", "1000kA"), ("1000kA", "1000kA"))
  (slow, fast) = each(("0.001ms", "0.001ms"), ("1000000s", "0.001ms"), ("1000000s", "1000000s"))
  shown = figure_of("""
    curve c
      earliest {low} {slow}, {high} {fast}
      latest {low} {slow}, {high} {fast}
    model m
      position p curve=c rating={low}
    breaker b model=m set=p
    arrangement a
      fault b {low} {high}
    """)
  expect draw(shown).contains("= a\n")
}

fn figure_with_start(start: Str) -> Figure {
  figure_of("""
    curve c
      earliest 10A 100s, 1000kA 10ms
      latest 100A 100s, 1000kA 1s
    model m
      position p curve=c rating=10A
    breaker b model=m set=p
      start {start}
    arrangement a
      fault b 100A 1kA
    """)
}

test "a start is marked where the scales say, and the legend explains it" {
  // The scales run from 10 A to 1 kA, and from 10 ms to 100 s.
  lines = draw(figure_with_start("110A 1.1s")).lines().map(line => Text(line))
  expect lines[2 + 11].starts_with("      1 s |") and lines[2 + 11].find('*') == gutter + 1 + 34
  expect lines.has("  * a start that it carries")
  expect not draw(figure_of(samples.polar_base)).has('*')
}

test "the scales widen to hold a start, even on their very ends" {
  (current, time) = (10.pow(each(0..=12)), 10.pow(each(0..=12)))
  nudge = each(-1, 0, 1)
  (amps, seconds) =
    (Microamps.of(current + nudge) else return, Microamps.of(time + nudge) else return)
  text = draw(
    figure_with_start("{units.to_float(amps).to_fixed(6)}A {units.to_float(seconds).to_fixed(6)}s")
  )
  expect text.count("*") == 2
}
