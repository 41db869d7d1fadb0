import ./check
import ./reader
import ./samples
import ./zone

fn figure_of(study: Str) -> Figure {
  site = reader.read(study)
  last = site.breakers.size - 1
  Figure(site, last, check.judge(site, last, zone.grid_for(site, 1)))
}

test "a strip shows every finding, however narrow it is" (seed: Int) {
  shown = figure_of(samples.study(seed))
  for strip in shown.strips {
    text = strip_text(shown, strip)
    expect draw(shown).contains(text)
    expect (text.has('X') or text.has('#')) == not strip.overlaps.is_empty()
    expect (text.has('!') or text.has('#')) == not strip.exposures.is_empty()
  }
}

test "the smallest and largest quantities can be drawn" {
  (low, high) = each(("0.000001A", "0.000001A"), ("0.000001A", "1000kA"), ("1000kA", "1000kA"))
  (slow, fast) = each(("0.001ms", "0.001ms"), ("1000000s", "0.001ms"), ("1000000s", "1000000s"))
  shown = figure_of("""
    curve c
      earliest {low} {slow}, {high} {fast}
      latest {low} {slow}, {high} {fast}
    model m
      position p curve=c rating=1A
    breaker b model=m set=p
    arrangement a
      fault b {low} {high}
    """)
  expect draw(shown).contains("= a\n")
}
