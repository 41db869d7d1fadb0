import ./full_sweep
import ./reader
import ./zone

// The scales run from 10 A to 1 kA, and from 10 ms to 100 s.
const study = """
  curve c
    earliest 10A 100s, 100A 1s, 100A 10ms, 1kA 10ms
    latest 100A 100s, 1kA 1s
  model m
    position p curve=c rating=10A
  cable wire size=1mm2 k=100 rating=100A
  breaker main model=m set=p
  breaker <a&b> under=main model=m set=p cable=wire
  arrangement only
    fault main 100A 1kA
    fault <a&b> 100A 1kA
  """

fn picture(text: Str = study, index: Size = 1) -> Text {
  site = reader.read(text)
  draw(Figure(site, index, full_sweep.judge(site, index, zone.grid_for(site, 1))))
}

test "bands, the cable's limit and findings are where the scales say" {
  text = picture()
  band = "0.0,-5 0.0,0.0 320.0,260.0 320.0,520.0 640.0,520.0 640.0,260.0 320.0,0.0 320.0,-5"
  expect text.count("<polygon points='{band}'") == 2
  expect text.contains("<polyline points='0.0,0.0 640.0,520.0'")
  expect text.contains(
    "<rect x='399.0' y='602.0' width='322.0' height='8.0' fill='{overlap_color}'>"
  )
  expect text.contains(
    "<rect x='399.0' y='610.0' width='322.0' height='8.0' fill='{exposure_color}'>"
  )
}

expect picture().contains("Faults below &lt;a&amp;b&gt;") and not picture().contains("<a&b>")

test "a dot marks each start that the breaker carries, at the current through it" {
  started = study
    .replace("set=p\n", "set=p load=90A\nstart 1kA 10ms\n")
    .replace("cable=wire", "cable=wire\nstart 10A 1s")
  (upper, lower) = (picture(started, 0), picture(started, 1))
  expect lower.count("<circle") == 1 and lower.contains("<circle cx='80.0' cy='310.0'")
  expect upper.count("<circle") == 2 and upper.contains("<circle cx='400.0' cy='310.0'")
  expect upper.contains("<circle cx='720.0' cy='570.0'")
  expect lower.contains("dots: starts") and not picture().contains("dots")
}

// Returns the text of each note in the legend, with where it is.
fn notes_in(text: Str) -> List<Text> {
  text.lines().filter_map(line => {
    note = try line.strip_prefix("<text x='{px(legend_left)}' y=")
    if note.contains("only") { none } else { note.replace(" text-anchor='start'", "") }
  })
}

test "the legend's notes follow its keys, the cable's first" {
  started = study.replace("cable=wire", "cable=wire\nstart 10A 1s")
  expect notes_in(picture()) == ["'172.0'>dashes: limit of wire</text>"]
  expect notes_in(picture(started))
    == ["'172.0'>dashes: limit of wire</text>", "'194.0'>dots: starts that it carries</text>"]

  // Main has no cable, and one key fewer.
  expect notes_in(picture(study, 0)) == ["'150.0'></text>"]
  expect notes_in(picture(started, 0))
    == ["'150.0'></text>", "'150.0'>dots: starts that it carries</text>"]
}
