import ./check
import ./reader
import ./zone

// The scales run from 10 A to 1 kA, and from 10 ms to 100 s.
const study = """
  curve c
    earliest 10A 100s, 100A 1s, 100A 10ms, 1kA 10ms
    latest 100A 100s, 1kA 1s
  model m
    position p curve=c rating=10A
  cable wire size=1mm2 k=100 rating=100A
  breaker main model=m set=p
  breaker <a&b> under=main model=m set=p cable=wire
  arrangement only
    fault main 100A 1kA
    fault <a&b> 100A 1kA
  """

fn picture() -> Text {
  site = reader.read(study)
  draw(Figure(site, 1, check.judge(site, 1, zone.grid_for(site, 1))))
}

test "bands, the cable's limit and findings are where the scales say" {
  text = picture()
  band = "0.0,-5 0.0,0.0 320.0,260.0 320.0,520.0 640.0,520.0 640.0,260.0 320.0,0.0 320.0,-5"
  expect text.count("<polygon points='{band}'") == 2
  expect text.contains("<polyline points='0.0,0.0 640.0,520.0'")
  expect text.contains(
    "<rect x='399.0' y='602.0' width='322.0' height='8.0' fill='{overlap_color}'>"
  )
  expect text.contains(
    "<rect x='399.0' y='610.0' width='322.0' height='8.0' fill='{exposure_color}'>"
  )
}

expect picture().contains("Faults below &lt;a&amp;b&gt;") and not picture().contains("<a&b>")
