// Draws a figure as an SVG picture, on log-log paper.
import markup
import ./axis { Range }
import ./curve { Corner }
import ./equipment { Band, Cable }
import ./figure { Dot, Figure, Strip }
import ./units { Microamps }

const left = 80.0
const top = 50.0
const width = 640.0
const height = 520.0
const row_height = 22.0
const legend_left = left + width + 20.0
const legend_char_width = 8.0

// Okabe and Ito's colors, which people with color blindness can tell apart.
const band_colors: List<Text> = ["#0072b2", "#e69f00", "#009e73", "#cc79a7", "#56b4e9"]
const fault_color = "#c8c8c8"
const overlap_color = "#d7191c"
const exposure_color = "#222222"
const start_color = "#000000"

fn px(value: F64) -> Text { value.to_fixed(1) }

// These two are measured from the plot's top left corner.
fn x_of(shown: Figure, current: Microamps) -> F64 {
  shown.currents.fraction(units.to_float(current)) * width
}

fn y_of(shown: Figure, seconds: F64) -> F64 { (1.0 - shown.times.fraction(seconds)) * height }

fn label(x: F64, y: F64, anchor: Str, text: Str) -> Html {
  "<text x='{px(x)}' y='{px(y)}' text-anchor='{anchor}'>{text}</text>\n"
}

fn box(x: F64, y: F64, wide: F64, high: F64, color: Str) -> Html {
  "<rect x='{px(x)}' y='{px(y)}' width='{px(wide)}' height='{px(high)}' fill='{color}'></rect>\n"
}

// The rules at 1 to 9 times each power of ten, and the scales' labels.
fn paper(shown: Figure) -> List<Html> {
  var parts = List<Html>()
  for decade in shown.currents.low..=shown.currents.high {
    for times in 1..(if decade == shown.currents.high { 2 } else { 10 }) {
      x = left + shown.currents.fraction(F64(times) * 10.0.powi(decade)) * width
      parts.push(box(x - 0.5, top, 1.0, height, rule_color(times)))
      if times == 1 {
        parts.push(label(x, top + height + 18.0, "middle", figure.current_label(decade)))
      }
    }
  }

  for decade in shown.times.low..=shown.times.high {
    for times in 1..(if decade == shown.times.high { 2 } else { 10 }) {
      y = top + y_of(shown, F64(times) * 10.0.powi(decade))
      parts.push(box(left, y - 0.5, width, 1.0, rule_color(times)))
      if times == 1 {
        parts.push(label(left - 8.0, y + 4.0, "end", figure.time_label(decade)))
      }
    }
  }

  parts
}

fn rule_color(times: Int) -> Str {
  if times == 1 { "#bbbbbb" } else { "#eeeeee" }
}

fn point(shown: Figure, corner: Corner) -> Text {
  "{px(x_of(shown, corner.current))},{px(y_of(shown, units.to_float(corner.time)))}"
}

// Goes down the earliest edge and back up the latest. Each edge rises off the top of the plot at
// its first corner, since the breaker doesn't trip below that.
fn band_shape(shown: Figure, band: Band, color: Str) -> Html {
  var points: List<Text> = ["{px(x_of(shown, band.earliest.first().current))},-5"]
  for corner in band.earliest.corners { points.push(point(shown, corner)) }
  for corner in reverse band.latest.corners { points.push(point(shown, corner)) }
  points.push("{px(x_of(shown, band.latest.first().current))},-5")
  "<polygon points='{points.join(" ")}' fill='{color}' fill-opacity='0.35' stroke='{color}' stroke-width='1.5'></polygon>\n"
}

fn cable_line(shown: Figure, cable: Cable) -> Html {
  ends = [0.0, 1.0].map(fraction => {
    seconds = (cable.one_second_amps() / shown.currents.value_at(fraction)).powi(2)
    "{px(fraction * width)},{px(y_of(shown, seconds))}"
  })

  "<polyline points='{ends.join(" ")}' fill='none' stroke='{exposure_color}' stroke-width='2' stroke-dasharray='8 5'></polyline>\n"
}

// It's drawn outside the plot's own frame, which would cut off one that's on an edge.
fn dot(shown: Figure, start: Dot) -> Html {
  (x, y) = (left + x_of(shown, start.current), top + y_of(shown, units.to_float(start.time)))
  "<circle cx='{px(x)}' cy='{px(y)}' r='4' fill='{start_color}' stroke='#ffffff'></circle>\n"
}

// A range of one current is widened so that it can be seen.
fn bar(shown: Figure, range: Range, y: F64, high: F64, color: Str) -> Html {
  (from, to) = (x_of(shown, range.low), x_of(shown, range.high))
  box(left + from - 1.0, y, to - from + 2.0, high, color)
}

fn strip_parts(shown: Figure, strip: Strip, y: F64) -> List<Html> {
  var parts: List<Html> = [
    bar(shown, strip.faults, y, 16.0, fault_color),
    label(legend_left, y + 12.0, "start", strip.name),
  ]
  for range in strip.overlaps { parts.push(bar(shown, range, y, 8.0, overlap_color)) }
  for range in strip.exposures { parts.push(bar(shown, range, y + 8.0, 8.0, exposure_color)) }
  parts
}

fn band_color(layer: Size) -> Str { band_colors[layer % band_colors.size] }

// What's drawn within the plot's own frame.
fn curves(shown: Figure) -> List<Html> {
  var parts = List<Html>()
  for index, layer in shown.layers { parts.push(band_shape(shown, layer.band, band_color(index))) }
  if shown.cable is some(cable) { parts.push(cable_line(shown, cable)) }
  parts
}

data Key { color: Text, text: Text }

// There's a row for each key to a color, and then one for each note about another kind of mark.
data Legend { keys: List<Key>, notes: List<Text> }

fn Legend.new(shown: Figure) -> Legend {
  var keys = List<Key>(), notes = List<Text>()
  for index, layer in shown.layers {
    keys.push(Key { color: band_color(index), text: layer.label })
  }

  keys.extend([
    Key { color: fault_color, text: "fault currents" },
    Key { color: overlap_color, text: "overlap" },
    Key { color: exposure_color, text: "unprotected" },
  ])

  if shown.cable is some(cable) { notes.push("dashes: limit of {cable.name}") }
  if not shown.starts.is_empty() { notes.push("dots: starts that it carries") }
  Legend { keys, notes }
}

fn row_top(row: Size) -> F64 { top + F64(row) * row_height }

fn note_label(row: Size, text: Str) -> Html {
  label(legend_left, row_top(row) + 12.0, "start", text)
}

fn legend_parts(shown: Figure, legend: Legend) -> List<Html> {
  var parts = List<Html>()
  for row, key in legend.keys {
    parts.push(box(legend_left, row_top(row), 14.0, 14.0, key.color))
    parts.push(label(legend_left + 22.0, row_top(row) + 12.0, "start", key.text))
  }

  // This shows nothing. It's only here so that a saved picture stays the same to the byte.
  if shown.cable is none { parts.push(note_label(legend.keys.size, "")) }
  for at, note in legend.notes { parts.push(note_label(legend.keys.size + at, note)) }
  parts
}

// Where the strips begin, and the size of the whole picture.
data Layout { strips_top: F64, wide: F64, high: F64 }

// The strips go below both the plot and the legend, which has room for a note even if there's none.
// Their names are in the legend's column.
fn Layout.new(shown: Figure, legend: Legend) -> Layout {
  strips_top = max(row_top(legend.keys.size + max(legend.notes.size, 1)), top + height + 32.0)
  texts = legend.keys.map(key => key.text) + legend.notes + shown.strips.map(strip => strip.name)
  longest = texts.map(text => text.char_count()).max() else panic("there's always a key")
  Layout {
    strips_top,
    wide: legend_left + 30.0 + F64(longest) * legend_char_width,
    high: strips_top + F64(shown.strips.size) * row_height + 10.0,
  }
}

pub fn draw(shown: Figure) -> Text {
  legend = Legend(shown)
  Layout { strips_top, wide, high } = Layout(shown, legend)
  var outside = legend_parts(shown, legend)
  for start in shown.starts { outside.push(dot(shown, start)) }
  for row, strip in shown.strips {
    outside.append(strip_parts(shown, strip, strips_top + F64(row) * row_height))
  }

  picture: Html = """
    <svg xmlns='http://www.w3.org/2000/svg' width='{px(wide)}' height='{px(high)}' font-family='sans-serif' font-size='13'>
    <title>{shown.title}</title>
    {box(0.0, 0.0, wide, high, "#ffffff")}<text x='{px(left)}' y='32' font-size='18'>{shown.title}</text>
    {paper(shown)}<svg x='{px(left)}' y='{px(top)}' width='{px(width)}' height='{px(height)}'>
    {curves(shown)}</svg>
    {outside}</svg>

    """
  picture.xml()
}
