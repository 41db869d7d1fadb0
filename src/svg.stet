// Draws a figure as an SVG picture, on log-log paper.
import markup
import ./axis { Range }
import ./curve { Corner }
import ./equipment { Band, Cable }
import ./figure { Dot, Figure, Strip }
import ./units { Microamps }

const left = 80.0
const top = 50.0
const width = 640.0
const height = 520.0
const row_height = 22.0
const legend_left = left + width + 20.0
const legend_char_width = 8.0

// Okabe and Ito's colors, which people with color blindness can tell apart.
const band_colors: List<Text> = ["#0072b2", "#e69f00", "#009e73", "#cc79a7", "#56b4e9"]
const fault_color = "#c8c8c8"
const overlap_color = "#d7191c"
const exposure_color = "#222222"
const start_color = "#000000"

fn px(value: F64) -> Text { value.to_fixed(1) }

// These two are measured from the plot's top left corner.
fn x_of(shown: Figure, current: Microamps) -> F64 {
  shown.currents.fraction(units.to_float(current)) * width
}

fn y_of(shown: Figure, seconds: F64) -> F64 { (1.0 - shown.times.fraction(seconds)) * height }

fn label(x: F64, y: F64, anchor: Str, text: Str) -> Html {
  "<text x='{px(x)}' y='{px(y)}' text-anchor='{anchor}'>{text}</text>\n"
}

fn box(x: F64, y: F64, wide: F64, high: F64, color: Str) -> Html {
  "<rect x='{px(x)}' y='{px(y)}' width='{px(wide)}' height='{px(high)}' fill='{color}'></rect>\n"
}

// The rules at 1 to 9 times each power of ten, and the scales' labels.
fn paper(shown: Figure) -> List<Html> {
  var parts = List<Html>()
  for decade in shown.currents.low..=shown.currents.high {
    for times in 1..(if decade == shown.currents.high { 2 } else { 10 }) {
      x = left + shown.currents.fraction(F64(times) * 10.0.powi(decade)) * width
      parts.push(box(x - 0.5, top, 1.0, height, rule_color(times)))
      if times == 1 {
        parts.push(label(x, top + height + 18.0, "middle", figure.current_label(decade)))
      }
    }
  }

  for decade in shown.times.low..=shown.times.high {
    for times in 1..(if decade == shown.times.high { 2 } else { 10 }) {
      y = top + y_of(shown, F64(times) * 10.0.powi(decade))
      parts.push(box(left, y - 0.5, width, 1.0, rule_color(times)))
      if times == 1 {
        parts.push(label(left - 8.0, y + 4.0, "end", figure.time_label(decade)))
      }
    }
  }

  parts
}

fn rule_color(times: Int) -> Str {
  if times == 1 { "#bbbbbb" } else { "#eeeeee" }
}

fn point(shown: Figure, corner: Corner) -> Text {
  "{px(x_of(shown, corner.current))},{px(y_of(shown, units.to_float(corner.time)))}"
}

// Goes down the earliest edge and back up the latest. Each edge rises off the top of the plot at
// its first corner, since the breaker doesn't trip below that.
fn band_shape(shown: Figure, band: Band, color: Str) -> Html {
  var points: List<Text> = ["{px(x_of(shown, band.earliest.first().current))},-5"]
  for corner in band.earliest.corners { points.push(point(shown, corner)) }
  for corner in reverse band.latest.corners { points.push(point(shown, corner)) }
  points.push("{px(x_of(shown, band.latest.first().current))},-5")
  "<polygon points='{points.join(" ")}' fill='{color}' fill-opacity='0.35' stroke='{color}' stroke-width='1.5'></polygon>\n"
}

fn cable_line(shown: Figure, cable: Cable) -> Html {
  ends = [0.0, 1.0].map(fraction => {
    seconds = (cable.one_second_amps() / shown.currents.value_at(fraction)).powi(2)
    "{px(fraction * width)},{px(y_of(shown, seconds))}"
  })

  "<polyline points='{ends.join(" ")}' fill='none' stroke='{exposure_color}' stroke-width='2' stroke-dasharray='8 5'></polyline>\n"
}

// It's drawn outside the plot's own frame, which would cut off one that's on an edge.
fn dot(shown: Figure, start: Dot) -> Html {
  (x, y) = (left + x_of(shown, start.current), top + y_of(shown, units.to_float(start.time)))
  "<circle cx='{px(x)}' cy='{px(y)}' r='4' fill='{start_color}' stroke='#ffffff'></circle>\n"
}

// A range of one current is widened so that it can be seen.
fn bar(shown: Figure, range: Range, y: F64, high: F64, color: Str) -> Html {
  (from, to) = (x_of(shown, range.low), x_of(shown, range.high))
  box(left + from - 1.0, y, to - from + 2.0, high, color)
}

fn strip_parts(shown: Figure, strip: Strip, y: F64) -> List<Html> {
  var parts: List<Html> = [
    bar(shown, strip.faults, y, 16.0, fault_color),
    label(legend_left, y + 12.0, "start", strip.name),
  ]
  for range in strip.overlaps { parts.push(bar(shown, range, y, 8.0, overlap_color)) }
  for range in strip.exposures { parts.push(bar(shown, range, y + 8.0, 8.0, exposure_color)) }
  parts
}

pub fn draw(shown: Figure) -> Text {
  var curves = List<Html>(), keys = List<(Text, Text)>()
  for index, layer in shown.layers {
    color = band_colors[index % band_colors.size]
    curves.push(band_shape(shown, layer.band, color))
    keys.push((color, layer.label))
  }

  if shown.cable is some(cable) { curves.push(cable_line(shown, cable)) }
  keys.extend([
    (fault_color, "fault currents"),
    (overlap_color, "overlap"),
    (exposure_color, "unprotected"),
  ])

  var notes = List<Html>(), y = top
  for (color, text) in keys {
    notes.extend([
      box(legend_left, y, 14.0, 14.0, color),
      label(legend_left + 22.0, y + 12.0, "start", text),
    ])
    y += row_height
  }

  cable_note = if shown.cable is some(cable) { "dashes: limit of {cable.name}" } else { Text("") }
  notes.push(label(legend_left, y + 12.0, "start", cable_note))
  start_note = if shown.starts.is_empty() { Text("") } else { "dots: starts that it carries" }
  if not shown.starts.is_empty() {
    if shown.cable is not none { y += row_height }
    notes.push(label(legend_left, y + 12.0, "start", start_note))
    for start in shown.starts { notes.push(dot(shown, start)) }
  }

  y = max(y + row_height, top + height + 32.0)
  for strip in shown.strips {
    notes.append(strip_parts(shown, strip, y))
    y += row_height
  }

  texts = keys.map(key => key.1) + shown.strips.map(strip => strip.name) + [cable_note, start_note]
  longest = texts.map(text => text.char_count()).max() else panic("there's always a key")
  (wide, high) = (legend_left + 30.0 + F64(longest) * legend_char_width, y + 10.0)
  picture: Html = """
    <svg xmlns='http://www.w3.org/2000/svg' width='{px(wide)}' height='{px(high)}' font-family='sans-serif' font-size='13'>
    <title>{shown.title}</title>
    {box(0.0, 0.0, wide, high, "#ffffff")}<text x='{px(left)}' y='32' font-size='18'>{shown.title}</text>
    {paper(shown)}<svg x='{px(left)}' y='{px(top)}' width='{px(width)}' height='{px(height)}'>
    {curves}</svg>
    {notes}</svg>

    """
  picture.xml()
}
