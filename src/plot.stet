// Draws a figure in characters. A cell is filled if a band passes through any part of it, so bands
// that are apart may share a cell. The strips under the plot have the check's own findings.
import ./axis { Axis, Range }
import ./figure { Figure, Scale, Strip }
import ./sweep
import ./units { Microamps }

const width = 66
const height = 24
const gutter = 10
const band_marks = "123456789"  // Any deeper layers share the last one.

// Returns the cell that a value falls in, or one just off the scale if it's outside.
fn cell(scale: Scale, value: F64, cells: Int) -> Int {
  fraction = scale.fraction(value)
  if fraction == 1.0 {
    cells - 1
  } else {
    (fraction * F64(cells)).floor().to_int_clamped(-1, cells)
  }
}

fn column_of(shown: Figure, current: Microamps) -> Int {
  cell(shown.currents, units.to_float(current), width)
}

// Returns the currents at a column's two sides.
fn sides(shown: Figure, column: Int) -> Axis {
  axis.of([column, column + 1].map(side => {
    amps = shown.currents.value_at(F64(side) / F64(width))
    Microamps((amps * 1e6).round().to_int_clamped(1, units.million * units.million))
  }))
}

// Marks a column's cells from the fastest time at its right side to the slowest at its left.
fn shade(edit cells: [u8], times: Scale, earliest: [F32], latest: [F32], mark: u8) {
  bottom = cell(times, F64(earliest[earliest.size - 1]), height)
  top = cell(times, F64(latest[0]), height)
  for row in max(bottom, 0)..=min(top, height - 1) {
    cells[row] = if cells[row] == ' ' { mark } else { '+' }
  }
}

fn band_mark(layer: Size) -> u8 { band_marks[min(layer, band_marks.size - 1)] }

// Returns a column's cells from the bottom up.
fn column_cells(shown: Figure, column: Int) -> List<u8> {
  var cells = List.filled(height, u8(' '))
  tested = sides(shown, column)
  for index, layer in shown.layers {
    if tested.currents[tested.size() - 1] > layer.band.reach() { continue }
    earliest = sweep.trip_times(layer.band.earliest, :earliest, tested)
    latest = sweep.trip_times(layer.band.latest, :latest, tested)
    shade(edit cells, shown.times, earliest, latest, band_mark(index))
  }

  if shown.cable is some(cable) {
    row = cell(shown.times, F64(cable.withstand_times(tested)[0]), height)
    if 0 <= row < height { cells[row] = '\\' }
  }

  cells
}

fn covers(shown: Figure, ranges: [Range], column: Int) -> Bool {
  ranges.any(range => column_of(shown, range.low) <= column <= column_of(shown, range.high))
}

fn strip_text(shown: Figure, strip: Strip) -> Text {
  marks = List.filled_by(
    width,
    column => strip_mark(
      covers(shown, [strip.faults], column),
      covers(shown, strip.overlaps, column),
      covers(shown, strip.exposures, column),
    ),
  )
  "{" ".repeat(gutter + 1)}{marks.join("").trim_end()} {strip.name}\n"
}

table strip_mark(is_fault: Bool, is_overlap: Bool, is_exposed: Bool) -> Str {
  _     | true  | true  => "#"
  _     | true  | false => "X"
  _     | false | true  => "!"
  true  | false | false => "="
  false | false | false => " "
}

fn current_scale_text(scale: Scale) -> Text {
  var rule = List.filled(width, u8('-')), labels = ""
  for decade in scale.low..=scale.high {
    column = min(width * (decade - scale.low) / (scale.high - scale.low), width - 1)
    rule[column] = '\''
    label = figure.current_label(decade)
    start = gutter + 1 + column - label.size / 2
    if start > labels.size { labels = "{labels.pad_end(start)}{label}" }
  }

  "{" ".repeat(gutter)}+{rule.utf8_lossy()}\n{labels}\n"
}

pub fn draw(shown: Figure) -> Text {
  var labels = List.filled(height, Text(""))
  for decade in shown.times.low..=shown.times.high {
    row = height * (decade - shown.times.low) / (shown.times.high - shown.times.low)
    labels[min(row, height - 1)] = figure.time_label(decade)
  }

  var text = "{shown.title}\n\n"
  var columns = List.filled_by(width, column => column_cells(shown, column))
  for start in shown.starts {
    row = cell(shown.times, units.to_float(start.time), height)
    columns[column_of(shown, start.current)][row] = '*'
  }

  for row in reverse 0..height {
    cells = columns.map(column => column[row])
    text.add("{labels[row].pad_start(gutter - 1)} |{cells.trim_end().utf8_lossy()}\n")
  }

  text.add(current_scale_text(shown.currents))
  for strip in shown.strips { text.add(strip_text(shown, strip)) }

  text.add("\n")
  for index, layer in shown.layers { text.add("  {Char(band_mark(index))} {layer.label}\n") }
  if shown.cable is some(cable) { text.add("  \\ the limit of cable {cable.name}\n") }
  if not shown.starts.is_empty() { text.add("  * a start that it carries\n") }
  text + "  + bands that share a cell\n  = fault currents   X overlap   ! unprotected   # both\n"
}
