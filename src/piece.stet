// A curve as a row of pieces, in each of which one rule gives the time.
import ./axis { Range }
import ./curve { Curve, Edge }
import ./equipment { Cable }
import ./sweep { Rule }
import ./units { Microamps }

// One end of a piece. `is_corner` says that it's known to be on one of the curve's corners.
pub data End { current: Microamps, log: F64, time: F32, is_corner: Bool }

// The currents from `low` to `high`. The next piece begins one microamp later.
pub data Piece { low: End, high: End, rule: Rule }

inline fn end_at(current: Microamps, rule: Rule, is_corner: Bool) -> End {
  log = axis.log_of(current)
  End { current, log, time: rule.time(current, log), is_corner }
}

// Adds the pieces that cover a range. They give exactly the times that `sweep.trip_times` does.
pub simd fn add_edge(edit pieces: List<Piece>, shape: Curve, edge: Edge, range: Range) {
  corners = shape.corners
  var low: Int = range.low, is_on_corner = false

  // There's a piece before the first corner, one for each line, one for the corner that the lines
  // leave out, and one after the last corner.
  for i in 0..corners.size + 2 {
    // The corner that this piece leads up to, and whether it includes it.
    (at, has_corner) = match edge {
      :earliest => (min(i, corners.size - 1), i >= corners.size)
      :latest => (min(max(i - 1, 0), corners.size - 1), i > 0)
    }

    corner = corners[at]
    is_past_end = i == corners.size + 1
    last = if is_past_end { range.high } else { corner.current - Int(not has_corner) }
    if last >= low {
      rule: Rule = if i == 0 or (is_past_end and edge is :latest) {
        :fixed(F32.infinity())
      } else if is_past_end {
        :fixed(0.0)
      } else if at == 0 or i == corners.size and edge is :earliest {
        :fixed(F32(units.to_float(corner.time)))
      } else {
        Rule.between(corners[at - 1], corner)
      }

      high = min(last, range.high)
      pieces.push(Piece {
        low: end_at(low, rule, is_on_corner or low == corner.current),
        high: end_at(high, rule, high == corner.current),
        rule,
      })

      if high == range.high { return }
      low = high + 1
    }

    is_on_corner = low == corner.current
  }
}

// Returns the time by which a fault has to be cleared. With no cable any will do, but not never.
// `low_log` and `high_log` are those of the range's ends.
pub inline fn deadline(cable: Cable?, range: Range, low_log: F64, high_log: F64) -> Piece {
  rule: Rule = match cable {
    some(wire) => Rule.inverse_square(wire.one_second_amps())
    none => :fixed(F32.max_value())
  }

  low = End {
    current: range.low,
    log: low_log,
    time: rule.time(range.low, low_log),
    is_corner: false,
  }

  high = End { ..low, current: range.high, log: high_log, time: rule.time(range.high, high_log) }
  Piece { low, high, rule }
}
