// A curve as a row of pieces, in each of which one rule gives the time.
import ./axis { Range }
import ./curve { Curve, Edge }
import ./equipment { Cable }
import ./sweep { Rule }
import ./units { Microamps }

// One end of a piece. `is_corner` says that it's known to be on one of the curve's corners.
pub type End {
  pub readonly current: Microamps,
  pub readonly log: F64,
  pub readonly time: F32,
  pub readonly is_corner: Bool,
}
  claim identical(@log, axis.log_of(@current))

// The currents from `low` to `high`. The next piece begins one microamp later.
pub type Piece { pub readonly low: End, pub readonly high: End, pub readonly rule: Rule }
  claim @low.current <= @high.current
  claim identical(@low.time, @rule.at(@low.current)), identical(@high.time, @rule.at(@high.current))

pub spec fn Piece.holds(self, current: Int) -> Bool { @low.current <= current <= @high.current }

// Whether each piece begins just after the one before.
pub spec fn are_joined(pieces: [Piece]) -> Bool {
  every i in 1..pieces.size { pieces[i].low.current == pieces[i - 1].high.current + 1 }
}

// Whether a piece has the rule that a sweep would use, at every one of its currents.
pub spec fn Piece.follows(self, shape: Curve, edge: Edge) -> Bool {
  every current in @low.current..=@high.current {
    identical(@rule, sweep.rule_at(shape, edge, current))
  }
}

// Whether some pieces are a curve, from one end of a range to the other.
pub spec fn trace_curve(pieces: [Piece], shape: Curve, edge: Edge, range: Range) -> Bool {
  pieces.size > 0
    and pieces[0].low.current == range.low
    and pieces[pieces.size - 1].high.current == range.high
    and are_joined(pieces)
    and every piece in pieces { piece.follows(shape, edge) }
}

inline fn end_at(current: Microamps, rule: Rule, is_corner: Bool) -> End {
  log = axis.log_of(current)
  End { current, log, time: rule.time(current, log), is_corner }
}

// The least current that can be in one of `add_edge`'s pieces.
spec fn first_current(piece: Int, shape: Curve, edge: Edge) -> Int {
  if piece <= 0 { return 0 }
  if piece > shape.corners.size { return shape.corners[shape.corners.size - 1].current + 1 }
  if edge is :earliest or piece == 1 { return shape.corners[piece - 1].current }
  shape.corners[piece - 2].current + 1
}

// Adds the pieces that cover a range. They give exactly the times that `sweep.trip_times` does.
pub simd fn add_edge(edit pieces: List<Piece>, shape: Curve, edge: Edge, range: Range) {
  spec start = old pieces.size
  claim start <= pieces.size and identical(pieces[..start], old pieces)
  claim trace_curve(pieces[start..], shape, edge, range)

  corners = shape.corners
  var low: Int = range.low, is_on_corner = false

  // There's a piece before the first corner, one for each line, one for the corner that the lines
  // leave out, and one after the last corner.
  for i in 0..corners.size + 2 {
    invariant range.low <= low <= range.high
    invariant if pieces.size == start {
      low == range.low
    } else {
      pieces[start].low.current == range.low and low == pieces[pieces.size - 1].high.current + 1
    }

    invariant every k in start + 1..pieces.size {
      pieces[k].low.current == pieces[k - 1].high.current + 1
    }

    invariant every k in start..pieces.size { pieces[k].follows(shape, edge) }
    invariant i <= corners.size + 1 and low >= first_current(i, shape, edge)

    // The corner that this piece leads up to, and whether it includes it.
    (at, has_corner) = match edge {
      :earliest => (min(i, corners.size - 1), i >= corners.size)
      :latest => (min(max(i - 1, 0), corners.size - 1), i > 0)
    }

    corner = corners[at]
    is_past_end = i == corners.size + 1
    last = if is_past_end { range.high } else { corner.current - Int(not has_corner) }
    if last >= low {
      rule: Rule = if i == 0 or (is_past_end and edge is :latest) {
        :fixed(F32.infinity())
      } else if is_past_end {
        :fixed(0.0)
      } else if at == 0 or i == corners.size and edge is :earliest {
        :fixed(F32(units.to_float(corner.time)))
      } else {
        Rule.between(corners[at - 1], corner)
      }

      high = min(last, range.high)

      // All of the piece's currents come after the same corners, so they have the same rule.
      prove every current in low..=high {
        identical(rule, sweep.rule_at(shape, edge, current))
      } by {
        // This is how many corners that is.
        passed = sweep.corners_passed(shape, edge, current)
        prove passed == if edge is :earliest { min(i, corners.size) } else { max(i - 1, 0) }
      }

      pieces.push(Piece {
        low: end_at(low, rule, is_on_corner or low == corner.current),
        high: end_at(high, rule, high == corner.current),
        rule,
      })

      if high == range.high { return }
      low = high + 1
    }

    is_on_corner = low == corner.current
  }
}

// Returns the time by which a fault has to be cleared. With no cable any will do, but not never.
pub inline fn deadline_rule(cable: Cable?) -> Rule {
  match cable {
    some(wire) => Rule.inverse_square(wire.one_second_amps())
    none => :fixed(F32.max_value())
  }
}

// The same over a range. `low_log` and `high_log` are those of its ends.
pub inline fn deadline(cable: Cable?, range: Range, low_log: F64, high_log: F64) -> Piece {
  proved require identical(low_log, axis.log_of(range.low))
  proved require identical(high_log, axis.log_of(range.high))
  claim identical(result.rule, deadline_rule(cable))

  rule = deadline_rule(cable)
  low = End {
    current: range.low,
    log: low_log,
    time: rule.time(range.low, low_log),
    is_corner: false,
  }

  high = End { ..low, current: range.high, log: high_log, time: rule.time(range.high, high_log) }
  Piece { low, high, rule }
}
