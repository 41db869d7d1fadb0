// The heat that a breaker lets through, I²t in A²s. A cable can take (kS)² of it, so most cables
// can be judged by one number.
import ./equipment { Cable }
import ./piece { Piece }
import ./span { Mark }
import ./units { Microamps }

// Heat that's within this factor of a cable's limit is too near to go by. It's far more than the
// clearance and the rounding together.
pub const leeway = 1.001

// Whether that much heat is surely within a cable's limit. With no cable, it only has to be finite.
pub inline fn is_tolerated(heat: F64, limit: F64) -> Bool { heat * leeway <= limit }

pub inline fn limit_of(cable: Cable?) -> F64 {
  if cable is some(wire) { wire.one_second_amps().powi(2) } else { F64.max_value() }
}

pub data Peak { current: Microamps, heat: F64 }

inline fn heat_of(current: Microamps, seconds: F32) -> F64 {
  F64(seconds) * F64(current) * F64(current) * 1e-12
}

// Whether the piece that holds a current has one on each side of it whose heat isn't above `most`.
pub spec fn is_bounded(pieces: [Piece], current: Microamps, most: F64) -> Bool {
  any piece in pieces {
    (any below: Microamps {
      piece.low.current <= below <= current and not (heat_of(below, piece.rule.at(below)) > most)
    })
      and any above: Microamps {
        current <= above <= piece.high.current and not (heat_of(above, piece.rule.at(above)) > most)
      }
  }
}

inline fn Peak.offer(edit self, current: Microamps, seconds: F32) {
  heat = heat_of(current, seconds)
  if heat > @heat { self = Peak { current, heat } }
}

// Returns the greatest heat from `low` to `high`, which the pieces have to cover. It follows a
// straight line on log-log paper along each piece, so it's greatest at an end.
pub inline fn hottest(pieces: [Piece], low: Mark, high: Mark) -> Peak {
  require pieces[0].low.current <= low.current
  proved require piece.are_joined(pieces)
  claim every current in low.current..=high.current { is_bounded(pieces, current, result.heat) }

  var peak = Peak { current: low.current, heat: 0.0 }, at: Size = 0
  while pieces[at].high.current < low.current {
    invariant at == pieces.size or (at < pieces.size and pieces[at].low.current <= low.current)

    at += 1
  }

  peak.offer(low.current, pieces[at].rule.time(low.current, low.log))
  while pieces[at].high.current < high.current {
    invariant at < pieces.size and peak.heat >= 0.0

    spec start = max(low.current, pieces[at].low.current)

    invariant start <= pieces[at].high.current
      and not (heat_of(start, pieces[at].rule.at(start)) > peak.heat)
    invariant every current in low.current..start { is_bounded(pieces, current, peak.heat) }

    peak.offer(pieces[at].high.current, pieces[at].high.time)
    at += 1
    peak.offer(pieces[at].low.current, pieces[at].low.time)
  }

  peak.offer(high.current, pieces[at].rule.time(high.current, high.log))
  peak
}
