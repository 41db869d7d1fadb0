// The heat that a breaker lets through, I²t in A²s. A cable can take (kS)² of it, so most cables
// can be judged by one number.
import ./piece { Piece }
import ./span { Mark }
import ./units { Microamps }

// Heat that's within this factor of a cable's limit is too near to go by. It's far more than the
// clearance and the rounding together.
pub const leeway = 1.001

pub data Peak { current: Microamps, heat: F64 }

inline fn Peak.offer(edit self, current: Microamps, seconds: F32) {
  heat = F64(seconds) * F64(current) * F64(current) * 1e-12
  if heat > @heat { self = Peak { current, heat } }
}

// Returns the greatest heat from `low` to `high`, which the pieces have to cover. It follows a
// straight line on log-log paper along each piece, so it's greatest at an end.
pub inline fn hottest(pieces: [Piece], low: Mark, high: Mark) -> Peak {
  var peak = Peak { current: low.current, heat: 0.0 }, at: Size = 0
  while pieces[at].high.current < low.current { at += 1 }
  peak.offer(low.current, pieces[at].rule.time(low.current, low.log))
  while pieces[at].high.current < high.current {
    peak.offer(pieces[at].high.current, pieces[at].high.time)
    at += 1
    peak.offer(pieces[at].low.current, pieces[at].low.time)
  }

  peak.offer(high.current, pieces[at].rule.time(high.current, high.log))
  peak
}
