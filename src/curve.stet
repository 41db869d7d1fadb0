// Curves of trip time against current.
import ./units { Microamps, Microseconds }

pub data Corner { current: Microamps, time: Microseconds }

// The two sides of a tolerance band. Where a curve drops straight down, the earliest edge takes the
// bottom of the drop and the latest edge takes the top.
pub type Edge = earliest | latest

// Whether a curve may go from one corner to the next. More current never trips a breaker later.
pub fn may_follow(before: Corner, after: Corner) -> Bool {
  before.current <= after.current and before.time >= after.time
}

// Corners that are joined by straight lines on log-log paper. Below the first corner, the breaker
// doesn't trip. Above the last, nothing is known, so it may trip at once or never.
pub data Curve { corners: List<Corner> }
  where corners.size >= 2 and every i in 1..corners.size { may_follow(corners[i - 1], corners[i]) }

// Whether a current comes after a corner. One that's exactly on it does on the earliest edge, and
// doesn't on the latest, which gives each the right end of a drop.
pub spec fn is_past(corner: Corner, edge: Edge, current: Int) -> Bool {
  if edge is :earliest { corner.current <= current } else { corner.current < current }
}

pub proof fn Curve.is_ordered(self) {
  claim every j in 0..@corners.size {
    every i in 0..=j { @corners[i].current <= @corners[j].current }
  }
}

pub fn Curve.first(self) -> Corner { @corners[0] }

pub fn Curve.last(self) -> Corner { @corners[@corners.size - 1] }
