// Curves of trip time against current.
import ./units { Microamps, Microseconds }

pub data Corner { current: Microamps, time: Microseconds }

// The two sides of a tolerance band. Where a curve drops straight down, the earliest edge takes the
// bottom of the drop and the latest edge takes the top.
pub type Edge = earliest | latest

// Whether a curve may go from one corner to the next. More current never trips a breaker later.
pub fn may_follow(before: Corner, after: Corner) -> Bool {
  before.current <= after.current and before.time >= after.time
}

// Corners that are joined by straight lines on log-log paper. Below the first corner, the breaker
// doesn't trip. Above the last, nothing is known, so it may trip at once or never.
pub data Curve { corners: List<Corner> }
  where corners.size >= 2 and every i in 1..corners.size { may_follow(corners[i - 1], corners[i]) }

pub fn Curve.first(self) -> Corner { @corners[0] }

pub fn Curve.last(self) -> Corner { @corners[@corners.size - 1] }
