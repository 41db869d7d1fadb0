// The corners of all of a station's models together. Most narrow ranges have none, and this says so
// in a few steps.
import ./axis { Range }
import ./units { Microamps }

// `starts` says where each cell's corners begin in `rising`. If there are too many corners for an
// index to pay, both are empty.
pub type Corners { rising: List<Microamps> = [], starts: List<u32> = [], first_cell: Int = 0 }
  claim @rising.is_sorted(), are_starts(@starts, @rising, @first_cell)

// Whether the corners before each cell's start are all in earlier cells.
spec fn are_starts(starts: [u32], rising: [Microamps], first_cell: Int) -> Bool {
  every cell, start in starts {
    start <= rising.size and every at in 0..start { cell_of(rising[at]) < first_cell + cell }
  }
}

pub spec fn Corners.has(self, current: Microamps) -> Bool {
  @starts.is_empty() or @rising.has(current)
}

// A current's leading bits cut each octave into 1024 cells.
inline fn cell_of(current: Microamps) -> Int {
  zeros = u64(current).leading_zeros()
  (64 - zeros) * 1024 + Int((u64(current) <<% zeros) >> 53)
}

proof fn cells_rise(low: Microamps, high: Microamps) {
  require low <= high
  claim cell_of(low) <= cell_of(high) by bits
}

const most_corners = 1 << 16

// The lists have to be within the range.
pub fn Corners.new(lists: [[Microamps]], range: Range) -> Corners {
  claim every list in lists {
    every corner in list { result.has(corner) }
  }

  if lists.sum(list => list.size) > most_corners { return Corners {} }

  var rising = lists.flat_map(list => copy list)
  rising.sort_by_int(corner => corner)
  rising.dedup()

  var starts = List<u32>()
  first_cell = cell_of(range.low)
  for at, corner in rising {
    invariant are_starts(starts, rising, first_cell)
    invariant every earlier in 0..at { cell_of(rising[earlier]) < first_cell + starts.size }

    starts.grow_to(cell_of(corner) - first_cell + 1, u32(at))
  }

  starts.grow_to(cell_of(range.high) - first_cell + 1, u32(rising.size))
  Corners { rising, starts, first_cell }
}

inline fn Corners.corner(self, at: Size) -> Int { @rising.get(at) else Int.max_value() }

// Returns false only if there's no corner from `low` to `high`. `low` has to be in the range.
pub inline fn Corners.may_have(self, low: Microamps, high: Int) -> Bool {
  claim every current: Microamps {
    if low <= current <= high and @has(current) { result }
  }

  if @starts.is_empty() { return true }

  var at = Size(@starts[cell_of(low) - @first_cell])
  prove every i in 0..at { @rising[i] < low } by {
    if @rising[i] >= low { cells_rise(low, @rising[i]) }
  }

  at += Int(@corner(at) < low)
  while @corner(at) < low { at += 1 }
  @corner(at) <= high
}
