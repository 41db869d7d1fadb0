// The corners of all of a station's models together. Most narrow ranges have none, and this says so
// in a few steps.
import ./axis { Range }
import ./units { Microamps }

// `starts` says where each cell's corners begin in `rising`, which ends with one that's out of
// range. If there are too many corners for an index to pay, both are empty.
pub type Corners { rising: List<Int> = [], starts: List<u32> = [], first_cell: Int = 0 }

// A float's leading bits cut each octave into 1024 cells.
inline fn cell_of(current: Microamps) -> Int { Int(F64(current).bits() >> 42) }

const most_corners = 1 << 16

// The lists have to be within the range.
pub fn Corners.new(lists: [[Microamps]], range: Range) -> Corners {
  if lists.sum(list => list.size) > most_corners { return Corners {} }

  var rising = lists.flat_map(list => list.map(corner => Int(corner)))
  rising.sort_by_int(corner => corner)
  rising.dedup()

  var starts = List<u32>()
  first_cell = cell_of(range.low)
  for at, corner in rising { starts.grow_to(cell_of(corner) - first_cell + 1, u32(at)) }
  starts.grow_to(cell_of(range.high) - first_cell + 1, u32(rising.size))
  rising.push(Int.max_value())
  Corners { rising, starts, first_cell }
}

// Returns false only if there's no corner from `low` to `high`. `low` has to be in the range.
pub inline fn Corners.may_have(self, low: Microamps, high: Int) -> Bool {
  if @starts.is_empty() { return true }

  var at = Size(@starts[cell_of(low) - @first_cell])
  at += Int(@rising[at] < low)
  while @rising[at] < low { at += 1 }
  @rising[at] <= high
}
