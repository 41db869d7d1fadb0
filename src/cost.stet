// What the search makes as small as it can. From what matters most, a cost counts unfit settings,
// blackouts, other overlaps, moot ones, changes, and changes of rating.
//
// The search spends its time adding and comparing costs, so they're packed into few numbers. A
// `Cost` can be that of any number of nodes, and a `Key` is the smaller form for a single choice.
// `Costs` has a `Cost` in each lane of a vector. Only this module knows the layout:
//
//   findings, in both   unfit settings << 60, blackouts << 32, other overlaps
//   a Cost's moot       moot overlaps
//   a Cost's edits      changes << 32, changes of rating
//   a Key's rest        moot overlaps << 2, a change << 1, a change of rating
//
// Costs are in the right order as long as no count reaches the one before it:
//
// - There's room for 2^28 blackouts and 2^32 other overlaps, and for far more moot ones. Nothing
//   refuses a study with more, but a report of 2^28 findings would be over 25 GB.
// - There's room for seven unfit settings, and no cost has more than one. A node that's searched
//   always has a fit choice, so its own setting may be unfit, but never the best one below it.
// - There's room for 2^31 changes in a Cost, and for one in a Key. A node makes at most one, and
//   2^31 nodes would take over 100 GB.
import ./tree { Harm, Kind, Row, lanes }

const unfit_shift = 60
const blackout_shift = 32
const change_shift = 32
const key_moot_shift = 2
const key_change_shift = 1

pub type Cost { findings: Int, moot: Int, edits: Int }

pub Cost is Ordered

pub const zero = Cost { findings: 0, moot: 0, edits: 0 }

// It's above every real cost, and nothing can be added to it.
pub const highest = Cost { findings: Int.max_value(), moot: 0, edits: 0 }

pub inline fn Cost.plus(self, other: Cost) -> Cost {
  Cost {
    findings: @findings + other.findings,
    moot: @moot + other.moot,
    edits: @edits + other.edits,
  }
}

pub inline fn Cost.minus(self, other: Cost) -> Cost {
  Cost {
    findings: @findings - other.findings,
    moot: @moot - other.moot,
    edits: @edits - other.edits,
  }
}

// Returns the least cost that's above this one.
pub inline fn Cost.next(self) -> Cost { Cost { ..self, edits: @edits + 1 } }

pub inline fn total(costs: [Cost]) -> Cost {
  var sum = zero
  for cost in costs { sum = sum.plus(cost) }
  sum
}

pub type Key { findings: Int, rest: Int }

// What a choice costs before its overlaps are added.
pub table key_of(kind: Kind) -> Key {
  :stays          => Key { findings: 0, rest: 0 }
  :changes        => Key { findings: 0, rest: 1 << key_change_shift }
  :changes_rating => Key { findings: 0, rest: (1 << key_change_shift) + 1 }
  :stays_unfit    => Key { findings: 1 << unfit_shift, rest: 0 }
}

pub inline fn Key.add_overlaps(edit self, harm: Harm, count: u32) {
  match harm {
    :blackout => @findings += Int(count) << blackout_shift
    :overlap => @findings += count
    :moot => @rest += Int(count) << key_moot_shift
  }
}

pub inline fn Key.cost(self) -> Cost {
  (change, new_rating) = ((@rest >> key_change_shift) & 1, @rest & 1)
  Cost {
    findings: @findings,
    moot: @rest >> key_moot_shift,
    edits: (change << change_shift) | new_rating,
  }
}

// A cost for each of a block of columns.
pub type Costs { findings: [Int; lanes], moot: [Int; lanes], edits: [Int; lanes] }

pub const zeros = Costs { findings: [0; lanes], moot: [0; lanes], edits: [0; lanes] }

pub inline fn Costs.at(self, lane: Size) -> Cost {
  Cost { findings: @findings[lane], moot: @moot[lane], edits: @edits[lane] }
}

// A node's overlaps of one kind with a block of the columns of the node above it at `depth`.
// There's a row for each of the lower node's choices.
pub data Term { depth: Size, block: Size, harm: Harm, rows: [Row] }

// Adds a leaf's least key under each column. `terms` are its terms with this block.
pub inline fn Costs.add_least(edit self, keys: [Key], terms: [Term]) {
  var least_findings = [Int.max_value(); lanes], least_rest = [0; lanes]
  for choice, key in keys {
    var findings = [key.findings; lanes], rest = [key.rest; lanes]
    for term in terms {
      row = term.rows[choice]
      match term.harm {
        :blackout => for k in 0..lanes { findings[k] += Int(row[k]) << blackout_shift }
        :overlap => for k in 0..lanes { findings[k] += row[k] }
        :moot => for k in 0..lanes { rest[k] += Int(row[k]) << key_moot_shift }
      }
    }

    for k in 0..lanes {
      is_less = (findings[k] < least_findings[k])
        | ((findings[k] == least_findings[k]) & (rest[k] < least_rest[k]))
      least_rest[k] = if is_less { rest[k] } else { least_rest[k] }
      least_findings[k] = min(least_findings[k], findings[k])
    }
  }

  for k in 0..lanes {
    least = Key { findings: least_findings[k], rest: least_rest[k] }.cost()
    @findings[k] += least.findings
    @moot[k] += least.moot
    @edits[k] += least.edits
  }
}
