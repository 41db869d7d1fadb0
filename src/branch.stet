// Finds the cheapest picks in one branch of the tree, while those above it stay as they are.
//
// A node is open if it may change. Whatever involves just one open node is first added to the keys
// of that node's choices, so that the search itself only visits the open ones.
import masks
import parallel
import ./cost { Cost, Costs, Key, Term, key_of, total }
import ./tree { Choice, Harm, Tree, lanes }

// An open node. Those below it follow it, up to `end`. Its keys start at `keys`. Its terms are its
// links with other open nodes. They are `terms..terms_end`, and those from `near_terms` on are with
// the nearest open node above, from its last block to its first.
data Open {
  place: Size,
  depth: Size,
  choices: [Choice],
  pick: Size,
  above: Size?,
  end: Size,
  keys: Size,
  terms: Size,
  near_terms: Size,
  terms_end: Size,
  fork: Size? = none,
}

// An open node that has more than leaves below it. `branches` are the open nodes just below it that
// aren't leaves. Its choices are tried in `order`. Each has a bit in `gentler` for every other
// choice that gives no node below it more findings.
data Fork { branches: List<Size>, order: List<Size>, gentler: List<u64> }

// A node on the way down to the one that's being added. `open` is the nearest one that's open,
// which may be itself, and `combinations` is the number of ways to pick the free ones.
data Step { column: Size, is_open: Bool, open: Size?, combinations: Int, pressure: Size }

// The lists are kept from one branch to the next. `pressures` has the overlaps of each kind that
// each open node's columns gain from the closed nodes below it, and `path` has a step for each
// depth.
pub type Branch {
  tree: read Tree,
  picks: [u32],
  opens: List<Open> = [],
  keys: List<Key> = [],
  terms: List<Term> = [],
  pressures: List<[u32; lanes]> = [],
  pressure_of: List<Size> = [],
  path: List<Step> = [],
  forks: List<Fork> = [],
}

// `picks` has the choice at each place.
pub fn Branch.new(searched: Tree, picks: [u32]) -> Branch { Branch { tree: searched, picks } }

const harms = Harm.all.size

inline fn blocks_in(choices: [Choice]) -> Size {
  var last: u32 = 0
  for choice in choices { last = max(last, choice.column) }
  Size(last) / lanes + 1
}

inline fn Branch.add_open(edit self, place: Size, above: Size?) {
  (node, searched) = (@tree.node_at(place), @tree)
  (keys, terms) = (@keys.size, @terms.size)
  for choice in node.choices { @keys.push(key_of(choice.kind)) }

  // The links run upward, so going through them backward puts the nearest last.
  var near_terms = terms
  near_depth = if above is some(open) { @opens[open].depth } else { 0 }
  for at, link in reverse node.links {
    step = copy @path[link.depth]
    rows = searched.node_at(place).rows_of(at)
    if step.is_open {
      @terms.push(Term { depth: link.depth, block: link.block, harm: link.harm, rows })
      near_terms += Int(link.depth < near_depth)
    } else if step.column / lanes == link.block {
      for i, row in rows {
        @keys[keys + i].add_overlaps(link.harm, row[step.column % lanes])
      }
    }
  }

  @opens.push(Open {
    place,
    depth: searched.places[place].depth,
    choices: searched.node_at(place).choices,
    pick: @picks[place],
    above,
    end: @opens.size + 1,
    keys,
    terms,
    near_terms,
    terms_end: @terms.size,
  })
}

inline fn Branch.add_closed(edit self, place: Size) {
  node = @tree.node_at(place)
  for at, link in node.links {
    step = @path[link.depth]
    if not step.is_open { continue }

    row = node.rows[at * node.choices.size + @picks[place]]
    edit pressure = @pressures[step.pressure + harms * link.block + Int(link.harm)]
    for k in 0..lanes { pressure[k] += row[k] }
  }
}

// Frees the nodes from `top` downward, for as long as the combinations of choices along a path stay
// within the budget. The first node on a path that has a choice is always freed. Returns whether
// they all were.
simd fn Branch.fill(edit self, top: Size, budget: Size) -> Bool {
  searched = @tree
  @opens.clear()
  @keys.clear()
  @terms.clear()
  @pressures.clear()
  @pressure_of.clear()

  closed = Step { column: 0, is_open: false, open: none, combinations: 1, pressure: 0 }
  @path.grow_to(searched.places[top].depth, closed)
  var upper = searched.place_above(top)
  while upper is some(place) {
    column = searched.node_at(place).choices[@picks[place]].column
    @path[searched.places[place].depth] = Step { ..closed, column }
    upper = searched.place_above(place)
  }

  var is_whole = true
  for place in top..searched.places[top].end {
    searched.prefetch_after(place)
    (node, depth) = (searched.node_at(place), Size(searched.places[place].depth))
    var step = if depth == 0 { closed } else { @path[depth - 1] }
    with_this = step.combinations * node.offered
    is_free = step.combinations == 1 or with_this <= max(budget, step.combinations)
    is_whole &= is_free
    if is_free { step.combinations = with_this }

    has_below = searched.places[place].end > place + 1
    (step.column, step.is_open) =
      (node.choices[@picks[place]].column, is_free and node.choices.size > 1)
    if step.is_open {
      @add_open(place, step.open)
      (step.open, step.pressure) = (@opens.size - 1, @pressures.size)
      @pressure_of.push(step.pressure)
      if has_below {
        @pressures.grow_by(harms * blocks_in(node.choices), [0; lanes])
      }
    } else {
      @add_closed(place)
    }

    if has_below {
      @path.grow_to(depth + 1, closed)
      @path[depth] = step
    }
  }

  for at in reverse 0..@opens.size {
    open = copy @opens[at]
    if open.above is some(above) { @opens[above].end = max(@opens[above].end, open.end) }
    if searched.places[open.place].end == open.place + 1 { continue }
    for i, choice in open.choices {
      (row, lane) = (@pressure_of[at] + harms * Size(choice.column / lanes), choice.column % lanes)
      for harm in Harm.all {
        @keys[open.keys + i].add_overlaps(harm, @pressures[row + Int(harm)][lane])
      }
    }
  }

  is_whole
}

// A branch with more open nodes than this is worth sharing among the cores.
const large_branch = 400

// Only the columns of the first block are compared, so the others are just tried in full.
simd fn Branch.fork(self, at: Size) -> Fork {
  open = @opens[at]
  var excess = [[u8(0); lanes]; lanes]
  for term in @terms[open.terms_end..@opens[open.end - 1].terms_end] {
    if term.depth != open.depth or term.block != 0 { continue }
    for row in term.rows {
      for one in 0..lanes {
        for k in 0..lanes { excess[one][k] |= row[one].saturating_sub(row[k]) }
      }
    }
  }

  var gentler = List.filled(open.choices.size, u64(0))
  for i, choice in open.choices {
    for j, other in open.choices.first_items(64) {
      if i != j and max(choice.column, other.column) < lanes {
        gentler[i] |= u64(excess[other.column][choice.column] == 0) << j
      }
    }
  }

  // The present pick is likely to be hard to beat, and a gentle one says much about the harsher
  // ones.
  var order = List.filled_by(open.choices.size, i => Size(i))
  order.sort_by(i => if i == open.pick { -1 } else { Int(gentler[i].count_ones()) })

  var branches = List<Size>(), next = at + 1
  while next < open.end {
    if @opens[next].end > next + 1 { branches.push(next) }
    next = @opens[next].end
  }

  Fork { branches, order, gentler }
}

fn Branch.add_forks(edit self) {
  var forked = List<Size>()
  for at in 0..@opens.size {
    above = @opens[at].above else continue
    if @opens[at].end > at + 1 and @opens[above].fork is none {
      @opens[above].fork = forked.size
      forked.push(above)
    }
  }

  forks = if @opens.size > large_branch {
    parallel.map(forked, at => @fork(at))
  } else {
    forked.map(at => @fork(at))
  }

  @forks = forks
}

// Works out each of a node's keys with some of its terms, given the column that's picked at each
// depth.
inline fn Branch.fill_keys(
  self,
  open: Open,
  terms_end: Size,
  columns: [Size],
  edit keys: List<Key>,
) {
  keys.clear()
  keys.extend(@keys[open.keys..open.keys + open.choices.size])
  for term in @terms[open.terms..terms_end] {
    column = columns[term.depth]
    if column / lanes != term.block { continue }
    for choice, edit key in keys {
      key.add_overlaps(term.harm, term.rows[choice][column % lanes])
    }
  }
}

// Where a search has got to: the column at each depth, and room to work out the costs of one node's
// choices.
type Trail {
  columns: List<Size>,
  costs: List<Cost> = [],
  keys: List<Key> = [],
  sums: List<Costs> = [],
}

// Adds to each of a node's costs the least cost of the open nodes just below it that have none
// below them. Its columns are tried side by side, one in each lane.
simd fn Branch.add_leaves(self, at: Size, edit trail: Trail) {
  open = @opens[at]
  trail.sums.clear()
  trail.sums.grow_to(blocks_in(open.choices), cost.zeros)

  var next = at + 1
  while next < open.end {
    leaf = @opens[next]
    is_leaf = leaf.end == next + 1
    next = leaf.end
    if not is_leaf { continue }

    @fill_keys(leaf, leaf.near_terms, trail.columns, edit trail.keys)
    var terms = @terms[leaf.near_terms..leaf.terms_end]
    for block in reverse 0..trail.sums.size {
      count = terms.find_where(term => term.block != block) else terms.size
      trail.sums[block].add_least(trail.keys, terms[..count])
      terms = terms[count..]
    }

    if not terms.is_empty() { panic("a node's links go through the blocks in order") }
  }

  for i, choice in open.choices {
    leaves = trail.sums[choice.column / lanes].at(choice.column % lanes)
    trail.costs[i] = trail.costs[i].plus(leaves)
  }
}

// Works out the least cost of each of some branches.
fn Branch.solve_each(self, branches: [Size], edit costs: [Cost], edit trail: Trail) {
  if branches.size == 1 {
    costs[0] = @best(branches[0], edit trail).1
    return
  }

  columns = trail.columns[..]
  costs.parallel_each((i, edit cost) => {
    var own = Trail { columns }
    cost = @best(branches[i], edit own).1
  })
}

// Returns the best of a fork's choices, and its cost with the branches. `own` has each one's
// without.
//
// A branch costs no less under one choice than under a gentler one. So a choice starts from what's
// known of the gentler ones, and is given up as soon as it can't be the best.
fn Branch.best_at_fork(self, at: Size, fork: Fork, own: [Cost], edit trail: Trail) -> (Size, Cost) {
  (open, count) = (@opens[at], fork.branches.size)
  var floors = List<Cost>.filled(own.size * count, cost.zero), best: (Size, Cost)? = none
  for choice in fork.order {
    var gentler = fork.gentler[choice], is_beaten = false
    while gentler != 0 and not is_beaten {
      other = masks.first_set_bit(gentler)
      gentler = masks.clear_first_set_bit(gentler)
      is_beaten = (own[other], other) < (own[choice], choice)
      for i in 0..count {
        floors[choice * count + i] = max(floors[choice * count + i], floors[other * count + i])
      }
    }

    if is_beaten { continue }

    limit = if best is some((earlier, least)) {
      if choice < earlier { least.next() } else { least }
    } else {
      cost.highest
    }

    width = if open.end - at <= large_branch { 1 } else if best is none { count } else { 4 }
    trail.columns[open.depth] = open.choices[choice].column
    edit costs = floors.chunk(choice, count)
    var cost = own[choice].plus(total(costs)), done: Size = 0
    while done < count and cost < limit {
      end = min(done + width, count)
      cost = cost.minus(total(costs[done..end]))
      @solve_each(fork.branches[done..end], edit costs[done..end], edit trail)
      (cost, done) = (cost.plus(total(costs[done..end])), end)
    }

    if cost < limit { best = (choice, cost) }
  }

  best else panic("some choice is beaten by no other")
}

// Returns a node's best choice given the columns above it, and the least cost of it and those
// below. Once those above are settled, the branches below a node don't affect each other.
simd fn Branch.best(self, at: Size, edit trail: Trail) -> (Size, Cost) {
  open = @opens[at]
  @fill_keys(open, open.terms_end, trail.columns, edit trail.keys)
  trail.costs.clear()
  for key in trail.keys { trail.costs.push(key.cost()) }

  if open.end > at + 1 { @add_leaves(at, edit trail) }
  if open.fork is some(fork) {
    own = copy trail.costs
    return @best_at_fork(at, @forks[fork], own, edit trail)
  }

  best = trail.costs.find_min_by(cost => cost) else panic("a node has a choice")
  (best, trail.costs[best])
}

// A new pick at a place.
pub data Move { place: u32, pick: u32 }

// `is_whole` says that every node was free, and `is_better` that the moves lower the cost.
pub data Outcome { is_whole: Bool, is_better: Bool }

// Finds the cheapest picks for the free nodes from `top` down, and adds those that are new to
// `moves`. Of choices that are equally good, each node takes its first, starting from the top.
pub fn Branch.improve(edit self, top: Size, budget: Size, edit moves: List<Move>) -> Outcome {
  is_whole = @fill(top, budget)
  @add_forks()
  var trail = Trail { columns: List.filled(@path.size + 1, Size(0)) }

  var present = cost.zero, is_unfit = false
  for open in @opens {
    trail.columns[open.depth] = open.choices[open.pick].column
    if open.choices[open.pick].kind is :stays_unfit {
      is_unfit = true
    } else {
      @fill_keys(open, open.terms_end, trail.columns, edit trail.keys)
      present = present.plus(trail.keys[open.pick].cost())
    }
  }

  var least = cost.zero
  for at, open in @opens {
    (pick, cost) = @best(at, edit trail)
    trail.columns[open.depth] = open.choices[pick].column
    if open.above is none { least = least.plus(cost) }
    if pick != open.pick { moves.push(Move { place: u32(open.place), pick: u32(pick) }) }
  }

  Outcome { is_whole, is_better: is_unfit or least < present }
}
