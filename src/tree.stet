// What the search is given: a tree of nodes, each with choices that cost.stet weighs. It knows
// nothing of curves.

// A row is this many columns, so that it fits in a vector.
pub const lanes = 16

// What a choice is by itself. Any of the later kinds is worse than the ones before it. A setting is
// unfit if it leaves a cable unprotected, or has more unwanted trips than another choice.
pub type Kind = stays | changes | changes_rating | stays_unfit

// The kinds of overlap. One is moot if its lower breaker feeds every circuit, so that they're all
// cut off whichever of the two trips.
pub type Harm = blackout | overlap | moot

// `column` is where to find this choice in the rows of the nodes below.
pub data Choice { column: u32, kind: Kind }

// For one choice, the number of findings with each of a block of the columns of a node above.
pub type Row = [u8; lanes]

// Says what some of a node's rows count. `depth` is that of the node above, where the top is 0.
pub data Link { depth: u32, block: u32, harm: Harm }

// A node comes after its parent, and starts at its first choice. Each link has a row for each
// choice. The links run upward, and through each node's blocks in order. `offered` is how many
// choices there were before the useless ones were dropped.
pub data Node { parent: Size?, offered: Size, choices: [Choice], links: [Link], rows: [Row] }
  where choices.size > 0

pub inline fn Node.rows_of(self, link: Size) -> [Row] { @rows.chunk(link, @choices.size) }

// Whether one choice would always be picked before another, whatever is picked above it.
inline fn Node.beats(self, one: Size, other: Size) -> Bool {
  (rank, other_rank) = (Int(@choices[one].kind), Int(@choices[other].kind))
  if rank > other_rank or (rank == other_rank and one >= other) { return false }

  var excess = [u8(0); lanes]
  for link in 0..@links.size {
    (row, other_row) = (@rows[link * @choices.size + one], @rows[link * @choices.size + other])
    for k in 0..lanes { excess[k] |= row[k].saturating_sub(other_row[k]) }
  }

  excess == [0; lanes]
}

// A node's counts of choices and links.
data Entry { parent: Size?, offered: u32, choices: u32, links: u32 }

// Holds what some nodes borrow, one after another. `kept` is only scratch space.
pub type Store {
  entries: List<Entry> = [],
  choices: List<Choice> = [],
  links: List<Link> = [],
  rows: List<Row> = [],
  kept: List<Size> = [],
}

pub fn Store.new() -> Store { Store {} }

// Adds a copy of a node. A leaf's choice affects no other node, so any that could never be picked
// is left out.
pub simd fn Store.add(edit self, node: Node, is_leaf: Bool) {
  @kept.clear()
  @kept.push(0)
  for choice in 1..node.choices.size {
    if is_leaf {
      if @kept.any(earlier => node.beats(earlier, choice)) { continue }
      @kept.retain(earlier => earlier == 0 or not node.beats(choice, earlier))
    }

    @kept.push(choice)
  }

  @entries.push(Entry {
    parent: node.parent,
    offered: u32(node.offered),
    choices: u32(@kept.size),
    links: u32(node.links.size),
  })

  @links.extend(node.links)
  for choice in @kept { @choices.push(node.choices[choice]) }
  for link in 0..node.links.size {
    for choice in @kept { @rows.push(node.rows[link * node.choices.size + choice]) }
  }
}

pub fn Store.shrink(edit self) {
  @choices.shrink_to_fit()
  @links.shrink_to_fit()
  @rows.shrink_to_fit()
}

// Returns the nodes of all the stores, in order.
pub fn nodes_in(stores: [Store]) -> List<Node> {
  var nodes = List<Node>()
  nodes.reserve_exact(stores.sum(store => store.entries.size))
  for store in stores {
    var choices = store.choices[..], links = store.links[..], rows = store.rows[..]
    for entry in store.entries {
      row_count: Size = entry.choices * entry.links
      nodes.push(Node {
        parent: entry.parent,
        offered: entry.offered,
        choices: choices[..entry.choices],
        links: links[..entry.links],
        rows: rows[..row_count],
      })

      (choices, links, rows) = (choices[entry.choices..], links[entry.links..], rows[row_count..])
    }
  }

  nodes
}

// A node's place when each is followed by all of those below it, which go up to `end`.
pub data Place { node: u32, end: u32, depth: u32 }

// `place_of` has each node's index in `places`.
pub type Tree {
  pub readonly nodes: [Node],
  pub readonly places: List<Place>,
  pub readonly place_of: List<u32>,
}

pub fn Tree.new(nodes: [Node]) -> Tree {
  var sizes = List.filled(nodes.size, u32(1))
  for index, node in reverse nodes {
    if node.parent is some(parent) { sizes[parent] += sizes[index] }
  }

  var places = List.filled(nodes.size, Place { node: 0, end: 0, depth: 0 })
  var place_of = List.filled(nodes.size, u32(0)), next_top: u32 = 0
  var next_below = List.filled(nodes.size, u32(0))
  for index, node in nodes {
    edit next = if node.parent is some(parent) { next_below[parent] } else { next_top }
    at = replace(edit next, next + sizes[index])
    depth = if node.parent is some(parent) { places[place_of[parent]].depth + 1 } else { 0 }
    places[at] = Place { node: u32(index), end: at + sizes[index], depth }
    (place_of[index], next_below[index]) = (at, at + 1)
  }

  Tree { nodes, places, place_of }
}

pub inline fn Tree.node_at(self, place: Size) -> read Node { @nodes[@places[place].node] }

pub inline fn Tree.place_above(self, place: Size) -> Size? { @place_of[try @node_at(place).parent] }

// Asks for what the next few places will need, since their nodes may be anywhere in memory.
pub inline fn Tree.prefetch_after(self, place: Size) {
  if place + 12 >= @places.size { return }

  @nodes.prefetch(@places[place + 12].node)
  node = @node_at(place + 6)
  node.choices.prefetch(0)
  node.links.prefetch(0)
  for row in 0..12 by 4 { node.rows.prefetch(row) }
}
