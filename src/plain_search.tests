// The search as it was before it was tuned: each round tries every combination of its free nodes.
import random

// Each field matters more than all of those after it. An overlap is moot if its lower breaker feeds
// every circuit, and then it's counted as nothing else.
pub data Cost {
  unprotected: u32 = 0,
  unwanted: u32 = 0,
  blackouts: u32 = 0,
  overlaps: u32 = 0,
  moot: u32 = 0,
  changes: u32 = 0,
  changed_ratings: u32 = 0,
}

Cost is Ordered

fn Cost.plus(self, other: Cost) -> Cost {
  Cost {
    unprotected: @unprotected + other.unprotected,
    unwanted: @unwanted + other.unwanted,
    blackouts: @blackouts + other.blackouts,
    overlaps: @overlaps + other.overlaps,
    moot: @moot + other.moot,
    changes: @changes + other.changes,
    changed_ratings: @changed_ratings + other.changed_ratings,
  }
}

// What a node's choices cost together with those of a node above it. There's a row for each of the
// upper node's choices, and in it a column for each of this one's.
pub data Link { upstream: Size, costs: List<Cost> }

// A node comes after its parent, and has a cost for each of its choices.
pub data Node { parent: Size?, costs: List<Cost>, links: List<Link> } where costs.size > 0

// If `is_exact` is false, there may be a cheaper answer that the search didn't reach.
pub data Answer { picks: List<Size>, is_exact: Bool }

fn Node.cost(self, choice: Size, picks: [Size]) -> Cost {
  var cost = @costs[choice]
  for link in @links {
    cost = cost.plus(link.costs[picks[link.upstream] * @costs.size + choice])
  }

  cost
}

fn total_cost(nodes: [Node], picks: [Size]) -> Cost {
  var total = Cost {}
  for index, node in nodes { total = total.plus(node.cost(picks[index], picks)) }
  total
}

// Frees the nodes from one depth downward, for as long as the combinations of choices along a path
// stay within the budget. The first node on a path that has a choice is always freed.
fn free_from(nodes: [Node], depths: [Size], top: Size, budget: Size) -> List<Bool> {
  var is_free = List<Bool>(), combinations = List<Int>()
  for index, node in nodes {
    above = if node.parent is some(parent) { combinations[parent] } else { 1 }
    with_this = above * node.costs.size
    is_free.push(depths[index] >= top and (above == 1 or with_this <= max(budget, above)))
    combinations.push(if is_free[index] { with_this } else { above })
  }

  is_free
}

// One round of the search, in which only the free nodes may change.
data Round { nodes: [Node], children: [List<Size>], is_free: [Bool] }

// Returns a node's best choice given the picks above it, and the least cost of its subtree. Once
// those above are settled, its children don't affect each other, so each is searched by itself.
// This overwrites the picks of the free nodes in the subtree.
fn Round.best(self, index: Size, edit picks: [Size]) -> (Size, Cost) {
  node = @nodes[index]
  (first, last) = if @is_free[index] {
    (0, node.costs.size - 1)
  } else {
    (picks[index], picks[index])
  }

  var best_choice = first, least = Cost {}
  for choice in first..=last {
    picks[index] = choice
    var cost = node.cost(choice, picks)
    for child in @children[index] {
      if choice > first and cost >= least { break }
      cost = cost.plus(@best(child, edit picks).1)
    }

    if choice == first or cost < least { (best_choice, least) = (choice, cost) }
  }

  (best_choice, least)
}

// Returns the cheapest picks that differ from these only at free nodes.
fn Round.improve(self, take picks: List<Size>) -> List<Size> {
  for index, is_free in @is_free {
    if is_free { picks[index] = @best(index, edit picks).0 }
  }

  picks
}

// Starts from each node's first choice, and never ends up costing more. The answer is exact unless
// some path down the tree has more than `budget` combinations of choices. Then a few levels at a
// time are searched in full, until that gains nothing.
pub fn cheapest(nodes: [Node], budget: Size) -> Answer {
  var children = List.filled(nodes.size, List<Size>()), depths = List.filled(nodes.size, Size(0))
  for index, node in nodes {
    parent = node.parent else continue
    children[parent].push(index)
    depths[index] = depths[parent] + 1
  }

  var picks = List.filled(nodes.size, Size(0)), least = total_cost(nodes, picks)
  loop {
    before = least
    for top in 0..=(depths.max() else 0) {
      is_free = free_from(nodes, depths, top, budget)
      tried = Round { nodes, children, is_free }.improve(picks)
      if not is_free.has(false) { return Answer { picks: tried, is_exact: true } }

      cost = total_cost(nodes, tried)
      if cost < least { (picks, least) = (tried, cost) }
    }

    if least == before { return Answer { picks, is_exact: false } }
  }
}

fn random_costs(edit rng: random.Rng, count: Size) -> List<Cost> {
  List.filled_by(count, _ => Cost { blackouts: u32(rng.below(2)), changes: u32(rng.below(4)) })
}

fn random_tree(seed: Int) -> List<Node> {
  var rng = random.new(seed), nodes = List<Node>()
  for index in 0..1 + rng.below(6) {
    parent: Size? = if index == 0 or rng.chance(0.1) { none } else { Size(rng.below(index)) }
    costs = random_costs(edit rng, 1 + rng.below(3))
    var links = List<Link>(), above = parent
    while above is some(upstream) {
      count = costs.size * nodes[upstream].costs.size
      links.push(Link { upstream, costs: random_costs(edit rng, count) })
      above = nodes[upstream].parent
    }

    nodes.push(Node { parent, costs, links })
  }

  nodes
}

// Tries every way to finish these picks.
fn least_by_trying_all(nodes: [Node], picks: List<Size>) -> Cost {
  node = nodes.get(picks.size) else return total_cost(nodes, picks)
  totals =
    List.filled_by(node.costs.size, choice => least_by_trying_all(nodes, picks + [Size(choice)]))
  totals.min() else panic("a node has a choice")
}

test "within its budget, the search finds the cheapest picks" (seed: Int) {
  nodes = random_tree(seed)
  answer = cheapest(nodes, 3.pow(6))
  expect answer.is_exact
  expect total_cost(nodes, answer.picks) == least_by_trying_all(nodes, [])
}

test "past its budget, the search loses nothing, and no one change would help" (
  seed: Int,
  is_tiny: Bool,
) {
  nodes = random_tree(seed)
  answer = cheapest(nodes, if is_tiny { 1 } else { 6 })
  cost = total_cost(nodes, answer.picks)
  expect cost <= total_cost(nodes, List.filled(nodes.size, Size(0)))
  expect not answer.is_exact or cost == least_by_trying_all(nodes, [])
  for index, node in nodes {
    for choice in 0..node.costs.size {
      var changed = copy answer.picks
      changed[index] = choice
      expect total_cost(nodes, changed) >= cost
    }
  }
}

test "each kind of finding outweighs any number of the later kinds" {
  expect Cost { unprotected: 1 } > Cost { blackouts: 999 }
  expect Cost { unprotected: 1 } > Cost { unwanted: 999 }
  expect Cost { unwanted: 1 } > Cost { blackouts: 999 }
  expect Cost { blackouts: 1 } > Cost { overlaps: 999 }
  expect Cost { overlaps: 1 } > Cost { changes: 999 }
  expect Cost { overlaps: 1 } > Cost { moot: 999 }
  expect Cost { moot: 1 } > Cost { changes: 999 }
}
