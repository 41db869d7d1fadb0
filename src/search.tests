import random

fn random_costs(edit rng: random.Rng, count: Size) -> List<Cost> {
  List.filled_by(count, _ => Cost { blackouts: u32(rng.below(2)), changes: u32(rng.below(4)) })
}

fn random_tree(seed: Int) -> List<Node> {
  var rng = random.new(seed), nodes = List<Node>()
  for index in 0..1 + rng.below(6) {
    parent: Size? = if index == 0 or rng.chance(0.1) { none } else { Size(rng.below(index)) }
    costs = random_costs(edit rng, 1 + rng.below(3))
    var links = List<Link>(), above = parent
    while above is some(upstream) {
      count = costs.size * nodes[upstream].costs.size
      links.push(Link { upstream, costs: random_costs(edit rng, count) })
      above = nodes[upstream].parent
    }

    nodes.push(Node { parent, costs, links })
  }

  nodes
}

// Tries every way to finish these picks.
fn least_by_trying_all(nodes: [Node], picks: List<Size>) -> Cost {
  node = nodes.get(picks.size) else return total_cost(nodes, picks)
  totals =
    List.filled_by(node.costs.size, choice => least_by_trying_all(nodes, picks + [Size(choice)]))
  totals.min() else panic("a node has a choice")
}

test "within its budget, the search finds the cheapest picks" (seed: Int) {
  nodes = random_tree(seed)
  answer = cheapest(nodes, 3.pow(6))
  expect answer.is_exact
  expect total_cost(nodes, answer.picks) == least_by_trying_all(nodes, [])
}

test "past its budget, it's never worse than the start, and no one change would help" (
  seed: Int,
  is_tiny: Bool,
) {
  nodes = random_tree(seed)
  answer = cheapest(nodes, if is_tiny { 1 } else { 6 })
  cost = total_cost(nodes, answer.picks)
  expect cost <= total_cost(nodes, List.filled(nodes.size, Size(0)))
  expect not answer.is_exact or cost == least_by_trying_all(nodes, [])
  for index, node in nodes {
    for choice in 0..node.costs.size {
      var changed = copy answer.picks
      changed[index] = choice
      expect total_cost(nodes, changed) >= cost
    }
  }
}

test "a cable outweighs any number of blackouts, and a blackout any number of overlaps" {
  expect Cost { unprotected: 1 } > Cost { blackouts: 999 }
  expect Cost { blackouts: 1 } > Cost { overlaps: 999 }
  expect Cost { overlaps: 1 } > Cost { changes: 999 }
}
