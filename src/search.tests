import random
import sim
import tasks
import ./plain_search { Cost }
import ./tree { Choice, Harm, Kind, Link, Row, Store, lanes }

// A node that owns its parts.
data Draft { parent: Size?, choices: List<Choice>, links: List<Link>, rows: List<Row> }

fn Draft.node(self) -> Node {
  Node { parent: @parent, offered: @choices.size, choices: @choices, links: @links, rows: @rows }
}

// Few findings, so that there are many ties. With ordered rows, some columns are gentler than
// others.
fn random_row(edit rng: random.Rng, most: Int, is_ordered: Bool) -> Row {
  var row = [u8(0); lanes]
  for k in 0..lanes { row[k] = u8(rng.below(most + 1)) }
  if is_ordered { row.sort() }
  row
}

fn random_tree(edit rng: random.Rng, size: Size, most_choices: Size) -> List<Draft> {
  var nodes = List<Draft>()
  is_ordered = rng.chance(0.5)
  for index in 0..size {
    parent: Size? = if index == 0 or rng.chance(0.05) { none } else { Size(rng.below(index)) }
    width = if rng.chance(0.1) { 70 } else if rng.chance(0.2) { 20 } else { 6 }
    var columns = List.filled_by(width, column => u32(column))
    rng.shuffle(edit columns)
    choices = List.filled_by(1 + rng.below(most_choices), at => {
      kinds: [Kind; 2] = if at == 0 { [:stays, :stays_unfit] } else { [:changes, :changes_rating] }

      Choice { column: columns[at], kind: kinds[Int(rng.chance(0.3))] }
    })

    var links = List<Link>(), rows = List<Row>()
    above = chain(nodes, parent)
    for steps, upstream in above {
      for block in 0..=(nodes[upstream].choices.map(choice => choice.column).max() else 0) / lanes {
        for harm in Harm.all {
          if rng.chance(match harm {
            :blackout => 0.8
            :overlap => 0.2
            :moot => 0.5
          }) {
            continue
          }

          links.push(Link { depth: u32(above.size - 1 - steps), block, harm })
          most = 1 + rng.below(2)
          for _ in choices { rows.push(random_row(edit rng, most, is_ordered)) }
        }
      }
    }

    nodes.push(Draft { parent, choices, links, rows })
  }

  nodes
}

// Returns this node and those above it.
fn chain(nodes: [Draft], start: Size?) -> List<Size> {
  index = start else return []
  [index] + chain(nodes, nodes[index].parent)
}

fn plain_node(nodes: [Draft], node: Draft) -> plain_search.Node {
  above = chain(nodes, node.parent)
  var links = List<plain_search.Link>()
  for at, link in node.links {
    upstream = above[above.size - 1 - link.depth]
    costs = nodes[upstream].choices.flat_map(upper => node.node().rows_of(at).map(row => {
      count = if upper.column / lanes == link.block { u32(row[upper.column % lanes]) } else { 0 }
      match link.harm {
        :blackout => Cost { blackouts: count }
        :overlap => Cost { overlaps: count }
        :moot => Cost { moot: count }
      }
    }))

    links.push(plain_search.Link { upstream, costs })
  }

  costs = node.choices.map(choice => match choice.kind {
    :stays => Cost {}
    :changes => Cost { changes: 1 }
    :changes_rating => Cost { changes: 1, changed_ratings: 1 }
    :stays_unfit => Cost { unprotected: 1 }
  })

  plain_search.Node { parent: node.parent, costs, links }
}

fn expect_plain_picks(nodes: [Draft], budget: Size) {
  var store = Store()
  for index, draft in nodes {
    store.add(draft.node(), not nodes.any(node => node.parent == index))
  }

  stores = [store]
  pruned = tree.nodes_in(stores)

  plain = plain_search.cheapest(nodes.map(node => plain_node(nodes, node)), budget)
  answer = cheapest(pruned, budget)
  expect answer.is_exact == plain.is_exact
  for index, pick in answer.picks {
    expect pruned[index].choices[pick] == nodes[index].choices[plain.picks[index]]
  }
}

test "the picks are the plain search's, ties and all, on any budget" (seed: u64) {
  var rng = random.new(seed)
  nodes = random_tree(edit rng, 1 + rng.below(14), 4)
  expect_plain_picks(nodes, try rng.choice([1, 4, 10, 30, 1000]))
}

test "the picks are the plain search's in a tree that's shared among the cores" {
  var rng = random.new(1)
  expect_plain_picks(random_tree(edit rng, 900, 3), 60)
}

// Returns the budget for a chain of nodes with these numbers of choices, and more beside its last.
fn budget_of(chained: [Size], beside: Size = 0) -> Size {
  choices = [Choice { column: 0, kind: :stays }]
  budget_for(List.filled_by(chained.size + beside, index => {
    level = min(index, chained.size - 1)
    Node { parent: Size.of(level - 1), offered: chained[level], choices, links: [], rows: [] }
  }))
}

test "only a tree with three levels and 50 nodes that have a choice gets the larger budget" {
  expect budget_of([405, 405, 405], 47) >= 405.pow(3)
  expect budget_of([1, 405, 1, 405, 405, 1], 100) >= 405.pow(3)
  expect budget_of([405, 405, 405], 48) == 20_000
  expect budget_of([405, 405, 405, 2]) == 20_000
}

test "no node can be left without a choice" {
  sim.allow_panics(1)
  draft = Draft { parent: none, choices: [], links: [], rows: [] }
  expect tasks.isolated(() => draft.node().offered) fails _
}
