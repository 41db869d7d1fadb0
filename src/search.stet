// Picks one choice for each node of a tree, so that the total cost is least.
import parallel
import ./branch { Branch, Move, Outcome }
import ./tree { Node, Tree }

// `picks` has the index of each node's choice. If `is_exact` is false, there may be a cheaper
// answer that the search didn't reach.
pub data Answer { picks: List<Size>, is_exact: Bool }

// This is enough to try everything in four levels of 10 positions, or six levels of 5.
pub const usual_budget = 20_000

// Three ordinary dials give 405 positions. Three levels of those can be tried in a second or so, as
// long as there aren't many such nodes.
const dials_budget = 405 * 405 * 405
const most_dial_levels = 3
const most_dial_nodes = 50

// Returns how many combinations of choices to try along a path of this tree.
pub fn budget_for(nodes: [Node]) -> Size {
  if nodes.count(node => node.offered > 1) > most_dial_nodes { return usual_budget }

  var levels = List<Int>()
  for node in nodes {
    above = if node.parent is some(parent) { levels[parent] } else { 0 }
    levels.push(above + Int(node.offered > 1))
  }

  if levels.all(count => count <= most_dial_levels) { dials_budget } else { usual_budget }
}

// A place is settled if searching from it would change nothing. That's known once it has been
// tried, until a pick changes above it or in its branch.
type Progress { picks: List<u32>, is_settled: List<Bool> }

fn Progress.apply(edit self, searched: Tree, move: Move) {
  @picks[move.place] = move.pick
  @is_settled[move.place..searched.places[move.place].end].fill(false)
  var upper = searched.place_above(move.place)
  while upper is some(place) {
    @is_settled[place] = false
    upper = searched.place_above(place)
  }
}

// What the search found from one place.
data Result { top: Size, outcome: Outcome, moves: List<Move> }

// Searches from each of these places, which are at one depth and so don't affect each other.
fn try_all(searched: Tree, picks: [u32], tops: [Size], budget: Size) -> List<Result> {
  parallel
    .map(tops.chunks(1 + tops.size / 64).list(), batch => {
      var each_branch = Branch(searched, picks)
      batch.map(top => {
        var moves = List<Move>()
        outcome = each_branch.improve(top, budget, edit moves)
        Result { top, outcome, moves }
      })
    })
    .flatten()
}

// Starts from each node's first choice, and never ends up costing more. The answer is exact unless
// some path down the tree has more than `budget` combinations of choices. Then a few levels at a
// time are searched in full, until that gains nothing.
pub fn cheapest(nodes: [Node], budget: Size) -> Answer {
  searched = Tree(nodes)
  var levels = List<List<u32>>()
  for at, place in searched.places {
    levels.grow_to(place.depth + 1, [])
    levels[place.depth].push(u32(at))
  }

  var progress = Progress {
    picks: List.filled(nodes.size, u32(0)),
    is_settled: List.filled(nodes.size, false),
  }

  var is_exact = false, has_gained = true
  while has_gained and not is_exact {
    has_gained = false
    for depth, level in levels {
      tops = level.filter_map(top => if progress.is_settled[top] { none } else { Size(top) })
      results = try_all(searched, progress.picks, tops, budget)
      is_exact =
        depth == 0 and results.size == level.size and results.all(result => result.outcome.is_whole)

      // A round's moves are made together or not at all, even those that gain nothing.
      is_taken = is_exact or results.any(result => result.outcome.is_better)
      has_gained |= is_taken
      for result in results {
        if not is_taken and not result.moves.is_empty() { continue }
        for move in result.moves { progress.apply(searched, move) }
        end = if result.outcome.is_whole {
          Size(searched.places[result.top].end)
        } else {
          result.top + 1
        }

        progress.is_settled[result.top..end].fill(true)
      }

      if is_exact { break }
    }
  }

  Answer { picks: searched.place_of.map(place => Size(progress.picks[place])), is_exact }
}
