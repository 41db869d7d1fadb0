// Suggests settings. The search is only ever offered positions that are safe to move to, so
// whatever it picks, no cable loses its protection.
import cpu/simd512
import ./axis { StepsPerDecade }
import ./chart { Charts, lanes }
import ./check
import ./probe { Probe }
import ./search
import ./sieve { Sieve }
import ./station { Station }
import ./survey { Survey }
import ./tree { Choice, Link, Node, Row }
import ./zone { Zone }

// This is enough to try everything in four levels of 10 positions, or six levels of 5.
const search_budget = 20_000

pub data Change { breaker: Size, position: Size }

// If `is_exact` is false, the tree was too deep to try every combination.
pub data Suggestion { changes: List<Change>, is_exact: Bool }

// Whether a position carries the breaker's load, and keeps any overload off its cable.
fn is_rated_right(site: Station, index: Size, position: Size) -> Bool {
  site.positions(index)[position].rating >= (site.breakers[index].load else 0)
    and site.overload(index, position) is none
}

// Lists what the search may pick for a breaker: its present setting, and then each other position
// that's safe. A choice's column is its position.
fn list_choices(edit probe: Probe, index: Size, edit choices: List<Choice>) {
  site = probe.survey.site
  setting = site.breakers[index].setting
  is_protected = site.overload(index, setting) is none and probe.clears_in_time(setting)
  choices.clear()
  choices.push(Choice {
    column: u32(setting),
    kind: if is_protected { :stays } else { :stays_unprotected },
  })

  for at, position in site.positions(index) {
    if at != setting and is_rated_right(site, index, at) and probe.clears_in_time(at) {
      keeps_rating = position.rating == site.position(index).rating
      choices.push(Choice {
        column: u32(at),
        kind: if keeps_rating { :changes } else { :changes_rating },
      })
    }
  }
}

// Returns a row for each block of a breaker's positions, with 255 for those that may be picked.
fn pickable(survey: Survey, index: Size) -> List<Row> {
  var probe = Probe(survey), choices = List<Choice>()
  probe.move_to(index)
  list_choices(edit probe, index, edit choices)
  var rows = List.filled(survey.site.positions(index).size.ceil_div(lanes), [u8(0); lanes])
  for choice in choices { rows[choice.column / lanes][choice.column % lanes] = 255 }
  rows
}

// Adds a link that counts some of the faults that clash, unless there are none.
inline fn add_link(edit node: Node, link: Link, clashes: [Row], counted: u8) {
  var any = [u8(0); lanes]
  for bits in clashes {
    var row = [u8(0); lanes]
    for k in 0..lanes { row[k] = u8.wrap((bits[k] & counted).count_ones()) }
    for k in 0..lanes { any[k] |= row[k] }
    node.rows.push(row)
  }

  if any == [0; lanes] {
    node.rows.truncate(node.rows.size - clashes.size)
  } else {
    node.links.push(link)
  }
}

// What's kept from one breaker to the next, so that only the finished node is allocated.
type Builder {
  sieve: Sieve,
  node: Node = Node { parent: none, offered: 0, choices: [], links: [], rows: [] },
  clashes: List<Row> = [],
  kept: List<Size> = [],
}

// Compares every choice of one breaker with every choice of each breaker above it. `feeders` has
// the pickable positions of those that have others below them.
simd fn Builder.build(edit self, charts: Charts, index: Size, feeders: [Feeder?]) -> Node {
  simd512.enable()
  site = @sieve.probe.survey.site
  breaker = site.breakers[index]
  @sieve.move_to(index)
  list_choices(edit @sieve.probe, index, edit @node.choices)
  (@node.parent, @node.offered) = (breaker.parent, @node.choices.size)
  @node.links.clear()
  @node.rows.clear()

  var above = breaker.parent
  while above is some(upstream) {
    feeder = feeders[upstream] else panic("it has this one below it")
    charted = charts.find(breaker.model, site.breakers[upstream].model)
    for block, wanted in feeder.pickable {
      for group in 0..@sieve.group_count() {
        @clashes.clear()
        for choice in @node.choices {
          @clashes.push(@sieve.clashes(charted, choice.column, upstream, block, wanted, group))
        }

        blackouts = @sieve.blackouts(upstream, group)
        link = Link { depth: feeder.depth, block: u32(block), is_blackout: false }
        if blackouts != 255 { add_link(edit @node, link, @clashes, ~blackouts) }
        if blackouts != 0 {
          add_link(edit @node, Link { ..link, is_blackout: true }, @clashes, blackouts)
        }
      }
    }

    above = site.breakers[upstream].parent
  }

  if feeders[index] is none { @node.without_useless(edit @kept) } else { @node }
}

data Feeder { depth: u32, pickable: List<Row> }

fn list_feeders(survey: Survey) -> List<Feeder?> {
  breakers = survey.site.breakers[..]
  var feeders = List<Feeder?>.filled(breakers.size, none)
  for breaker in breakers {
    parent = breaker.parent else continue
    if feeders[parent] is not none { continue }

    depth = if breakers[parent].parent is some(above) {
      (feeders[above]?.depth else 0) + 1
    } else {
      0
    }

    feeders[parent] = Feeder { depth, pickable: [] }
  }

  feeders.parallel_each((index, edit item) => {
    if edit item is some(feeder) { feeder.pickable = pickable(survey, index) }
  })

  feeders
}

fn list_nodes(survey: Survey, charts: Charts) -> List<Node> {
  feeders = list_feeders(survey)
  var nodes =
    List.filled(feeders.size, Node { parent: none, offered: 0, choices: [], links: [], rows: [] })
  nodes.parallel_chunks(64, (start, edit batch) => {
    var builder = Builder { sieve: Sieve(survey) }
    for i, edit node in batch { node = builder.build(charts, start + i, feeders) }
  })

  nodes
}

pub fn suggest_from(survey: Survey, charts: Charts, budget: Size = search_budget) -> Suggestion {
  nodes = list_nodes(survey, charts)
  answer = search.cheapest(nodes, budget)
  var changes = List<Change>()
  for breaker, pick in answer.picks {
    if pick > 0 {
      changes.push(Change { breaker, position: nodes[breaker].choices[pick].column })
    }
  }

  Suggestion { changes, is_exact: answer.is_exact }
}

pub fn suggest(site: Station, steps: StepsPerDecade) -> Suggestion {
  spec grid = zone.grid_for(site, steps)

  // A suggested setting is one of that breaker's listed positions.
  tested claim every change in result.changes {
    change.breaker < site.breakers.size and change.position < site.positions(change.breaker).size
  }

  // There it protects its cable, and carries its load.
  tested claim every change in result.changes {
    breaker = site.breakers[change.breaker]
    position = site.positions(change.breaker)[change.position]
    check.protection(Zone(site, change.breaker, grid), site.cable(change.breaker), position)
        .is_complete()
      and if breaker.load is some(load) { position.rating >= load } else { true }
  }

  surveyed = Survey(site, steps)
  suggest_from(surveyed, Charts(surveyed, :every_setting))
}

// Returns the station as it would be after these changes.
pub fn apply(take site: Station, changes: [Change]) -> Station {
  for change in changes { site.breakers[change.breaker].setting = change.position }
  site
}
