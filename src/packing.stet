// Turns a station into the tree that the search is given. Each breaker is a node, the positions
// that it's offered are its choices, and its clashes with the breakers above are packed into rows.
import parallel
import cpu/simd512
import ./chart { Charts, lanes }
import ./offers { Offers }
import ./probe { Probe }
import ./sieve { Sieve }
import ./survey { Survey }
import ./tree { Choice, Harm, Link, Node, Row, Store }

// Returns a row for each block of a breaker's positions, with 255 for those that may be picked.
fn pickable(survey: Survey, index: Size, offers: Offers) -> List<Row> {
  var probe = Probe(survey), choices = List<Choice>()
  probe.move_to(index)
  _ = offers.list_choices(edit probe, index, edit choices)
  var rows = List.filled(survey.site.positions(index).size.ceil_div(lanes), [u8(0); lanes])
  for choice in choices { rows[choice.column / lanes][choice.column % lanes] = 255 }
  rows
}

// The parts of one breaker's node, in lists that are reused for the next. `clashes` has a row for
// each choice and group of faults. `groups` says how each group's faults count.
type Builder {
  sieve: Sieve,
  choices: List<Choice> = [],
  links: List<Link> = [],
  rows: List<Row> = [],
  clashes: List<Row> = [],
  groups: List<Marks> = [],
}

// A bit for each fault of a group that's in an everyday arrangement, for each in which the lower
// breaker feeds every circuit, and for each in which the upper one does.
data Marks { everyday: u8, lower: u8, upper: u8 = 0 }

// Returns the faults whose clashes count as this kind of overlap.
inline fn Marks.counted(self, harm: Harm) -> u8 {
  @everyday & match harm {
    :blackout => @upper & ~@lower
    :overlap => ~@upper
    :moot => @lower
  }
}

// A link counts in bytes, so it has room for this many groups.
const groups_per_link = 255 / chart.group_size

// Adds a link that counts the clashes of its kind in the groups start..end, unless there are none.
inline fn Builder.add_link(edit self, link: Link, start: Size, end: Size) {
  if @groups[start..end].all(marks => marks.counted(link.harm) == 0) { return }

  var any = [u8(0); lanes]
  for choice in 0..@choices.size {
    var row = [u8(0); lanes]
    for group in start..end {
      bits = @clashes[choice * @groups.size + group]
      counted = @groups[group].counted(link.harm)
      for k in 0..lanes { row[k] += u8.wrap((bits[k] & counted).count_ones()) }
    }

    for k in 0..lanes { any[k] |= row[k] }
    @rows.push(row)
  }

  if any == [0; lanes] { @rows.truncate(@rows.size - @choices.size) } else { @links.push(link) }
}

// Compares every choice of one breaker with every choice of each breaker above it. `feeders` has
// the pickable positions of those that have others below them.
simd fn Builder.build(
  edit self,
  charts: Charts,
  index: Size,
  offers: Offers,
  feeders: [Feeder?],
  edit store: Store,
) {
  simd512.enable()
  site = @sieve.probe.survey.site
  breaker = site.breakers[index]
  @sieve.move_to(index)
  offered = offers.list_choices(edit @sieve.probe, index, edit @choices)
  @links.clear()
  @rows.clear()
  groups = @sieve.group_count()
  @clashes.grow_to(@choices.size * groups, [0; lanes])
  @groups.clear()
  for group in 0..groups {
    @groups.push(Marks { everyday: @sieve.everyday(group), lower: @sieve.blackouts(index, group) })
  }

  var above = breaker.parent
  while above is some(upstream) {
    feeder = feeders[upstream] else panic("it has this one below it")
    charted = charts.find(breaker.model, site.breakers[upstream].model)
    for group in 0..groups { @groups[group].upper = @sieve.blackouts(upstream, group) }

    for block, wanted in feeder.pickable {
      for at, choice in @choices {
        edit rows = @clashes.chunk(at, groups)
        @sieve.fill_clashes(charted, choice.column, upstream, block, wanted, edit rows)
      }

      for start in 0..groups by groups_per_link {
        end = min(start + groups_per_link, groups)
        for harm in Harm.all {
          @add_link(Link { depth: feeder.depth, block: u32(block), harm }, start, end)
        }
      }
    }

    above = site.breakers[upstream].parent
  }

  node = Node { parent: breaker.parent, offered, choices: @choices, links: @links, rows: @rows }
  store.add(node, feeders[index] is none)
}

// A breaker that has others below it.
data Feeder { depth: u32, pickable: List<Row> }

fn list_feeders(survey: Survey, offers: Offers) -> List<Feeder?> {
  breakers = survey.site.breakers[..]
  var feeders = List<Feeder?>.filled(breakers.size, none)
  for breaker in breakers {
    parent = breaker.parent else continue
    if feeders[parent] is not none { continue }

    depth = if breakers[parent].parent is some(above) {
      (feeders[above]?.depth else 0) + 1
    } else {
      0
    }

    feeders[parent] = Feeder { depth, pickable: [] }
  }

  feeders.parallel_each((index, edit item) => {
    if edit item is some(feeder) { feeder.pickable = pickable(survey, index, offers) }
  })

  feeders
}

// Returns a node for each breaker, in the study's order.
pub fn build_nodes(survey: Survey, charts: Charts, offers: Offers) -> List<Store> {
  feeders = list_feeders(survey, offers)

  // A small station is shared among the cores too, since its breakers may have many positions.
  batch_size = (feeders.size / 64).clamp(1, 128)
  parallel.filled_by(feeders.size.ceil_div(batch_size), batch => {
    var builder = Builder { sieve: Sieve(survey) }, store = Store()
    for index in batch * batch_size..min((batch + 1) * batch_size, feeders.size) {
      builder.build(charts, index, offers, feeders, edit store)
    }

    store.shrink()
    store
  })
}
