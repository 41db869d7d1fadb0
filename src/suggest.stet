// Suggests settings. The search is only ever offered positions that are safe to move to, so
// whatever it picks, no cable loses its protection and no unwanted trip is added.
import parallel
import cpu/simd512
import ./axis { StepsPerDecade }
import ./backup { Bars }
import ./chart { Charts, lanes }
import ./check
import ./probe { Probe }
import ./riding { Rides }
import ./safety
import ./search
import ./sieve { Sieve }
import ./station { Station }
import ./suggestion { Change, Suggestion }
import ./survey { Survey }
import ./tally
import ./tree { Choice, Harm, Link, Node, Row, Store }
import ./unwanted
import ./vetting
import ./zone { Zone }

// Whether a position clears every fault in time for all the cables that it flows through.
inline fn spares_every_cable(edit probe: Probe, position: Size) -> Bool {
  probe.clears_in_time(position) and probe.exposed_above(position).is_empty()
}

// Whether a breaker may be moved to a position, as far as everything but the starts goes.
inline fn may_move(edit probe: Probe, index: Size, bars: Bars, position: Size) -> Bool {
  site = probe.survey.site
  position != site.breakers[index].setting
    and not bars.has(index, position)
    and safety.is_rated_right(probe.survey, index, position)
    and spares_every_cable(edit probe, position)
}

inline fn count_unwanted(survey: Survey, index: Size, rides: Rides, choice: Choice) -> Size {
  rides.of(index, choice.column).trips
    + Int(unwanted.excess_load(survey, index, choice.column) is not none)
}

// An unwanted trip outweighs any number of blackouts, and depends on no other breaker's setting. So
// only the choices with the fewest can be best, and the search needn't count them.
fn keep_fewest_unwanted(survey: Survey, index: Size, rides: Rides, edit choices: List<Choice>) {
  present = copy choices[0]
  now = count_unwanted(survey, index, rides, present)

  // No choice adds one.
  if now == 0 { return }

  fewest = choices
      .filter(choice => choice.kind is not :stays_unfit)
      .map(choice => count_unwanted(survey, index, rides, choice))
      .min()
    else return
  choices.retain(
    choice => choice == present or count_unwanted(survey, index, rides, choice) == fewest
  )
  if now > fewest { choices[0].kind = :stays_unfit }
}

// Lists what the search may pick for a breaker: its present setting, and then each other position
// that's safe in every arrangement, isn't barred and adds no trip on a start. A choice's column is
// its position. Returns how many there were before those with needless unwanted trips were dropped.
simd fn list_choices(
  edit probe: Probe,
  index: Size,
  bars: Bars,
  rides: Rides,
  edit choices: List<Choice>,
) -> Size {
  site = probe.survey.site
  setting = site.breakers[index].setting
  is_protected = site.overload(index, setting) is none and spares_every_cable(edit probe, setting)
  choices.clear()
  choices.push(Choice {
    column: u32(setting),
    kind: if is_protected { :stays } else { :stays_unfit },
  })

  for at, position in site.positions(index) {
    if not rides.of(index, at).adds_trip and may_move(edit probe, index, bars, at) {
      keeps_rating = position.rating == site.position(index).rating
      choices.push(Choice {
        column: u32(at),
        kind: if keeps_rating { :changes } else { :changes_rating },
      })
    }
  }

  offered = choices.size
  keep_fewest_unwanted(probe.survey, index, rides, edit choices)
  offered
}

// Returns the first position that only a start bars.
fn find_withheld(edit probe: Probe, index: Size, bars: Bars, rides: Rides) -> Change? {
  for position in 0..probe.survey.site.positions(index).size {
    if rides.of(index, position).adds_trip and may_move(edit probe, index, bars, position) {
      return Change { breaker: index, position }
    }
  }

  none
}

// Returns the positions that are barred for the sake of a breaker below that leaves a cable
// unprotected and can't be moved. The bars may leave a breaker with no choice in its turn, so this
// works upward. It also returns the changes that are withheld from such breakers, in the study's
// order.
//
// One that can be moved is sure to be, so nothing is barred for its sake.
fn find_bars(survey: Survey, rides: Rides) -> (Bars, List<Change>) {
  (site, settings) = (survey.site, survey.site.settings())
  var bars = Bars(settings.size), probe = Probe(survey), choices = List<Choice>()
  var withheld = List<Change>()
  for index, owners in reverse tally.exposed_cables(survey, settings) {
    if owners.is_empty() and site.overload(index, settings[index]) is none { continue }

    probe.move_to(index)
    if list_choices(edit probe, index, bars, rides, edit choices) > 1 { continue }

    // This has to come first, since the new bars may hold the breaker itself.
    if find_withheld(edit probe, index, bars, rides) is some(change) { withheld.push(change) }
    bars.add_for(edit probe, owners)
  }

  withheld.reverse()
  (bars, withheld)
}

// Returns a row for each block of a breaker's positions, with 255 for those that may be picked.
fn pickable(survey: Survey, index: Size, bars: Bars, rides: Rides) -> List<Row> {
  var probe = Probe(survey), choices = List<Choice>()
  probe.move_to(index)
  _ = list_choices(edit probe, index, bars, rides, edit choices)
  var rows = List.filled(survey.site.positions(index).size.ceil_div(lanes), [u8(0); lanes])
  for choice in choices { rows[choice.column / lanes][choice.column % lanes] = 255 }
  rows
}

// The parts of one breaker's node, in lists that are reused for the next. `clashes` has a row for
// each choice and group of faults. `groups` says how each group's faults count.
type Builder {
  sieve: Sieve,
  choices: List<Choice> = [],
  links: List<Link> = [],
  rows: List<Row> = [],
  clashes: List<Row> = [],
  groups: List<Marks> = [],
}

// A bit for each fault of a group that's in an everyday arrangement, for each in which the lower
// breaker feeds every circuit, and for each in which the upper one does.
data Marks { everyday: u8, lower: u8, upper: u8 = 0 }

// Returns the faults whose clashes count as this kind of overlap.
inline fn Marks.counted(self, harm: Harm) -> u8 {
  @everyday & match harm {
    :blackout => @upper & ~@lower
    :overlap => ~@upper
    :moot => @lower
  }
}

// A link counts in bytes, so it has room for this many groups.
const groups_per_link = 255 / chart.group_size

// Adds a link that counts the clashes of its kind in the groups start..end, unless there are none.
inline fn Builder.add_link(edit self, link: Link, start: Size, end: Size) {
  if @groups[start..end].all(marks => marks.counted(link.harm) == 0) { return }

  var any = [u8(0); lanes]
  for choice in 0..@choices.size {
    var row = [u8(0); lanes]
    for group in start..end {
      bits = @clashes[choice * @groups.size + group]
      counted = @groups[group].counted(link.harm)
      for k in 0..lanes { row[k] += u8.wrap((bits[k] & counted).count_ones()) }
    }

    for k in 0..lanes { any[k] |= row[k] }
    @rows.push(row)
  }

  if any == [0; lanes] { @rows.truncate(@rows.size - @choices.size) } else { @links.push(link) }
}

// Compares every choice of one breaker with every choice of each breaker above it. `feeders` has
// the pickable positions of those that have others below them.
simd fn Builder.build(
  edit self,
  charts: Charts,
  index: Size,
  bars: Bars,
  rides: Rides,
  feeders: [Feeder?],
  edit store: Store,
) {
  simd512.enable()
  site = @sieve.probe.survey.site
  breaker = site.breakers[index]
  @sieve.move_to(index)
  offered = list_choices(edit @sieve.probe, index, bars, rides, edit @choices)
  @links.clear()
  @rows.clear()
  groups = @sieve.group_count()
  @clashes.grow_to(@choices.size * groups, [0; lanes])
  @groups.clear()
  for group in 0..groups {
    @groups.push(Marks { everyday: @sieve.everyday(group), lower: @sieve.blackouts(index, group) })
  }

  var above = breaker.parent
  while above is some(upstream) {
    feeder = feeders[upstream] else panic("it has this one below it")
    charted = charts.find(breaker.model, site.breakers[upstream].model)
    for group in 0..groups { @groups[group].upper = @sieve.blackouts(upstream, group) }

    for block, wanted in feeder.pickable {
      for at, choice in @choices {
        edit rows = @clashes.chunk(at, groups)
        @sieve.fill_clashes(charted, choice.column, upstream, block, wanted, edit rows)
      }

      for start in 0..groups by groups_per_link {
        end = min(start + groups_per_link, groups)
        for harm in Harm.all {
          @add_link(Link { depth: feeder.depth, block: u32(block), harm }, start, end)
        }
      }
    }

    above = site.breakers[upstream].parent
  }

  node = Node { parent: breaker.parent, offered, choices: @choices, links: @links, rows: @rows }
  store.add(node, feeders[index] is none)
}

data Feeder { depth: u32, pickable: List<Row> }

fn list_feeders(survey: Survey, bars: Bars, rides: Rides) -> List<Feeder?> {
  breakers = survey.site.breakers[..]
  var feeders = List<Feeder?>.filled(breakers.size, none)
  for breaker in breakers {
    parent = breaker.parent else continue
    if feeders[parent] is not none { continue }

    depth = if breakers[parent].parent is some(above) {
      (feeders[above]?.depth else 0) + 1
    } else {
      0
    }

    feeders[parent] = Feeder { depth, pickable: [] }
  }

  feeders.parallel_each((index, edit item) => {
    if edit item is some(feeder) { feeder.pickable = pickable(survey, index, bars, rides) }
  })

  feeders
}

fn build_nodes(survey: Survey, charts: Charts, bars: Bars, rides: Rides) -> List<Store> {
  feeders = list_feeders(survey, bars, rides)

  // A small station is shared among the cores too, since its breakers may have many positions.
  batch_size = (feeders.size / 64).clamp(1, 128)
  parallel.filled_by(feeders.size.ceil_div(batch_size), batch => {
    var builder = Builder { sieve: Sieve(survey) }, store = Store()
    for index in batch * batch_size..min((batch + 1) * batch_size, feeders.size) {
      builder.build(charts, index, bars, rides, feeders, edit store)
    }

    store.shrink()
    store
  })
}

// Returns the changes that the search picks. Nothing is proved of these.
fn propose(survey: Survey, charts: Charts, budget: Size?) -> Suggestion {
  rides = Rides(survey.site)
  (bars, withheld) = find_bars(survey, rides)
  stores = build_nodes(survey, charts, bars, rides)
  nodes = tree.nodes_in(stores)
  answer = search.cheapest(nodes, budget else search.budget_for(nodes))
  var changes = List<Change>()
  for breaker, pick in answer.picks {
    if pick > 0 {
      changes.push(Change { breaker, position: nodes[breaker].choices[pick].column })
    }
  }

  Suggestion { changes, withheld, is_exact: answer.is_exact }
}

// `budget` takes the place of the search's own.
pub fn suggest_from(survey: Survey, charts: Charts, budget: Size? = none) -> Suggestion {
  spec site = survey.site

  // A suggested setting is one of that breaker's listed positions. There it carries every load
  // that it feeds, and meets both of its cable's overload rules.
  claim every change in result.changes { safety.is_rated(site, change.breaker, change.position) }

  // Its rating is never raised unless its cable is given.
  claim every change in result.changes {
    site.breakers[change.breaker].cable is not none
      or site.positions(change.breaker)[change.position].rating
        <= site.position(change.breaker).rating
  }

  // It clears a fault in time at every tested current, in every arrangement.
  claim every change in result.changes {
    safety.clears_faults(site, change.breaker, change.position, zone.grid_for(site, survey.steps))
  }

  // It does so for the cables above it too, and no fault from further down outlasts its own.
  claim vetting.spares_feeders(survey, result.settings(site))

  // If some breaker would save a cable at the present settings, some breaker still does.
  claim vetting.keeps_cables_saved(survey, result.settings(site), zone.grid_for(site, survey.steps))

  // A "Left" line's position is rated as a suggested one is, and clears its own faults in time.
  claim every change in result.withheld {
    safety.is_rated(site, change.breaker, change.position)
      and safety.clears_faults(
        site,
        change.breaker,
        change.position,
        zone.grid_for(site, survey.steps),
      )
  }

  // Cables stay saved if any of those lines are followed as well.
  claim vetting.keeps_them_saved_with(
    survey,
    result.settings(site),
    result.withheld,
    zone.grid_for(site, survey.steps),
  )

  // It adds no unwanted trip.
  claim unwanted.adds_none(site, result.settings(site))

  suggestion = propose(survey, charts, budget)
  settings = suggestion.settings(survey.site)
  if not vetting.are_safe(survey, suggestion.changes)
      or not vetting.are_safe(survey, suggestion.withheld)
      or not vetting.are_cables_safe(survey, settings, suggestion.followed(settings))
      or not unwanted.is_none_added(survey, settings) {
    panic("only safe positions are offered")
  }

  suggestion
}

pub fn suggest(site: Station, steps: StepsPerDecade) -> Suggestion {
  spec grid = zone.grid_for(site, steps)

  claim every change in result.changes {
    safety.is_rated(site, change.breaker, change.position)
      and safety.clears_faults(site, change.breaker, change.position, grid)
  }

  // Where the corners settle that, a sweep agrees with them.
  tested claim every change in result.changes {
    breaker = site.breakers[change.breaker]
    position = site.positions(change.breaker)[change.position]
    check.protection(Zone(site, change.breaker, grid), site.cable(change.breaker), position)
        .is_complete()
      and if breaker.load is some(load) { position.rating >= load } else { true }
  }

  surveyed = Survey(site, steps)
  suggest_from(surveyed, Charts(surveyed, :every_setting))
}

// Returns the station as it would be after these changes.
pub fn apply(take site: Station, changes: [Change]) -> Station {
  claim result.breakers.size == site.breakers.size
  claim every index, breaker in result.breakers {
    breaker.setting == site.breakers[index].setting
      or changes.has(Change { breaker: index, position: breaker.setting })
  }

  claim every change in changes {
    changes.has(Change { ..change, position: result.breakers[change.breaker].setting })
  }

  var breakers = take site.breakers
  for change in changes { breakers[change.breaker].setting = change.position }
  Station { ..site, breakers }
}
