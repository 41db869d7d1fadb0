// The currents that are tested in one breaker's zone. They're those of `Zone.new`, but they're
// looked up as they're needed and never listed.
import parallel
import ./axis { Range }
import ./station { Fault, Station }
import ./survey { Survey }
import ./units { Microamps }

// They're the grid's currents in `range`, and the extras, which are the `ends` of the faults and
// the corners of the models on the way to the top. `move_to` reuses the lists.
pub type Currents {
  pub readonly survey: read Survey,
  pub readonly index: Size = 0,
  pub readonly faults: List<Fault> = [],
  pub readonly range: Range = Range { low: 1, high: 1 },
  ends: List<Int> = [],
}

pub fn Currents.new(survey: Survey) -> Currents { Currents { survey } }

pub fn Currents.move_to(edit self, index: Size) {
  @index = index
  @faults.clear()
  @ends.clear()
  for at, arrangement in @survey.site.arrangements {
    range = arrangement.faults.of(index) else continue
    @faults.push(Fault { arrangement: at, range })
    @ends.extend([Int(range.low), Int(range.high)])
  }

  @range = station.joined(@faults)
}

// Returns how many of some rising currents are below this one. The currents that are asked about
// follow no pattern, so this takes the same steps for any of them.
inline fn count_below(rising: [Microamps], current: Int) -> Size {
  if rising.is_empty() { return 0 }

  var start: Size = 0, size = rising.size
  while size > 1 {
    half = size / 2
    start += half * Int(rising[start + half - 1] < current)
    size -= half
  }

  start + Int(rising[start] < current)
}

// Passes `visit` the corners of each model on the way to the top.
inline fn Currents.each_model(self, visit: fn([Microamps])) {
  breakers = @survey.site.breakers[..]
  var next: Size? = @index, previous: Size? = none
  while next is some(at) {
    if breakers[at].model != previous { visit(@survey.outline(breakers[at].model).corners) }
    (next, previous) = (breakers[at].parent, breakers[at].model)
  }
}

const beyond = Int.max_value()

fn Currents.corner_at_least(self, current: Microamps) -> Int {
  var next = beyond
  @each_model(corners => {
    next = min(next, corners.get(count_below(corners, current)) else beyond)
  })

  next
}

// Returns the first extra current from `low` to `high`, which have to be in the zone's range.
pub inline fn Currents.first_extra(self, low: Int, high: Int) -> Microamps? {
  if low > high { return none }

  var next = beyond
  for end in @ends {
    next = min(next, if end >= low { end } else { beyond })
  }

  if @survey.corners.may_have(low, high) { next = min(next, @corner_at_least(low)) }
  if next <= high { Microamps(next) } else { none }
}

// Passes `visit` each extra current from `low` to `high`, in no order, and some more than once.
pub inline fn Currents.each_extra(self, low: Microamps, high: Microamps, visit: fn(Microamps)) {
  var count = 0
  for end in @ends { count += Int((low <= end) & (end <= high)) }
  if count > 0 {
    for end in @ends {
      if low <= end <= high { visit(end) }
    }
  }

  if not @survey.corners.may_have(low, high) { return }
  @each_model(corners => {
    for corner in corners[count_below(corners, low)..] {
      if corner > high { break }
      visit(corner)
    }
  })
}

// Returns the first tested current from this one up, which has to be in the zone's range.
pub simd fn Currents.at_least(self, current: Microamps) -> Microamps {
  require @range.low <= current <= @range.high

  fine = @survey.grid
  below = fine.count_below(current)
  step = if below < fine.size() { min(fine.current(below), @range.high) } else { @range.high }
  @first_extra(current, step) else step
}

// Returns the last tested current up to this one, which has to be in the zone's range.
pub simd fn Currents.at_most(self, current: Microamps) -> Microamps {
  require @range.low <= current <= @range.high

  fine = @survey.grid
  count = fine.count_up_to(current)
  var last: Int = if count > 0 { fine.current(count - 1) } else { 0 }
  for end in @ends {
    last = max(last, if end <= current { end } else { 0 })
  }

  if @survey.corners.may_have(last, current) {
    @each_model(corners => {
      last = max(last, corners.get(count_below(corners, current + 1) - 1) else 0)
    })
  }

  last
}

// Makes `both` the currents of two rising lists, once each and in order.
fn merge(one: [Microamps], other: [Microamps], edit both: List<Microamps>) {
  both.clear()
  var i: Size = 0, j: Size = 0
  while i < one.size and j < other.size {
    (x, y) = (one[i], other[j])
    both.push(min(x, y))
    (i, j) = (i + Int(x <= y), j + Int(y <= x))
  }

  both.extend(one[i..])
  both.extend(other[j..])
}

// Counts the currents of a zone, given the corners of all of its models.
simd fn Currents.count(self, corners: [Microamps]) -> Size {
  fine = @survey.grid
  (low, high) = (@range.low, @range.high)
  var count = count_below(corners, high + 1) - count_below(corners, low)
  count += fine.count_up_to(high) - fine.count_below(low)

  for i, end in @ends {
    is_corner = @survey.corners.may_have(end, end) and corners.get(count_below(corners, end)) == end
    count += Int(not (fine.has(end) | is_corner | @ends[..i].has(end)))
  }

  count
}

// A breaker, with a number that it shares with any that has the same models above it.
data Entry { index: Size, above: Size, model: Size }

// Counts the currents of some zones. Neighbors that have the same models share their corners.
fn count_batch(survey: Survey, batch: [Entry]) -> Size {
  var tested = Currents(survey), total: Size = 0
  var above = List<Microamps>(), all = List<Microamps>()
  for i, entry in batch {
    tested.move_to(entry.index)
    is_new_branch = i == 0 or entry.above != batch[i - 1].above
    if is_new_branch {
      above.clear()
      for model in models_above(survey.site, entry.index) {
        merge(above, survey.outline(model).corners, edit all)
        swap(edit above, edit all)
      }
    }

    if is_new_branch or entry.model != batch[i - 1].model {
      merge(above, survey.outline(entry.model).corners, edit all)
    }

    total += tested.count(all)
  }

  total
}

fn models_above(site: Station, index: Size) -> List<Size> {
  var models = List<Size>()
  for upstream in site.above(index) { models.push_unique(site.breakers[upstream].model) }
  models
}

// Returns how many currents are tested, over all of a station's zones.
pub fn count_all(survey: Survey) -> Size {
  breakers = survey.site.breakers[..]
  var branches = Map<(Size, Size), Bool>(), entries = List<Entry>()
  var branch_below = List.filled(breakers.size, Size(0))  // 0 until it's needed, or for the top.
  for index, breaker in breakers {
    var above: Size = 0
    if breaker.parent is some(parent) {
      if branch_below[parent] == 0 {
        key = (entries[parent].above, entries[parent].model)
        branch_below[parent] = 1 + branches.position_or_insert(key, true)
      }

      above = branch_below[parent]
    }

    entries.push(Entry { index, above, model: breaker.model })
  }

  model_count = survey.site.models.size
  entries.sort_by_int(entry => entry.above * model_count + entry.model)
  parallel.map(entries.chunks(512).list(), batch => count_batch(survey, batch)).sum()
}
