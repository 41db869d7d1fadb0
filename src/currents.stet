// The currents that are tested in one breaker's zone. They're those of `Zone.new`, but they're
// looked up as they're needed and never listed.
import parallel
import ./axis { Axis, Range }
import ./station { Fault, Station }
import ./survey { Survey }
import ./units { Microamps }
import ./zone

// They're the grid's currents in `range`, and the extras, which are the `ends` of the faults and
// the corners of the models on the way to the top. `move_to` reuses the lists.
pub type Currents {
  pub readonly survey: read Survey,
  pub readonly index: Size = 0,
  pub readonly faults: List<Fault> = [],
  pub readonly range: Range = Range { low: 1, high: 1 },
  ends: List<Int> = [],
}

pub spec fn Currents.is_extra(self, current: Microamps) -> Bool {
  @ends.has(current) or @survey.lists_corner(@index, current)
}

// Whether a current is in a plain list that the grid matches.
pub spec fn Currents.is_step(self, current: Microamps) -> Bool {
  @survey.grid.range.covers(@range)
    and any plain: Axis { @survey.grid.matches(plain) and plain.currents.has(current) }
}

pub spec fn Currents.has(self, current: Microamps) -> Bool {
  @range.holds(current) and (@is_extra(current) or @is_step(current))
}

// Whether it has every current that a full sweep would test, each within one of its faults.
pub spec fn Currents.is_complete(self) -> Bool {
  @survey.faults_cover(@index, @range) and every current: Microamps {
    if @survey.must_test(@index, current) {
      @has(current) and any fault in @faults { fault.range.holds(current) }
    }
  }
}

pub fn Currents.new(survey: Survey) -> Currents { Currents { survey } }

pub fn Currents.move_to(edit self, index: Size) {
  require index < @survey.site.breakers.size
  claim identical(@survey, old @survey) and @index == index and @is_complete()

  @index = index
  @faults.clear()
  @ends.clear()
  for at, arrangement in @survey.site.arrangements {
    invariant every fault in @faults {
      @ends.has(fault.range.low)
        and @ends.has(fault.range.high)
        and survey.includes(@survey.carried[index], fault.range)
    }

    invariant every done, earlier in @survey.site.arrangements[..at] {
      if earlier.faults.of(index) is some(range) { @faults.has(Fault { arrangement: done, range }) }
    }

    range = arrangement.faults.of(index) else continue
    @faults.push(Fault { arrangement: at, range })
    @ends.extend([Int(range.low), Int(range.high)])
  }

  @range = station.joined(@faults)
  prove survey.includes(@survey.carried[index], @range)
  prove @survey.grid.range.covers(@range)

  prove every plain: Axis {
    every current: Microamps {
      if @survey.grid.matches(plain)
          and @range.holds(current)
          and zone.is_corner(@survey.site, index, current) {
        @has(current)
      }
    }
  } by {
    @survey.has_every_corner(index, current, plain)
  }
}

// Returns how many of some rising currents are below this one. The currents that are asked about
// follow no pattern, so this takes the same steps for any of them.
inline fn count_below(rising: [Microamps], current: Int) -> Size {
  claim result <= rising.size
  claim if rising.is_sorted() {
    every i, other in rising { (i < result) == (other < current) }
  }

  if rising.is_empty() { return 0 }

  var start: Size = 0, size = rising.size
  while size > 1 {
    invariant size >= 1 and start + size <= rising.size
    invariant if rising.is_sorted() {
      (every i in 0..start { rising[i] < current })
        and every i in start + size..rising.size { rising[i] >= current }
    }

    half = size / 2
    start += half * Int(rising[start + half - 1] < current)
    size -= half
  }

  start + Int(rising[start] < current)
}

inline fn Currents.corners_at(self, index: Size) -> [Microamps] {
  @survey.outline(@survey.site.breakers[index].model).corners
}

// Returns the nearest breaker above one that has another model, and so may have other corners.
inline fn Currents.next_model(self, index: Size) -> Size? {
  claim every current: Microamps {
    if @survey.lists_corner(index, current) {
      @corners_at(index).has(current)
        or (result is some(next) and @survey.lists_corner(next, current))
    }
  }

  breakers = @survey.site.breakers[..]
  var next = breakers[index].parent
  while next is some(at) and breakers[at].model == breakers[index].model {
    next = breakers[at].parent
  }

  next
}

const beyond = Int.max_value()

fn Currents.corner_at_least(self, current: Microamps) -> Int {
  claim result >= current
  claim every corner: Microamps {
    if corner >= current and @survey.lists_corner(@index, corner) { corner >= result }
  }

  var least = beyond, next: Size? = @index
  while next is some(at) {
    invariant every corner: Microamps {
      if current <= corner < least and @survey.lists_corner(@index, corner) {
        next is some(upper) and @survey.lists_corner(upper, corner)
      }
    }

    corners = @corners_at(at)
    least = min(least, corners.get(count_below(corners, current)) else beyond)
    next = @next_model(at)
  }

  least
}

inline fn Currents.corner_at_most(self, current: Microamps) -> Int {
  claim every corner: Microamps {
    if corner <= current and @survey.lists_corner(@index, corner) { corner <= result }
  }

  var most = 0, next: Size? = @index
  while next is some(at) {
    invariant every corner: Microamps {
      if most < corner <= current and @survey.lists_corner(@index, corner) {
        next is some(upper) and @survey.lists_corner(upper, corner)
      }
    }

    corners = @corners_at(at)
    most = max(most, corners.get(count_below(corners, current + 1) - 1) else 0)
    next = @next_model(at)
  }

  most
}

// Returns the first extra current from `low` to `high`, which have to be in the zone's range.
pub inline fn Currents.first_extra(self, low: Int, high: Int) -> Microamps? {
  claim if result is some(found) { low <= found <= high }
  claim every current: Microamps {
    if low <= current <= high and @is_extra(current) { result is some(found) and found <= current }
  }

  if low > high { return none }

  var next = beyond
  for end in @ends {
    next = min(next, if end >= low { end } else { beyond })
  }

  if @survey.corners.may_have(low, high) { next = min(next, @corner_at_least(low)) }
  if next <= high { Microamps(next) } else { none }
}

// Passes `visit` each extra current from `low` to `high`, in no order, and some more than once.
pub inline fn Currents.each_extra(self, low: Microamps, high: Microamps, visit: fn(Microamps)) {
  var count = 0
  for end in @ends { count += Int((low <= end) & (end <= high)) }
  if count > 0 {
    for end in @ends {
      if low <= end <= high { visit(end) }
    }
  }

  if not @survey.corners.may_have(low, high) { return }

  var next: Size? = @index
  while next is some(at) {
    corners = @corners_at(at)
    for corner in corners[count_below(corners, low)..] {
      if corner > high { break }
      visit(corner)
    }

    next = @next_model(at)
  }
}

// Returns the first tested current from this one up, which has to be in the zone's range.
pub simd fn Currents.at_least(self, current: Microamps) -> Microamps {
  require @range.low <= current <= @range.high
  claim every other: Microamps {
    if @has(other) and other >= current { other >= result }
  }

  fine = @survey.grid
  below = fine.count_below(current)
  step = if below < fine.size() { min(fine.current(below), @range.high) } else { @range.high }
  @first_extra(current, step) else step
}

// Returns the last tested current up to this one, which has to be in the zone's range.
pub simd fn Currents.at_most(self, current: Microamps) -> Microamps {
  require @range.low <= current <= @range.high
  claim every other: Microamps {
    if @has(other) and other <= current { other <= result }
  }

  fine = @survey.grid
  count = fine.count_up_to(current)
  var last: Int = if count > 0 { fine.current(count - 1) } else { 0 }
  for end in @ends {
    last = max(last, if end <= current { end } else { 0 })
  }

  if @survey.corners.may_have(last, current) { last = max(last, @corner_at_most(current)) }
  last
}

// Returns the part of one of the zone's faults that's above a current. Its ends are tested too.
pub inline fn Currents.part_above(self, faults: Range, floor: Int) -> Range? {
  claim every current: Microamps {
    if @has(current) and faults.holds(current) and current > floor {
      result is some(part) and part.holds(current)
    }
  }

  if faults.low > floor { return faults }
  if faults.high <= floor { return none }
  Range { low: @at_least(floor + 1), high: faults.high }
}

// Makes `both` the currents of two rising lists, once each and in order.
fn merge(one: [Microamps], other: [Microamps], edit both: List<Microamps>) {
  both.clear()
  var i: Size = 0, j: Size = 0
  while i < one.size and j < other.size {
    (x, y) = (one[i], other[j])
    both.push(min(x, y))
    (i, j) = (i + Int(x <= y), j + Int(y <= x))
  }

  both.extend(one[i..])
  both.extend(other[j..])
}

// Counts the currents of a zone, given the corners of all of its models.
simd fn Currents.count(self, corners: [Microamps]) -> Size {
  fine = @survey.grid
  (low, high) = (@range.low, @range.high)
  var count = count_below(corners, high + 1) - count_below(corners, low)
  count += fine.count_up_to(high) - fine.count_below(low)

  for i, end in @ends {
    is_corner = @survey.corners.may_have(end, end) and corners.get(count_below(corners, end)) == end
    count += Int(not (fine.has(end) | is_corner | @ends[..i].has(end)))
  }

  count
}

// A breaker, with a number that it shares with any that has the same models above it.
data Entry { index: Size, above: Size, model: Size }

// Counts the currents of some zones. Neighbors that have the same models share their corners.
fn count_batch(survey: Survey, batch: [Entry]) -> Size {
  var tested = Currents(survey), total: Size = 0
  var above = List<Microamps>(), all = List<Microamps>()
  for i, entry in batch {
    tested.move_to(entry.index)
    is_new_branch = i == 0 or entry.above != batch[i - 1].above
    if is_new_branch {
      above.clear()
      for model in models_above(survey.site, entry.index) {
        merge(above, survey.outline(model).corners, edit all)
        swap(edit above, edit all)
      }
    }

    if is_new_branch or entry.model != batch[i - 1].model {
      merge(above, survey.outline(entry.model).corners, edit all)
    }

    total += tested.count(all)
  }

  total
}

fn models_above(site: Station, index: Size) -> List<Size> {
  var models = List<Size>()
  for upstream in site.above(index) { models.push_unique(site.breakers[upstream].model) }
  models
}

// Returns how many currents are tested, over all of a station's zones.
pub fn count_all(survey: Survey) -> Size {
  breakers = survey.site.breakers[..]
  var branches = Map<(Size, Size), Bool>(), entries = List<Entry>()
  var branch_below = List.filled(breakers.size, Size(0))  // 0 until it's needed, or for the top.
  for index, breaker in breakers {
    var above: Size = 0
    if breaker.parent is some(parent) {
      if branch_below[parent] == 0 {
        key = (entries[parent].above, entries[parent].model)
        branch_below[parent] = 1 + branches.position_or_insert(key, true)
      }

      above = branch_below[parent]
    }

    entries.push(Entry { index, above, model: breaker.model })
  }

  model_count = survey.site.models.size
  entries.sort_by_int(entry => entry.above * model_count + entry.model)
  parallel.map(entries.chunks(512).list(), batch => count_batch(survey, batch)).sum()
}
