// Why passing each breaker's count up to its parent counts the circuits that each one feeds.
part of losses

// The count goes up the tree, from the last breaker to the first. This is where a circuit's count
// has got to once the breakers from `done` on have passed theirs up, or -1 if it has stopped.
spec fn reached(site: Station, faults: Faults, index: Int, done: Int) -> Int {
  decreases max(index, 0)
  claim result < max(done, 0) and result <= max(index, -1)

  if index < done { return index }
  breaker = site.breakers.get(index) else return -1
  parent = breaker.parent else return -1
  if faults.is_live(index) { reached(site, faults, parent, done) } else { -1 }
}

// How many circuits from `done` to `end` have reached a breaker.
spec fn count_reached(site: Station, faults: Faults, upstream: Int, done: Int, end: Int) -> Int {
  decreases max(end, 0)
  claim result >= 0

  if end <= max(done, 0) { return 0 }
  is_counted =
    is_circuit(site, faults, end - 1) and reached(site, faults, end - 1, done) == upstream
  count_reached(site, faults, upstream, done, end - 1) + if is_counted { 1 } else { 0 }
}

spec fn passes_to(site: Station, faults: Faults, index: Int, upstream: Int) -> Bool {
  faults.is_live(index)
    and site.breakers.get(index) is some(breaker)
    and breaker.parent is some(parent)
    and parent == upstream
}

proof fn one_is_passed_up(site: Station, faults: Faults, index: Int, done: Int, upstream: Int) {
  require 0 <= upstream < done < site.breakers.size, index >= 0
  decreases index
  claim (reached(site, faults, index, done) == upstream)
    == (reached(site, faults, index, done + 1) == upstream
      or (reached(site, faults, index, done + 1) == done
        and passes_to(site, faults, done, upstream)))

  if index > done and site.breakers.get(index) is some(breaker) and breaker.parent is some(parent) {
    one_is_passed_up(site, faults, parent, done, upstream)
  }
}

// The circuits at a breaker, once all those after it have passed theirs up.
spec fn gathered(site: Station, faults: Faults, index: Int, end: Int) -> Int {
  count_reached(site, faults, index, index + 1, end)
    + if index < end and is_circuit(site, faults, index) { 1 } else { 0 }
}

proof fn all_are_passed_up(site: Station, faults: Faults, done: Int, upstream: Int, end: Int) {
  require 0 <= upstream < done < site.breakers.size, end >= 0
  decreases end
  claim count_reached(site, faults, upstream, done, end)
    == count_reached(site, faults, upstream, done + 1, end)
      + if passes_to(site, faults, done, upstream) { gathered(site, faults, done, end) } else { 0 }

  if end > done {
    all_are_passed_up(site, faults, done, upstream, end - 1)
    one_is_passed_up(site, faults, end - 1, done, upstream)
  }
}

proof fn reaching_is_feeding(site: Station, faults: Faults, index: Int, upstream: Int) {
  require 0 <= upstream < site.breakers.size, faults.is_live(upstream), index >= 0
  decreases index
  claim (reached(site, faults, index, upstream + 1) == upstream)
    == is_fed_by(site, faults, index, upstream)

  if index > upstream
      and site.breakers.get(index) is some(breaker)
      and breaker.parent is some(parent) {
    reaching_is_feeding(site, faults, parent, upstream)
  }
}

proof fn gathered_are_fed(site: Station, faults: Faults, upstream: Int, end: Int) {
  require 0 <= upstream < site.breakers.size, faults.is_live(upstream), end >= 0
  decreases end
  claim gathered(site, faults, upstream, end) == count_fed(site, faults, upstream, end)

  if end > 0 {
    gathered_are_fed(site, faults, upstream, end - 1)
    reaching_is_feeding(site, faults, end - 1, upstream)
  }
}

proof fn equal_counts_leave_none(site: Station, faults: Faults, upstream: Int, end: Int) {
  require end >= 0
  decreases end
  claim count_fed(site, faults, upstream, end) <= count_circuits(site, faults, 0, end)
  claim (count_fed(site, faults, upstream, end) == count_circuits(site, faults, 0, end))
    == every index in 0..end {
      if is_circuit(site, faults, index) { is_fed_by(site, faults, index, upstream) }
    }

  if end > 0 { equal_counts_leave_none(site, faults, upstream, end - 1) }
}
