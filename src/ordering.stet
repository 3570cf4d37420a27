// Says which entries wait for which, and puts those that will run in order. The entries are in the
// order that they were queued.
import ./entry { Entry }

// By position, the others that each has to wait for.
pub type Blockers = List<List<Int>>

// Returns the positions in the order that they should run. Each is held back until its blockers
// have gone. Returns none if no order can do that.
pub fn run_order(blockers: Blockers) -> List<Int>? {
  proved require are_in_range(blockers)

  // Each position comes exactly once.
  claim if result is some(order) {
    order.size == blockers.size
      and (every at in order { 0 <= at < blockers.size })
      and (every at in 0..blockers.size { order.has(at) })
      and has_no_repeats(order)
  }

  claim if result is some(order) { keeps_rules(blockers, order) }
  claim if result is some(order) { passes_only_the_waiting(blockers, order) }

  // So only a later blocker ever moves one.
  claim if are_all_earlier(blockers) {
    result is some(order) and every i in 0..order.size { order[i] == i }
  }

  // It gives up only if some wait for each other.
  claim if result is none {
    any is_placed: List<Bool> { is_deadlocked(blockers, is_placed) }
  }

  var left = copy blockers
  var is_placed = List.filled(blockers.size, false), order = List<Int>()
  while order.size < blockers.size {
    invariant is_placed.size == blockers.size and is_placed.count_of(true) == order.size
    invariant every i in 0..order.size { 0 <= order[i] < blockers.size and is_placed[order[i]] }
    invariant every at in 0..blockers.size {
      if is_placed[at] { order.has(at) }
    }

    invariant every i in 0..order.size { is_ready(blockers, is_placed, order[i]) }
    invariant if are_all_earlier(blockers) {
      (every i in 0..order.size { order[i] == i })
        and every at in 0..blockers.size { is_placed[at] == (at < order.size) }
    }

    // One that has been passed waits for one that hadn't gone by then.
    invariant every i in 0..order.size {
      every at in 0..order[i] {
        if not is_placed[at] {
          not is_ready(blockers, is_placed, at)
            or waits_for_one_of(blockers, at, order, i, order.size)
        }
      }
    }

    prove if are_all_earlier(blockers) { is_ready(blockers, is_placed, order.size) }
    next = try choose(blockers, edit left, is_placed)
    is_placed[next] = true
    order.push(next)
  }

  order
}

// Returns the first position that nothing holds back.
fn choose(blockers: Blockers, edit left: Blockers, is_placed: [Bool]) -> Int? {
  require is_placed.size == blockers.size, left.size == blockers.size
  proved require knows_blockers(blockers, left, is_placed)
  claim left.size == blockers.size and knows_blockers(blockers, left, is_placed)
  claim if result is some(at) {
    0 <= at < blockers.size and not is_placed[at] and is_ready(blockers, is_placed, at)
  }

  claim every at in 0..(result else blockers.size) {
    is_placed[at] or not is_ready(blockers, is_placed, at)
  }

  for at in 0..blockers.size {
    if not is_placed[at] and not is_held(edit left[at], is_placed) { return at }
  }

  none
}

// Forgets the blockers that it finds placed, so that no later call looks at them again.
fn is_held(edit blockers: List<Int>, is_placed: [Bool]) -> Bool {
  claim result == not blockers.is_empty()
  claim if blockers.last() is some(at) { 0 <= at < is_placed.size and not is_placed[at] }
  claim every at in blockers { (old blockers).has(at) }
  claim every at in 0..is_placed.size {
    if (old blockers).has(at) { is_placed[at] or blockers.has(at) }
  }

  while blockers.last() is some(blocker) {
    if not is_placed[blocker] { return true }
    _ = blockers.pop()
  }

  false
}

// An entry waits for any that it must follow, and for the earlier ones that it needs. It also waits
// for the earlier ones that it clashes with, so that an old removal doesn't land after a newer
// install. This doesn't hang on any plan, and `places.inherited_leaders` adds what does.
pub fn has_to_wait(entries: [Entry], at: Int, other: Int) -> Bool {
  require 0 <= at < entries.size, 0 <= other < entries.size
  claim result == waits_for(entries, at, other)

  entries[at].follows(entries[other])
    or (other < at
      and (entries[at].needs(entries[other]) or entries[at].clashes_with(entries[other])))
}

// No entry has to follow itself or a later one.
pub spec fn leaders_come_first(entries: [Entry]) -> Bool {
  every at in 0..entries.size {
    every later in at..entries.size { not entries[at].follows(entries[later]) }
  }
}

// An entry waits for any that it must follow, and for earlier ones that it needs or clashes with.
pub spec fn waits_for(entries: [Entry], at: Int, other: Int) -> Bool {
  entries[at].follows(entries[other])
    or (other < at
      and (entries[at].needs(entries[other]) or entries[at].clashes_with(entries[other])))
}

// The entry waits for the other, directly or by way of others. So any group that has it, and all
// that its members wait for, has the other too.
pub spec fn is_behind(entries: [Entry], at: Int, other: Int) -> Bool {
  opaque
  every group: List<Int> {
    if group.has(at) and waits_for_no_outsider(entries, group) { group.has(other) }
  }
}

spec fn waits_for_no_outsider(entries: [Entry], group: [Int]) -> Bool {
  every at in 0..entries.size {
    every other in 0..entries.size {
      if group.has(at) and waits_for(entries, at, other) { group.has(other) }
    }
  }
}

pub spec fn has_no_repeats(order: [Int]) -> Bool {
  every i in 0..order.size {
    every j in 0..i { order[i] != order[j] }
  }
}

pub spec fn are_in_range(blockers: Blockers) -> Bool {
  every at in 0..blockers.size {
    every other in blockers[at] { 0 <= other < blockers.size }
  }
}

pub spec fn are_all_earlier(blockers: Blockers) -> Bool {
  every at in 0..blockers.size {
    every other in blockers[at] { other < at }
  }
}

// None comes before one that it waits for.
pub spec fn keeps_rules(blockers: Blockers, order: [Int]) -> Bool {
  every i in 0..order.size {
    every j in 0..i { not blockers[order[j]].has(order[i]) }
  }
}

// Otherwise they keep their order: one is passed by a later one only while it's still waiting for
// another.
pub spec fn passes_only_the_waiting(blockers: Blockers, order: [Int]) -> Bool {
  every i in 0..order.size {
    every j in 0..i {
      if order[j] > order[i] { waits_for_one_of(blockers, order[i], order, j, i) }
    }
  }
}

spec fn waits_for_one_of(blockers: Blockers, at: Int, order: [Int], from: Int, to: Int) -> Bool {
  any k in from..to { blockers[at].has(order[k]) }
}

// Some are left, and each of them waits for one that's left.
spec fn is_deadlocked(blockers: Blockers, is_placed: [Bool]) -> Bool {
  is_placed.size == blockers.size
    and is_placed.has(false)
    and every at in 0..blockers.size { is_placed[at] or not is_ready(blockers, is_placed, at) }
}

// What's left of each list has only blockers, and all of them that haven't been placed.
spec fn knows_blockers(blockers: Blockers, left: Blockers, is_placed: [Bool]) -> Bool {
  every at in 0..blockers.size {
    (every other in left[at] { 0 <= other < blockers.size and blockers[at].has(other) })
      and every other in 0..blockers.size {
        if blockers[at].has(other) { is_placed[other] or left[at].has(other) }
      }
  }
}

spec fn is_ready(blockers: Blockers, is_placed: [Bool], at: Int) -> Bool {
  every other in 0..blockers.size {
    if blockers[at].has(other) { is_placed[other] }
  }
}
