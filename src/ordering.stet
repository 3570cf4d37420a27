// Puts the commands that will run in order. The entries are in the order that they were queued.
import ./entry { Entry }

// Returns the entries' positions, in the order that they should run. An entry is held back until
// those that it needs or must follow have gone. It holds back the later ones that it clashes with,
// so that an old removal doesn't land after a newer install. Returns none if no order can do both.
pub fn run_order(entries: [Entry]) -> List<Int>? {
  // Each entry comes exactly once.
  claim if result is some(order) {
    order.size == entries.size
      and (every at in order { 0 <= at < entries.size })
      and (every at in 0..entries.size { order.has(at) })
      and has_no_repeats(order)
  }

  claim if result is some(order) { keeps_rules(entries, order) }
  claim if result is some(order) { passes_only_the_waiting(entries, order) }

  // So only `follows` ever moves an entry.
  claim if is_in_order(entries) {
    result is some(order) and every i in 0..order.size { order[i] == i }
  }

  // An old removal never lands after a newer install, nor an old install after a newer removal.
  claim if result is some(order) {
    every i in 0..order.size {
      every j in 0..i {
        if entries[order[i]].overrides(entries[order[j]])
            or entries[order[j]].overrides(entries[order[i]]) {
          order[j] < order[i]
        }
      }
    }
  }

  // It gives up only if some entries wait for each other.
  claim if result is none {
    any is_placed: List<Bool> { is_deadlocked(entries, is_placed) }
  }

  var blockers = List.filled_by(entries.size, at => blockers_of(entries, at))
  var is_placed = List.filled(entries.size, false), order = List<Int>()
  while order.size < entries.size {
    invariant is_placed.size == entries.size and is_placed.count_of(true) == order.size
    invariant every i in 0..order.size { 0 <= order[i] < entries.size and is_placed[order[i]] }
    invariant every at in 0..entries.size {
      if is_placed[at] { order.has(at) }
    }

    invariant every i in 0..order.size { is_ready(entries, is_placed, order[i]) }
    invariant keeps_rules(entries, order) and has_no_repeats(order)
    invariant if is_in_order(entries) {
      (every i in 0..order.size { order[i] == i })
        and every at in 0..entries.size { is_placed[at] == (at < order.size) }
    }

    invariant passes_only_the_waiting(entries, order)

    // An entry that has been passed waits for one that hadn't gone by then.
    invariant every i in 0..order.size {
      every at in 0..order[i] {
        if not is_placed[at] {
          not is_ready(entries, is_placed, at)
            or waits_for_one_of(entries, at, order, i, order.size)
        }
      }
    }

    prove if is_in_order(entries) { is_ready(entries, is_placed, order.size) }
    next = try choose(entries, edit blockers, is_placed)
    is_placed[next] = true
    order.push(next)
  }

  order
}

// Returns the first entry that nothing holds back.
fn choose(entries: [Entry], edit blockers: List<List<Int>>, is_placed: [Bool]) -> Int? {
  require is_placed.size == entries.size, blockers.size == entries.size
  proved require knows_blockers(entries, blockers, is_placed)
  claim blockers.size == entries.size and knows_blockers(entries, blockers, is_placed)
  claim if result is some(at) {
    0 <= at < entries.size and not is_placed[at] and is_ready(entries, is_placed, at)
  }

  claim every at in 0..(result else entries.size) {
    is_placed[at] or not is_ready(entries, is_placed, at)
  }

  for at in 0..entries.size {
    if not is_placed[at] and not is_held(edit blockers[at], is_placed) { return at }
  }

  none
}

fn blockers_of(entries: [Entry], at: Int) -> List<Int> {
  require 0 <= at < entries.size
  claim every other in result { 0 <= other < entries.size and waits_for(entries, at, other) }
  claim every other in 0..entries.size {
    if waits_for(entries, at, other) { result.has(other) }
  }

  var found = List<Int>()
  for other in 0..entries.size {
    if has_to_wait(entries, at, other) { found.push(other) }
  }

  found
}

pub fn has_to_wait(entries: [Entry], at: Int, other: Int) -> Bool {
  require 0 <= at < entries.size, 0 <= other < entries.size
  claim result == waits_for(entries, at, other)

  entries[at].follows(entries[other])
    or (other < at
      and (entries[at].needs(entries[other]) or entries[at].clashes_with(entries[other])))
}

// Forgets the blockers that it finds placed, so that no later call looks at them again.
fn is_held(edit blockers: List<Int>, is_placed: [Bool]) -> Bool {
  claim result == not blockers.is_empty()
  claim if blockers.last() is some(at) { 0 <= at < is_placed.size and not is_placed[at] }
  claim every at in blockers { (old blockers).has(at) }
  claim every at in 0..is_placed.size {
    if (old blockers).has(at) { is_placed[at] or blockers.has(at) }
  }

  while blockers.last() is some(blocker) {
    if not is_placed[blocker] { return true }
    _ = blockers.pop()
  }

  false
}

// No entry has to follow itself or a later one.
pub spec fn is_in_order(entries: [Entry]) -> Bool {
  every at in 0..entries.size {
    every later in at..entries.size { not entries[at].follows(entries[later]) }
  }
}

// An entry waits for any that it must follow, and for earlier ones that it needs or clashes with.
pub spec fn waits_for(entries: [Entry], at: Int, other: Int) -> Bool {
  entries[at].follows(entries[other])
    or (other < at
      and (entries[at].needs(entries[other]) or entries[at].clashes_with(entries[other])))
}

// The entry waits for the other, directly or by way of others. So any group that has it, and all
// that its members wait for, has the other too.
pub spec fn is_behind(entries: [Entry], at: Int, other: Int) -> Bool {
  every group: List<Int> {
    if group.has(at) and waits_for_no_outsider(entries, group) { group.has(other) }
  }
}

spec fn waits_for_no_outsider(entries: [Entry], group: [Int]) -> Bool {
  every at in 0..entries.size {
    every other in 0..entries.size {
      if group.has(at) and waits_for(entries, at, other) { group.has(other) }
    }
  }
}

pub spec fn has_no_repeats(order: [Int]) -> Bool {
  every i in 0..order.size {
    every j in 0..i { order[i] != order[j] }
  }
}

// None comes before one that it waits for.
pub spec fn keeps_rules(entries: [Entry], order: [Int]) -> Bool {
  every i in 0..order.size {
    every j in 0..i { not waits_for(entries, order[j], order[i]) }
  }
}

// Otherwise they keep the order that they were queued in: an entry is passed by a later one only
// while it's still waiting for another.
pub spec fn passes_only_the_waiting(entries: [Entry], order: [Int]) -> Bool {
  every i in 0..order.size {
    every j in 0..i {
      if order[j] > order[i] { waits_for_one_of(entries, order[i], order, j, i) }
    }
  }
}

pub spec fn waits_for_one_of(entries: [Entry], at: Int, order: [Int], from: Int, to: Int) -> Bool {
  any k in from..to { waits_for(entries, at, order[k]) }
}

// Some entries are left, and each of them waits for one that's left.
spec fn is_deadlocked(entries: [Entry], is_placed: [Bool]) -> Bool {
  is_placed.size == entries.size
    and is_placed.has(false)
    and every at in 0..entries.size { is_placed[at] or not is_ready(entries, is_placed, at) }
}

// An entry's list has only those that it waits for, and all of them that haven't been placed.
spec fn knows_blockers(entries: [Entry], blockers: [List<Int>], is_placed: [Bool]) -> Bool {
  every at in 0..entries.size {
    (every other in blockers[at] { 0 <= other < entries.size and waits_for(entries, at, other) })
      and every other in 0..entries.size {
        if waits_for(entries, at, other) { is_placed[other] or blockers[at].has(other) }
      }
  }
}

spec fn is_ready(entries: [Entry], is_placed: [Bool], at: Int) -> Bool {
  every other in 0..entries.size {
    if waits_for(entries, at, other) { is_placed[other] }
  }
}
