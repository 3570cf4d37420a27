// Puts the commands that will run in order. The entries are in the order that they were queued.
import ./entry { Entry }

// Returns the entries' positions, in the order that they should run. An entry is held back until
// those that it must follow have gone. It holds back the later ones that it clashes with, so that
// an old removal doesn't land after a newer install. Returns none if no order can do both.
pub fn run_order(entries: [Entry]) -> List<Int>? {
  // Each entry comes exactly once.
  claim if result is some(order) {
    order.size == entries.size
      and (every at in order { 0 <= at < entries.size })
      and every i in 0..order.size {
        every j in 0..i { order[i] != order[j] }
      }
  }

  // None comes before one that it must follow.
  claim if result is some(order) {
    every i in 0..order.size {
      every j in 0..i { not entries[order[j]].follows(entries[order[i]]) }
    }
  }

  var leaders = List.filled_by(entries.size, at => leaders_of(entries, at))
  var clashes = List.filled_by(entries.size, at => earlier_clashes_of(entries, at))
  var is_placed = List.filled(entries.size, false), order = List<Int>()
  while order.size < entries.size {
    invariant every i in 0..order.size { 0 <= order[i] < entries.size and is_placed[order[i]] }
    invariant every i in 0..order.size { is_ready(entries, is_placed, order[i]) }

    next = try choose(entries, edit leaders, edit clashes, is_placed)
    is_placed[next] = true
    order.push(next)
  }

  order
}

// Returns the first entry that nothing holds back.
fn choose(
  entries: [Entry],
  edit leaders: List<List<Int>>,
  edit clashes: List<List<Int>>,
  is_placed: [Bool],
) -> Int? {
  require is_placed.size == entries.size, leaders.size == entries.size
  proved require knows_leaders(entries, leaders, is_placed)
  claim leaders.size == entries.size and knows_leaders(entries, leaders, is_placed)
  claim if result is some(at) {
    0 <= at < entries.size and not is_placed[at] and is_ready(entries, is_placed, at)
  }

  for at in 0..entries.size {
    if is_placed[at] or is_held(edit leaders[at], is_placed) { continue }
    if not is_held(edit clashes[at], is_placed) { return at }
  }

  none
}

fn leaders_of(entries: [Entry], at: Int) -> List<Int> {
  require 0 <= at < entries.size
  claim every other in 0..entries.size {
    if entries[at].follows(entries[other]) { result.has(other) }
  }

  var found = List<Int>()
  for other in 0..entries.size {
    if entries[at].follows(entries[other]) { found.push(other) }
  }

  found
}

fn earlier_clashes_of(entries: [Entry], at: Int) -> List<Int> {
  var found = List<Int>()
  for earlier in 0..at {
    if entries[at].clashes_with(entries[earlier]) { found.push(earlier) }
  }

  found
}

// Forgets the blockers that it finds placed, so that no later call looks at them again.
fn is_held(edit blockers: List<Int>, is_placed: [Bool]) -> Bool {
  claim result == not blockers.is_empty()
  claim every at in 0..is_placed.size {
    if (old blockers).has(at) { is_placed[at] or blockers.has(at) }
  }

  while blockers.last() is some(blocker) {
    if not is_placed[blocker] { return true }
    _ = blockers.pop()
  }

  false
}

// Each entry that another must follow has been placed, or is still on that one's list.
spec fn knows_leaders(entries: [Entry], leaders: [List<Int>], is_placed: [Bool]) -> Bool {
  every at in 0..entries.size {
    every other in 0..entries.size {
      if entries[at].follows(entries[other]) { is_placed[other] or leaders[at].has(other) }
    }
  }
}

spec fn is_ready(entries: [Entry], is_placed: [Bool], at: Int) -> Bool {
  every other in 0..entries.size {
    if entries[at].follows(entries[other]) { is_placed[other] }
  }
}
