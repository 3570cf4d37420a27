// Puts the commands that will run in order. The entries are in the order that they were queued.
import ./entry { Entry }

// Returns the entries' positions, in the order that they should run. An entry is held back until
// those that it must follow have gone. It holds back the later ones that it clashes with, so that
// an old removal doesn't land after a newer install, unless it has to follow them.
pub fn run_order(entries: [Entry]) -> List<Int> {
  var leaders = List.filled_by(entries.size, at => leaders_of(entries, at))
  var clashes = List.filled_by(entries.size, at => earlier_clashes_of(entries, at))
  var is_placed = List.filled(entries.size, false), order = List<Int>()
  while order.size < entries.size {
    var chosen: Int? = none
    for at in 0..entries.size {
      if is_placed[at] or is_held(edit leaders[at], is_placed) { continue }
      is_free = not is_held(edit clashes[at], is_placed)
      if is_free or chosen is none { chosen = at }
      if is_free { break }
    }

    next = chosen else panic("no type follows itself, even by way of others")
    is_placed[next] = true
    order.push(next)
  }

  order
}

fn leaders_of(entries: [Entry], at: Int) -> List<Int> {
  var found = List<Int>()
  for other in 0..entries.size {
    if entries[at].follows(entries[other]) { found.push(other) }
  }

  found
}

fn earlier_clashes_of(entries: [Entry], at: Int) -> List<Int> {
  var found = List<Int>()
  for earlier in 0..at {
    if entries[at].overrides(entries[earlier]) or entries[earlier].overrides(entries[at]) {
      found.push(earlier)
    }
  }

  found
}

// Forgets the blockers that it finds placed, so that no later call looks at them again.
fn is_held(edit blockers: List<Int>, is_placed: [Bool]) -> Bool {
  while blockers.last() is some(blocker) {
    if not is_placed[blocker] { return true }
    _ = blockers.pop()
  }

  false
}
