// A replacement takes the place in the order of the commands that it absorbs. It follows what they
// would have followed, and comes before those that would have followed them.
import bitset { BitSet }
import ./entry { Entry }
import ./ordering
import ./simplify { Fate }

// The entry that runs in this one's place, which may be itself.
pub fn place_of(fates: [Fate], at: Int) -> Int? {
  match fates.get(at) {
    some(:runs) => at
    some(:replaced(by)) => by
    some(:canceled(_) | :spent(_)) | none => none
  }
}

// By position, the others that each entry has to go after on account of a replacement.
pub fn inherited_leaders(entries: [Entry], fates: [Fate]) -> List<BitSet> {
  require fates.size <= entries.size
  claim are_inherited(entries, fates, result)

  var inherited = List.filled(fates.size, BitSet.new())
  if not fates.any(fate => fate is :replaced(_)) { return inherited }

  for at in 0..fates.size {
    step = place_of(fates, at) else continue
    for leader in 0..fates.size {
      ahead = place_of(fates, leader) else continue
      if (step != at or ahead != leader)
          and ahead != step
          and entries[at].follows(entries[leader])
          and not ordering.has_to_wait(entries, leader, at)
          and not ordering.has_to_wait(entries, leader, step) {
        inherited[step].add(ahead)
      }
    }
  }

  inherited
}

// One of the two replaces another, and the first takes the place of one that must follow the one
// whose place the second takes. That doesn't hold where the leader itself waits for the follower,
// or for its replacement.
pub spec fn inherits(entries: [Entry], fates: [Fate], step: Int, ahead: Int) -> Bool {
  ahead != step and any at in 0..fates.size {
    any leader in 0..fates.size {
      place_of(fates, at) == step
        and place_of(fates, leader) == ahead
        and (step != at or ahead != leader)
        and entries[at].follows(entries[leader])
        and not ordering.waits_for(entries, leader, at)
        and not ordering.waits_for(entries, leader, step)
    }
  }
}

pub spec fn are_inherited(entries: [Entry], fates: [Fate], inherited: [BitSet]) -> Bool {
  inherited.size == fates.size and every step in 0..fates.size {
    every ahead in 0..fates.size {
      inherited[step].has(ahead) == inherits(entries, fates, step, ahead)
    }
  }
}

pub spec fn goes_after(entries: [Entry], fates: [Fate], at: Int, other: Int) -> Bool {
  ordering.waits_for(entries, at, other) or inherits(entries, fates, at, other)
}

// No entry has to follow itself or a later one, even on account of a replacement.
pub spec fn is_in_order(entries: [Entry], fates: [Fate]) -> Bool {
  ordering.is_in_order(entries) and every at in 0..fates.size {
    every later in at..fates.size { not inherits(entries, fates, at, later) }
  }
}
