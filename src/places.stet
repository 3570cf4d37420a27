// A replacement takes the place in the order of the commands that it absorbs. It follows what they
// would have followed, and comes before those that would have followed them.
//
// In "configure, reconfigure, install", where a configure follows installs, that takes two moves:
// 1. `gives_way_to` lets the install pass the reconfigure, which would otherwise stay ahead of it.
//    This is part of who waits for whom, which has to be the same for each stop that a plan tries.
//    So it goes by the rules alone, and holds even if the configure turns out not to be replaced.
// 2. `inherited_leaders` puts the reconfigure after the install. This goes by one plan's fates, so
//    it holds only if the configure is replaced. It gives up on a leader that waits for the
//    replacement, which is why the first move has to clear the way.
import bitset { BitSet }
import ./entry { Entry }
import ./ordering
import ./simplify { Fate }

// By position, the later leaders of the earlier entries that each one could replace.
pub fn inheritable_leaders(entries: [Entry]) -> List<BitSet> {
  claim result.size == entries.size

  var found = List.filled(entries.size, BitSet.new())
  for at, follower in entries {
    var leaders = BitSet.new()
    for later in at + 1..entries.size {
      if follower.follows(entries[later]) { leaders.add(later) }
    }

    if leaders.is_empty() { continue }
    for later in at + 1..entries.size {
      if entries[later].replaces(follower) { found[later].add_all(leaders) }
    }
  }

  found
}

// Whether a replacement lets a later entry pass it. A purge that replaces a configure doesn't let
// the install pass, since it would then undo it.
pub fn gives_way_to(replacement: Entry, later: Entry) -> Bool {
  replacement.inheritable_leaders.has(later.position) and not replacement.undoes(later)
}

// The entry that does this one's work, and so has its place in the order. That may be itself. A
// canceled entry has none, since an undo doesn't do its work, though the undo is still the step
// that settles it (see `plan.settling_step`).
pub fn place_of(fates: [Fate], at: Int) -> Int? {
  match fates.get(at) {
    some(:runs) => at
    some(:replaced(by)) => by
    some(:canceled(_) | :spent(_)) | none => none
  }
}

// By position, the others that each entry has to go after on account of a replacement.
pub fn inherited_leaders(entries: [Entry], fates: [Fate]) -> List<BitSet> {
  require fates.size <= entries.size
  claim are_inherited(entries, fates, result)

  var inherited = List.filled(fates.size, BitSet.new())
  if not fates.any(fate => fate is :replaced(_)) { return inherited }

  for at in 0..fates.size {
    invariant has_inherited_so_far(entries, fates, inherited, at, 0)

    step = place_of(fates, at) else continue
    for leader in 0..fates.size {
      invariant has_inherited_so_far(entries, fates, inherited, at, leader)

      ahead = place_of(fates, leader) else continue
      if (step != at or ahead != leader)
          and ahead != step
          and entries[at].follows(entries[leader])
          and not ordering.has_to_wait(entries, leader, at)
          and not ordering.has_to_wait(entries, leader, step) {
        prove hands_down(entries, fates, at, leader, step, ahead)
        inherited[step].add(ahead)
      }
    }
  }

  inherited
}

pub spec fn inherits(entries: [Entry], fates: [Fate], step: Int, ahead: Int) -> Bool {
  opaque
  any at in 0..fates.size {
    any leader in 0..fates.size { hands_down(entries, fates, at, leader, step, ahead) }
  }
}

// `step` takes the place of one that must follow the leader, `ahead` takes the leader's, and at
// least one of the two is a replacement. That doesn't hold where the leader itself waits for the
// follower, or for its replacement.
pub spec fn hands_down(
  entries: [Entry],
  fates: [Fate],
  at: Int,
  leader: Int,
  step: Int,
  ahead: Int,
) -> Bool {
  place_of(fates, at) == step
    and place_of(fates, leader) == ahead
    and ahead != step
    and (step != at or ahead != leader)
    and entries[at].follows(entries[leader])
    and not ordering.waits_for(entries, leader, at)
    and not ordering.waits_for(entries, leader, step)
}

// It has just what's inherited, and all that's handed down by the pairs before this one.
spec fn has_inherited_so_far(
  entries: [Entry],
  fates: [Fate],
  inherited: [BitSet],
  at: Int,
  leader: Int,
) -> Bool {
  inherited.size == fates.size and every step in 0..fates.size {
    every ahead in 0..fates.size {
      if inherited[step].has(ahead) {
        inherits(entries, fates, step, ahead)
      } else {
        every done in 0..=at {
          every seen in 0..(if done < at { fates.size } else { leader }) {
            not hands_down(entries, fates, done, seen, step, ahead)
          }
        }
      }
    }
  }
}

pub spec fn are_inherited(entries: [Entry], fates: [Fate], inherited: [BitSet]) -> Bool {
  inherited.size == fates.size and every step in 0..fates.size {
    every ahead in 0..fates.size {
      inherited[step].has(ahead) == inherits(entries, fates, step, ahead)
    }
  }
}

pub spec fn goes_after(entries: [Entry], fates: [Fate], at: Int, other: Int) -> Bool {
  ordering.waits_for(entries, at, other) or inherits(entries, fates, at, other)
}

// No entry has to follow itself or a later one, even on account of a replacement.
pub spec fn all_leaders_come_first(entries: [Entry], fates: [Fate]) -> Bool {
  ordering.leaders_come_first(entries) and every at in 0..fates.size {
    every later in at..fates.size { not inherits(entries, fates, at, later) }
  }
}

// A leader that waits for a replacement also waits, by way of that, for the one that it replaces.
pub proof fn goes_after_its_leader(entries: [Entry], fates: [Fate], at: Int, leader: Int) {
  require 0 <= at < fates.size <= entries.size, 0 <= leader < fates.size
  require simplify.is_allowed(entries, fates, at), simplify.is_allowed(entries, fates, leader)
  claim if entries[at].follows(entries[leader])
      and not ordering.is_behind(entries, leader, at)
      and place_of(fates, at) is some(step)
      and place_of(fates, leader) is some(ahead)
      and ahead != step {
    goes_after(entries, fates, step, ahead)
  }
}
