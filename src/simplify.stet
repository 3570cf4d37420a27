// Decides which commands of a backlog still have to run. The entries are in the order that they
// were queued, and have no barrier among them.
import ./entry { Entry }

// A number is the position of the entry that absorbed this one. A `spent` entry has canceled that
// one, and has nothing else to undo, so the two absorb each other.
pub type Fate = runs | replaced(Int) | canceled(Int) | spent(Int)

// Each round compares every pair of entries, and a backlog can be made to need a round for each of
// its undos. So after this many, only an undo that's sure to vanish keeps its chance.
const max_hopeful_rounds = 3

// An undo may cancel an entry that would outlast it only if it vanishes too. Whether it does hangs
// on the fates of earlier entries, so this supposes that it will, and tries again if it doesn't.
pub fn fates_of(entries: [Entry]) -> List<Fate> {
  claim are_right(entries, result)

  // No command is lost to a step that could expire while it was still good.
  claim every at in 0..entries.size { keeps_lifetime(entries, result, at) }

  // The specification's example: an install and its removal both vanish, whatever their expiries.
  claim every removal in 0..entries.size {
    every install in 0..removal {
      if is_lone_pair(entries, install, removal) {
        result[install] == :canceled(removal) and result[removal] == :spent(install)
      }
    }
  }

  var may_vanish = entries.map(it => not it.matters_alone()), rounds = 0
  loop {
    invariant may_vanish.size == entries.size and has_lone_pairs(entries, may_vanish)

    fates = fates_supposing(entries, may_vanish)
    if not loses_any(entries, fates) { return fates }

    rounds += 1
    for at, fate in fates {
      if fate is not :spent(_) or (rounds >= max_hopeful_rounds and not is_in_a_pair(entries, at)) {
        may_vanish[at] = false
      }
    }
  }
}

fn fates_supposing(entries: [Entry], may_vanish: [Bool]) -> List<Fate> {
  require may_vanish.size == entries.size
  claim are_right(entries, result)
  claim every removal in 0..entries.size {
    every install in 0..removal {
      if is_lone_pair(entries, install, removal) and may_vanish[removal] {
        result[install] == :canceled(removal) and result[removal] == :spent(install)
      }
    }
  }

  // This goes from the newest to the oldest, so that a command that's absorbed takes no others with
  // it. In "remove, install, remove", an install that's canceled mustn't replace the first removal.
  var fates = List.filled(entries.size, Fate.runs)
  for at in reverse 0..entries.size {
    invariant every done in at..entries.size {
      is_allowed(entries, fates, done) and fates[done] is not :spent(_)
    }

    invariant every done in at..entries.size { is_absorbed_unless_relied_on(entries, fates, done) }
    invariant every done in at..entries.size { spares_the_relied_on(entries, fates, done) }
    invariant cancels_lone_pairs(entries, may_vanish, fates, at)

    fates[at] = fate_at(entries, may_vanish, fates, at)
  }

  for at in 0..entries.size {
    invariant every done in 0..at { is_spent_unless_busy(entries, fates, done) }
    invariant cancels_lone_pairs(entries, may_vanish, fates, 0)

    if spent_on(entries, fates, at) is some(canceled) { fates[at] = :spent(canceled) }
  }

  fates
}

// The fates of the later entries have been decided.
fn fate_at(entries: [Entry], may_vanish: [Bool], fates: [Fate], at: Int) -> Fate {
  require fates.size == entries.size, may_vanish.size == entries.size, 0 <= at < entries.size
  proved require every later in at + 1..fates.size { fates[later] is not :spent(_) }
  claim match result {
    :runs => true
    :replaced(by) =>
      at < by < entries.size and fates[by] is :runs and entries[by].replaces(entries[at])
    :canceled(by) =>
      at < by < entries.size and fates[by] is :runs and entries[by].cancels(entries[at])
    :spent(_) => false
  }

  claim if entries[at].is_needed { result is :runs }
  claim if result is :replaced(by) | :canceled(by) { not is_relied_on(entries, fates, at, by) }
  claim every by in at + 1..entries.size {
    if can_absorb(entries, fates, at, by) and not is_relied_on(entries, fates, at, by) {
      is_absorbed_no_later(result, by)
    }
  }

  claim every removal in at + 1..entries.size {
    if is_lone_pair(entries, at, removal) and may_vanish[removal] and fates[removal] is :runs {
      result == :canceled(removal)
    }
  }

  if entries[at].is_needed { return :runs }

  for later in at + 1..entries.size {
    if fates[later] is not :runs or not entries[later].overrides(entries[at]) { continue }
    is_replaced = entries[later].replaces(entries[at])
    if entries[later].expires_before(entries[at]) and (is_replaced or not may_vanish[later]) {
      continue
    }

    if is_relied_on_before(entries, fates, at, later) { return :runs }
    return if is_replaced { :replaced(later) } else { :canceled(later) }
  }

  :runs
}

// In "install, configure, remove", the install has to stay for the sake of the configure. But a
// command that must follow both, as a restart may, runs after the later one in any case. That can't
// be counted on if a removal comes in between, which expires too soon to absorb the install itself.
pub fn is_relied_on_before(entries: [Entry], fates: [Fate], at: Int, later: Int) -> Bool {
  require fates.size == entries.size, 0 <= at < later < entries.size
  proved require every between in at + 1..later { fates[between] is not :spent(_) }
  claim result == is_relied_on(entries, fates, at, later)

  var was_relied_on = false
  for between in at + 1..later {
    invariant was_relied_on == any done in at + 1..between {
      stands(fates[done]) and entries[done].relies_on(entries[at])
    }

    invariant every done in at + 1..between {
      if stands(fates[done]) and entries[done].relies_on(entries[at]) {
        entries[done].follows(entries[later]) and every other in done + 1..between {
          not (stands(fates[other]) and entries[other].overrides(entries[at]))
        }
      }
    }

    if fates[between] is not :runs { continue }
    if was_relied_on and entries[between].overrides(entries[at]) { return true }
    if entries[between].relies_on(entries[at]) {
      if not entries[between].follows(entries[later]) { return true }
      was_relied_on = true
    }
  }

  false
}

// Returns the last entry that this one canceled, unless this one still has work to do.
pub fn spent_on(entries: [Entry], fates: [Fate], at: Int) -> Int? {
  require fates.size == entries.size, 0 <= at < entries.size
  claim (result is not none) == (cancels_some(fates, at) and has_nothing_to_do(entries, fates, at))
  claim if result is some(canceled) { 0 <= canceled < at and fates[canceled] == :canceled(at) }

  if entries[at].matters_alone() { return none }

  var last_canceled: Int? = none
  for earlier in 0..at {
    invariant (last_canceled is not none)
      == any done in 0..earlier { fates[done] is :canceled(by) and by == at }

    if fates[earlier] == :replaced(at) { return none }
    if fates[earlier] is :runs and entries[at].undoes(entries[earlier]) { return none }
    if fates[earlier] == :canceled(at) { last_canceled = earlier }
  }

  last_canceled
}

// Whether an entry is absorbed by a step that expires before it does.
fn loses_any(entries: [Entry], fates: [Fate]) -> Bool {
  proved require are_right(entries, fates)
  claim result or every at in 0..entries.size { keeps_lifetime(entries, fates, at) }

  for at, fate in fates {
    if fate is :replaced(by) | :canceled(by)
        and fates[by] is :runs
        and entries[by].expires_before(entries[at]) {
      return true
    }
  }

  false
}

// Whether this entry bears on just one earlier entry, which it cancels, and which none in between
// relies on. Nothing that becomes of the others can then give it work to do.
fn is_in_a_pair(entries: [Entry], at: Int) -> Bool {
  require 0 <= at < entries.size
  claim every install in 0..at {
    if is_lone_pair(entries, install, at) { result }
  }

  undo = entries[at]
  if entries[..at].any(earlier => undo.replaces(earlier)) { return false }
  first = entries[..at].find_where(earlier => undo.undoes(earlier)) else return false
  undo.cancels(entries[first])
    and not entries[first + 1..at].any(it => undo.undoes(it) or it.relies_on(entries[first]))
}

spec fn are_right(entries: [Entry], fates: [Fate]) -> Bool {
  fates.size == entries.size
    and (every at in 0..entries.size { is_allowed(entries, fates, at) })
    // A device is never left with something that it was told to undo.
    and (every at in 0..entries.size {
      if fates[at] is :spent(_) { has_nothing_to_do(entries, fates, at) }
    })
    // No command loses one that it relies on, unless it must follow the absorber.
    and (every at in 0..entries.size { spares_the_relied_on(entries, fates, at) })
    // The backlog does get shorter: all that may be absorbed is, and so is an undo with nothing to
    // do.
    and (every at in 0..entries.size { is_absorbed_unless_relied_on(entries, fates, at) })
    and every at in 0..entries.size { is_spent_unless_busy(entries, fates, at) }
}

// An absorbed entry names another, and a rule relates the two. One that replaces another runs, and
// so does one that's needed.
pub spec fn is_allowed(entries: [Entry], fates: [Fate], at: Int) -> Bool {
  if entries[at].is_needed { return fates[at] is :runs }
  match fates[at] {
    :runs => true
    :replaced(by) =>
      at < by < fates.size and entries[by].replaces(entries[at]) and fates[by] is :runs
    :canceled(by) => at < by < fates.size and entries[by].cancels(entries[at]) and stands(fates[by])
    :spent(by) => 0 <= by < at and fates[by] is :canceled(canceler) and canceler == at
  }
}

// If a step absorbs this entry, the step lasts as long.
pub spec fn keeps_lifetime(entries: [Entry], fates: [Fate], at: Int) -> Bool {
  if fates[at] is :replaced(by) | :canceled(by) and fates[by] is :runs {
    lasts_as_long(entries[by], entries[at])
  } else {
    true
  }
}

spec fn lasts_as_long(a: Entry, b: Entry) -> Bool {
  match (a.expires_at, b.expires_at) {
    (none, _) => true
    (some(_), none) => false
    (some(a_ends), some(b_ends)) => a_ends >= b_ends
  }
}

pub spec fn has_nothing_to_do(entries: [Entry], fates: [Fate], at: Int) -> Bool {
  not entries[at].matters_alone() and every earlier in 0..at {
    not (fates[earlier] is :replaced(by) and by == at)
      and not (fates[earlier] is :runs and entries[at].undoes(entries[earlier]))
  }
}

// No later entry has replaced or canceled it.
spec fn stands(fate: Fate) -> Bool { fate is :runs | :spent(_) }

spec fn is_absorbed_no_later(fate: Fate, limit: Int) -> Bool {
  fate is :replaced(by) | :canceled(by) and by <= limit
}

spec fn cancels_some(fates: [Fate], at: Int) -> Bool {
  any earlier in 0..at { fates[earlier] is :canceled(by) and by == at }
}

spec fn is_spent_unless_busy(entries: [Entry], fates: [Fate], at: Int) -> Bool {
  if cancels_some(fates, at) and has_nothing_to_do(entries, fates, at) {
    fates[at] is :spent(_)
  } else {
    true
  }
}

// An entry between the two relies on the first. It needn't follow the second, or else the first is
// overridden again between it and the second.
spec fn is_relied_on(entries: [Entry], fates: [Fate], at: Int, by: Int) -> Bool {
  any between in at + 1..by {
    stands(fates[between])
      and entries[between].relies_on(entries[at])
      and (not entries[between].follows(entries[by]) or any other in between + 1..by {
        stands(fates[other]) and entries[other].overrides(entries[at])
      })
  }
}

spec fn spares_the_relied_on(entries: [Entry], fates: [Fate], at: Int) -> Bool {
  if fates[at] is :replaced(by) | :canceled(by) {
    not is_relied_on(entries, fates, at, by)
  } else {
    true
  }
}

spec fn can_absorb(entries: [Entry], fates: [Fate], at: Int, by: Int) -> Bool {
  stands(fates[by])
    and not entries[at].is_needed
    and entries[by].overrides(entries[at])
    and lasts_as_long(entries[by], entries[at])
}

spec fn is_absorbed_unless_relied_on(entries: [Entry], fates: [Fate], at: Int) -> Bool {
  every by in at + 1..fates.size {
    if can_absorb(entries, fates, at, by) and not is_relied_on(entries, fates, at, by) {
      is_absorbed_no_later(fates[at], by)
    }
  }
}

spec fn has_lone_pairs(entries: [Entry], may_vanish: [Bool]) -> Bool {
  every removal in 0..entries.size {
    every install in 0..removal {
      if is_lone_pair(entries, install, removal) { may_vanish[removal] }
    }
  }
}

spec fn cancels_lone_pairs(entries: [Entry], may_vanish: [Bool], fates: [Fate], from: Int) -> Bool {
  every install in from..entries.size {
    every removal in install + 1..entries.size {
      if is_lone_pair(entries, install, removal) and may_vanish[removal] {
        fates[install] is :canceled(by) and by == removal
      }
    }
  }
}

// The removal cancels the install, and the rest of the backlog has no bearing on either.
spec fn is_lone_pair(entries: [Entry], install: Int, removal: Int) -> Bool {
  entries[removal].cancels(entries[install])
    and not entries[removal].replaces(entries[install])
    and not entries[removal].matters_alone()
    and not entries[install].is_needed
    and (every earlier in 0..removal {
      earlier == install
        or not (entries[removal].undoes(entries[earlier])
          or entries[removal].replaces(entries[earlier]))
    })
    and (every between in install + 1..removal {
      not entries[between].overrides(entries[install])
        and not entries[between].relies_on(entries[install])
    })
    and every later in removal + 1..entries.size { not entries[later].overrides(entries[removal]) }
}
