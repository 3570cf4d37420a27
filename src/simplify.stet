// Decides which commands of a backlog still have to run. The entries are in the order that they
// were queued, and have no barrier among them.
import ./entry { Entry }

// A number is the position of the entry that absorbed this one. A `spent` entry has canceled that
// one, and has nothing else to undo, so the two absorb each other.
pub type Fate = runs | replaced(Int) | canceled(Int) | spent(Int)

pub fn fates_of(entries: [Entry]) -> List<Fate> {
  claim result.size == entries.size
  claim every at in 0..entries.size { is_allowed(entries, result, at) }

  // A device is never left with something that it was told to undo.
  claim every at in 0..entries.size {
    if result[at] is :spent(_) { has_nothing_to_do(entries, result, at) }
  }

  // No command loses one that it relies on, unless it must follow the absorber.
  claim every at in 0..entries.size { strands_none(entries, result, at) }

  // The backlog does get shorter: all that may be absorbed is, and so is an undo with nothing to
  // do.
  claim every at in 0..entries.size { is_absorbed_unless_needed(entries, result, at) }
  claim every at in 0..entries.size { is_spent_unless_busy(entries, result, at) }

  // The specification's example: an install and its removal both vanish.
  claim every removal in 0..entries.size {
    every install in 0..removal {
      if is_lone_pair(entries, install, removal) {
        result[install] == :canceled(removal) and result[removal] == :spent(install)
      }
    }
  }

  // This goes from the newest to the oldest, so that a command that's absorbed takes no others with
  // it. In "remove, install, remove", an install that's canceled mustn't replace the first removal.
  var fates = List.filled(entries.size, Fate.runs)
  for at in reverse 0..entries.size {
    invariant every done in at..entries.size {
      is_allowed(entries, fates, done) and fates[done] is not :spent(_)
    }

    invariant every done in at..entries.size { is_absorbed_unless_needed(entries, fates, done) }
    invariant every done in at..entries.size { strands_none(entries, fates, done) }

    fates[at] = fate_at(entries, fates, at)
  }

  for at in 0..entries.size {
    invariant every done in 0..at { is_spent_unless_busy(entries, fates, done) }

    if spent_on(entries, fates, at) is some(canceled) { fates[at] = :spent(canceled) }
  }

  fates
}

// The fates of the later entries have been decided.
fn fate_at(entries: [Entry], fates: [Fate], at: Int) -> Fate {
  require fates.size == entries.size, 0 <= at < entries.size
  proved require every later in at + 1..fates.size { fates[later] is not :spent(_) }
  claim match result {
    :runs => true
    :replaced(by) =>
      at < by < entries.size and fates[by] is :runs and entries[by].replaces(entries[at])
    :canceled(by) =>
      at < by < entries.size and fates[by] is :runs and entries[by].cancels(entries[at])
    :spent(_) => false
  }

  claim if result is :replaced(by) | :canceled(by) { not is_needed(entries, fates, at, by) }
  claim every by in at + 1..entries.size {
    if is_first_overrider(entries, fates, at, by) and not is_needed(entries, fates, at, by) {
      is_absorbed_by(result, by)
    }
  }

  for later in at + 1..entries.size {
    if fates[later] is not :runs or not entries[later].overrides(entries[at]) { continue }
    if is_needed_until(entries, fates, at, later) { return :runs }
    return if entries[later].replaces(entries[at]) { :replaced(later) } else { :canceled(later) }
  }

  :runs
}

// In "install, configure, remove", the install has to stay for the sake of the configure. But a
// command that must follow both, as a restart may, runs after the later one in any case.
fn is_needed_until(entries: [Entry], fates: [Fate], at: Int, later: Int) -> Bool {
  require fates.size == entries.size, 0 <= at < later < entries.size
  proved require every between in at + 1..later { fates[between] is not :spent(_) }
  claim result == is_needed(entries, fates, at, later)

  for between in at + 1..later {
    follower = entries[between]
    if fates[between] is :runs
        and follower.relies_on(entries[at])
        and not follower.follows(entries[later]) {
      return true
    }
  }

  false
}

// Returns the last entry that this one canceled, unless this one still has work to do.
fn spent_on(entries: [Entry], fates: [Fate], at: Int) -> Int? {
  require fates.size == entries.size, 0 <= at < entries.size
  claim (result is not none) == (cancels_some(fates, at) and has_nothing_to_do(entries, fates, at))
  claim if result is some(canceled) { 0 <= canceled < at and fates[canceled] == :canceled(at) }

  if entries[at].matters_alone() { return none }

  var last_canceled: Int? = none
  for earlier in 0..at {
    invariant (last_canceled is not none)
      == any done in 0..earlier { fates[done] is :canceled(by) and by == at }

    if fates[earlier] == :replaced(at) { return none }
    if fates[earlier] is :runs and entries[at].undoes(entries[earlier]) { return none }
    if fates[earlier] == :canceled(at) { last_canceled = earlier }
  }

  last_canceled
}

// An absorbed entry names another, and a rule relates the two. One that replaces another runs.
pub spec fn is_allowed(entries: [Entry], fates: [Fate], at: Int) -> Bool {
  match fates[at] {
    :runs => true
    :replaced(by) =>
      at < by < fates.size and entries[by].replaces(entries[at]) and fates[by] is :runs
    :canceled(by) => at < by < fates.size and entries[by].cancels(entries[at]) and stands(fates[by])
    :spent(by) => 0 <= by < at and fates[by] is :canceled(canceler) and canceler == at
  }
}

pub spec fn has_nothing_to_do(entries: [Entry], fates: [Fate], at: Int) -> Bool {
  not entries[at].matters_alone() and every earlier in 0..at {
    not (fates[earlier] is :replaced(by) and by == at)
      and not (fates[earlier] is :runs and entries[at].undoes(entries[earlier]))
  }
}

// No later entry has replaced or canceled it.
spec fn stands(fate: Fate) -> Bool { fate is :runs | :spent(_) }

spec fn is_absorbed_by(fate: Fate, absorber: Int) -> Bool {
  fate is :replaced(by) | :canceled(by) and by == absorber
}

spec fn cancels_some(fates: [Fate], at: Int) -> Bool {
  any earlier in 0..at { fates[earlier] is :canceled(by) and by == at }
}

spec fn is_spent_unless_busy(entries: [Entry], fates: [Fate], at: Int) -> Bool {
  if cancels_some(fates, at) and has_nothing_to_do(entries, fates, at) {
    fates[at] is :spent(_)
  } else {
    true
  }
}

// An entry between the two relies on the first, and needn't follow the second.
spec fn is_needed(entries: [Entry], fates: [Fate], at: Int, by: Int) -> Bool {
  any between in at + 1..by {
    stands(fates[between])
      and entries[between].relies_on(entries[at])
      and not entries[between].follows(entries[by])
  }
}

spec fn strands_none(entries: [Entry], fates: [Fate], at: Int) -> Bool {
  if fates[at] is :replaced(by) | :canceled(by) {
    not is_needed(entries, fates, at, by)
  } else {
    true
  }
}

spec fn is_first_overrider(entries: [Entry], fates: [Fate], at: Int, by: Int) -> Bool {
  stands(fates[by]) and entries[by].overrides(entries[at]) and every between in at + 1..by {
    not (stands(fates[between]) and entries[between].overrides(entries[at]))
  }
}

spec fn is_absorbed_unless_needed(entries: [Entry], fates: [Fate], at: Int) -> Bool {
  every by in at + 1..fates.size {
    if is_first_overrider(entries, fates, at, by) and not is_needed(entries, fates, at, by) {
      is_absorbed_by(fates[at], by)
    }
  }
}

// The removal cancels the install, and the rest of the backlog has no bearing on either.
spec fn is_lone_pair(entries: [Entry], install: Int, removal: Int) -> Bool {
  entries[removal].cancels(entries[install])
    and not entries[removal].replaces(entries[install])
    and not entries[removal].matters_alone()
    and (every earlier in 0..removal {
      earlier == install
        or not (entries[removal].undoes(entries[earlier])
          or entries[removal].replaces(entries[earlier]))
    })
    and (every between in install + 1..removal {
      not entries[between].overrides(entries[install])
        and not entries[between].relies_on(entries[install])
    })
    and every later in removal + 1..entries.size { not entries[later].overrides(entries[removal]) }
}
