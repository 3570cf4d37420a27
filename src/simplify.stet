// Decides which commands of a backlog still have to run. The entries are in the order that they
// were queued, and have no barrier among them.
import ./entry { Entry }

// A number is the position of the entry that absorbed this one. A `spent` entry has canceled that
// one, and has nothing else to undo, so the two absorb each other.
pub type Fate = runs | replaced(Int) | canceled(Int) | spent(Int)

pub fn fates_of(entries: [Entry]) -> List<Fate> {
  claim result.size == entries.size
  claim every at in 0..entries.size { is_allowed(entries, result, at) }

  // A device is never left with something that it was told to undo.
  claim every at in 0..entries.size {
    if result[at] is :spent(_) { has_nothing_to_do(entries, result, at) }
  }

  // No command loses one that it must follow, unless it must follow the absorber too.
  claim every at in 0..entries.size { strands_none(entries, result, at) }

  // The backlog does get shorter.
  claim every at in 0..entries.size {
    if result[at] is :runs { has_reason_to_run(entries, result, at) }
  }

  // This goes from the newest to the oldest, so that a command that's absorbed takes no others with
  // it. In "remove, install, remove", an install that's canceled mustn't replace the first removal.
  var fates = List.filled(entries.size, Fate.runs)
  for at in reverse 0..entries.size {
    invariant every done in at..entries.size {
      is_allowed(entries, fates, done) and fates[done] is not :spent(_)
    }

    invariant every done in at..entries.size {
      if fates[done] is :runs { has_reason_to_run(entries, fates, done) }
    }

    invariant every done in at..entries.size { strands_none(entries, fates, done) }

    fates[at] = fate_at(entries, fates, at)
  }

  for at in 0..entries.size {
    if spent_on(entries, fates, at) is some(canceled) { fates[at] = :spent(canceled) }
  }

  fates
}

// The fates of the later entries have been decided.
fn fate_at(entries: [Entry], fates: [Fate], at: Int) -> Fate {
  require fates.size == entries.size, 0 <= at < entries.size
  claim match result {
    :runs => (every later in at + 1..entries.size {
      not (fates[later] is :runs and entries[later].overrides(entries[at]))
    }) or has_follower(entries, fates, at)
    :replaced(by) =>
      at < by < entries.size and fates[by] is :runs and entries[by].replaces(entries[at])
    :canceled(by) =>
      at < by < entries.size and fates[by] is :runs and entries[by].cancels(entries[at])
    :spent(_) => false
  }

  claim if result is :replaced(by) | :canceled(by) { followers_move_on(entries, fates, at, by) }

  for later in at + 1..entries.size {
    if fates[later] is not :runs or not entries[later].overrides(entries[at]) { continue }
    if is_needed_until(entries, fates, at, later) { return :runs }
    return if entries[later].replaces(entries[at]) { :replaced(later) } else { :canceled(later) }
  }

  :runs
}

// In "install, configure, remove", the install has to stay for the sake of the configure. But a
// command that must follow both, as a restart may, runs after the later one in any case.
fn is_needed_until(entries: [Entry], fates: [Fate], at: Int, later: Int) -> Bool {
  require fates.size == entries.size, 0 <= at < later < entries.size
  claim if result {
    has_follower(entries, fates, at)
  } else {
    followers_move_on(entries, fates, at, later)
  }

  for between in at + 1..later {
    follower = entries[between]
    if fates[between] is :runs
        and follower.follows(entries[at])
        and not follower.follows(entries[later]) {
      return true
    }
  }

  false
}

// Returns the last entry that this one canceled, unless this one still has work to do.
fn spent_on(entries: [Entry], fates: [Fate], at: Int) -> Int? {
  require fates.size == entries.size, 0 <= at < entries.size
  claim if result is some(canceled) {
    0 <= canceled < at
      and fates[canceled] == :canceled(at)
      and has_nothing_to_do(entries, fates, at)
  }

  if entries[at].matters_alone() { return none }

  var last_canceled: Int? = none
  for earlier in 0..at {
    if fates[earlier] == :replaced(at) { return none }
    if fates[earlier] is :runs and entries[at].undoes(entries[earlier]) { return none }
    if fates[earlier] == :canceled(at) { last_canceled = earlier }
  }

  last_canceled
}

// An absorbed entry names another, and a rule relates the two. One that replaces another runs.
spec fn is_allowed(entries: [Entry], fates: [Fate], at: Int) -> Bool {
  match fates[at] {
    :runs => true
    :replaced(by) =>
      at < by < entries.size and entries[by].replaces(entries[at]) and fates[by] is :runs
    :canceled(by) =>
      at < by < entries.size and entries[by].cancels(entries[at]) and fates[by] is :runs | :spent(_)
    :spent(by) => 0 <= by < at and fates[by] is :canceled(canceler) and canceler == at
  }
}

spec fn has_nothing_to_do(entries: [Entry], fates: [Fate], at: Int) -> Bool {
  not entries[at].matters_alone() and every earlier in 0..at {
    not (fates[earlier] is :replaced(by) and by == at)
      and not (fates[earlier] is :runs and entries[at].undoes(entries[earlier]))
  }
}

spec fn strands_none(entries: [Entry], fates: [Fate], at: Int) -> Bool {
  if fates[at] is :replaced(by) | :canceled(by) {
    followers_move_on(entries, fates, at, by)
  } else {
    true
  }
}

spec fn followers_move_on(entries: [Entry], fates: [Fate], at: Int, by: Int) -> Bool {
  every between in at + 1..by {
    if fates[between] is :runs and entries[between].follows(entries[at]) {
      entries[between].follows(entries[by])
    }
  }
}

spec fn has_follower(entries: [Entry], fates: [Fate], at: Int) -> Bool {
  any later in at + 1..entries.size {
    entries[later].follows(entries[at]) and fates[later] is :runs | :spent(_)
  }
}

// No later entry that runs replaces or cancels this one, or else a later one must follow it.
spec fn has_reason_to_run(entries: [Entry], fates: [Fate], at: Int) -> Bool {
  has_follower(entries, fates, at) or every later in at + 1..entries.size {
    not (fates[later] is :runs and entries[later].overrides(entries[at]))
  }
}
