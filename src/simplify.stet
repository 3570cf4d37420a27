// Decides which commands of a backlog still have to run. The entries are in the order that they
// were queued, and have no barrier among them.
import ./entry { Entry }

// A number is the position of the entry that absorbed this one. A `spent` entry has canceled that
// one, and has nothing else to undo, so the two absorb each other.
pub type Fate = runs | replaced(Int) | canceled(Int) | spent(Int)

pub fn fates_of(entries: [Entry]) -> List<Fate> {
  // This goes from the newest to the oldest, so that a command that's absorbed takes no others with
  // it. In "remove, install, remove", an install that's canceled mustn't replace the first removal.
  var fates = List.filled(entries.size, Fate.runs)
  for at in reverse 0..entries.size { fates[at] = fate_at(entries, fates, at) }

  for at in 0..entries.size {
    if spent_on(entries, fates, at) is some(canceled) { fates[at] = :spent(canceled) }
  }

  fates
}

// The fates of the later entries have been decided.
fn fate_at(entries: [Entry], fates: [Fate], at: Int) -> Fate {
  for later in at + 1..entries.size {
    if fates[later] is not :runs or not entries[later].overrides(entries[at]) { continue }
    if is_needed_until(entries, fates, at, later) { return :runs }
    return if entries[later].replaces(entries[at]) { :replaced(later) } else { :canceled(later) }
  }

  :runs
}

// In "install, configure, remove", the install has to stay for the sake of the configure. But a
// command that must follow both, as a restart may, runs after the later one in any case.
fn is_needed_until(entries: [Entry], fates: [Fate], at: Int, later: Int) -> Bool {
  for between in at + 1..later {
    follower = entries[between]
    if fates[between] is :runs
        and follower.follows(entries[at])
        and not follower.follows(entries[later]) {
      return true
    }
  }

  false
}

// Returns the last entry that this one canceled, unless this one still has work to do.
fn spent_on(entries: [Entry], fates: [Fate], at: Int) -> Int? {
  if entries[at].undoes_delivered { return none }

  var last_canceled: Int? = none
  for earlier in 0..at {
    if fates[earlier] == :replaced(at) { return none }
    if fates[earlier] is :runs and entries[at].cancels(entries[earlier]) { return none }
    if fates[earlier] == :canceled(at) { last_canceled = earlier }
  }

  last_canceled
}
