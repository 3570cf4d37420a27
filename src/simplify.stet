// Decides which commands of a backlog still have to run. The entries are in the order that they
// were queued, and have no barrier among them.
import ./entry { Entry }

// A number is the position of the entry that absorbed this one.
pub type Fate = runs | replaced(Int)

pub fn fates_of(entries: [Entry]) -> List<Fate> {
  // This goes from the newest to the oldest, so that a command that's absorbed absorbs nothing.
  var fates = List.filled(entries.size, Fate.runs)
  for at in reverse 0..entries.size { fates[at] = fate_at(entries, fates, at) }
  fates
}

// The fates of the later entries have been decided.
fn fate_at(entries: [Entry], fates: [Fate], at: Int) -> Fate {
  for later in at + 1..entries.size {
    if fates[later] is :runs and entries[later].replaces(entries[at]) { return :replaced(later) }
  }

  :runs
}
