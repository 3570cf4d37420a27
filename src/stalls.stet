// A batch's fates suppose that the commands that stay queued will run, but those may yet be skipped
// or withdrawn. This finds what can be settled either way.
import ./entry { Entry }
import ./simplify { Fate }

// Returns the spent undos that can't vanish yet, if these steps go out.
pub fn stalled_undos(entries: [Entry], fates: [Fate], steps: [Int]) -> List<Int> {
  require fates.size == entries.size
  claim every undo in 0..fates.size { is_stalled_if_a_need_is_unmet(entries, fates, result, undo) }

  // The fates that are left if every command that stays queued runs after all.
  var sure = fates.map(fate => {
    if fate is :replaced(by) | :canceled(by) and steps.has(by) { fate } else { Fate.runs }
  })

  var stalled = List<Int>()
  for undo, fate in fates {
    if fate is not :spent(_) { continue }
    with_undo = List.filled_by(fates.size, at => {
      if fates[at] == :canceled(undo) { fates[at] } else { sure[at] }
    })

    if can_vanish(entries, with_undo, undo) { sure = with_undo } else { stalled.push(undo) }
  }

  stalled
}

// An undo and those that it cancels absorb each other, so none of them may have an unmet need.
fn can_vanish(entries: [Entry], fates: [Fate], undo: Int) -> Bool {
  require fates.size == entries.size, 0 <= undo < entries.size
  proved require every at in 0..fates.size { fates[at] is not :spent(_) }
  claim if result { not has_member_with_unmet_need(entries, fates, undo) }

  for at in 0..undo {
    if fates[at] == :canceled(undo)
        and (entries[at].has_unmet_need()
          or simplify.is_relied_on_before(entries, fates, at, undo)) {
      return false
    }
  }

  not entries[undo].has_unmet_need() and simplify.spent_on(entries, fates, undo) is not none
}

spec fn has_member_with_unmet_need(entries: [Entry], fates: [Fate], undo: Int) -> Bool {
  entries[undo].has_unmet_need() or any at in 0..undo {
    fates[at] is :canceled(by) and by == undo and entries[at].has_unmet_need()
  }
}

pub spec fn is_stalled_if_a_need_is_unmet(
  entries: [Entry],
  fates: [Fate],
  stalled: [Int],
  undo: Int,
) -> Bool {
  if fates[undo] is :spent(_) and has_member_with_unmet_need(entries, fates, undo) {
    stalled.has(undo)
  } else {
    true
  }
}
