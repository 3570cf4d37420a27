// What a command's needs mean for the stored commands. A need is met once its command has run.
import error
import ./command { Skip }
import ./state { State }

// Refuses needs that a new command for this device could never have met.
pub fn check(state: State, device: Str, needs: [Text], now: Moment) {
  claim succeeds == every id in needs {
    state.commands.row(id) is some(need)
      and need.content.device == device
      and (need.status_name() is :delivered | :ran
        or (need.status is :queued and not need.content.has_expired(now)))
  }

  if needs.any(id => state.commands.get(id)?.content.device != device) {
    fail error.new(422, "A need isn't one of this device's commands.", "unknown_need")
  }

  for id in needs {
    need = state.command(id)

    // The job that expires commands may be late.
    if need.will_never_run() or (need.status is :queued and need.content.has_expired(now)) {
      fail error.conflict("A command that this one needs will never run.", "need_not_met")
    }
  }
}

// If this command fell through, ends the queued ones that need it, and those that need them.
pub fn skip_those_that_need(edit state: State, id: Str, now: Moment) {
  claim only_ends_queued(old state, state, now) and strands_none(old state, state)
  claim if has_fallen_through(old state, id) {
    is_unneeded(state, id)
  } else {
    identical(state, old state)
  }

  if not state.command(id).fell_through() { return }

  var ended: List<Text> = [id]
  while ended.pop() is some(unmet_need) {
    invariant every need in ended { has_fallen_through(state, need) }
    invariant every need: Text {
      if need == id or state.commands.row(need) != (old state).commands.row(need) {
        ended.has(need) or is_unneeded(state, need)
      }
    }

    needing = state.ids_that_need(unmet_need)
    for done, next in needing {
      invariant only_ends_queued(old state, state, now) and has_fallen_through(state, unmet_need)
      invariant every other: Text {
        if state.is_queued_needing(other, unmet_need) {
          any at in done..needing.size { needing[at] == other }
        }
      }

      invariant every need: Text {
        if need == id or state.commands.row(need) != (old state).commands.row(need) {
          need == unmet_need or ended.has(need) or is_unneeded(state, need)
        }
      }

      has_expired = state.command(next).content.has_expired(now)
      state.set_status(
        next,
        if has_expired { :expired } else { :skipped(Skip { unmet_need, at: now }) },
      )
      ended.push(next)
    }
  }
}

pub spec fn has_fallen_through(state: State, id: Str) -> Bool {
  state.commands.row(id) is some(command) and command.fell_through()
}

pub spec fn is_unneeded(state: State, id: Str) -> Bool {
  every other: Text { not state.is_queued_needing(other, id) }
}

pub spec fn are_met(state: State, needs: [Text]) -> Bool {
  every id in needs { state.has_run(id) }
}

// It was queued. It has expired if its time is up, and otherwise was skipped for one of its needs.
pub spec fn is_ended(before: State, after: State, id: Str, now: Moment) -> Bool {
  was = before.commands.row(id) else return false
  command = after.commands.row(id) else return false
  was.status is :queued and command.content == was.content and match command.status {
    :expired => was.content.has_expired(now)
    :skipped(skip) => not was.content.has_expired(now)
      and was.content.needs.has(skip.unmet_need)
      and has_fallen_through(after, skip.unmet_need)
    else => false
  }
}

pub spec fn only_ends_queued(before: State, after: State, now: Moment) -> Bool {
  every id: Text {
    after.commands.row(id) == before.commands.row(id) or is_ended(before, after, id, now)
  }
}

// No command is left queued that needs one which this change has kept from ever running.
pub spec fn strands_none(before: State, after: State) -> Bool {
  every id: Text {
    if after.commands.row(id) is some(command) and command.will_never_run() {
      after.commands.row(id) == before.commands.row(id) or is_unneeded(after, id)
    }
  }
}

// A command that this change hands over, or that absorbs another in it, has no unmet need.
pub spec fn waits_for_needs(before: State, after: State) -> Bool {
  every id: Text {
    if before.commands.row(id)?.status == some(:queued)
        and after.commands.row(id) is some(command) {
      match command.status {
        :delivered(_) => are_met(before, command.content.needs)
        :absorbed(absorption) => before.commands.row(absorption.by) is some(absorber)
          and are_met(before, absorber.content.needs)
        else => true
      }
    }
  }
}

pub spec fn skips_for_cause(before: State, after: State) -> Bool {
  every id: Text {
    if after.commands.row(id) is some(command) and command.status is :skipped(skip) {
      after.commands.row(id) == before.commands.row(id)
        or (command.content.needs.has(skip.unmet_need)
          and has_fallen_through(after, skip.unmet_need))
    }
  }
}
