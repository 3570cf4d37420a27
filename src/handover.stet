// What has to be true of a change that hands steps over. `waits_at_barriers`, `keeps_order` and
// `keeps_undos_with_work` compare every two commands, which is too slow to do at each change, so
// `State.rules` has them proved and never run.
import ./command { Absorption, Command, Content, StatusName }
import ./state { State }

// No step is moved across a barrier.
pub spec fn waits_at_barriers(before: State, after: State) -> Bool {
  every id: Text {
    every other_id: Text {
      if is_handed_over(before, after, id)
          and other_id != id
          and after.commands.row(id) is some(step)
          and after.commands.row(other_id) is some(other)
          and other.content.device == step.content.device {
        match other.status {
          :queued => not is_across_a_barrier(other, step)
          :delivered(_) => is_handed_over(before, after, other_id) and may_go_together(other, step)
          :reported(_, _) | :expired | :absorbed(_) | :skipped(_) | :withdrawn(_) => true
        }
      }
    }
  }
}

pub spec fn is_handed_over(before: State, after: State, id: Str) -> Bool {
  before.commands.row(id)?.status == some(:queued)
    and after.commands.row(id)?.status is some(:delivered(_))
}

// The first was queued before the second, and either one is a barrier or there's one between them.
pub spec fn is_across_a_barrier(first: Command, second: Command) -> Bool {
  first.content.stretch < second.content.stretch
    or (first.content.stretch == second.content.stretch
      and second.content.is_barrier
      and not first.content.is_barrier)
}

pub spec fn may_go_together(a: Command, b: Command) -> Bool {
  a.content.stretch == b.content.stretch and not a.content.is_barrier and not b.content.is_barrier
}

// Steps come in the order that the stored definitions ask for.
pub spec fn keeps_order(before: State, after: State) -> Bool {
  every id: Text {
    every other_id: Text {
      if is_handed_over(before, after, id)
          and is_handed_over(before, after, other_id)
          and other_id != id
          and after.commands.row(id) is some(step)
          and after.commands.row(other_id) is some(other)
          and other.content.device == step.content.device
          and (after.says(step.content, :follows, other.content)
            or (other_id < id and either_overrides(after, step.content, other.content))) {
        position_of(after, other_id) < position_of(after, id)
      }
    }
  }
}

pub spec fn either_overrides(state: State, a: Content, b: Content) -> Bool {
  state.says(a, :replaces, b)
    or state.says(a, :cancels, b)
    or state.says(b, :replaces, a)
    or state.says(b, :cancels, a)
}

pub spec fn position_of(state: State, id: Str) -> Int {
  command = state.commands.row(id) else return -1
  command.delivery()?.position else -1
}

// An undo never vanishes if the device has been handed an earlier command that it cancels, whether
// in this change or at any time before.
pub spec fn keeps_undos_with_work(before: State, after: State) -> Bool {
  every id: Text {
    every other_id: Text {
      if before.commands.row(id)?.status == some(:queued)
          and after.commands.row(id) is some(undo)
          and undo.status is :absorbed(Absorption { reason: :nothing_left_to_undo, .. })
          and after.commands.row(other_id) is some(other)
          and other.content.device == undo.content.device
          and other.delivery() is not none
          and after.says(undo.content, :cancels, other.content) {
        is_handed_over(before, after, other_id) and is_queued_later(other_id, other, id, undo)
      }
    }
  }
}

spec fn is_queued_later(id: Str, command: Command, other_id: Str, other: Command) -> Bool {
  is_across_a_barrier(other, command)
    or (command.content.batch() == other.content.batch() and id > other_id)
}

spec fn is_same_or_settled(was: Command?, now: Command?) -> Bool {
  now == was
    or (now?.content == was?.content
      and now?.status is some(:delivered(_) | :expired | :absorbed(_) | :skipped(_)))
}

pub spec fn only_settles_queued(before: State, after: State) -> Bool {
  every id: Text {
    if before.commands.row(id)?.status == some(:queued) {
      is_same_or_settled(before.commands.row(id), after.commands.row(id))
    } else {
      after.commands.row(id) == before.commands.row(id)
    }
  }
}

pub spec fn absorbs_within_batches(before: State, after: State) -> Bool {
  every id: Text {
    if after.commands.row(id) is some(command) and command.status is :absorbed(absorption) {
      after.commands.row(id) == before.commands.row(id)
        or (before.commands.row(absorption.by) is some(absorber)
          and absorber.status is :queued
          and absorber.content.device == command.content.device
          and may_go_together(absorber, command))
    }
  }
}

pub spec fn absorbs_by_rules(before: State, after: State) -> Bool {
  every id: Text {
    if after.commands.row(id) is some(command) and command.status is :absorbed(absorption) {
      after.commands.row(id) == before.commands.row(id)
        or (after.allows(id, command.content, absorption)
          and after.lasts_for(command.content, absorption))
    }
  }
}

// Of the commands that stopped being queued, just those whose time was up have expired.
pub spec fn expires_on_time(before: State, after: State, now: Moment) -> Bool {
  every id: Text {
    if before.commands.row(id)?.status == some(:queued)
        and after.commands.row(id) is some(command)
        and command.status is not :queued {
      (command.status is :expired) == command.content.has_expired(now)
    }
  }
}

pub spec fn has_status(state: State, device: Str, id: Str, status: StatusName) -> Bool {
  state.commands.row(id) is some(command)
    and command.content.device == device
    and command.status_name() == status
}

pub spec fn has_none(state: State, device: Str, status: StatusName) -> Bool {
  every id: Text { not has_status(state, device, id, status) }
}
