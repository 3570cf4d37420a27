// The rules that `State.rules` lists, in the same order. `keeps_rule` refuses a change that breaks
// one, and the `proved require` after it has it proved that no route or job makes such a change.
part of state

fn a_barrier_stays_one(before: State, after: State, edit tx: Tx) {
  holds = after.types.all_changes(before.types, (_, was, now) => {
    was is none or now?.is_barrier == was?.is_barrier
  })

  kept = tx.keeps_rule("a type is never removed, and a barrier stays one", holds)
  proved require kept
}

// This makes a command's stretch mean what it says.
fn a_barrier_ends_its_stretch(before: State, after: State, edit tx: Tx) {
  counts_only_grow = after.devices.all_changes(before.devices, (_, was, now) => {
    old_device = was else return true
    now is some(device) and device.barrier_count >= old_device.barrier_count
  })

  in_latest_stretch = after.commands.all_changes(before.commands, (_, was, now) => {
    if was is not none { return true }
    content = now?.content else return true
    old_device = before.devices.get(content.device) else return false
    device = after.devices.get(content.device) else return false
    content.stretch == old_device.barrier_count
      and content.is_barrier == after.types.get(content.type_name)?.is_barrier
      and (not content.is_barrier or device.barrier_count > content.stretch)
  })

  kept = tx.keeps_rule("a barrier ends its stretch", counts_only_grow and in_latest_stretch)
  proved require kept
}

fn absorbed_only_on_its_side_of_barriers(before: State, after: State, edit tx: Tx) {
  holds = after.commands.all_changes(before.commands, (_, _, now) => {
    command = now else return true
    :absorbed(absorption) = command.status else return true
    absorber = before.commands.get(absorption.by) else return false
    absorber.status is :queued
      and absorber.content.device == command.content.device
      and absorber.content.stretch == command.content.stretch
      and not (absorber.content.is_barrier or command.content.is_barrier)
  })

  kept = tx.keeps_rule(
    "a command is absorbed only by one that's queued on its side of every barrier",
    holds,
  )
  proved require kept
}

fn never_removed_or_rewritten(before: State, after: State, edit tx: Tx) {
  holds = after.commands.all_changes(before.commands, (_, was, now) => {
    was is none or now?.content == was?.content
  })

  kept = tx.keeps_rule("a command is never removed or rewritten", holds)
  proved require kept
}

fn status_only_moves_forward(before: State, after: State, edit tx: Tx) {
  holds = after.commands.all_changes(before.commands, (_, was, now) => {
    command = now else return true
    old_command = was else return command.status is :queued
    may_become(old_command.status, command.status)
  })

  kept = tx.keeps_rule("a status only moves forward", holds)
  proved require kept
}

fn may_become(before: Status, after: Status) -> Bool {
  match (before, after) {
    (:queued, :delivered(_) | :expired | :absorbed(_) | :skipped(_) | :withdrawn(_)) => true
    (:delivered(delivery), :reported(same_delivery, _)) => delivery == same_delivery
    else => before == after
  }
}

fn expires_when_its_time_is_up(before: State, after: State, edit tx: Tx) {
  holds = after.commands.all_changes(before.commands, (_, was, now) => {
    command = now else return true
    was?.status != some(:queued)
      or command.status is :queued
      or (command.status is :expired)
        == (command.content.expires_at is some(deadline) and tx.now >= deadline)
  })

  kept = tx.keeps_rule("a queued command expires when its time is up, and only then", holds)
  proved require kept
}

fn absorbed_only_as_a_rule_allows(before: State, after: State, edit tx: Tx) {
  holds = after.commands.all_changes(before.commands, (id, _, now) => {
    command = now else return true
    :absorbed(absorption) = command.status else return true
    after.allows(id, command.content, absorption)
  })

  kept = tx.keeps_rule("a command is absorbed only by another, as a stored rule allows", holds)
  proved require kept
}

fn never_absorbs_what_would_outlast_it(before: State, after: State, edit tx: Tx) {
  holds = after.commands.all_changes(before.commands, (_, _, now) => {
    command = now else return true
    :absorbed(absorption) = command.status else return true
    after.lasts_for(command.content, absorption)
  })

  kept = tx.keeps_rule("a step never absorbs a command that would outlast it", holds)
  proved require kept
}

fn handed_over_only_once_needs_have_run(before: State, after: State, edit tx: Tx) {
  holds = after.commands.all_changes(before.commands, (_, was, now) => {
    command = now else return true
    was?.status != some(:queued)
      or command.status is not :delivered(_)
      or command.content.needs.all(id => after.has_run(id))
  })

  kept = tx.keeps_rule("a command is handed over only once all that it needs have run", holds)
  proved require kept
}

fn absorbs_nothing_with_an_unmet_need(before: State, after: State, edit tx: Tx) {
  holds = after.commands.all_changes(before.commands, (_, _, now) => {
    command = now else return true
    :absorbed(absorption) = command.status else return true
    after.commands.get(absorption.by) is some(absorber)
      and absorber.content.needs.all(id => after.has_run(id))
  })

  kept = tx.keeps_rule("a command with an unmet need absorbs nothing", holds)
  proved require kept
}

fn skipped_only_if_a_need_fell_through(before: State, after: State, edit tx: Tx) {
  holds = after.commands.all_changes(before.commands, (_, _, now) => {
    command = now else return true
    :skipped(skip) = command.status else return true
    command.content.needs.has(skip.unmet_need)
      and after.commands.get(skip.unmet_need) is some(need)
      and need.fell_through()
  })

  kept = tx.keeps_rule(
    "a command is skipped only if one that it needs failed, expired, or was skipped or withdrawn",
    holds,
  )
  proved require kept
}

fn needs_only_what_ran_or_still_may(before: State, after: State, edit tx: Tx) {
  holds = after.commands.all_changes(before.commands, (id, _, now) => {
    command = now else return true
    if command.will_never_run() { return not after.is_needed(id) }
    command.status is not :queued or command.content.needs.all(need_id => {
      before.commands.get(need_id)?.content.device == command.content.device
        and after.commands.get(need_id) is some(need)
        and not need.will_never_run()
    })
  })

  kept = tx.keeps_rule(
    "a queued command needs only its device's earlier ones, which have run or still may",
    holds,
  )
  proved require kept
}

fn only_sender_or_administrator_withdraws(before: State, after: State, edit tx: Tx) {
  holds = after.commands.all_changes(before.commands, (_, was, now) => {
    command = now else return true
    :withdrawn(withdrawal) = command.status else return true
    was?.status == command.status
      or (withdrawal.by == tx.user_id
        and (tx.user_id == command.content.sender or access.is_administrator(tx.role)))
  })

  kept = tx.keeps_rule(
    "only its sender or an administrator withdraws a command, and in their own name",
    holds,
  )
  proved require kept
}

// This is the one rule that isn't proved.
fn only_its_device_takes_or_reports(before: State, after: State, edit tx: Tx) {
  holds = after.commands.all_changes(before.commands, (_, was, now) => {
    command = now else return true
    was?.status == command.status
      or command.delivery() is none
      or tx.user_id == access.device_id(command.content.device)
  })

  tx.guard_rule("only its own device takes a command or reports on it", holds)
}

fn catalog_never_grows_beyond_its_limit(before: State, after: State, edit tx: Tx) {
  // Data that was saved before there was a limit may have more.
  holds = after.types.size() <= max(max_types, before.types.size())
  kept = tx.keeps_rule("the catalog never grows beyond its limit", holds)
  proved require kept
}
