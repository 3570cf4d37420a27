// The changes to a device's backlog. Each runs inside one change to the store.
import error
import server/saved_state { Tx }
import ./access
import ./batches
import ./command { Command, Content, Report, Withdrawal }
import ./handover
import ./needs
import ./rulebook { Rulebook }
import ./state { State }

// A check-in compares every pair of queued commands, and other writers wait for it.
pub const max_queued = 1_000

pub data Draft {
  type_name: Text,
  target: Text,
  payload: Text,
  expires_at: Moment?,
  needs: List<Text> = [],
}

// Returns the new command's id.
pub fn queue(edit state: State, edit tx: Tx, device_name: Str, draft: Draft) -> Text {
  var device = error.found(state.devices.get(device_name))
  definition = state.types.get(draft.type_name)
    else fail error.new(422, "No such command type is defined.", "unknown_type")

  if definition.needs_target and draft.target.is_empty() {
    fail error.new(422, "This type of command needs a target.", "target_needed")
  }

  if draft.expires_at is some(deadline) and deadline <= tx.now {
    fail error.new(422, "The command would have expired already.", "already_expired")
  }

  needs.check(state, device_name, draft.needs, tx.now)

  if state.ids_with_status(device_name, :queued).size >= max_queued {
    fail error.conflict("The device has {max_queued} commands queued already.", "backlog_full")
  }

  id = tx.new_id()
  content = Content {
    device: device_name,
    type_name: draft.type_name,
    target: draft.target,
    payload: draft.payload,
    sender: tx.user_id,
    queued_at: tx.now,
    expires_at: draft.expires_at,
    is_barrier: definition.is_barrier,
    stretch: device.barrier_count,
    needs: draft.needs,
  }

  state.commands.insert(id, Command { content })
  if definition.is_barrier {
    device.barrier_count += 1
    state.devices.put(device_name, device)
  }

  id
}

// Takes back a command that's still queued. Withdrawing it again changes nothing.
pub fn withdraw(edit state: State, tx: Tx, id: Str) {
  claim succeeds
    == ((old state).commands.row(id) is some(was)
      and (tx.user_id == was.content.sender or access.is_administrator(tx.role))
      and (was.status is :withdrawn(_)
        or (was.status is :queued and not was.content.has_expired(tx.now))))

  claim if succeeds and (old state).commands.row(id)?.status == some(:queued) {
    state.commands.row(id)?.status is some(:withdrawn(withdrawal))
      and withdrawal.by == tx.user_id
      and withdrawal.at == tx.now
  } else {
    identical(state, old state)
  }

  // Other commands change only for a need that fell through.
  claim needs.strands_none(old state, state)
  claim every other: Text {
    other == id
      or state.commands.row(other) == (old state).commands.row(other)
      or needs.is_ended(old state, state, other, tx.now)
  }

  command = error.found(state.commands.get(id))
  if tx.user_id != command.content.sender and not access.is_administrator(tx.role) {
    fail error.forbidden()
  }

  if command.status is :withdrawn(_) { return }

  // A device may be running a delivered one already, and the job that expires commands may be late.
  if command.status is not :queued or command.content.has_expired(tx.now) {
    fail error.conflict("The command has been handed over, or has ended.", "too_late")
  }

  state.set_status(id, :withdrawn(Withdrawal { by: tx.user_id, at: tx.now }))
  needs.skip_those_that_need(edit state, id, tx.now)
}

pub fn expire_if_due(edit state: State, id: Str, now: Moment) {
  claim needs.only_ends_queued(old state, state, now) and needs.strands_none(old state, state)
  claim not is_overdue(state, id, now)

  command = state.command(id)
  if command.status is :queued and command.content.has_expired(now) {
    state.set_status(id, :expired)
    needs.skip_those_that_need(edit state, id, now)
  }
}

fn expire_all_due(edit state: State, device: Str, now: Moment) {
  claim needs.only_ends_queued(old state, state, now) and needs.strands_none(old state, state)
  claim every id: Text {
    if (old state).commands.row(id) is some(was)
        and was.content.device == device
        and was.status is :queued
        and was.content.has_expired(now) {
      state.commands.row(id)?.status == some(:expired)
    }
  }

  queued = state.ids_with_status(device, :queued)
  for done, id in queued {
    invariant every at in 0..done { not is_overdue(state, queued[at], now) }

    expire_if_due(edit state, id, now)
  }
}

spec fn is_overdue(state: State, id: Str, now: Moment) -> Bool {
  state.commands.row(id) is some(command)
    and command.status is :queued
    and command.content.has_expired(now)
}

pub type Refusal = unknown_command | not_delivered | has_no_expiry | already_reported

// Saves what a device says about one of its steps. Repeating an outcome changes nothing.
pub fn record(edit state: State, device: Str, id: Str, report: Report) -> Refusal? {
  // Another device's command gets just the answer that a missing one does.
  claim (result == :unknown_command) == ((old state).commands.row(id)?.content.device != device)

  // A device's report on a step that it was handed is always saved.
  claim if (old state).commands.row(id) is some(command)
      and command.content.device == device
      and command.status is :delivered(delivery)
      and (report.outcome is not :expired or command.content.expires_at is not none) {
    result is none and state.commands.row(id)?.status == some(:reported(delivery, report))
  }

  // Other commands change only for a need that fell through.
  claim needs.strands_none(old state, state)
  claim every other: Text {
    other == id
      or state.commands.row(other) == (old state).commands.row(other)
      or needs.is_ended(old state, state, other, report.at)
  }

  claim if result is not none or (old state).commands.row(id)?.status is not some(:delivered(_)) {
    identical(state, old state)
  }

  command = state.commands.get(id) else return :unknown_command
  if command.content.device != device { return :unknown_command }

  // The device's clock decides when the time is up, so only the presence of an expiry is checked.
  if report.outcome is :expired and command.content.expires_at is none { return :has_no_expiry }

  match command.status {
    :queued | :expired | :absorbed(_) | :skipped(_) | :withdrawn(_) => return :not_delivered
    :delivered(delivery) => {
      state.set_status(id, :reported(delivery, report))
      needs.skip_those_that_need(edit state, id, report.at)
    }
    :reported(_, earlier) => if earlier.outcome != report.outcome { return :already_reported }
  }

  none
}

// Returns the ids of the steps that the device should take now, in order. The reply to a check-in
// can be lost, so they're the same steps until it has reported on them all.
pub fn next_steps(edit state: State, device: Str, now: Moment) -> List<Text> {
  claim handover.waits_at_barriers(old state, state)
  claim handover.keeps_order(old state, state)
  claim handover.keeps_undos_with_work(old state, state)
  claim handover.absorbs_within_batches(old state, state)
  claim needs.waits_for_needs(old state, state) and needs.strands_none(old state, state)
  claim handover.only_settles_queued(old state, state)

  // They're just this device's unreported steps, in the order that was saved with them.
  claim every id: Text {
    result.has(id) == handover.has_status(state, device, id, :delivered)
  }

  claim every i in 0..result.size {
    every j in 0..i {
      handover.position_of(state, result[j]) <= handover.position_of(state, result[i])
    }
  }

  // A device that's given no steps has none waiting.
  claim if result.is_empty() { handover.has_none(state, device, :queued) }

  if state.ids_with_status(device, :delivered).is_empty() { hand_over(edit state, device, now) }

  var steps = state.ids_with_status(device, :delivered)
  steps.sort_by(id => position_in(state, id))
  steps
}

fn position_in(state: State, id: Str) -> Int {
  claim result == handover.position_of(state, id)

  state.command(id).delivery()?.position else panic("a delivered command has a delivery")
}

// Expires the commands whose time is up, and settles the rest a batch at a time, until one gives a
// step. A batch is the commands before the next barrier, or that barrier alone if it comes first.
// Its plan may leave some of them queued, for a need, a leader or a conflict of order. Later
// batches are left as they are, since a command that would absorb another may yet expire.
fn hand_over(edit state: State, device: Str, now: Moment) {
  proved require handover.has_none(state, device, :delivered)
  claim handover.waits_at_barriers(old state, state)
  claim handover.keeps_order(old state, state)
  claim handover.keeps_undos_with_work(old state, state)
  claim if handover.has_none(state, device, :delivered) {
    handover.has_none(state, device, :queued)
  }

  claim handover.only_settles_queued(old state, state)
  claim handover.absorbs_within_batches(old state, state)
  claim handover.absorbs_by_rules(old state, state)
  claim handover.expires_on_time(old state, state, now)
  claim needs.waits_for_needs(old state, state) and needs.strands_none(old state, state)
  claim needs.skips_for_cause(old state, state)

  // The background job may be late, as after a restart.
  expire_all_due(edit state, device, now)

  queued = batches.queue_of(state, device)
  if queued.is_empty() { return }
  book = Rulebook(state.types.all().to_map())

  // A batch may cancel out entirely, and then it's the turn of the commands behind it.
  var start = 0
  while start < queued.size {
    invariant 0 <= start <= queued.size and batches.are_queued(state, queued[start..])
    invariant batches.lists_all_queued(state, device, queued[start..])
      and handover.has_none(state, device, :delivered)
    invariant every id: Text { not handover.is_handed_over(old state, state, id) }
    invariant handover.only_settles_queued(old state, state)
    invariant handover.absorbs_within_batches(old state, state)
    invariant handover.absorbs_by_rules(old state, state)
    invariant handover.keeps_undos_with_work(old state, state)
    invariant needs.waits_for_needs(old state, state)
    invariant needs.strands_none(old state, state) and needs.skips_for_cause(old state, state)
    invariant every id: Text {
      if (old state).commands.row(id)?.status == some(:queued)
          and state.commands.row(id)?.status is some(:absorbed(_)) {
        any done in 0..start { queued[done].id == id }
      }
    }

    invariant every at in 0..queued.size {
      state.commands.row(queued[at].id)?.content == queued[at].content
    }

    planned = batches.settle(edit state, book, device, batches.first_batch(queued[start..]), now)
    if not planned.steps.is_empty() {
      prove handover.has_status(state, device, queued[start + planned.steps[0]].id, :delivered)
      return
    }

    start += planned.fates.size
  }
}
