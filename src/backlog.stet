// The changes to a device's backlog. Each runs inside one change to the store.
import error
import server/saved_state { Tx }
import ./command {
  Absorption, AbsorptionReason, Command, Content, Delivery, Report, Status, StatusName,
}
import ./entry { Described, Entry }
import ./handover
import ./plan { Plan }
import ./rulebook { Rulebook }
import ./simplify
import ./state { State }

// A check-in compares every pair of queued commands, and other writers wait for it.
pub const max_queued = 1_000

pub data Draft { type_name: Text, target: Text, payload: Text, expires_at: Moment? }

// Returns the new command's id.
pub fn queue(edit state: State, edit tx: Tx, device_name: Str, draft: Draft) -> Text {
  var device = error.found(state.devices.get(device_name))
  definition = state.types.get(draft.type_name)
    else fail error.new(422, "No such command type is defined.", "unknown_type")

  if definition.needs_target and draft.target.is_empty() {
    fail error.new(422, "This type of command needs a target.", "target_needed")
  }

  if draft.expires_at is some(deadline) and deadline <= tx.now {
    fail error.new(422, "The command would have expired already.", "already_expired")
  }

  if state.ids_with_status(device_name, :queued).size >= max_queued {
    fail error.conflict("The device has {max_queued} commands queued already.", "backlog_full")
  }

  id = tx.new_id()
  content = Content {
    device: device_name,
    type_name: draft.type_name,
    target: draft.target,
    payload: draft.payload,
    sender: tx.user_id,
    queued_at: tx.now,
    expires_at: draft.expires_at,
    is_barrier: definition.is_barrier,
    stretch: device.barrier_count,
  }

  state.commands.insert(id, Command { content })
  if definition.is_barrier {
    device.barrier_count += 1
    state.devices.put(device_name, device)
  }

  id
}

pub fn expire_if_due(edit state: State, id: Str, now: Moment) {
  command = state.command(id)
  if command.status is :queued and command.content.has_expired(now) {
    set_status(edit state, id, :expired)
  }
}

pub type Refusal = unknown_command | not_delivered | has_no_expiry | already_reported

// Saves what a device says about one of its steps. Repeating an outcome changes nothing.
pub fn record(edit state: State, device: Str, id: Str, report: Report) -> Refusal? {
  command = state.commands.get(id) else return :unknown_command
  if command.content.device != device { return :unknown_command }

  // The device's clock decides when the time is up, so only the presence of an expiry is checked.
  if report.outcome is :expired and command.content.expires_at is none { return :has_no_expiry }

  match command.status {
    :queued | :expired | :absorbed(_) => return :not_delivered
    :delivered(delivery) => set_status(edit state, id, :reported(delivery, report))
    :reported(_, earlier) => if earlier.outcome != report.outcome { return :already_reported }
  }

  none
}

// Returns the ids of the steps that the device should take now, in order. The reply to a check-in
// can be lost, so they're the same steps until it has reported on them all.
pub fn next_steps(edit state: State, device: Str, now: Moment) -> List<Text> {
  claim handover.waits_at_barriers(old state, state)
  claim handover.keeps_order(old state, state)
  claim handover.keeps_needed_undos(old state, state)

  // They're just this device's unreported steps, in the order that was saved with them.
  claim every id: Text { result.has(id) == has_status(state, device, id, :delivered) }
  claim every i in 0..result.size {
    every j in 0..i {
      handover.position_of(state, result[j]) <= handover.position_of(state, result[i])
    }
  }

  // A device that's given no steps has none waiting.
  claim if result.is_empty() { has_none(state, device, :queued) }

  if state.ids_with_status(device, :delivered).is_empty() { hand_over(edit state, device, now) }

  var steps = state.ids_with_status(device, :delivered)
  steps.sort_by(id => position_in(state, id))
  steps
}

fn position_in(state: State, id: Str) -> Int {
  claim result == handover.position_of(state, id)

  state.command(id).delivery()?.position else panic("a delivered command has a delivery")
}

data Queued { id: Text, content: Content }

// Delivers the commands before the next barrier, or that barrier alone if it comes first. Those
// further on are left as they are, since a command that would absorb another may yet expire.
fn hand_over(edit state: State, device: Str, now: Moment) {
  proved require has_none(state, device, :delivered)
  claim handover.waits_at_barriers(old state, state)
  claim handover.keeps_order(old state, state)
  claim handover.keeps_needed_undos(old state, state)
  claim if has_none(state, device, :delivered) { has_none(state, device, :queued) }
  claim only_settles_queued(old state, state)
  claim absorbs_within_batches(old state, state)
  claim absorbs_by_rules(old state, state)

  // The background job may be late, as after a restart.
  for id in state.ids_with_status(device, :queued) { expire_if_due(edit state, id, now) }

  queued = queue_of(state, device)
  if queued.is_empty() { return }
  book = Rulebook(state.types.all().to_map())

  // What's planned may cancel out entirely, and then it's the turn of the commands behind it.
  var start = 0
  while start < queued.size {
    invariant 0 <= start <= queued.size and are_queued(state, queued[start..])
    invariant lists_all_queued(state, device, queued[start..])
      and has_none(state, device, :delivered)
    invariant every id: Text { not handover.is_handed_over(old state, state, id) }
    invariant identical(state.types, (old state).types)
    invariant only_settles_queued(old state, state)
    invariant absorbs_within_batches(old state, state)
    invariant absorbs_by_rules(old state, state)
    invariant handover.keeps_needed_undos(old state, state)
    invariant every id: Text {
      if (old state).commands.row(id)?.status == some(:queued)
          and state.commands.row(id)?.status is some(:absorbed(_)) {
        any done in 0..start { queued[done].id == id }
      }
    }

    invariant every at in 0..queued.size {
      state.commands.row(queued[at].id)?.content == queued[at].content
    }

    planned = settle(edit state, book, device, first_batch(queued[start..]), now)
    if not planned.steps.is_empty() {
      prove has_status(state, device, queued[start + planned.steps[0]].id, :delivered)
      return
    }

    start += planned.fates.size
  }
}

fn queue_of(state: State, device: Str) -> List<Queued> {
  claim are_queued(state, result) and lists_all_queued(state, device, result)

  var queued = state.ids_with_status(device, :queued)
    .map(id => Queued { id, content: state.command(id).content })

  // Ids should be in this order already. Sorting spares the barriers from depending on that.
  queued.sort_by(it => it.content.turn())
  queued
}

fn first_batch(queued: [Queued]) -> [Queued] {
  require not queued.is_empty()
  claim 1 <= result.size <= queued.size and identical(result, queued[..result.size])
  claim every it in result { it.content.batch() == result[0].content.batch() }
  claim if queued[0].content.is_barrier { result.size == 1 }

  if queued[0].content.is_barrier { return queued[..1] }
  end = queued.find_where(it => it.content.batch() != queued[0].content.batch())
  queued[..end else queued.size]
}

// Absorbs or delivers each of the batch's commands that the plan covers.
fn settle(edit state: State, book: Rulebook, device: Str, batch: [Queued], now: Moment) -> Plan {
  proved require are_queued(state, batch) and is_up_to_date(book, state)
  proved require every it in batch { it.content.batch() == batch[0].content.batch() }
  proved require every it in batch { it.content.device == device }
  claim result.fates.size <= batch.size
  claim changes_only(old state, state, batch, result.fates.size)
  claim every at in 0..result.fates.size { is_as_planned(state, batch, result, at) }
  claim result.lists_those_that_run()
  claim handover.keeps_order(old state, state)
  claim handover.keeps_needed_undos(old state, state)
  claim only_settles_queued(old state, state)
  claim absorbs_within_batches(old state, state)
  claim absorbs_by_rules(old state, state)

  entries = entries_for(state, book, device, batch)
  planned = plan.plan_for(entries)
  carry_out(edit state, batch, planned, now)
  prove every at in 0..planned.fates.size {
    if state.commands.row(batch[at].id) is some(command)
        and command.status is :absorbed(absorption) {
      state.allows(batch[at].id, command.content, absorption)
    }
  } by {
    prove simplify.is_allowed(entries, planned.fates, at)
  }

  planned
}

fn carry_out(edit state: State, batch: [Queued], planned: Plan, now: Moment) {
  proved require are_queued(state, batch)
  proved require planned.fates.size <= batch.size and planned.lists_those_that_run()
  claim changes_only(old state, state, batch, planned.fates.size)
  claim every at in 0..planned.fates.size { is_as_planned(state, batch, planned, at) }

  for at, fate in planned.fates {
    invariant changes_only(old state, state, batch, planned.fates.size)
    invariant every i in 0..batch.size {
      state.commands.row(batch[i].id)?.content == batch[i].content
    }

    invariant every done in 0..at {
      planned.fates[done] is :runs or is_as_planned(state, batch, planned, done)
    }

    match fate {
      :runs => {}
      :replaced(by) => absorb(edit state, batch[at].id, batch[by].id, :replaced, now)
      :canceled(by) => absorb(edit state, batch[at].id, batch[by].id, :canceled, now)
      :spent(by) => absorb(edit state, batch[at].id, batch[by].id, :nothing_left_to_undo, now)
    }
  }

  for position, at in planned.steps {
    invariant changes_only(old state, state, batch, planned.fates.size)
    invariant every i in 0..batch.size {
      state.commands.row(batch[i].id)?.content == batch[i].content
    }

    invariant every done in 0..planned.fates.size {
      planned.fates[done] is :runs or is_as_planned(state, batch, planned, done)
    }

    invariant every done in 0..position {
      is_as_planned(state, batch, planned, planned.steps[done])
    }

    set_status(edit state, batch[at].id, :delivered(Delivery { at: now, position }))
  }
}

fn absorb(edit state: State, id: Str, by: Str, reason: AbsorptionReason, now: Moment) {
  set_status(edit state, id, :absorbed(Absorption { by, reason, at: now }))
}

fn entries_for(state: State, book: Rulebook, device: Str, batch: [Queued]) -> List<Entry> {
  proved require is_up_to_date(book, state)
  proved require every it in batch { it.content.device == device }
  claim result.size == batch.size
  claim every at in 0..batch.size {
    if cancels_earlier(result, at) and cancels_delivered(state, batch[at].content) {
      result[at].undoes_delivered
    }
  }

  claim every a in 0..batch.size {
    every b in 0..batch.size {
      result[a].replaces(result[b]) == state.says(batch[a].content, :replaces, batch[b].content)
        and result[a].cancels(result[b]) == state.says(batch[a].content, :cancels, batch[b].content)
        and result[a].follows(result[b]) == state.says(batch[a].content, :follows, batch[b].content)
    }
  }

  commands =
    batch.map(it => Described { type_name: it.content.type_name, target: it.content.target })
  var entries = entry.entries_of(commands, book)
  handed = types_handed_to(state, book, device)
  spec unmarked = entries
  for at in 0..entries.size {
    invariant entries.size == batch.size
      and every i in 0..batch.size { entries[i].is_like(unmarked[i]) }

    invariant every done in 0..at {
      if cancels_earlier(unmarked, done) and cancels_delivered(state, batch[done].content) {
        entries[done].undoes_delivered
      }
    }

    // The lookups are slow, and matter only to a command that might vanish with what it cancels.
    if not entries[..at].any(earlier => entries[at].cancels(earlier)) { continue }
    entries[at].undoes_delivered =
      undoes_delivered(state, book, handed, batch[at].content, entries[at])
  }

  entries
}

// The numbers of the types that the device has ever been handed.
fn types_handed_to(state: State, book: Rulebook, device: Str) -> List<Size> {
  claim has_types_handed_to(state, book, device, result)

  var handed = List<Size>()
  for number, name in book.types.texts {
    invariant every id: Text {
      if state.commands.row(id) is some(command)
          and command.content.device == device
          and command.delivery() is not none
          and book.types.numbers.get(command.content.type_name) is some(done)
          and done < number {
        handed.has(done)
      }
    }

    if state.was_any_delivered(device, name) { handed.push(number) }
  }

  handed
}

fn undoes_delivered(
  state: State,
  book: Rulebook,
  handed: [Size],
  content: Content,
  undo: Entry,
) -> Bool {
  proved require is_up_to_date(book, state) and undo.has_rules_of(content.type_name, book)
  proved require has_types_handed_to(state, book, content.device, handed)
  claim if cancels_delivered(state, content) { result }

  for number in handed {
    scope = undo.undo_scope(number) else continue
    if scope is :any_target
        or state.was_ever_delivered(content.device, book.types.texts[number], content.target) {
      return true
    }
  }

  false
}

fn set_status(edit state: State, id: Str, status: Status) {
  state.commands.put(id, Command { ..state.command(id), status })
}

spec fn is_same_or_settled(was: Command?, now: Command?) -> Bool {
  now == was
    or (now?.content == was?.content
      and now?.status is some(:delivered(_) | :expired | :absorbed(_)))
}

spec fn only_settles_queued(before: State, after: State) -> Bool {
  every id: Text {
    if before.commands.row(id)?.status == some(:queued) {
      is_same_or_settled(before.commands.row(id), after.commands.row(id))
    } else {
      after.commands.row(id) == before.commands.row(id)
    }
  }
}

spec fn absorbs_within_batches(before: State, after: State) -> Bool {
  every id: Text {
    if after.commands.row(id) is some(command) and command.status is :absorbed(absorption) {
      after.commands.row(id) == before.commands.row(id)
        or (before.commands.row(absorption.by) is some(absorber)
          and absorber.status is :queued
          and absorber.content.batch() == command.content.batch())
    }
  }
}

spec fn absorbs_by_rules(before: State, after: State) -> Bool {
  every id: Text {
    if after.commands.row(id) is some(command) and command.status is :absorbed(absorption) {
      after.commands.row(id) == before.commands.row(id)
        or after.allows(id, command.content, absorption)
    }
  }
}

spec fn is_up_to_date(book: Rulebook, state: State) -> Bool {
  every name: Text { identical(book.definitions.get(name), state.types.row(name)) }
}

// They're stored as queued, and are listed by their turns, and then oldest first.
spec fn are_queued(state: State, queued: [Queued]) -> Bool {
  every at in 0..queued.size {
    state.commands.row(queued[at].id) is some(command)
      and command.status is :queued
      and command.content == queued[at].content
      and every earlier in 0..at { is_ahead_of(queued[earlier], queued[at]) }
  }
}

spec fn is_ahead_of(a: Queued, b: Queued) -> Bool {
  a.content.turn() < b.content.turn() or (a.content.turn() == b.content.turn() and a.id < b.id)
}

// The list has all of the device's queued commands, and no other device's.
spec fn lists_all_queued(state: State, device: Str, queued: [Queued]) -> Bool {
  (every it in queued { it.content.device == device }) and every id: Text {
    if has_status(state, device, id, :queued) {
      any it in queued { it.id == id }
    }
  }
}

pub spec fn has_status(state: State, device: Str, id: Str, status: StatusName) -> Bool {
  state.commands.row(id) is some(command)
    and command.content.device == device
    and command.status_name() == status
}

spec fn has_none(state: State, device: Str, status: StatusName) -> Bool {
  every id: Text { not has_status(state, device, id, status) }
}

// No command has changed but the batch's first `count`.
spec fn changes_only(before: State, after: State, batch: [Queued], count: Int) -> Bool {
  every id: Text {
    after.commands.row(id) == before.commands.row(id) or any at in 0..count { batch[at].id == id }
  }
}

spec fn is_as_planned(state: State, batch: [Queued], planned: Plan, at: Int) -> Bool {
  command = state.commands.row(batch[at].id) else return false
  command.content == batch[at].content and match (planned.fates[at], command.status) {
    (:runs, :delivered(delivery)) =>
      0 <= delivery.position < planned.steps.size and planned.steps[delivery.position] == at
    (:replaced(by), :absorbed(absorption)) => names(absorption, batch, by, :replaced)
    (:canceled(by), :absorbed(absorption)) => names(absorption, batch, by, :canceled)
    (:spent(by), :absorbed(absorption)) => names(absorption, batch, by, :nothing_left_to_undo)
    else => false
  }
}

spec fn names(absorption: Absorption, batch: [Queued], by: Int, reason: AbsorptionReason) -> Bool {
  0 <= by < batch.size and absorption.by == batch[by].id and absorption.reason == reason
}

spec fn cancels_earlier(entries: [Entry], at: Int) -> Bool {
  any earlier in 0..at { entries[at].cancels(entries[earlier]) }
}

spec fn cancels_delivered(state: State, undo: Content) -> Bool {
  any id: Text {
    state.commands.row(id) is some(command)
      and command.content.device == undo.device
      and command.delivery() is not none
      and state.says(undo, :cancels, command.content)
  }
}

spec fn has_types_handed_to(state: State, book: Rulebook, device: Str, handed: [Size]) -> Bool {
  every id: Text {
    if state.commands.row(id) is some(command)
        and command.content.device == device
        and command.delivery() is not none
        and book.types.numbers.get(command.content.type_name) is some(number) {
      handed.has(number)
    }
  }
}
