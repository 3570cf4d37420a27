// Takes a device's queued commands a batch at a time, and saves what the plan decides for them.
import ./command { Absorption, AbsorptionReason, Content, Delivery }
import ./entry { Described, Entry }
import ./handover
import ./history
import ./needs
import ./plan { Plan }
import ./rulebook { Rulebook }
import ./simplify
import ./state { State }

pub data Queued { id: Text, content: Content }

pub fn queue_of(state: State, device: Str) -> List<Queued> {
  claim are_queued(state, result) and lists_all_queued(state, device, result)

  var queued = state.ids_with_status(device, :queued)
    .map(id => Queued { id, content: state.command(id).content })

  // Ids should be in this order already. Sorting spares the barriers from depending on that.
  queued.sort_by(it => it.content.turn())
  queued
}

pub fn first_batch(queued: [Queued]) -> [Queued] {
  require not queued.is_empty()
  claim 1 <= result.size <= queued.size and identical(result, queued[..result.size])
  claim every it in result { it.content.batch() == result[0].content.batch() }
  claim if queued[0].content.is_barrier { result.size == 1 }

  // It doesn't stop early, which would keep the rest from being combined with it.
  claim if not queued[0].content.is_barrier and result.size < queued.size {
    queued[result.size].content.batch() != queued[0].content.batch()
  }

  if queued[0].content.is_barrier { return queued[..1] }
  end = queued.find_where(it => it.content.batch() != queued[0].content.batch())
  queued[..end else queued.size]
}

// Absorbs or delivers each of the batch's commands that the plan settles.
pub fn settle(
  edit state: State,
  book: Rulebook,
  device: Str,
  batch: [Queued],
  now: Moment,
) -> Plan {
  proved require are_queued(state, batch) and history.is_up_to_date(book, state)
  proved require every it in batch { it.content.batch() == batch[0].content.batch() }
  proved require every it in batch { it.content.device == device }
  proved require batch.size <= 1 or not batch[0].content.is_barrier
  claim result.fates.size <= batch.size
  claim changes_only(old state, state, batch, result.fates.size)
  claim every at in 0..result.fates.size { is_as_planned(state, batch, result, at) }
  claim result.lists_some_that_run()
  claim if result.steps.is_empty() {
    result.fates.size == batch.size and every at in 0..batch.size { result.settles(at) }
  }

  claim handover.keeps_order(old state, state)
  claim handover.keeps_undos_with_work(old state, state)
  claim handover.only_settles_queued(old state, state)
  claim handover.absorbs_within_batches(old state, state)
  claim handover.absorbs_by_rules(old state, state)
  claim needs.waits_for_needs(old state, state) and needs.strands_none(old state, state)

  entries = entries_for(state, book, device, batch)
  planned = plan.plan_for(entries)

  // An absorber is settled together with what it absorbs, so it has no unmet need.
  prove every at in 0..planned.fates.size {
    if planned.settles(at) and planned.fates[at] is :replaced(by) | :canceled(by) | :spent(by) {
      simplify.is_allowed(entries, planned.fates, by)
        and planned.settles(by)
        and not entries[by].has_unmet_need()
    }
  } by {
    prove simplify.is_allowed(entries, planned.fates, at)
  }

  prove every at in 0..planned.fates.size {
    if planned.fates[at] is :replaced(by) | :canceled(by) | :spent(by) {
      0 <= by < batch.size and by != at and needs.is_unneeded(state, batch[at].id)
    }
  } by {
    prove simplify.is_allowed(entries, planned.fates, at)
  }

  prove every at in 0..planned.fates.size {
    if planned.fates[at] is :spent(_) {
      not history.cancels_delivered(state, batch[at].content) and every step in planned.steps {
        step > at or not state.says(batch[at].content, :cancels, batch[step].content)
      }
    }
  } by {
    prove simplify.is_allowed(entries, planned.fates, at)
    prove simplify.has_nothing_to_do(entries, planned.fates, at)
    if planned.fates[at] is :spent(by) { prove simplify.is_allowed(entries, planned.fates, by) }
    prove cancels_earlier(entries, at)
  }

  carry_out(edit state, batch, planned, now)
  prove every at in 0..planned.fates.size {
    match state.commands.row(batch[at].id)?.status {
      some(:delivered(_)) => needs.are_met(old state, batch[at].content.needs)
      some(:absorbed(absorption)) => (old state).commands.row(absorption.by) is some(absorber)
        and needs.are_met(old state, absorber.content.needs)
      else => true
    }
  } by {
    prove is_as_planned(state, batch, planned, at)
  }

  prove every at in 0..planned.fates.size {
    if state.commands.row(batch[at].id) is some(command)
        and command.status is :absorbed(absorption) {
      state.allows(batch[at].id, command.content, absorption)
        and state.lasts_for(command.content, absorption)
    }
  } by {
    prove simplify.is_allowed(entries, planned.fates, at)
    prove simplify.keeps_lifetime(entries, planned.fates, at)
  }

  planned
}

fn carry_out(edit state: State, batch: [Queued], planned: Plan, now: Moment) {
  proved require are_queued(state, batch)
  proved require planned.fates.size <= batch.size and planned.lists_some_that_run()
  claim changes_only(old state, state, batch, planned.fates.size)
  claim every at in 0..planned.fates.size { is_as_planned(state, batch, planned, at) }

  for at, fate in planned.fates {
    invariant every i in 0..batch.size {
      state.commands.row(batch[i].id)?.content == batch[i].content
    }

    invariant every done in 0..at {
      planned.steps.has(done) or is_as_planned(state, batch, planned, done)
    }

    invariant every rest in at..batch.size {
      state.commands.row(batch[rest].id)?.status == some(:queued)
    }

    if not planned.settles(at) { continue }
    match fate {
      :runs => {}
      :replaced(by) => absorb(edit state, batch[at].id, batch[by].id, :replaced, now)
      :canceled(by) => absorb(edit state, batch[at].id, batch[by].id, :canceled, now)
      :spent(by) => absorb(edit state, batch[at].id, batch[by].id, :nothing_left_to_undo, now)
    }
  }

  for position, at in planned.steps {
    invariant every done in 0..planned.fates.size {
      planned.steps.has(done) or is_as_planned(state, batch, planned, done)
    }

    invariant every done in 0..position {
      is_as_planned(state, batch, planned, planned.steps[done])
    }

    state.set_status(batch[at].id, :delivered(Delivery { at: now, position }))
  }
}

fn absorb(edit state: State, id: Str, by: Str, reason: AbsorptionReason, now: Moment) {
  state.set_status(id, :absorbed(Absorption { by, reason, at: now }))
}

fn entries_for(state: State, book: Rulebook, device: Str, batch: [Queued]) -> List<Entry> {
  proved require history.is_up_to_date(book, state)
  proved require every it in batch { it.content.device == device }
  claim result.size == batch.size
  claim every at in 0..batch.size { result[at].expires_at == batch[at].content.expires_at }
  claim every at in 0..batch.size {
    result[at].is_needed != needs.is_unneeded(state, batch[at].id)
      and result[at].has_unmet_need() != needs.are_met(state, batch[at].content.needs)
  }

  claim every at in 0..batch.size {
    if cancels_earlier(result, at) and history.cancels_delivered(state, batch[at].content) {
      result[at].undoes_delivered
    }
  }

  claim every a in 0..batch.size {
    every b in 0..batch.size {
      result[a].replaces(result[b]) == state.says(batch[a].content, :replaces, batch[b].content)
        and result[a].cancels(result[b]) == state.says(batch[a].content, :cancels, batch[b].content)
        and result[a].follows(result[b])
          == (state.says(batch[a].content, :follows, batch[b].content)
            and not result[b].needs(result[a]))
    }
  }

  commands = batch.map(it => Described {
    type_name: it.content.type_name,
    target: it.content.target,
    expires_at: it.content.expires_at,
    is_needed: state.is_needed(it.id),
    unmet_needs: unmet_needs_of(state, batch, it.content),
  })

  var entries = entry.entries_of(commands, book)
  handed = history.types_handed_to(state, book, device)
  spec unmarked = entries
  for at in 0..entries.size {
    invariant entries.size == batch.size
      and every i in 0..batch.size { entries[i].is_like(unmarked[i]) }

    // Each command so far that could vanish is marked, if it cancels one that was delivered.
    invariant every done in 0..at {
      if cancels_earlier(unmarked, done) and history.cancels_delivered(state, batch[done].content) {
        entries[done].undoes_delivered
      }
    }

    // The lookups are slow, and matter only to a command that might vanish with what it cancels.
    if not entries[..at].any(earlier => entries[at].cancels(earlier)) { continue }
    entries[at].undoes_delivered =
      history.undoes_delivered(state, book, handed, batch[at].content, entries[at])
  }

  entries
}

// Returns their positions in the batch. The commands before it are all settled by now, and one that
// didn't run would have had this one skipped.
fn unmet_needs_of(state: State, batch: [Queued], content: Content) -> List<Int> {
  claim result.is_empty() == needs.are_met(state, content.needs)

  content.needs.filter(id => not state.has_run(id)).map(id => {
    batch.find_where(it => it.id == id) else panic("a need that's unmet is in the same batch")
  })
}

// They're stored as queued, and are listed by their turns, and then oldest first.
pub spec fn are_queued(state: State, queued: [Queued]) -> Bool {
  every at in 0..queued.size {
    state.commands.row(queued[at].id) is some(command)
      and command.status is :queued
      and command.content == queued[at].content
      and every earlier in 0..at { is_ahead_of(queued[earlier], queued[at]) }
  }
}

spec fn is_ahead_of(a: Queued, b: Queued) -> Bool {
  a.content.turn() < b.content.turn() or (a.content.turn() == b.content.turn() and a.id < b.id)
}

// The list has all of the device's queued commands, and no other device's.
pub spec fn lists_all_queued(state: State, device: Str, queued: [Queued]) -> Bool {
  (every it in queued { it.content.device == device }) and every id: Text {
    if handover.has_status(state, device, id, :queued) {
      any it in queued { it.id == id }
    }
  }
}

// No command has changed but the batch's first `count`.
spec fn changes_only(before: State, after: State, batch: [Queued], count: Int) -> Bool {
  every id: Text {
    after.commands.row(id) == before.commands.row(id) or any at in 0..count { batch[at].id == id }
  }
}

spec fn is_as_planned(state: State, batch: [Queued], planned: Plan, at: Int) -> Bool {
  command = state.commands.row(batch[at].id) else return false
  if command.content != batch[at].content { return false }
  if not planned.settles(at) { return command.status is :queued }
  match (planned.fates[at], command.status) {
    (:runs, :delivered(delivery)) =>
      0 <= delivery.position < planned.steps.size and planned.steps[delivery.position] == at
    (:replaced(by), :absorbed(absorption)) => names(absorption, batch, by, :replaced)
    (:canceled(by), :absorbed(absorption)) => names(absorption, batch, by, :canceled)
    (:spent(by), :absorbed(absorption)) => names(absorption, batch, by, :nothing_left_to_undo)
    else => false
  }
}

spec fn names(absorption: Absorption, batch: [Queued], by: Int, reason: AbsorptionReason) -> Bool {
  0 <= by < batch.size and absorption.by == batch[by].id and absorption.reason == reason
}

spec fn cancels_earlier(entries: [Entry], at: Int) -> Bool {
  any earlier in 0..at { entries[at].cancels(entries[earlier]) }
}
