// These tests break each rule in `State.rules` on purpose. The routes never do, so nothing else
// would notice if a rule were weakened or removed.
import json
import ./command { AbsorptionReason, Delivery, Report, Skip, Withdrawal }

fn is_allowed(before: State, user_id: Str, make_edit: fn(edit State)) -> Bool {
  role = if user_id == "root" { 2 } else if user_id.starts_with("staff:") { 1 } else { 0 }
  var after = copy before, tx = saved_state.fake_tx(user_id, Moment.epoch(), role)
  make_edit(edit after)
  saved_state.run_rules(before, after, edit tx)
  tx.broken_rule is none
}

test "a type is never removed, and a barrier stays one" {
  var before = State {}
  before.types.insert("reset", CommandType { is_barrier: true })
  expect is_allowed(before, "root", state => state.types.put("lock", CommandType {}))
  expect not is_allowed(before, "root", state => state.types.put("reset", CommandType {}))
  expect not is_allowed(before, "root", state => state.types.remove("reset"))
}

test "the catalog never grows beyond its limit" {
  var before = State {}
  for number in 0..each(249, 250, 300) { before.types.insert("type{number}", CommandType {}) }
  expect is_allowed(before, "root", state => state.types.put("one_more", CommandType {}))
    == (before.types.size() == 249)
  expect is_allowed(before, "root", state => {
    state.types.put("type0", CommandType { needs_target: true })
  })
}

// A command for the tablet. The type "reset" is a barrier.
fn command_of(type_name: Str, stretch: Int) -> Command {
  content = Content {
    device: "tablet",
    type_name,
    target: "",
    payload: "null",
    sender: "staff:ann",
    queued_at: Moment.epoch(),
    expires_at: none,
    is_barrier: type_name == "reset",
    stretch,
  }

  Command { content }
}

// The tablet's backlog is: restart 1, restart 2, reset 3, restart 4.
fn with_backlog() -> State {
  var state = State {}
  state.types.insert("restart", CommandType {})
  state.types.insert("reset", CommandType { is_barrier: true })
  state.devices.insert("tablet", Device { token_hash: "t", barrier_count: 1 })
  state.commands.insert("1", command_of("restart", 0))
  state.commands.insert("2", command_of("restart", 0))
  state.commands.insert("3", command_of("reset", 0))
  state.commands.insert("4", command_of("restart", 1))
  state
}

fn staff_may(make_edit: fn(edit State)) -> Bool {
  is_allowed(with_backlog(), "staff:ann", make_edit)
}

fn set_barrier_count(edit state: State, count: Int) {
  _ = state.devices.update("tablet", device => { device.barrier_count = count })
}

test "a command is never removed or rewritten" {
  expect not staff_may(state => state.commands.remove("1"))
  expect not staff_may(state => {
    _ = state.commands.update("1", it => { it.content.target = "x" })
  })
}

test "a barrier ends its stretch" {
  expect staff_may(state => state.commands.insert("5", command_of("restart", 1)))
  expect not staff_may(state => state.commands.insert("5", command_of("restart", 0)))
  expect not staff_may(state => state.commands.insert("5", command_of("reset", 1)))
  expect not staff_may(state => set_barrier_count(edit state, 0))
  expect staff_may(state => {
    state.commands.insert("5", command_of("reset", 1))
    set_barrier_count(edit state, 2)
  })
}

fn delivered(position: Int = 0) -> Status { :delivered(Delivery { at: Moment.epoch(), position }) }

fn reported(outcome: command.Outcome, position: Int = 0) -> Status {
  at = Moment.epoch()
  :reported(Delivery { at, position }, Report { outcome, detail: none, at })
}

fn may_move(from: Status, to: Status, user_id: Str = "device:tablet") -> Bool {
  var before = with_backlog()
  before.set_status("1", from)
  is_allowed(before, user_id, state => state.set_status("1", to))
}

test "a status only moves forward" {
  expect may_move(:queued, delivered()) and may_move(delivered(), reported(:ran))
  expect not may_move(:queued, reported(:ran))
  expect not may_move(delivered(), each(:queued, delivered(1), reported(:ran, 1), :expired))
  expect not may_move(:expired, each(:queued, delivered()))
  expect not may_move(reported(:ran), each(:queued, delivered(), reported(:failed)))
}

test "only its own device takes a command or reports on it" {
  other = each("device:phone", "staff:ann", "")
  expect not may_move(:queued, delivered(), other)
  expect not may_move(delivered(), reported(:ran), other)
}

test "a queued command expires when its time is up, and only then" {
  expect not may_move(:queued, :expired)

  var before = with_backlog()
  _ = before.commands.update("1", it => { it.content.expires_at = Moment.epoch() })
  expect is_allowed(before, "", state => state.set_status("1", :expired))
  expect not is_allowed(before, "device:tablet", state => state.set_status("1", delivered()))
}

fn absorbed_by(id: Str, reason: AbsorptionReason = :replaced) -> Status {
  :absorbed(Absorption { by: id, reason, at: Moment.epoch() })
}

fn define(edit state: State, name: Str, definition: Str) {
  state.types.put(name, json.decode<CommandType>(definition))
}

// Whether one check-in may absorb the first command, and deliver the second in its place.
fn may_replace(before: State, id: Str, by: Str) -> Bool {
  is_allowed(before, "device:tablet", state => {
    state.set_status(by, delivered())
    state.set_status(id, absorbed_by(by))
  })
}

test "a command is absorbed only by another that's queued on its side of every barrier" {
  // These go further than the catalog would, so that no absorption here lacks a rule.
  var before = with_backlog()
  define(edit before, "restart", `{"replaces":{"restart":"any_target","reset":"any_target"}}`)
  define(edit before, "reset", `{"barrier":true,"replaces":{"restart":"any_target"}}`)
  expect may_replace(before, "1", "2")
  expect not may_replace(before, "1", each("1", "3", "4"))
  expect not is_allowed(before, "device:tablet", state => state.set_status("1", absorbed_by("5")))
  expect not may_replace(before, "3", each("2", "4"))

  var changed = copy before
  match each(0..3) {
    0 => changed.set_status("1", delivered())
    1 => changed.set_status("2", delivered())
    else => _ = changed.commands.update("2", it => { it.content.device = "phone" })
  }

  expect not is_allowed(changed, each("device:tablet", "device:phone"), state => {
    state.set_status("2", delivered())
    state.set_status("1", absorbed_by("2"))
  })
}

// Commands 1 and 2 become "install maps" and a removal, whose type has this definition.
fn with_removal(definition: Str, target: Str = "maps") -> State {
  var state = with_backlog()
  define(edit state, "install", `{}`)
  define(edit state, "remove", definition)
  for (id, type_name, app) in [("1", "install", "maps"), ("2", "remove", target)] {
    _ = state.commands.update(id, it => {
      it.content.type_name = type_name
      it.content.target = app
    })
  }

  state
}

fn may_settle(before: State, install: Status, removal: Status) -> Bool {
  is_allowed(before, "device:tablet", state => {
    state.set_status("1", install)
    state.set_status("2", removal)
  })
}

const replacing = `{"replaces":{"install":"same_target"}}`
const canceling = `{"cancels":{"install":"same_target"}}`

test "a command is replaced only by a later one that's delivered, as a stored rule allows" {
  expect may_replace(with_removal(replacing), "1", "2")
  expect may_replace(with_removal(`{"replaces":{"install":"any_target"}}`, "mail"), "1", "2")
  expect not may_replace(with_removal(replacing, "mail"), "1", "2")
  expect not may_replace(with_removal(each(`{}`, canceling)), "1", "2")
  expect not may_settle(with_removal(replacing), absorbed_by("2"), :queued)

  var backwards = with_removal(`{}`)
  define(edit backwards, "install", `{"replaces":{"remove":"any_target"}}`)
  expect not may_replace(backwards, "1", "2") and not may_replace(backwards, "2", "1")
}

test "a command is canceled only as a stored rule allows, and an undo vanishes only with it" {
  (canceled, spent) = (absorbed_by("2", :canceled), absorbed_by("1", :nothing_left_to_undo))
  removal = each(delivered(), spent)
  expect may_settle(with_removal(canceling), canceled, removal)
  expect not may_settle(with_removal(canceling, "mail"), canceled, removal)
  expect not may_settle(with_removal(replacing), canceled, removal)
  expect not may_settle(with_removal(canceling), canceled, :queued)
  expect not may_settle(with_removal(canceling), each(:queued, delivered()), spent)
}

fn expiring(before: State, first: Duration?, second: Duration?) -> State {
  var state = copy before
  for (id, lifetime) in [("1", first), ("2", second)] {
    expires_at = lifetime.map(span => Moment.epoch() + span)
    _ = state.commands.update(id, it => { it.content.expires_at = expires_at })
  }

  state
}

test "a step never absorbs a command that would outlast it" {
  (definition, absorbed) =
    each((replacing, absorbed_by("2")), (canceling, absorbed_by("2", :canceled)))
  before = with_removal(definition)
  expect may_settle(expiring(before, 1h, each(some(1h), some(2h), none)), absorbed, delivered())
  expect not may_settle(expiring(before, each(some(2h), none), 1h), absorbed, delivered())
}

test "an undo that vanishes may absorb a command that would outlast it" {
  (canceled, spent) = (absorbed_by("2", :canceled), absorbed_by("1", :nothing_left_to_undo))
  expect may_settle(expiring(with_removal(canceling), none, 1h), canceled, spent)
  expect may_settle(expiring(with_removal(canceling), 1h, none), canceled, spent)
}

// Command 2 needs command 1, which has this status.
fn with_need(status: Status) -> State {
  var state = with_backlog()
  state.set_status("1", status)
  _ = state.commands.update("2", it => { it.content.needs = ["1"] })
  state
}

fn skipped_for(unmet_need: Str) -> Status { :skipped(Skip { unmet_need, at: Moment.epoch() }) }

test "a command is skipped only if one that it needs failed, expired, or was skipped or withdrawn" {
  for cause in [reported(:failed), reported(:expired), :expired, skipped_for("0"), withdrawn()] {
    expect is_allowed(with_need(cause), "", state => state.set_status("2", skipped_for("1")))
    expect not is_allowed(with_need(cause), "", state => state.set_status("4", skipped_for("1")))
  }

  for status in [Status.queued, delivered(), reported(:ran), absorbed_by("4")] {
    expect not is_allowed(with_need(status), "", state => state.set_status("2", skipped_for("1")))
  }

  expect not may_move(skipped_for("0"), each(:queued, delivered()))
}

test "no command stays queued that needs a step which failed or expired" {
  outcome = each(command.Outcome.all)
  expect is_allowed(with_need(delivered()), "device:tablet", state => {
    state.set_status("1", reported(outcome))
  }) == (outcome is :ran)
}

fn may_need(before: State, id: Str) -> Bool {
  var new = command_of("restart", 1)
  new.content.needs = [id]
  is_allowed(before, "staff:ann", state => state.commands.insert("5", new))
}

test "a new command needs only its device's earlier ones, which have run or still may" {
  for status in [Status.queued, delivered(), reported(:ran)] {
    expect may_need(with_need(status), "1")
  }

  for status in [reported(:failed), :expired, skipped_for("0"), absorbed_by("4"), withdrawn()] {
    expect not may_need(with_need(status), "1")
  }

  var before = with_backlog()
  _ = before.commands.update("1", it => { it.content.device = "phone" })
  expect not may_need(before, each("1", "5", "6"))
}

test "a command that a queued one needs is never absorbed" {
  var before = with_removal(replacing)
  _ = before.commands.update("4", it => { it.content.needs = ["2"] })
  expect may_replace(before, "1", "2")
  _ = before.commands.update("4", it => { it.content.needs = ["1"] })
  expect not may_replace(before, "1", "2")
}

test "a command is handed over only once all that it needs have run" {
  status = each(Status.queued, delivered(), reported(:ran), reported(:failed), absorbed_by("4"))
  expect is_allowed(with_need(status), "device:tablet", state => state.set_status("2", delivered()))
    == (status == reported(:ran))
}

test "a command with an unmet need absorbs nothing, so it doesn't vanish" {
  (canceled, spent) = (absorbed_by("2", :canceled), absorbed_by("1", :nothing_left_to_undo))
  status = each(Status.queued, reported(:ran))
  var before = with_removal(canceling)
  before.commands.insert("0", Command { ..command_of("restart", 0), status })
  _ = before.commands.update(each("1", "2"), it => { it.content.needs = ["0"] })
  expect may_settle(before, canceled, spent) == (status is not :queued)
}

fn withdrawn(by: Str = "staff:ann") -> Status { :withdrawn(Withdrawal { by, at: Moment.epoch() }) }

test "only its sender or an administrator withdraws a command, and in their own name" {
  for caller in ["staff:ann", "root"] { expect may_move(:queued, withdrawn(caller), caller) }
  for caller in ["staff:bob", "device:tablet", ""] {
    expect not may_move(:queued, each(withdrawn(caller), withdrawn()), caller)
  }

  expect not may_move(:queued, withdrawn("staff:ann"), "root")
}

test "only a queued command is withdrawn, before its time is up" {
  status = each(delivered(), reported(:ran), :expired, absorbed_by("2"), skipped_for("0"))
  expect not may_move(status, withdrawn(), "staff:ann")
  expect not is_allowed(expiring(with_backlog(), 0s, none), "staff:ann", state => {
    state.set_status("1", withdrawn())
  })
}

test "a withdrawn command stays so, and absorbs nothing" {
  expect not may_move(withdrawn(), each(:queued, delivered()))
  expect not may_move(withdrawn(), withdrawn("root"), "root")

  var before = with_removal(replacing)
  if each(true, false) { before.set_status("2", withdrawn()) }
  expect not is_allowed(before, "staff:ann", state => {
    state.set_status("2", withdrawn())
    state.set_status("1", absorbed_by("2"))
  })
}

test "no command stays queued that needs a withdrawn one" {
  status = each(Status.queued, skipped_for("1"))
  expect is_allowed(with_need(:queued), "staff:ann", state => {
    state.set_status("1", withdrawn())
    state.set_status("2", status)
  }) == (status is not :queued)
}
