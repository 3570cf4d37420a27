// These tests break each rule in `State.rules` on purpose. The routes never do, so nothing else
// would notice if a rule were weakened or removed.
import ./command { Absorption, Content, Delivery, Report }

fn is_allowed(before: State, user_id: Str, make_edit: fn(edit State)) -> Bool {
  var after = copy before, tx = saved_state.fake_tx(user_id, Moment.epoch())
  make_edit(edit after)
  saved_state.run_rules(before, after, edit tx)
  tx.broken_rule is none
}

test "a type is never removed, and a barrier stays one" {
  var before = State {}
  before.types.insert("reset", CommandType { is_barrier: true })
  expect is_allowed(before, "root", state => state.types.put("lock", CommandType {}))
  expect not is_allowed(before, "root", state => state.types.put("reset", CommandType {}))
  expect not is_allowed(before, "root", state => state.types.remove("reset"))
}

// A command for the tablet. The type "reset" is a barrier.
fn command_of(type_name: Str, stretch: Int) -> Command {
  content = Content {
    device: "tablet",
    type_name,
    target: "",
    payload: "null",
    sender: "staff:ann",
    queued_at: Moment.epoch(),
    expires_at: none,
    is_barrier: type_name == "reset",
    stretch,
  }

  Command { content }
}

// The tablet's backlog is: restart 1, restart 2, reset 3, restart 4.
fn with_backlog() -> State {
  var state = State {}
  state.types.insert("restart", CommandType {})
  state.types.insert("reset", CommandType { is_barrier: true })
  state.devices.insert("tablet", Device { token_hash: "t", barrier_count: 1 })
  state.commands.insert("1", command_of("restart", 0))
  state.commands.insert("2", command_of("restart", 0))
  state.commands.insert("3", command_of("reset", 0))
  state.commands.insert("4", command_of("restart", 1))
  state
}

fn staff_may(make_edit: fn(edit State)) -> Bool {
  is_allowed(with_backlog(), "staff:ann", make_edit)
}

fn set_barrier_count(edit state: State, count: Int) {
  _ = state.devices.update("tablet", device => { device.barrier_count = count })
}

test "a command is never removed or rewritten" {
  expect not staff_may(state => state.commands.remove("1"))
  expect not staff_may(state => {
    _ = state.commands.update("1", it => { it.content.target = "x" })
  })
}

test "a barrier ends its stretch" {
  expect staff_may(state => state.commands.insert("5", command_of("restart", 1)))
  expect not staff_may(state => state.commands.insert("5", command_of("restart", 0)))
  expect not staff_may(state => state.commands.insert("5", command_of("reset", 1)))
  expect not staff_may(state => set_barrier_count(edit state, 0))
  expect staff_may(state => {
    state.commands.insert("5", command_of("reset", 1))
    set_barrier_count(edit state, 2)
  })
}

fn delivered(position: Int = 0) -> Status { :delivered(Delivery { at: Moment.epoch(), position }) }

fn reported(outcome: command.Outcome, position: Int = 0) -> Status {
  at = Moment.epoch()
  :reported(Delivery { at, position }, Report { outcome, detail: none, at })
}

fn set_status(edit state: State, id: Str, status: Status) {
  _ = state.commands.update(id, it => { it.status = status })
}

fn may_move(from: Status, to: Status, user_id: Str = "device:tablet") -> Bool {
  var before = with_backlog()
  set_status(edit before, "1", from)
  is_allowed(before, user_id, state => set_status(edit state, "1", to))
}

test "a status only moves forward" {
  expect may_move(:queued, delivered()) and may_move(delivered(), reported(:ran))
  expect not may_move(:queued, reported(:ran))
  expect not may_move(delivered(), each(:queued, delivered(1), reported(:ran, 1), :expired))
  expect not may_move(:expired, each(:queued, delivered()))
  expect not may_move(reported(:ran), each(:queued, delivered(), reported(:failed)))
}

test "only its own device takes a command or reports on it" {
  other = each("device:phone", "staff:ann", "")
  expect not may_move(:queued, delivered(), other)
  expect not may_move(delivered(), reported(:ran), other)
}

test "a queued command expires when its time is up, and only then" {
  expect not may_move(:queued, :expired)

  var before = with_backlog()
  _ = before.commands.update("1", it => { it.content.expires_at = Moment.epoch() })
  expect is_allowed(before, "", state => set_status(edit state, "1", :expired))
  expect not is_allowed(before, "device:tablet", state => set_status(edit state, "1", delivered()))
}

fn absorbed_by(id: Str) -> Status {
  :absorbed(Absorption { by: id, reason: :replaced, at: Moment.epoch() })
}

test "a command is absorbed only by another that's queued on its side of every barrier" {
  expect may_move(:queued, absorbed_by("2"))
  expect not may_move(:queued, absorbed_by(each("1", "3", "4", "5")))
  expect not may_move(delivered(), absorbed_by("2"))
  expect not staff_may(state => set_status(edit state, "3", absorbed_by("2")))

  var before = with_backlog()
  _ = before.commands.update("2", it => {
    if each(true, false) { it.content.device = "phone" } else { it.status = delivered() }
  })

  expect not is_allowed(before, "", state => set_status(edit state, "1", absorbed_by("2")))
}
