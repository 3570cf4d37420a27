// The changes to a device's backlog. Each runs inside one change to the store.
import error
import server/saved_state { Tx }
import ./command { Command, Content }
import ./state { State }

// A check-in compares every pair of queued commands, and other writers wait for it.
pub const max_queued = 1_000

pub data Draft { type_name: Text, target: Text, payload: Text }

// Returns the new command's id.
pub fn queue(edit state: State, edit tx: Tx, device_name: Str, draft: Draft) -> Text {
  var device = error.found(state.devices.get(device_name))
  definition = state.types.get(draft.type_name)
    else fail error.new(422, "No such command type is defined.", "unknown_type")

  if definition.needs_target and draft.target.is_empty() {
    fail error.new(422, "This type of command needs a target.", "target_needed")
  }

  if state.ids_with_status(device_name, :queued).size >= max_queued {
    fail error.conflict("The device has {max_queued} commands queued already.", "backlog_full")
  }

  id = tx.new_id()
  content = Content {
    device: device_name,
    type_name: draft.type_name,
    target: draft.target,
    payload: draft.payload,
    sender: tx.user_id,
    queued_at: tx.now,
    is_barrier: definition.is_barrier,
    stretch: device.barrier_count,
  }

  state.commands.insert(id, Command { content })
  if definition.is_barrier {
    device.barrier_count += 1
    state.devices.put(device_name, device)
  }

  id
}
