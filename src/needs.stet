// What a command's needs mean for the stored commands. A need is met once its command has run.
import error
import ./command { Skip }
import ./state { State }

// Refuses needs that a new command for this device could never have met.
pub fn check(state: State, device: Str, needs: [Text], now: Moment) {
  if needs.any(id => state.commands.get(id)?.content.device != device) {
    fail error.new(422, "A need isn't one of this device's commands.", "unknown_need")
  }

  for id in needs {
    need = state.command(id)

    // The job that expires commands may be late.
    if need.will_never_run() or (need.status is :queued and need.content.has_expired(now)) {
      fail error.conflict("A command that this one needs will never run.", "need_not_met")
    }
  }
}

// If this command fell through, ends the queued ones that need it, and those that need them.
pub fn skip_dependents(edit state: State, id: Str, now: Moment) {
  if not state.command(id).fell_through() { return }

  var ended: List<Text> = [id]
  while ended.pop() is some(unmet_need) {
    for dependent in state.ids_that_need(unmet_need) {
      is_due = state.command(dependent).content.has_expired(now)
      state.set_status(
        dependent,
        if is_due { :expired } else { :skipped(Skip { unmet_need, at: now }) },
      )
      ended.push(dependent)
    }
  }
}
