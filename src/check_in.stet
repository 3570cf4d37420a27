// The one route that a device calls. It reports on its last steps, and gets its next ones.
import json { Json }
import server/http { Request, Response }
import server/rules
import server/verbs { Verbs }
import ./access { DeviceCaller }
import ./backlog { Refusal }
import ./command { Content, Outcome, Report, max_detail_bytes }
import ./needs
import ./state { database, State }

pub fn add_routes(edit router: http.Router<Text>) {
  // These allow for a full backlog, and for a result on each of its steps. The costliest check-in
  // that we could build takes about a second, and a slower machine mustn't refuse it.
  router.with(http.Options { max_body: 4 << 20, cpu: 5s }, group => {
    group.write("POST /check-in", check_in)
  })
}

data StepResult { id: Text, outcome: Outcome, detail: Text? }
data CheckIn is Json { results: List<StepResult> = [] }

data Step {
  id: Text,
  type_name: Text,
  target: Text,
  payload: json.RawJson,
  expires_at: Moment?,
  is_barrier: Bool,
}

Step is Json {
  type_name as "type"
  is_barrier as "barrier"
}

data RefusedResult { id: Text, reason: Refusal }
data NextSteps is Json { steps: List<Step>, more: Bool, refused: List<RefusedResult> }

fn view(id: Str, content: Content) -> Step {
  Step {
    id,
    type_name: content.type_name,
    target: content.target,
    payload: content.payload_json(),
    expires_at: content.expires_at,
    is_barrier: content.is_barrier,
  }
}

fn check_in(device: DeviceCaller, request: Request, sent: CheckIn) -> Response {
  // A check-in is safe to repeat, and a stored reply could hold steps that are long done.
  database.write(request, rules.caller(device.caller).ignore_idempotency_key(), (state, tx) => {
    (refused, ids) = record_and_hand_over(edit state, device.name, sent.results, tx.now)
    steps = ids.map(id => view(id, state.command(id).content))
    more = not state.ids_with_status(device.name, :queued).is_empty()
    http.json_of(200, NextSteps { steps, more, refused })
  })
}

// Returns the results that were refused, and the ids of the next steps.
fn record_and_hand_over(
  edit state: State,
  device: Str,
  results: [StepResult],
  now: Moment,
) -> (List<RefusedResult>, List<Text>) {
  claim needs.strands_none(old state, state)
  claim every id: Text {
    if state.commands.row(id) is some(command)
        and state.commands.row(id) != (old state).commands.row(id) {
      match command.status {
        :queued => false
        :delivered(_) => needs.are_met(state, command.content.needs)
        :absorbed(absorption) => state.commands.row(absorption.by) is some(absorber)
          and needs.are_met(state, absorber.content.needs)
        else => true
      }
    }
  }

  refused = record_all(edit state, device, results, now)
  spec recorded = state
  ids = backlog.next_steps(edit state, device, now)
  prove every id: Text {
    if recorded.has_run(id) { state.has_run(id) }
  }

  (refused, ids)
}

// One bad result doesn't fail the request, since nobody may be there to help the device.
fn record_all(
  edit state: State,
  device: Str,
  results: [StepResult],
  now: Moment,
) -> List<RefusedResult> {
  claim only_adds_reports(old state, state, device, now) and needs.strands_none(old state, state)

  // No result is passed over, whatever came before it.
  claim every sent in results {
    if fits_a_delivered_step(old state, device, sent) { is_reported_from(state, sent.id, results) }
  }

  var refused = List<RefusedResult>()
  for sent in results {
    invariant only_adds_reports(old state, state, device, now)
      and needs.strands_none(old state, state)
    invariant every id: Text {
      state.commands.row(id) == (old state).commands.row(id)
        or is_reported_from(state, id, results)
        or (old state).commands.row(id)?.status == some(:queued)
    }

    detail = sent.detail.map(text => copy text.first_bytes(max_detail_bytes))
    report = Report { outcome: sent.outcome, detail, at: now }
    if backlog.record(edit state, device, sent.id, report) is some(reason) {
      refused.push(RefusedResult { id: sent.id, reason })
    }
  }

  refused
}

// It's about a step that this device was handed, and has an outcome that the step can have.
spec fn fits_a_delivered_step(state: State, device: Str, sent: StepResult) -> Bool {
  state.commands.row(sent.id) is some(command)
    and command.content.device == device
    and command.status is :delivered(_)
    and (sent.outcome is not :expired or command.content.expires_at is not none)
}

spec fn is_reported_from(state: State, id: Str, results: [StepResult]) -> Bool {
  state.commands.row(id)?.status is some(:reported(_, report))
    and any sent in results { sent.id == id and sent.outcome == report.outcome }
}

// The only commands that changed had been delivered to this device, and now have a report, or
// were queued with a need that fell through.
spec fn only_adds_reports(before: State, after: State, device: Str, at: Moment) -> Bool {
  every id: Text {
    before.commands.row(id) == after.commands.row(id)
      or needs.is_ended(before, after, id, at)
      or (before.commands.row(id) is some(was)
        and after.commands.row(id) is some(now)
        and was.content.device == device
        and now.content == was.content
        and was.status is :delivered(_)
        and now.status is :reported(_, _)
        and now.delivery() == was.delivery())
  }
}
