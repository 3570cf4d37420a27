// The routes by which staff queue and withdraw commands, and see what became of them.
import error
import format
import json { Json }
import server/http { Created, Reply, Request, Response }
import server/jobs
import server/saved_state { Tx }
import server/verbs { Verbs }
import ./access { Sender }
import ./backlog { Draft }
import ./command { AbsorptionReason, Command, StatusName, max_needs }
import ./names { Name }
import ./paging { Listing, Wanted }
import ./state { database, State }

pub fn add_routes(edit router: http.Router<Text>) {
  router.write("POST /devices/:name/commands", queue)
  router.read("GET /devices/:name/commands", list_for_device)
  router.read("GET /commands", list_own)
  router.read("GET /commands/:id", show)

  // Skipping the rest of a full backlog comes close to the usual limit.
  router.with(http.Options { cpu: 5s }, group => {
    group.write("POST /commands/:id/withdraw", withdraw)
  })

  // So that a sender sees a command expire while its device is still away.
  router.background(() => jobs.when_due(database, s => s.commands.times(it => it.expires), expire))
}

fn expire(edit state: State, edit tx: Tx, id: Str) { backlog.expire_if_due(edit state, id, tx.now) }

const max_payload_bytes = 8_192

// A payload that a device's parser gives up on would hold up all the steps that are sent with it.
const max_payload_levels = 32

type Target = Text where it.size <= 255

// A zone's offset can push a time into the year 10000, which couldn't be sent on as RFC 3339.
type Expiry = Moment where it.seconds() < 253_402_300_800, "must be before the year 10000"

data NewCommand {
  type_name: Name,
  target: Target = "",
  payload: json.Tree = :null,
  expires_at: Expiry?,
  needs: List<Text> = [],
}

NewCommand is Json { type_name as "type" }

data CommandView {
  id: Text,
  device: Text,
  type_name: Text,
  target: Text,
  payload: json.RawJson,
  sender: Text,
  queued_at: Moment,
  expires_at: Moment?,
  needs: List<Text>,
  status: StatusName,
  delivered_at: Moment?,
  finished_at: Moment? = none,
  detail: Text? = none,
  absorbed_by: Text? = none,
  absorbed_because: AbsorptionReason? = none,
  unmet_need: Text? = none,
  withdrawn_by: Text? = none,
}

CommandView is Json { type_name as "type" }

fn view(id: Str, command: Command) -> CommandView {
  content = command.content
  shown = CommandView {
    id,
    device: content.device,
    type_name: content.type_name,
    target: content.target,
    payload: content.payload_json(),
    sender: content.sender,
    queued_at: content.queued_at,
    expires_at: content.expires_at,
    needs: content.needs,
    status: command.status_name(),
    delivered_at: command.delivery()?.at,
  }

  match command.status {
    :queued | :delivered(_) => shown
    :reported(_, report) => CommandView { ..shown, finished_at: report.at, detail: report.detail }
    :expired => CommandView { ..shown, finished_at: content.expires_at }
    :absorbed(absorption) => CommandView {
      ..shown,
      finished_at: absorption.at,
      absorbed_by: absorption.by,
      absorbed_because: absorption.reason,
    }
    :skipped(skip) => CommandView { ..shown, finished_at: skip.at, unmet_need: skip.unmet_need }
    :withdrawn(withdrawal) => CommandView {
      ..shown,
      finished_at: withdrawal.at,
      withdrawn_by: withdrawal.by,
    }
  }
}

fn queue(sender: Sender, request: Request, name: Name, new: NewCommand) -> Response {
  if not new.payload.is_within(max_payload_bytes, max_payload_levels) {
    fail error.bad_request(
      "A payload may have {max_payload_bytes} bytes and {max_payload_levels} levels.",
      "payload_too_large",
    )
  }

  needs = Set.of(new.needs).keys()
  if needs.size > max_needs {
    fail error.bad_request("A command may need {max_needs} others at most.", "too_many_needs")
  }

  draft = Draft {
    type_name: new.type_name,
    target: new.target,
    payload: new.payload.json(),
    expires_at: new.expires_at,
    needs,
  }

  database.write(request, sender.caller, (state, tx) => {
    id = backlog.queue(edit state, edit tx, name, draft)
    Created(view(id, state.command(id))).respond()
  })
}

fn withdraw(staff: Sender, request: Request, id: Str) -> Response {
  database.write(request, staff.caller, (state, tx) => {
    backlog.withdraw(edit state, tx, id)
    http.json_of(200, view(id, state.command(id)))
  })
}

fn show(_: Sender, request: Request, id: Str) -> CommandView {
  view(id, error.found(database.read(request, state => state.commands.get(id))))
}

data Filter is http.Query { status: StatusName?, wanted: format.Flat<Wanted> }

// Whose commands a list has.
type Owner = device(Text) | sender(Text)

fn list_for_device(
  _: Sender,
  request: Request,
  name: Name,
  filter: Filter,
) -> Listing<CommandView> {
  database.read(request, state => {
    if not state.devices.has(name) { fail error.not_found() }
    list(state, :device(name), filter)
  })
}

fn list_own(sender: Sender, request: Request, filter: Filter) -> Listing<CommandView> {
  database.read(request, state => list(state, :sender(sender.caller.id), filter))
}

fn list(state: State, owner: Owner, filter: Filter) -> Listing<CommandView> {
  commands = state.commands
  rows = match (owner, filter.status) {
    (:device(name), none) => commands.all_with_key(it => it.device, name)
    (:device(name), some(status)) =>
      commands.all_with_key(it => it.device_status, (name, status.name))
    (:sender(id), none) => commands.all_with_key(it => it.sender, id)
    (:sender(id), some(status)) => commands.all_with_key(it => it.sender_status, (id, status.name))
  }

  filter.wanted.value.page_of(rows, view)
}
