// Steps that the scenario tests share. Those run the real server on a simulated network, disk and
// clock.
import json { Json }
import server/scenarios { Reply, TestClient, as_user }
import ./main

const administrator_token = "a-token-for-tests-only"

pub fn with_server(scene: fn()) {
  scenarios.run(main.main, settings: ["ADMIN_TOKENS=root:{administrator_token}"], scene)
}

pub fn administrator() -> TestClient {
  as_user("root").with_header("authorization", "Bearer {administrator_token}")
}

pub fn named(name: Str) -> Text { json.object().put("name", name).finish() }

pub fn add_staff(name: Str) -> TestClient {
  as_user(name).with_login(administrator().post("/staff", named(name)))
}

pub fn add_device(name: Str) -> TestClient {
  as_user(name).with_login(administrator().post("/devices", named(name)))
}

pub fn define_type(name: Str, definition: Str) {
  expect administrator().put("/command-types/{name}", definition).status() is 200 | 201
}

// Defines the types that most scenes use, and returns a member of staff and a device.
pub fn set_up() -> (TestClient, TestClient) {
  for plain in ["backup", "upload"] { define_type(plain, `{}`) }
  define_type("reset", `{"barrier":true}`)
  define_type("restart", `{"replaces":{"restart":"any_target"}}`)
  define_type("install", `{"needs_target":true,"replaces":{"install":"same_target"}}`)
  define_type("remove", `{"needs_target":true,"cancels":{"install":"same_target"}}`)
  (add_staff("ann"), add_device("tablet"))
}

// The time on the scene's clock.
pub fn now() -> Moment { Moment.from_ms(scenarios.checkpoint().at) }

data NewCommand { type_name: Text, target: Text, expires_at: Moment?, needs: List<Text> }
NewCommand is Json { type_name as "type" }

// Queues a command such as "install maps" or "restart" for the tablet, and returns its id.
pub fn send(sender: TestClient, command: Str, lifetime: Duration? = none) -> Text {
  sent_at = now()
  send_until(sender, command, lifetime.map(span => sent_at + span))
}

pub fn send_until(sender: TestClient, command: Str, expires_at: Moment?) -> Text {
  try_send(sender, command, [], expires_at).text_at("id")
}

pub fn try_send(
  sender: TestClient,
  command: Str,
  needs: [Text],
  expires_at: Moment? = none,
) -> Reply {
  (type_name, target) = command.cut(' ')
  body = json.encode(NewCommand { type_name, target: target else "", expires_at, needs })
  sender.post("/devices/tablet/commands", body)
}

pub fn send_needing(
  sender: TestClient,
  command: Str,
  need: Str,
  expires_at: Moment? = none,
) -> Text {
  try_send(sender, command, [need], expires_at).text_at("id")
}

// Queues a backlog such as "backup, upload needs 0", where 0 is a position, and returns its ids.
pub fn send_all(sender: TestClient, backlog: Str) -> List<Text> {
  var ids = List<Text>()
  for written in backlog.split(',') {
    (command, position) = written.trim().cut_text(" needs ")
    ids.push(match position {
      some(at) => send_needing(sender, command, ids[at.to_int() else panic("not a position")])
      none => send(sender, command)
    })
  }

  ids
}

pub fn withdraw(caller: TestClient, id: Str) -> Reply { caller.post("/commands/{id}/withdraw", "") }

pub fn refusal_in(reply: Reply) -> Text { "{reply.status()} {reply.text_at("error")}" }

pub fn status_of(id: Str) -> Text { administrator().get("/commands/{id}").text_at("status") }

pub fn absorber_of(id: Str) -> Text { administrator().get("/commands/{id}").text_at("absorbed_by") }

pub fn unmet_need_of(id: Str) -> Text {
  shown = administrator().get("/commands/{id}")
  expect shown.text_at("status") == "skipped" and shown.contains("finished_at")
  shown.text_at("unmet_need")
}

// The ids in one of a reply's lists.
pub fn ids_in(reply: Reply, list: Str = "items") -> List<Text> {
  List.filled_by(reply.int_at("{list}.size"), at => reply.text_at("{list}.{at}.id"))
}

// The steps in the reply to a check-in, written as `send` takes them.
pub fn steps_in(reply: Reply) -> List<Text> {
  List.filled_by(reply.int_at("steps.size"), at => {
    copy "{reply.text_at("steps.{at}.type")} {reply.text_at("steps.{at}.target")}".trim()
  })
}

data StepResult is Json { id: Text, outcome: Text }

// Checks in with an outcome for each of these ids.
pub fn report_all(device: TestClient, outcomes: [(Text, Text)]) -> Reply {
  results = outcomes.map(((id, outcome)) => StepResult { id, outcome })
  device.post("/check-in", json.object().put("results", results).finish())
}

pub fn report(device: TestClient, id: Str, outcome: Str) -> Reply {
  report_all(device, [(id, outcome)])
}

// Checks in and runs steps until there are none. Returns them, with a bar between check-ins.
pub fn run_steps(device: TestClient) -> Text {
  var handovers = List<Text>(), reply = device.post("/check-in", `{}`)
  while reply.int_at("steps.size") > 0 {
    handovers.push(steps_in(reply).join(", "))
    reply = report_all(device, ids_in(reply, "steps").map(id => (copy id, copy "ran")))
  }

  expect reply.json_at("more") == "false"
  handovers.join(" | ")
}

// Queues a backlog as `send_all` does, and returns its steps as `run_steps` does.
pub fn run_backlog(sender: TestClient, tablet: TestClient, backlog: Str) -> Text {
  _ = send_all(sender, backlog)
  run_steps(tablet)
}
