// Runs the largest backlog that the limits allow through the built server, with the most rules, and
// kills the server once the steps are delivered. The program's path is in PROGRAM, and its address
// in URL.
import exec
import json { Json }
import settings
import web

const administrator_token: Literal = "a-token-for-tests-only"
const max_queued = 1_000
const max_rules = 100

data Enrolled is Json { token: Text }
data Step is Json { id: Text, target: Text, payload: Text }
data NextSteps is Json { steps: List<Step>, more: Bool, refused: List<json.RawJson> }
data StepResult is Json { id: Text, outcome: Text, detail: Text }

// Returns once the server says that it's ready.
fn start() -> exec.Child {
  program = settings.program("PROGRAM") else panic("PROGRAM isn't set")
  options = exec.Start {
    output: :pipe,
    settings: [exec.EnvVar { name: "ADMIN_TOKENS", value: "root:{administrator_token}" }],
    overrides: exec.any_environment(),
  }

  :started(server) = exec.start(program, options) else panic("the server didn't start")
  if Exec.stream(server, :output)?.next() is none { panic("the server didn't start") }
  server
}

fn client_with(token: Str) -> web.Client {
  url = settings.url("URL") else panic("URL isn't set")
  web.Client { site: web.site(url), auth: web.bearer_from_secret(token, url) }
}

fn longest_name(group: Str, number: Int) -> Text { "{group}{number}".pad_start(64, 'x') }

fn define(administrator: web.Client, name: Str, definition: json.Whole) {
  request = web.Request { method: "PUT", body: :json(definition) }
  _ = administrator.request("/command-types/{name}", request)
}

// Defines as many plain types as one rule may name, and returns that rule.
fn define_group(administrator: web.Client, group: Str, scope: Str) -> Map<Text, Text> {
  var rule = Map<Text, Text>()
  for number in 0..max_rules {
    define(administrator, longest_name(group, number), "\{}")
    rule[longest_name(group, number)] = scope
  }

  rule
}

// Every target is different, so nothing is absorbed, and the first half has to follow the second.
fn command(number: Int) -> Text {
  is_follower = number < max_queued / 2
  json.object()
    .put("type", longest_name(if is_follower { "follower" } else { "leader" }, number % max_rules))
    .put("target", number.zero_pad(255))
    .put("payload", "p".repeat(8_190))
    .finish()
}

fn fill_backlog(administrator: web.Client) {
  plain = json.object()
    .put("replaces", define_group(administrator, "replaced", "same_target"))
    .put("cancels", define_group(administrator, "canceled", "any_target"))

  leader = (copy plain).finish()
  follower = plain.put("follows", define_group(administrator, "leader", "any_target")).finish()
  for number in 0..max_rules {
    define(administrator, longest_name("leader", number), leader)
    define(administrator, longest_name("follower", number), follower)
  }

  for number in 0..max_queued {
    _ = administrator.post("/devices/tablet/commands", :json(command(number)))
  }

  one_more = web.Request { method: "POST", body: :json(command(0)) }
  if administrator.send("/devices/tablet/commands", one_more).status() != some(409) {
    panic("a full backlog took another command")
  }
}

// The last command here can't be ordered with the rest, so the check-in has to search for the most
// that can. It runs after the first backlog, so every lookup of earlier deliveries has work to do.
fn check_conflict(administrator: web.Client, tablet: web.Client) {
  define(administrator, "install", `{}`)
  define(administrator, "backup", `{"follows":{"install":"any_target"}}`)
  define(
    administrator,
    "remove",
    `{"cancels":{"install":"same_target"},"follows":{"backup":"any_target"}}`,
  )
  for number in 3..max_queued {
    _ = administrator.post("/devices/tablet/commands", :json(command(number)))
  }

  for type_name in ["remove", "backup", "install"] {
    body = json.object().put("type", type_name).put("target", "maps").put("payload", "").finish()
    _ = administrator.post("/devices/tablet/commands", :json(body))
  }

  started = Clock.monotonic()
  next = tablet.post_json<NextSteps>("/check-in", `{}`)
  Log.line("the check-in with a conflict took {Clock.monotonic() - started}")
  if next.steps.size != max_queued - 1 or not next.more { panic("only the install should wait") }
}

fn main() {
  var server = start()
  administrator = client_with(administrator_token)
  tablet = client_with(administrator.post_json<Enrolled>("/devices", `{"name":"tablet"}`).token)
  fill_backlog(administrator)

  started = Clock.monotonic()
  steps = tablet.post_json<NextSteps>("/check-in", `{}`).steps
  Log.line("the check-in took {Clock.monotonic() - started}")
  expected = List.filled_by(max_queued, at => ((at + max_queued / 2) % max_queued).zero_pad(255))
  if steps.map(step => copy step.target) != expected { panic("the steps are out of order") }

  _ = exec.stop(server, :kill, 0s)
  server = start()
  if tablet.post_json<NextSteps>("/check-in", `{}`).steps != steps { panic("the steps changed") }

  // Each of these characters takes six bytes in JSON.
  detail = "\u{1}".repeat(500)
  results = steps.map(step => StepResult { id: step.id, outcome: "failed", detail })
  last = tablet.post_json<NextSteps>("/check-in", json.object().put("results", results).finish())
  if not last.steps.is_empty() or last.more or not last.refused.is_empty() {
    panic("the results weren't all recorded")
  }

  check_conflict(administrator, tablet)
  _ = administrator.get("/devices/tablet/commands?limit=200")
  _ = administrator.get("/commands?limit=200")
  _ = administrator.get("/command-types?limit=200")
  if exec.stop(server, :term, 10s) is not :exited(0) { panic("the server didn't stop cleanly") }
}
