// Runs the largest catalogs and backlogs that the limits allow through the built server, and kills
// it once the first steps are delivered. The program's path is in PROGRAM, and its address in URL.
import exec
import json { Json }
import settings
import web

const administrator_token: Literal = "a-token-for-tests-only"
const max_queued = 1_000
const max_needs = 10
const max_rules = 100
const max_types = 250

data Enrolled is Json { token: Text }
data Shown is Json { id: Text, status: Text }
data Step { id: Text, type_name: Text, target: Text, payload: Text }
Step is Json { type_name as "type" }
data NextSteps is Json { steps: List<Step>, more: Bool, refused: List<json.RawJson> }
data StepResult is Json { id: Text, outcome: Text, detail: Text }

// Returns once the server says that it's ready.
fn start(data_folder: Setting) -> exec.Child {
  program = settings.program("PROGRAM") else panic("PROGRAM isn't set")
  options = exec.Start {
    output: :pipe,
    settings: [
      exec.EnvVar { name: "ADMIN_TOKENS", value: "root:{administrator_token}" },
      exec.EnvVar { name: "DATA", value: data_folder },
    ],
    overrides: exec.any_environment(),
  }

  :started(server) = exec.start(program, options) else panic("the server didn't start")
  if Exec.stream(server, :output)?.next() is none { panic("the server didn't start") }
  server
}

fn client_with(token: Str) -> web.Client {
  url = settings.url("URL") else panic("URL isn't set")
  web.Client { site: web.site(url), auth: web.bearer_from_secret(token, url) }
}

fn longest_name(group: Str, number: Int) -> Text { "{group}{number}".pad_start(64, 'x') }

fn define(administrator: web.Client, name: Str, definition: json.Whole) {
  request = web.Request { method: "PUT", body: :json(definition) }
  _ = administrator.request("/command-types/{name}", request)
}

fn rule_on(group: Str, count: Int, scope: Str) -> Map<Text, Text> {
  Map.of_pairs(List.filled_by(count, number => (longest_name(group, number), copy scope)))
}

// The types of the commands that `queue_costliest` adds for its conflict and its undos.
const special_types: List<(Text, Text)> = [
  ("install", `{}`),
  ("backup", `{"follows":{"install":"any_target"}}`),
  ("remove", `{"cancels":{"install":"same_target"},"follows":{"backup":"any_target"}}`),
  ("setup", `{}`),
  ("use", `{"follows":{"setup":"any_target"}}`),
  ("undo", `{"cancels":{"setup":"same_target","use":"same_target"}}`),
]

// Leaders stand in for each other, and so do followers, and both cancel every idle type. A rule can
// name all of the leaders or all of the followers, and idle types fill the room that's left.
fn fill_catalog(administrator: web.Client) {
  for (name, definition) in special_types { define(administrator, name, definition) }

  idle_count = max_types - 2 * max_rules - special_types.size
  for (group, count) in [("idle", idle_count), ("leader", max_rules), ("follower", max_rules)] {
    for number in 0..count { define(administrator, longest_name(group, number), "\{}") }
  }

  idle = rule_on("idle", idle_count, "any_target")
  var canceled_by_leader = rule_on("follower", max_rules - idle_count, "same_target")
  for name, scope in idle { canceled_by_leader[name] = scope }
  leader = json.object()
    .put("replaces", rule_on("leader", max_rules, "same_target"))
    .put("cancels", canceled_by_leader)
    .finish()

  follower = json.object()
    .put("replaces", rule_on("follower", max_rules, "same_target"))
    .put("cancels", idle)
    .put("follows", rule_on("leader", max_rules, "any_target"))
    .finish()

  for number in 0..max_rules {
    define(administrator, longest_name("leader", number), leader)
    define(administrator, longest_name("follower", number), follower)
  }
}

fn queue(administrator: web.Client, type_name: Str, target: Str, expires_at: Moment? = none) {
  _ = queue_needing(administrator, type_name, target, [], expires_at)
}

// Returns the command's id.
fn queue_needing(
  administrator: web.Client,
  type_name: Str,
  target: Str,
  needs: [Text],
  expires_at: Moment? = none,
) -> Text {
  body = json.object()
    .put("type", type_name)
    .put("target", target)
    .put("payload", "p".repeat(8_190))
    .put("expires_at", expires_at)
    .put("needs", copy needs)
    .finish()

  administrator.post_json<Shown>("/devices/tablet/commands", body).id
}

// Every target is different, so nothing is absorbed, and the followers are queued first.
fn queue_unrelated(
  administrator: web.Client,
  follower_count: Int,
  leader_count: Int,
  first_target: Int,
) {
  for number in 0..follower_count + leader_count {
    type_name =
      longest_name(if number < follower_count { "follower" } else { "leader" }, number % max_rules)
    queue(administrator, type_name, (first_target + number).zero_pad(255))
  }
}

fn expect_full_backlog(administrator: web.Client) {
  one_more = web.Request { method: "POST", body: :json(`{"type":"backup"}`) }
  if administrator.send("/devices/tablet/commands", one_more).status() != some(409) {
    panic("a full backlog took another command")
  }
}

const undo_count = 6
const conflict = ["remove", "backup", "install"]

// What `queue_costliest` queues besides its followers and leaders: an idle command, each undo with
// its setup and its use, and the conflict.
const extra_count = 1 + 3 * undo_count + conflict.size

// This gives a check-in all of its slow work at once.
fn queue_costliest(administrator: web.Client, follower_count: Int, leader_count: Int) {
  // Nearly every later command cancels this one, so each has the earlier deliveries looked up.
  queue(administrator, longest_name("idle", 0), "")

  // Each of these undos turns out to have to run only once the next one has.
  for number in 0..undo_count {
    queue(administrator, "setup", "{number}")
    queue(administrator, "use", "{number + 1}")
    queue(administrator, "undo", "{number}", Clock.now() + 1h)
  }

  queue_unrelated(administrator, follower_count, leader_count, max_queued)

  // The install can't be ordered with the rest, so the check-in has to search for where to stop.
  for type_name in conflict { queue(administrator, type_name, "maps") }
}

fn timed_check_in(tablet: web.Client, results: List<StepResult>) -> NextSteps {
  started = Clock.monotonic()
  next = tablet.post_json<NextSteps>("/check-in", json.object().put("results", results).finish())
  Log.line("a check-in with {next.steps.size} steps took {Clock.monotonic() - started}")
  next
}

fn enroll(administrator: web.Client) -> web.Client {
  client_with(administrator.post_json<Enrolled>("/devices", `{"name":"tablet"}`).token)
}

fn stop(take server: exec.Child) {
  if exec.stop(server, :term, 10s) is not :exited(0) { panic("the server didn't stop cleanly") }
}

fn try_most_rules(administrator: web.Client) {
  var server = start("most-rules")
  tablet = enroll(administrator)
  fill_catalog(administrator)
  queue_unrelated(administrator, max_queued / 2, max_queued / 2, 0)
  expect_full_backlog(administrator)

  steps = timed_check_in(tablet, []).steps
  expected = List.filled_by(max_queued, at => ((at + max_queued / 2) % max_queued).zero_pad(255))
  if steps.map(step => copy step.target) != expected { panic("the steps are out of order") }

  _ = exec.stop(server, :kill, 0s)
  server = start("most-rules")
  if timed_check_in(tablet, []).steps != steps { panic("the steps changed") }

  room = max_queued - extra_count
  queue_costliest(administrator, follower_count: room / 2, leader_count: room / 2)
  expect_full_backlog(administrator)
  next = timed_check_in(tablet, failures_of(steps))
  if not next.refused.is_empty() { panic("the results weren't all recorded") }

  // The idle command vanishes with the first that cancels it.
  (vanished_count, waiting_count) = (2, 1)
  if next.steps.size != max_queued - vanished_count - waiting_count or not next.more {
    panic("only the install should wait")
  }

  last = timed_check_in(tablet, failures_of(next.steps))
  if last.steps.size != 1 or last.more or not last.refused.is_empty() {
    panic("only the install should be left")
  }

  _ = administrator.get("/devices/tablet/commands?limit=200")
  _ = administrator.get("/commands?limit=200")
  _ = administrator.get("/command-types?limit=200")
  stop(server)
}

fn failures_of(steps: [Step]) -> List<StepResult> {
  detail = "\u{1}".repeat(500)  // Each of these characters takes six bytes in JSON.
  steps.map(step => StepResult { id: step.id, outcome: "failed", detail })
}

// Each type replaces the hundred after it, and they're all queued.
fn try_every_type(administrator: web.Client) {
  server = start("every-type")
  tablet = enroll(administrator)
  names = List.filled_by(max_types, number => longest_name("type", number))
  for name in names { define(administrator, name, "\{}") }
  for number, name in names {
    replaced = List.filled_by(
      max_rules,
      at => (copy names[(number + at + 1) % max_types], copy "same_target"),
    )
    define(administrator, name, json.object().put("replaces", Map.of_pairs(replaced)).finish())
  }

  for number in 0..max_queued { queue(administrator, names[number % max_types], "{number}") }
  if timed_check_in(tablet, []).steps.size != max_queued { panic("every command should go") }
  stop(server)
}

// With a command that waits, each place to stop that the check-in tries is ordered twice.
fn try_costliest_with_needs(administrator: web.Client) {
  server = start("costliest-needs")
  tablet = enroll(administrator)
  fill_catalog(administrator)

  // The follower is held back behind every leader, and so is the backup that needs it.
  follower = longest_name("follower", 0)
  need = queue_needing(administrator, follower, "first", [])
  _ = queue_needing(administrator, "backup", "", [need])
  queued_count = 2
  room = max_queued - queued_count - extra_count
  queue_costliest(administrator, follower_count: room / 2, leader_count: room / 2)
  expect_full_backlog(administrator)
  next = timed_check_in(tablet, [])
  if next.steps.size < max_queued / 2 or not next.more { panic("the leaders should go") }
  stop(server)
}

// All before the stop must follow a leader beyond it, so the check-in has to search a second time.
// Some commands are replaced too, so each place that it tries has the inherited order worked out.
fn try_costliest_held_back(administrator: web.Client) {
  server = start("costliest-held")
  tablet = enroll(administrator)
  fill_catalog(administrator)
  leader = longest_name("leader", 0)
  for (name, first) in [("setup", leader), ("backup", "install")] {
    follows = Map.of_pairs([first, leader].map(it => (copy it, copy "any_target")))
    define(administrator, name, json.object().put("follows", follows).finish())
  }

  // Followers take most of the backlog, and leaders fill it up, but for the two that come last.
  (repeat_count, follower_count, last_count) = (2, max_queued * 9 / 10, 2)
  leader_count = max_queued - repeat_count - follower_count - extra_count - last_count
  for _ in 0..repeat_count {
    queue(administrator, longest_name("follower", 0), "repeated")
  }

  queue_costliest(administrator, follower_count, leader_count: 0)
  queue_unrelated(administrator, follower_count: 0, leader_count: leader_count, first_target: 0)
  need = queue_needing(administrator, longest_name("leader", 1), "needed", [])
  _ = queue_needing(administrator, leader, "last", [need])
  expect_full_backlog(administrator)

  steps = all_steps(tablet)
  last_leader = steps.find_where(step => step.target == "last") else panic("the leader should go")
  followers = rule_on("follower", max_rules, "")
  if steps[..last_leader].any(step => followers.has(step.type_name)) {
    panic("a follower went before its last leader")
  }

  stop(server)
}

// Checks in until no steps come, and reports each as having run.
fn all_steps(tablet: web.Client) -> List<Step> {
  var steps = List<Step>(), next = timed_check_in(tablet, [])
  while not next.steps.is_empty() {
    steps.extend(next.steps)
    results = next.steps.map(step => StepResult { id: step.id, outcome: "ran", detail: "" })
    next = timed_check_in(tablet, results)
  }

  if next.more { panic("nothing should be left") }
  steps
}

// The check-in stops at each app's conflict, and the wipe waits for the backup through them all.
fn try_most_conflicts(administrator: web.Client) {
  server = start("most-conflicts")
  tablet = enroll(administrator)
  for plain in ["install", "backup"] { define(administrator, plain, `{}`) }
  define(administrator, "remove", `{"cancels":{"install":"same_target"}}`)
  define(administrator, "configure", `{"follows":{"install":"same_target"}}`)
  define(administrator, "wipe", `{"follows":{"backup":"any_target"}}`)
  define(administrator, "restart", `{"replaces":{"restart":"any_target"}}`)

  // Each app has a restart too, and the wipe and the backup come on either side of them all.
  for_each_app: List<Text> = ["configure", "remove", "install"]
  app_count = (max_queued - ["wipe", "backup"].size) / (for_each_app.size + 1)
  queue(administrator, "wipe", "")
  for app in 0..app_count {
    for type_name in for_each_app { queue(administrator, type_name, "{app}") }
    queue(administrator, "restart", "")
  }

  queue(administrator, "backup", "")
  steps = all_steps(tablet)
  for app in 0..app_count {
    if types_on("{app}", steps) != for_each_app { panic("an app's steps are out of order") }
  }

  if types_on("", steps) != ["restart", "backup", "wipe"] { panic("the wipe should go last") }
  stop(server)
}

fn types_on(target: Str, steps: [Step]) -> List<Text> {
  steps.filter(step => step.target == target).map(step => copy step.type_name)
}

// Queues a full backlog in which each command needs the `count` before it, and returns its ids.
fn queue_chain(administrator: web.Client, count: Size) -> List<Text> {
  var ids = List<Text>()
  while ids.size < max_queued {
    ids.push(queue_needing(administrator, "upload", "", ids.last_items(count)))
  }

  ids
}

fn is_skipped(administrator: web.Client, id: Str) -> Bool {
  administrator.get_json<Shown>("/commands/{id}").status == "skipped"
}

fn try_longest_chains(administrator: web.Client) {
  var server = start("longest-chains")
  tablet = enroll(administrator)
  define(administrator, "upload", `{}`)
  for count in [1, max_needs] {
    ids = queue_chain(administrator, count)
    steps = timed_check_in(tablet, []).steps
    if steps.map(step => copy step.id) != ids[..1] { panic("only the first should go") }

    stop(server)
    server = start("longest-chains")
    next = timed_check_in(tablet, failures_of(steps))
    if not next.steps.is_empty() or next.more { panic("nothing should be left") }
    if not ids[1..].all(id => is_skipped(administrator, id)) { panic("the rest should be skipped") }
  }

  stop(server)
}

fn withdraw(sender: web.Client, id: Str) {
  started = Clock.monotonic()
  shown = sender.post_json<Shown>("/commands/{id}/withdraw", `{}`)
  Log.line("a withdrawal took {Clock.monotonic() - started}")
  if shown.status != "withdrawn" { panic("the command should be withdrawn") }
}

fn try_withdrawing_chains(administrator: web.Client) {
  server = start("withdrawn-chains")
  tablet = enroll(administrator)
  ann = client_with(administrator.post_json<Enrolled>("/staff", `{"name":"ann"}`).token)
  for plain in ["upload", "backup"] { define(administrator, plain, `{}`) }
  define(administrator, "restart", `{"replaces":{"restart":"any_target"}}`)
  for count in [1, max_needs] {
    ids = queue_chain(ann, count)
    expect_full_backlog(ann)
    withdraw(ann, ids[max_queued - 1])
    restart = queue_needing(ann, "restart", "", [])
    withdraw(ann, ids[0])
    if not ids[1..max_queued - 1].all(id => is_skipped(ann, id)) {
      panic("those between the two should be skipped")
    }

    steps = timed_check_in(tablet, []).steps
    if steps.map(step => copy step.id) != [restart] { panic("only the restart should go") }
    if timed_check_in(tablet, failures_of(steps)).more { panic("nothing should be left") }
  }

  stop(server)
}

fn main() {
  administrator = client_with(administrator_token)
  try_most_rules(administrator)
  try_every_type(administrator)
  try_costliest_with_needs(administrator)
  try_costliest_held_back(administrator)
  try_most_conflicts(administrator)
  try_longest_chains(administrator)
  try_withdrawing_chains(administrator)
}
