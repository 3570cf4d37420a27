// A model of a tablet, which knows nothing of the rules. Whatever is queued, and whenever the
// tablet checks in, it has to end up as it would have if it had run every command in turn.
import ./command { Outcome }
import ./command_type { CommandType, Scope }
import ./state { Device }
import ./names

type App = maps | mail

type Action =
  | install(App)
  | upgrade(App)
  | remove(App)
  | purge(App)
  | configure(App)
  | reconfigure(App)
  | lock
  | lost_mode
  | unlock
  | release
  | wifi
  | backup
  | restart
  | reset

fn Action.draft(self, expires_at: Moment?) -> Draft {
  (type_name, target) = match self {
    :install(app) => ("install", app.name)
    :upgrade(app) => ("upgrade", app.name)
    :remove(app) => ("remove", app.name)
    :purge(app) => ("purge", app.name)
    :configure(app) => ("configure", app.name)
    :reconfigure(app) => ("reconfigure", app.name)
    :lock => ("lock", "")
    :lost_mode => ("lost_mode", "")
    :unlock => ("unlock", "")
    :release => ("release", "")
    :wifi => ("wifi", "")
    :backup => ("backup", "")
    :restart => ("restart", "")
    :reset => ("reset", "")
  }

  Draft { type_name, target, payload: "null", expires_at }
}

// What's on the tablet. `settings` has the ids of the configure commands that are in effect.
data Contents { apps: Set<App> = Set(), settings: Map<Text, App> = Map(), is_locked: Bool = false }

data Tablet {
  removal_wipes_settings: Bool,
  contents: Contents = Contents {},
  before_resets: List<Contents> = [],
  configured: Set<Text> = Set(),  // the commands that found their app installed
}

fn Tablet.run(edit self, id: Str, action: Action) {
  match action {
    :install(app) | :upgrade(app) => @contents.apps.add(app)
    :remove(app) | :purge(app) => {
      @contents.apps.retain(other => other != app)
      if @removal_wipes_settings { @wipe_settings(app) }
    }
    :configure(app) => @configure(id, app)
    :reconfigure(app) => {
      @wipe_settings(app)
      @configure(id, app)
    }
    :lock | :lost_mode => @contents.is_locked = true
    :unlock | :release => @contents.is_locked = false
    :reset => @before_resets.push(replace(edit @contents, Contents {}))
    :wifi | :backup | :restart => {}
  }
}

fn Tablet.wipe_settings(edit self, app: App) {
  @contents.settings.retain((_, other) => other != app)
}

fn Tablet.configure(edit self, id: Str, app: App) {
  if not @contents.apps.has(app) { return }
  @contents.settings[id] = app
  @configured.add(id)
}

fn Tablet.history(self) -> List<Contents> { @before_resets + [copy @contents] }

// What a removal does to an app's settings, and what the rules say about that. An install makes an
// earlier removal pointless only if the settings would have outlasted it.
table Removal            | wipes: Bool | is_in_rules: Bool {
  keeps_settings         | false       | false
  is_replaced_by_install | false       | false
  wipes_settings         | true        | false
  replaces_configure     | true        | true
  cancels_configure      | true        | true
}

// Ways for `follows` to pull against the order in which an install and a removal were queued.
type Pull = no_pull | backup_follows_install | install_follows_remove

// A type that has a rule about earlier upgrades.
type Overrider = upgrade | remove

// Each choice is one that an administrator could rightly make about such a tablet.
data Choices {
  remove_cancels: Bool = true,
  repeats_replace: Bool = false,
  removal: Removal = :keeps_settings,
  needs_wifi_and_backup: Bool = false,
  restart_comes_last: Bool = false,
  pull: Pull = :no_pull,
  upgrade_needs_wifi: Bool = false,
  upgrade_gives_way_to: Overrider? = none,
  purge_needs_backup: Bool = false,
  reconfigures_replace: Bool = false,
}

fn state_for(choices: Choices) -> State {
  var install = CommandType {}, remove = CommandType {}, restart = CommandType {}
  if choices.remove_cancels {
    remove.cancels = rule("install", :same_target)
  } else {
    remove.replaces = rule("install", :same_target)
  }

  if choices.repeats_replace {
    install.replaces["install"] = :same_target
    remove.replaces["remove"] = :same_target
    restart.replaces["restart"] = :same_target
  }

  match choices.removal {
    :keeps_settings | :wipes_settings => {}
    :is_replaced_by_install => install.replaces["remove"] = :same_target
    :replaces_configure => remove.replaces["configure"] = :same_target
    :cancels_configure => if choices.remove_cancels {
      remove.cancels["configure"] = :same_target
    } else {
      remove.replaces["configure"] = :same_target
    }
  }

  if choices.needs_wifi_and_backup {
    install.follows = rule("wifi", :any_target)
    remove.follows = rule("backup", :any_target)
  }

  if choices.restart_comes_last {
    for leader in ["install", "remove"] { restart.follows[leader] = :any_target }
  }

  var backup = CommandType {}
  match choices.pull {
    :no_pull => {}
    :backup_follows_install => backup.follows = rule("install", :any_target)
    :install_follows_remove => if not install.replaces.has("remove") {
      install.follows["remove"] = :any_target
    }
  }

  // An upgrade installs its app if need be. No `follows` names it.
  var upgrade = CommandType { replaces: rule("install", :same_target) }
  if choices.upgrade_needs_wifi { upgrade.follows = rule("wifi", :any_target) }
  match choices.upgrade_gives_way_to {
    some(:upgrade) => upgrade.replaces["upgrade"] = :same_target
    some(:remove) if choices.remove_cancels => remove.cancels["upgrade"] = :same_target
    some(:remove) => remove.replaces["upgrade"] = :same_target
    none => {}
  }

  // A purge is a removal, and a reconfigure is a configure that starts afresh. No other type's
  // rule names them, and theirs don't name an install.
  var purge = CommandType { replaces: rule("remove", :same_target) }
  if choices.purge_needs_backup { purge.follows = rule("backup", :any_target) }
  if choices.removal is :cancels_configure { purge.cancels = rule("configure", :same_target) }
  var reconfigure = CommandType { replaces: rule("configure", :same_target) }
  if choices.reconfigures_replace { reconfigure.replaces["reconfigure"] = :same_target }

  var state = State {}
  state.devices.insert("tablet", Device { token_hash: "t" })
  state.types.insert("install", install)
  state.types.insert("upgrade", upgrade)
  state.types.insert("remove", remove)
  state.types.insert("purge", purge)
  state.types.insert("reconfigure", reconfigure)
  state.types.insert("restart", restart)
  state.types.insert("configure", CommandType { follows: rule("install", :same_target) })
  state.types.insert("lock", CommandType { cancels: rule("unlock", :any_target) })
  state.types.insert("unlock", CommandType { cancels: rule("lock", :any_target) })
  state.types.insert("lost_mode", stronger("lock", "unlock"))
  state.types.insert("release", stronger("unlock", "lost_mode"))
  state.types.insert("reset", CommandType { is_barrier: true })
  state.types.insert("backup", backup)
  state.types.insert("wifi", CommandType {})
  state
}

fn stronger(than: Str, opposite: Str) -> CommandType {
  CommandType { replaces: rule(than, :any_target), cancels: rule(opposite, :any_target) }
}

fn rule(other: Str, scope: Scope) -> Map<names.Name, Scope> {
  var rules = Map<names.Name, Scope>()
  rules[other] = scope
  rules
}

// A step that fails may have done its work all the same.
type Mishap = fails_at_once | fails_at_the_end

type World {
  state: State,
  removal: Removal,
  restarts_replace: Bool,
  tablet: Tablet,
  now: Moment = Moment.epoch(),
  sent: Map<Text, Action> = Map(),
  needs: Map<Text, List<Text>> = Map(),  // of the commands that have any
  withdrawn: Set<Text> = Set(),
  unreported: List<Text> = [],
  mishaps: List<Mishap?> = [],  // for the next steps, in order
  reported: Map<Text, Outcome> = Map(),
  took_effect: List<Text> = [],
}

fn World.new(choices: Choices) -> World {
  tablet = Tablet { removal_wipes_settings: choices.removal.wipes }
  restarts_replace = choices.repeats_replace
  World { state: state_for(choices), removal: choices.removal, restarts_replace, tablet }
}

// Makes a change as the server would, a second after the last, and tests it against the rules.
fn World.change<T: Owned, E>(
  edit self,
  user_id: Str,
  f: fn(edit State, edit Tx) -> T fails E,
) -> T {
  @now += 1s
  before = copy @state
  var tx = saved_state.fake_tx(user_id, @now)
  outcome = f(edit @state, edit tx)
  saved_state.run_rules(before, @state, edit tx)
  expect tx.broken_rule is none
  outcome
}

// `needed` has the positions of commands that were sent before. Any that would be refused is left
// out.
fn World.send(edit self, action: Action, lifetime: Duration? = none, needed: [Int] = []) {
  ids = @sent.keys()
  needs = needed.filter_map(at => copy ids.get(at)).filter(id => @may_be_needed(id))
  draft = Draft { ..action.draft(lifetime.map(span => @now + span)), needs }
  id = @change("staff:ann", (state, tx) => queue(edit state, edit tx, "tablet", draft))
  @sent[id] = action
  if not needs.is_empty() { @needs[id] = needs }
}

fn World.may_be_needed(self, id: Str) -> Bool {
  command = @state.command(id)
  command.status_name() is :delivered | :ran
    or (command.status is :queued and not command.content.has_expired(@now + 1s))
}

// Tries to withdraw the command that was sent at this position, if there is one.
fn World.withdraw(edit self, position: Int) {
  id = copy (@sent.keys().get(position) else return)
  command = @state.command(id)
  is_in_time =
    @withdrawn.has(id) or (command.status is :queued and not command.content.has_expired(@now + 1s))

  @change("staff:ann", (state, tx) => withdraw(edit state, tx, id)) catch e {
    expect e.status == 409 and not is_in_time
    return
  }

  expect is_in_time
  @withdrawn.add(id)
  @check_needs()
}

fn World.action(self, id: Str) -> Action { @sent.get(id) else panic("it was sent") }

fn World.attempt(edit self, id: Str) -> Outcome {
  if @state.command(id).content.expires_at is some(deadline) and @now >= deadline {
    return :expired
  }

  mishap = if @mishaps.is_empty() { none } else { @mishaps.remove(0) }
  if mishap != :fails_at_once {
    @tablet.run(id, @action(id))
    @took_effect.push(id)
  }

  if mishap is none { :ran } else { :failed }
}

// The tablet attempts up to `count` of the steps that it has, and checks in.
fn World.check_in(edit self, count: Size) {
  done = copy @unreported.first_items(count)
  left = copy @unreported[done.size..]
  outcomes = done.map(id => @attempt(id))
  for at, id in done {
    expect not @reported.has(id)
    @reported[id] = outcomes[at]
  }

  @unreported = @change("device:tablet", (state, tx) => {
    for at, id in done {
      report = Report { outcome: outcomes[at], detail: none, at: tx.now }
      expect record(edit state, "tablet", id, report) is none
    }

    next_steps(edit state, "tablet", tx.now)
  })

  @check_needs()
  if left.is_empty() { @check_restarts() } else { expect @unreported == left }
  if @unreported.any(id => @action(id) is :reset) { expect @unreported.size == 1 }
}

fn World.has_fallen_through(self, id: Str) -> Bool {
  @reported.get(id) is some(:failed | :expired)
    or @withdrawn.has(id)
    or @state.command(id).status is :expired | :skipped(_)
}

fn World.check_needs(self) {
  for id, needs in @needs {
    match @state.command(id).status {
      :queued => expect not needs.any(need => @has_fallen_through(need))
      :delivered(_) | :reported(_, _) => expect needs.all(need => @reported.get(need) == :ran)
      :skipped(skip) => expect needs.has(skip.unmet_need) and @has_fallen_through(skip.unmet_need)
      :expired | :absorbed(_) | :withdrawn(_) => {}
    }
  }
}

fn World.is_needed_restart(self, id: Str) -> Bool {
  @action(id) is :restart and @needs.any((_, needs) => needs.has(id))
}

// A restart isn't handed over while one that would do for it is queued on its side of every reset,
// unless it's needed, or has to stay ahead of a restart that is.
fn World.check_restarts(self) {
  if not @restarts_replace { return }
  for id in @unreported {
    if @action(id) is not :restart { continue }
    if @unreported.any(step => step >= id and @is_needed_restart(step)) { continue }
    for other, action in @sent {
      if other <= id { continue }
      if action is :reset { break }
      later = @state.command(other)
      if action is :restart and later.status is :queued {
        expect later.content.expires_at is some(deadline)
          and not @state.command(id).content.has_expired(deadline)
      }
    }
  }
}

// An absorbed command shares the luck of the step that was handed over in its place, if one was.
fn World.counts_as_run(self, id: Str) -> Bool {
  :absorbed(absorption) = @state.command(id).status else return @took_effect.has(id)
  @took_effect.has(absorption.by) or not @reported.has(absorption.by)
}

fn World.finish_and_compare(edit self) {
  @check_in(0)
  while not @unreported.is_empty() { @check_in(@unreported.size) }
  @check_statuses()
  @check_barriers()

  var expected = Tablet { removal_wipes_settings: @removal.wipes }
  for id, action in @sent {
    if @counts_as_run(id) { expected.run(id, action) }
  }

  @compare(expected)
}

fn World.check_statuses(self) {
  for id, _ in @sent {
    command = @state.command(id)
    expect (command.status is :withdrawn(_)) == @withdrawn.has(id)
    match command.status {
      :queued | :delivered(_) => panic("every command is settled")
      :reported(_, report) => expect @reported.get(id) == report.outcome
      :expired => expect not @reported.has(id) and command.content.expires_at is not none
      :skipped(_) => expect not @reported.has(id) and @needs.has(id)
      :withdrawn(_) => expect not @reported.has(id)
      :absorbed(absorption) => {
        expect not @reported.has(id)
        absorber = @state.command(absorption.by)
        expect absorber.status is :reported(_, _) | :absorbed(_)

        // If the tablet was too late for the absorber, it would have been for this one too.
        if absorber.status is :reported(_, report) and report.outcome is :expired {
          expect command.content.has_expired(report.at)
        }
      }
    }
  }
}

// Nothing was moved or combined across a barrier.
fn World.check_barriers(self) {
  var resets_before = Map<Text, Int>(), reset_count = 0
  for id, action in @sent {
    resets_before[id] = reset_count
    if action is :reset { reset_count += 1 }
  }

  expect @reported
    .map((id, _) => (resets_before.get(id) else -1, @action(id) is :reset))
    .is_sorted()
  for id, _ in @sent {
    :absorbed(absorption) = @state.command(id).status else continue
    expect resets_before.get(absorption.by) == resets_before.get(id)
  }
}

fn World.compare(self, expected: Tablet) {
  for id in expected.configured { expect @tablet.configured.has(id) or @rules_let_it_go(id) }

  (history, expected_history) = (@tablet.history(), expected.history())
  expect history.size == expected_history.size
  for at, contents in history {
    expect contents.apps == expected_history[at].apps
    expect contents.is_locked == expected_history[at].is_locked
    expect expected_history[at].settings.all((id, _) => contents.settings.has(id))
    for id, app in contents.settings {
      expect expected_history[at].settings.has(id) or @rules_let_it_find(id, app)
    }
  }
}

// A configure may be absorbed by a command that would have wiped its settings.
fn World.rules_let_it_go(self, id: Str) -> Bool {
  :absorbed(absorption) = @state.command(id).status else return false
  @removal.is_in_rules or @action(absorption.by) is :reconfigure(_)
}

// A configure that would have found no app may find one, if the rules ask for that. It may have
// waited for a later install, or a removal before it may have been replaced by a command after it.
// But it never outlasts a later removal that reached the tablet and should have wiped it.
fn World.rules_let_it_find(self, id: Str, app: App) -> Bool {
  var may_find = false
  for other, action in @sent {
    if other > id and action is :reset { break }
    if other > id and action == :install(app) { may_find = true }
    if action != :remove(app) and action != :purge(app) { continue }
    status = @state.command(other).status
    if other > id and @removal.wipes and @took_effect.has(other) { return false }
    if status is :absorbed(absorption) and other < id < absorption.by { may_find = true }
  }

  may_find
}

// The configure follows the install, and can't pass the removal, so a check-in has to stop short.
fn conflict_over(app: App) -> List<Action> { [:configure(app), :remove(app), :install(app)] }

type Few = Int where 0 <= it <= 3

type Event =
  | send(Action)
  | send_brief(Action)
  | send_run(List<Action>)
  | send_conflict(App)
  | send_needing(Action, List<Few>)  // counted back from the latest command
  | withdraw(Few)                    // likewise
  | check_in(Few)
  | mishap(Mishap?)

test "a tablet ends up as if it had run every command" (choices: Choices, events: List<Event>) {
  var world = World(choices)
  for event in events.first_items(30) {
    match event {
      :send(action) => world.send(action)
      :send_brief(action) => world.send(action, 4s)
      :send_run(actions) => for action in actions.first_items(10) { world.send(action) }
      :send_conflict(app) => for action in conflict_over(app) { world.send(action) }
      :send_needing(action, back) =>
        world.send(action, needed: back.first_items(3).map(it => world.sent.size - 1 - it))
      :withdraw(back) => world.withdraw(world.sent.size - 1 - back)
      :check_in(count) => world.check_in(count)
      :mishap(mishap) => world.mishaps.push(mishap)
    }
  }

  world.finish_and_compare()
}

// Generated events seldom pile up on one app, so the tests below try every short backlog that does.
fn backlogs_of(actions: [Action], size: Size) -> List<List<Action>> {
  if size == 0 { return [[]] }
  backlogs_of(actions, size - 1).flat_map(start => actions.map(action => start + [action]))
}

// The tablet is handed `first` by itself, and then comes back for the backlog.
fn World.try_backlog(self, first: Action?, backlog: [Action]) {
  var world = copy self
  if first is some(action) {
    world.send(action)
    world.check_in(0)
  }

  for action in backlog { world.send(action) }
  world.finish_and_compare()
}

const about_maps: List<Action> = [:install(:maps), :remove(:maps), :configure(:maps)]

test "a tablet ends up right after any four commands about one app" {
  set_time_limit(120s)
  world = World(Choices {
    remove_cancels: each(true, false),
    repeats_replace: each(true, false),
    removal: each(Removal.all),
    needs_wifi_and_backup: true,
  })

  first: Action? = each(none, some(:install(:maps)))
  last = each(Action.wifi, Action.backup)
  for backlog in backlogs_of(about_maps, 4) { world.try_backlog(first, backlog + [last]) }
}

test "a tablet ends up right if `follows` would turn an install and a removal around" {
  set_time_limit(120s)
  world = World(Choices {
    remove_cancels: each(true, false),
    removal: each(:keeps_settings, :wipes_settings),
    needs_wifi_and_backup: true,
    pull: each(:backup_follows_install, :install_follows_remove),
  })

  first: Action? = each(none, some(:install(:maps)))
  for backlog in backlogs_of(about_maps + [:backup], 4) { world.try_backlog(first, backlog) }
}

test "a tablet ends up right with upgrades, which stand in for installs" {
  set_time_limit(120s)
  world = World(Choices {
    remove_cancels: each(true, false),
    removal: each(:is_replaced_by_install, :wipes_settings),
    needs_wifi_and_backup: true,
    upgrade_needs_wifi: true,
  })

  first: Action? = each(none, some(:upgrade(:maps)))
  last = each(Action.wifi, Action.backup)
  for backlog in backlogs_of(about_maps + [:upgrade(:maps)], 4) {
    world.try_backlog(first, backlog + [last])
  }
}

test "a tablet ends up right if upgrades may be absorbed" {
  set_time_limit(120s)
  world = World(Choices {
    remove_cancels: each(true, false),
    removal: each(Removal.all),
    upgrade_gives_way_to: each(Overrider.all),
  })

  for backlog in backlogs_of(about_maps + [:upgrade(:maps)], 4) { world.try_backlog(none, backlog) }
}

test "a tablet ends up right with purges and reconfigures, which stand in for types with rules" {
  set_time_limit(120s)
  world = World(Choices {
    remove_cancels: each(true, false),
    removal: each(Removal.all),
    needs_wifi_and_backup: true,
    purge_needs_backup: true,
  })

  first: Action? = each(none, some(:install(:maps)))
  last = each(Action.wifi, Action.backup)
  for backlog in backlogs_of(about_maps + [:purge(:maps), :reconfigure(:maps)], 3) {
    world.try_backlog(first, backlog + [last])
  }
}

test "a tablet ends up right with locks and unlocks that cancel each other, and their stand-ins" {
  set_time_limit(120s)
  var world = World(Choices {})
  world.mishaps = [each(none, some(Mishap.fails_at_once))]
  first: Action? = each(none, some(:lock), some(:unlock))
  locks: List<Action> = [:lock, :unlock, :lost_mode, :release]
  for backlog in backlogs_of(locks, each(1..=4)) { world.try_backlog(first, backlog) }
}

test "a tablet ends up right if a step fails, whether or not it had done its work" {
  set_time_limit(120s)
  var world = World(Choices { repeats_replace: true, removal: each(Removal.all) })
  world.mishaps = List<Mishap?>.filled(each(0..4), none) + [some(each(Mishap.all))]
  for backlog in backlogs_of(about_maps, 3) { world.try_backlog(:install(:maps), backlog) }
}

test "a tablet ends up right if a step expires after it was delivered" {
  set_time_limit(120s)
  start = World(Choices { repeats_replace: true, removal: each(Removal.all) })
  (brief_at, later_count) = (each(0..3), each(0, 2))
  for backlog in backlogs_of(about_maps, 3) {
    var world = copy start
    for at, action in backlog {
      world.send(action, if at == brief_at { some(1m) } else { none })
    }

    world.check_in(0)
    world.now += 1m
    for action in about_maps.first_items(later_count) { world.send(action) }
    world.finish_and_compare()
  }
}

test "a tablet ends up right whichever commands expire, and however late it is" {
  set_time_limit(120s)
  var start =
    World(Choices { repeats_replace: true, removal: each(:keeps_settings, :cancels_configure) })
  if each(false, true) {
    start.send(:install(:maps))
    start.check_in(0)
    start.check_in(1)
  }

  lifetimes: [Duration?; 3] = [
    each(none, some(2m)),
    each(none, some(1m)),
    each(none, some(1m), some(3m)),
  ]
  delay = each(1m, 2m)
  for backlog in backlogs_of(about_maps, 3) + backlogs_of([:lock, :unlock, :lost_mode], 3) {
    var world = copy start
    for at, action in backlog { world.send(action, lifetimes[at]) }
    world.check_in(0)
    world.now += delay
    world.finish_and_compare()
  }
}

test "a tablet ends up right, with one restart, wherever a conflict stops the check-in" {
  set_time_limit(120s)
  world = World(Choices {
    repeats_replace: true,
    removal: each(:wipes_settings, :cancels_configure),
    restart_comes_last: true,
  })

  first: Action? = each(none, some(:install(:maps)))
  stop = each(1..4)
  others: List<Action> = [:restart, :lock, :unlock]
  for backlog in backlogs_of(about_maps + [:reconfigure(:maps)], 4) + backlogs_of(others, 4) {
    world.try_backlog(first, backlog[..stop] + conflict_over(:mail) + backlog[stop..])
  }
}

test "a tablet ends up right whichever commands need a backup, and whether or not that fails" {
  set_time_limit(120s)
  var start = World(Choices { repeats_replace: true, removal: each(Removal.all) })
  start.mishaps = [each(none, some(Mishap.fails_at_once))]
  start.send(:backup)
  waiting = each(1..16)
  for backlog in backlogs_of(about_maps, 4) {
    var world = copy start
    for at, action in backlog {
      world.send(action, needed: if (waiting >> at) % 2 == 1 { [0] } else { [] })
    }

    world.finish_and_compare()
  }
}

// A command, which needs the one that's this far back, if any.
data Needy { action: Action, back: Few?, is_brief: Bool }

test "a tablet ends up right if commands need each other, among conflicts and failures" (
  choices: Choices,
  backlog: List<Needy>,
  mishaps: List<Mishap?>,
) {
  var world = World(choices)
  world.mishaps = mishaps
  for it in backlog.first_items(12) {
    needed: List<Int> = if it.back is some(back) { [world.sent.size - 1 - back] } else { [] }
    world.send(it.action, if it.is_brief { some(12s) } else { none }, needed)
  }

  world.finish_and_compare()
}

test "a tablet ends up right if a command is withdrawn while it waits, or is waited for" {
  set_time_limit(120s)
  var start = World(Choices { repeats_replace: true, removal: each(Removal.all) })
  start.send(:backup)
  (waiting, withdrawn) = (each(0..4), each(1..=4))
  for backlog in backlogs_of(about_maps, 4) {
    var world = copy start
    for at, action in backlog {
      world.send(action, needed: if at == waiting { [0] } else { [] })
    }

    world.check_in(0)
    world.withdraw(withdrawn)
    world.finish_and_compare()
  }
}

test "a tablet ends up right if the absorbers that a check-in left queued are withdrawn" {
  set_time_limit(120s)
  start = World(Choices {
    repeats_replace: each(true, false),
    removal: each(:is_replaced_by_install, :wipes_settings),
    reconfigures_replace: true,
  })

  last = each(Action.remove(:maps), Action.purge(:maps), Action.reconfigure(:maps))
  for backlog in backlogs_of(about_maps + [:reconfigure(:maps)], 4) {
    var stopped = copy start
    for action in backlog + conflict_over(:mail) + [last] { stopped.send(action) }
    stopped.check_in(0)
    for position, id in stopped.sent.keys()[..backlog.size] {
      if stopped.state.command(id).status is not :queued { continue }
      var world = copy stopped
      world.withdraw(position)
      world.withdraw(world.sent.size - 1)
      world.finish_and_compare()
    }
  }
}
