// A model of the order that senders count on, with its own account of the rules. Whatever else is
// queued, fails or is withdrawn, a command runs after one that it follows, unless that one has to
// wait for it. If either is replaced, what runs in its place keeps that order.
import json
import server/saved_state
import ./backlog { Draft }
import ./command { Absorption, Outcome, Report }
import ./command_type { CommandType }
import ./state { Device, State }

const types = """
  \{"install": \{}, "upload": \{}, "backup": \{},
   "remove": \{"cancels": \{"install": "same_target"}},
   "configure": \{"follows": \{"install": "same_target"}},
   "upgrade": \{"replaces": \{"install": "same_target"}},
   "reconfigure": \{"replaces": \{"configure": "same_target"}},
   "wipe": \{"follows": \{"backup": "any_target"}},
   "full_backup": \{"replaces": \{"backup": "any_target"}},
   "secure_wipe": \{"replaces": \{"wipe": "any_target"}},
   "restart": \{"replaces": \{"restart": "any_target"}},
   "lock": \{"cancels": \{"unlock": "any_target"}},
   "unlock": \{"cancels": \{"lock": "any_target"}}}
  """

// Two commands with the same subject keep their order.
table Kind    | subject: Str {
  wipe        | "wipes"
  backup      | "backups"
  configure   | "app"
  install     | "app"
  remove      | "app"
  upgrade     | "app"
  reconfigure | "app"
  full_backup | "backups"
  secure_wipe | "wipes"
  upload      | "uploads"
  restart     | "restarts"
  lock        | "locks"
  unlock      | "locks"
}

data Sent { id: Text, kind: Kind, target: Text, needs: List<Int> }

fn follows(a: Sent, b: Sent) -> Bool {
  (a.kind, b.kind) is (:wipe, :backup)
    or ((a.kind, b.kind) is (:configure, :install) and a.target == b.target)
}

// Commands go by the positions that they were sent in.
type Model {
  state: State,
  sent: List<Sent> = [],
  handed: List<Int> = [],
  promised: List<(Int, Int)> = [],  // a command, and one that it has to run after
}

fn Model.new() -> Model {
  var state = State {}
  state.devices.insert("tablet", Device { token_hash: "t" })
  for name, definition in json.decode<Map<Text, CommandType>>(types) {
    state.types.insert(name, definition)
  }

  Model { state }
}

fn Model.send(edit self, kind: Kind, app: Str = "maps", needs: List<Int> = []) {
  target = if kind.subject == "app" { app } else { "" }
  ids = needs.map(at => copy @sent[at].id)
  draft = Draft { type_name: kind.name, target, payload: "null", expires_at: none, needs: ids }
  var tx = saved_state.fake_tx("staff:ann", Moment.epoch() + 1s * @sent.size)
  id = backlog.queue(edit @state, edit tx, "tablet", draft)
  @sent.push(Sent { id, kind, target, needs })
}

fn Model.position_of(self, id: Str) -> Int {
  @sent.find_where(it => it.id == id) else panic("it was sent")
}

fn Model.queued(self) -> List<Int> {
  @state.ids_with_status("tablet", :queued).map(id => @position_of(id))
}

fn Model.keep_their_order(self, earlier_at: Int, later_at: Int, queued: [Int]) -> Bool {
  (earlier, later) = (@sent[earlier_at], @sent[later_at])
  if follows(earlier, later) { return false }
  if earlier.kind is :reconfigure
      and later.kind is :install
      and queued.any(at => at < earlier_at and follows(@sent[at], later)) {
    return false
  }

  (earlier.kind.subject == later.kind.subject and earlier.target == later.target)
    or (earlier.kind.subject, later.kind.subject) is ("backups", "wipes")
}

// The queued commands that this one has to wait for, even by way of others.
fn Model.awaited_by(self, first: Int, queued: [Int]) -> Set<Int> {
  var awaited = Set<Int>(), to_visit: List<Int> = [first]
  while to_visit.pop() is some(at) {
    for other in queued {
      waits = follows(@sent[at], @sent[other])
        or @sent[at].needs.has(other)
        or (other < at and @keep_their_order(other, at, queued))

      if waits and not awaited.has(other) {
        awaited.add(other)
        to_visit.push(other)
      }
    }
  }

  awaited
}

// The command that was handed over for this one, if any was.
fn Model.handed_over_for(self, at: Int) -> Int? {
  if @state.command(@sent[at].id).status is :absorbed(Absorption { reason: :replaced, by, .. }) {
    return @position_of(by)
  }

  if @handed.has(at) { at } else { none }
}

// Returns the steps.
fn Model.check_in(edit self) -> List<Int> {
  queued = @queued()
  steps = backlog.next_steps(edit @state, "tablet", Moment.epoch()).map(id => @position_of(id))
  @handed.extend(steps)
  for follower in queued {
    if @handed_over_for(follower) is none { continue }
    for leader in queued {
      if follows(@sent[follower], @sent[leader]) and not @awaited_by(leader, queued).has(follower) {
        @promised.push((follower, leader))
      }
    }
  }

  steps
}

// The steps of `failing` fail, and `withdrawn` is withdrawn just after the first check-in.
fn Model.finish(edit self, failing: [Int], withdrawn: Int?) {
  var steps = @check_in()
  if withdrawn is some(at) and @queued().has(at) {
    backlog.withdraw(edit @state, saved_state.fake_tx("staff:ann", Moment.epoch()), @sent[at].id)
  }

  while not steps.is_empty() {
    for at in steps {
      outcome: Outcome = if failing.has(at) { :failed } else { :ran }
      report = Report { outcome, detail: none, at: Moment.epoch() }
      expect backlog.record(edit @state, "tablet", @sent[at].id, report) is none
    }

    steps = @check_in()
  }

  expect @queued().is_empty()
  for (follower, leader) in @promised {
    if @handed_over_for(leader) is some(first) and @handed_over_for(follower) is some(second) {
      expect not @handed[..@handed.find(first) else panic("it was handed over")].has(second)
    }
  }
}

type Few = Int where 0 <= it <= 5

type Event =
  | send(Kind)
  | send_needing(Kind, Few)  // counted back from the latest command
  | send_conflict(Bool)      // over maps, or else over mail

test "a command runs after one that it follows, whatever is queued among them" (
  events: List<Event>,
  failing: List<Few>,
  withdrawn: Few?,
) {
  (follower, leader) = each((Kind.wipe, Kind.backup), (Kind.configure, Kind.install))
  for leader_comes_last in [true, false] {
    var model = Model()
    model.send(follower)
    if not leader_comes_last { model.send(leader) }
    for event in events.first_items(10) {
      match event {
        :send(kind) => model.send(kind)
        :send_needing(kind, back) => model.send(kind, needs: [max(model.sent.size - 1 - back, 0)])
        :send_conflict(is_over_maps) => for kind in [Kind.configure, :remove, :install] {
          model.send(kind, if is_over_maps { "maps" } else { "mail" })
        }
      }
    }

    if leader_comes_last { model.send(leader) }
    model.finish(failing.map(at => Int(at)), withdrawn.map(back => model.sent.size - 1 - back))
  }
}

// Drawn events seldom pile up on one subject.
test "a command runs after one that it follows, whichever commands on its subject come next" {
  set_time_limit(120s)
  (follower, leader, kinds) = each(
    (Kind.wipe, Kind.backup, [Kind.backup, :full_backup, :secure_wipe, :wipe]),
    (Kind.configure, Kind.install, [Kind.install, :remove, :upgrade, :reconfigure]),
  )

  var start = Model()
  start.send(follower)
  start.send(:upload, needs: if each(false, true) { [0] } else { [] })
  (leader_at, needy_at) = (each(0..3), each(0..=3))
  for first in kinds {
    for second in kinds {
      var model = copy start, rest: List<Kind> = [first, second]
      rest.insert(leader_at, leader)
      for at, kind in rest {
        model.send(kind, needs: if at == needy_at { [1] } else { [] })
      }

      for (failing, withdrawn) in [(5, 5), (1, 5), (5, 3), (5, 4)] {
        var tried = copy model
        tried.finish([failing], withdrawn)
      }
    }
  }
}
