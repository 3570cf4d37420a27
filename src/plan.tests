import json
import ./command_type { CommandType, Scope, Verb }
import ./examples { backlog_of }

// The configure follows the install, and can't pass the removal, so a plan stops short of the
// install.
const conflict = "configure mail, remove mail, install mail"

// STOP in a backlog stands for the three commands of `conflict`.
fn plan_in(definitions: Str, backlog: Str) -> Plan {
  plan_for(backlog_of(definitions, backlog.replace("STOP", conflict)))
}

fn steps_of(definitions: Str, backlog: Str) -> List<Int> { plan_in(definitions, backlog).steps }

const types = """
  \{"remove": \{"cancels": \{"install": "same_target"}, "follows": \{"backup": "any_target"}},
   "backup": \{"follows": \{"install": "any_target"}}}
  """

test "a plan covers the whole batch, if the rules allow an order for it" {
  expect plan_for([]) == Plan { fates: [], steps: [] }
  expect steps_of(types, "remove maps, backup, install mail") == [2, 1, 0]
  expect plan_in(types, "remove maps, backup, install maps, remove maps")
    == Plan { fates: [:runs, :runs, :canceled(3), :spent(2)], steps: [1, 0] }
}

test "a plan stops just short of the command that leaves the batch with no order" {
  (before, after) = (each(0..4), each(0..4))
  backlog = "ring, ".repeat(before) + "remove maps, backup, install maps" + ", ring".repeat(after)
  plan = plan_in(types, backlog)
  expect plan.fates.size == before + 2 and plan.steps[before..] == [before + 1, before]
}

const everyday_types = """
  \{"install": \{"replaces": \{"install": "same_target"}, "follows": \{"wifi": "any_target"}},
   "remove": \{"cancels": \{"install": "same_target"}},
   "configure": \{"follows": \{"install": "same_target"}},
   "wifi": \{"replaces": \{"wifi": "any_target"}},
   "restart": \{"replaces": \{"restart": "any_target"}, "follows": \{"install": "any_target"}},
   "lock": \{"replaces": \{"lock": "any_target"}, "cancels": \{"unlock": "any_target"}},
   "unlock": \{"cancels": \{"lock": "any_target"}}}
  """

type Kind = install | remove | configure | wifi | restart | lock | unlock
data Drawn { kind: Kind, is_brief: Bool }

fn written(commands: [Drawn]) -> List<Text> {
  commands.first_items(8).map(it => "{it.kind} maps" + if it.is_brief { " until 1" } else { "" })
}

test "what a later command would absorb goes out only for the sake of another step" (
  before: List<Drawn>,
  after: List<Drawn>,
) {
  entries =
    backlog_of(everyday_types, (written(before) + [copy conflict] + written(after)).join(", "))
  (fates, steps) = (simplify.fates_of(entries), plan_for(entries).steps)
  expect not steps.is_empty()
  for at in steps {
    expect fates[at] is :runs or steps.any(other => {
      other != at
        and (entries[other].relies_on(entries[at])
          or entries[max(at, other)].clashes_with(entries[min(at, other)]))
    })
  }
}

test "a command that one beyond the stop would absorb stays queued, unless a step waits for it" {
  expect steps_of(everyday_types, "lock, unlock, STOP, lock") == [2, 3]
  expect steps_of(everyday_types, "lock, STOP, lock until 1") == [0, 1, 2]
  expect steps_of(everyday_types, "install maps, STOP, remove maps until 1") == [1, 2]
  expect steps_of(everyday_types, "configure maps, install maps, STOP, remove maps") == [1, 0, 2, 3]
  expect steps_of(everyday_types, "wifi, install maps, STOP, remove maps, wifi") == [2, 3]
}

test "a step stays queued with a leader that's beyond the stop, and so do those that wait for it" {
  expect steps_of(everyday_types, "configure maps, install maps, STOP, install maps") == [2, 3]
  expect steps_of(everyday_types, "wifi, wifi, install maps, configure maps, STOP, wifi") == [4, 5]
  expect steps_of(everyday_types, "wifi, install maps, configure maps, STOP, remove maps, wifi")
    == [3, 4]
  expect steps_of(everyday_types, "configure maps, STOP, install maps, remove maps") == [1, 2]
}

test "a removal that vanishes doesn't keep an install beyond the stop behind its configure" {
  expect steps_of(everyday_types, "configure maps, install maps, remove maps, STOP, install maps")
    == [3, 4]
  expect steps_of(everyday_types, "configure maps, STOP, install maps, remove maps, install maps")
    == [1, 2]
}

const repeating_types = """
  \{"remove": \{"cancels": \{"install": "same_target"}, "replaces": \{"remove": "same_target"}},
   "configure": \{"follows": \{"install": "same_target"},
                 "replaces": \{"configure": "same_target"}},
   "purge": \{"replaces": \{"configure": "same_target", "remove": "same_target"},
             "cancels": \{"install": "same_target"}},
   "restart": \{"replaces": \{"restart": "any_target"}}}
  """

test "a plan doesn't stop at a conflict among commands that stay queued" {
  backlog = "configure maps, remove maps, install maps, STOP, purge maps"
  expect steps_of(repeating_types, backlog) == [3, 4]
}

test "if no survivor can go yet, the command that holds up the oldest one goes first" {
  round = "restart, configure maps, remove maps, install maps, STOP"
  expect steps_of(repeating_types, "{round}, {round}") == [1]
}

test "a command goes out if a step would otherwise pass one that it absorbs" {
  with_sync = everyday_types.replace(
    `"wifi": {`,
    `"sync": {"follows": {"lock": "any_target"}}, "seal": {"cancels": {"unlock": "any_target"}}, `
      + `"wifi": {`,
  )

  expect steps_of(with_sync, "lock, unlock, sync, STOP, seal") == [1, 2, 3, 4]

  // Here the sync waits for the last lock.
  expect steps_of(with_sync, "lock, unlock, sync, STOP, lock") == [3, 4]
}

const wifi_types = """
  \{"remove": \{"cancels": \{"install": "same_target"}},
   "configure": \{"follows": \{"install": "same_target", "wifi": "any_target"}},
   "wifi": \{"replaces": \{"wifi": "same_target"}}}
  """

test "if all before the stop is held back, a plan goes on as far as the configure's last leader" {
  expect steps_of(wifi_types, "STOP, ring, wifi a, wifi b, ring") == [3, 4, 5]
  expect steps_of(wifi_types, "STOP, wifi, wifi, wifi") == [5]
  expect steps_of(wifi_types, "STOP, wifi, wifi, wifi needs 0") == [4]
  expect steps_of(wifi_types, "STOP, ring, upload needs 3, wifi") == [3]
  expect steps_of(wifi_types, "STOP, configure maps, install maps, remove maps, ring, wifi")
    == [6, 7]
}

const pinging_types = """
  \{"connect": \{"replaces": \{"ping": "same_target"}, "cancels": \{"reconnect": "same_target"}},
   "reconnect": \{"replaces": \{"connect": "any_target"}},
   "sync": \{"follows": \{"connect": "any_target"}, "replaces": \{"ping": "any_target"}}}
  """

// The connect stays behind the first ping, and that stays behind the first sync.
test "if nothing else can go, a command that would be absorbed is an excuse to pass a leader" {
  backlog = "sync a, ping a, reconnect b, sync a, connect a, ping a"
  expect steps_of(pinging_types, backlog) == [0]
}

test "a replacement doesn't wait for a leader that it would undo" {
  expect steps_of(repeating_types, "configure maps, purge maps, install maps") == [1, 2]
}

const needy_types = """
  \{"install": \{"replaces": \{"install": "same_target"}},
   "remove": \{"cancels": \{"install": "same_target"}, "replaces": \{"remove": "same_target"}},
   "restart": \{"replaces": \{"restart": "any_target"}},
   "inventory": \{"follows": \{"install": "any_target"}}}
  """

test "a handover ends at a step with an unmet need, but not at a command that's absorbed" {
  expect steps_of(needy_types, "backup, upload needs 0, ring") == [0]
  expect steps_of(needy_types, "backup, restart needs 0, ring, restart") == [0, 2, 3]
  expect steps_of(needy_types, "restart, backup, upload needs 1, restart") == [1]
  expect steps_of(needy_types, "inventory, backup, install a needs 1") == [1]
}

test "`follows` gives way to a need, even an indirect one, and to nothing else" {
  expect steps_of(needy_types, "inventory, install a needs 0, install b") == [2, 0]
  expect steps_of(needy_types, "inventory, upload needs 0, install a needs 1, install b") == [3, 0]
  expect steps_of(needy_types, "install a, inventory, install a needs 1, install b") == [0, 3, 1]
  expect steps_of(needy_types, "inventory, remove a needs 0, install a") == [0]
}

test "a step doesn't pass a command that it clashes with, though a later one would absorb that" {
  expect steps_of(needy_types, "remove a, install a, upload needs 1, remove a") == [0, 1]
  expect steps_of(needy_types, "restart, restart until 1, restart needs 1") == [0, 1]
  expect steps_of(needy_types, "remove a, install a, remove a needs 1") == [0, 1]
}

fn settled_in(definitions: Str, backlog: Str) -> List<Int> {
  plan = plan_in(definitions, backlog)
  List.filled_by(plan.fates.size, at => at).filter(at => plan.settles(at))
}

test "an install and its removal don't vanish while either has an unmet need" {
  expect settled_in(needy_types, "install a, backup, remove a until 1 needs 1, ring") == [1]
  expect settled_in(needy_types, "backup, install a needs 0, remove a, ring") == [0, 3]
  expect settled_in(needy_types, "install a, backup, upload needs 1, remove a") == [0, 1, 3]
}

test "a step doesn't pass an install and a removal that can't vanish yet, if it clashes" {
  expect settled_in(needy_types, "backup, install a needs 0, remove a, install a") == [0]
}

const skippable_types = """
  \{"remove": \{"cancels": \{"install": "same_target"}},
   "vpn_off": \{"cancels": \{"vpn_on": "any_target"}},
   "sync": \{"replaces": \{"sync": "any_target"}, "follows": \{"vpn_on": "any_target"}}}
  """

test "no pair vanishes that would be missed if a waiting command were skipped" {
  backlog = each(
    "backup, install a, remove a needs 0, install a, remove a",
    "backup, vpn_on, sync, vpn_off, sync needs 0",
  )

  expect settled_in(skippable_types, backlog) == [0]
}

type Few = Int where 0 <= it <= 4
data DrawnRule { of: Few, verb: Verb, other: Few, scope: Scope }
data Needy { kind: Few, is_on_maps: Bool, is_brief: Bool, back: List<Few> }

// A type follows only those with lower numbers, since a catalog has no cycles.
fn catalog_of(rules: [DrawnRule]) -> Text {
  var definitions = Map<Text, CommandType>()
  for rule in rules {
    edit definition = definitions.get_or_insert("t{rule.of}", CommandType {})
    other = "t{rule.other}"
    if definition.named_types().has(other) { continue }
    match rule.verb {
      :replaces => definition.replaces[other] = rule.scope
      :cancels => if rule.other != rule.of { definition.cancels[other] = rule.scope }
      :follows => if rule.other < rule.of { definition.follows[other] = rule.scope }
    }
  }

  json.encode(definitions)
}

test "whatever the rules, needs leave a step to hand over, and it isn't one that waits" (
  rules: List<DrawnRule>,
  commands: List<Needy>,
) {
  var backlog = "t0"
  for at, it in commands.first_items(12) {
    needs = it.back.first_items(2).filter(back => back <= at).map(back => "{at - back}").join(" ")
    backlog.add(", t{it.kind}")
    if it.is_on_maps { backlog.add(" maps") }
    if it.is_brief { backlog.add(" until 1") }
    if not needs.is_empty() { backlog.add(" needs {needs}") }
  }

  entries = backlog_of(catalog_of(rules), backlog)
  steps = plan_for(entries).steps
  expect not (steps.is_empty() and entries.any(it => it.has_unmet_need()))
  expect not steps.any(at => entries[at].has_unmet_need())
}
