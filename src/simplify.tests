import ./examples { backlog_of }

test "an empty backlog has no fates" { expect fates_of([]).is_empty() }

test "the last of several restarts absorbs the others" {
  types = `{"restart": {"replaces": {"restart": "any_target"}}}`
  expect fates_of(backlog_of(types, "restart a, lock, restart b, restart"))
    == [:replaced(3), :runs, :replaced(3), :runs]
}

test "a rule for the same target leaves other targets alone" {
  types = `{"install": {"replaces": {"install": "same_target"}}}`
  expect fates_of(backlog_of(types, "install maps, install mail, install maps"))
    == [:replaced(2), :runs, :runs]
}

test "a command replaces only earlier ones, and only if it runs itself" {
  types = `{"b": {"replaces": {"a": "any_target"}}, "c": {"replaces": {"b": "any_target"}}}`
  expect fates_of(backlog_of(types, "b, a")) == [:runs, :runs]
  expect fates_of(backlog_of(types, "a, b, c")) == [:runs, :replaced(2), :runs]
}

const apps = """
  \{"install": \{"replaces": \{"remove": "same_target"}},
   "remove": \{"cancels": \{"install": "same_target"}, "replaces": \{"update": "same_target"}}}
  """

test "installing an app and removing it leaves nothing" {
  expect fates_of(backlog_of(apps, "install maps, install mail, remove maps"))
    == [:canceled(2), :runs, :spent(0)]
}

test "a removal cancels every earlier install" {
  expect fates_of(backlog_of(apps, "install maps, install maps, remove maps"))
    == [:canceled(2), :canceled(2), :spent(1)]
}

test "a removal runs if it has anything else to do" {
  expect fates_of(backlog_of(apps, "remove maps")) == [:runs]
  expect fates_of(backlog_of(apps, "update maps, install maps, remove maps"))
    == [:replaced(2), :canceled(2), :runs]

  var entries = backlog_of(apps, "install maps, remove maps")
  entries[1].undoes_delivered = true
  expect fates_of(entries) == [:canceled(1), :runs]
}

test "an install that's canceled doesn't take an earlier removal with it" {
  expect fates_of(backlog_of(apps, "remove maps, install maps, remove maps"))
    == [:runs, :canceled(2), :spent(1)]
}

const with_followers = """
  \{"install": \{"replaces": \{"install": "same_target"}},
   "remove": \{"cancels": \{"install": "same_target"}},
   "configure": \{"follows": \{"install": "same_target"}},
   "restart": \{"follows": \{"install": "any_target", "remove": "any_target"}}}
  """

test "an install stays for a command that must follow it, and so does its removal" {
  expect fates_of(backlog_of(with_followers, "install maps, configure maps, remove maps"))
    == [:runs, :runs, :runs]

  expect fates_of(
    backlog_of(with_followers, "install maps, configure maps, install maps, remove maps")
  ) == [:runs, :runs, :canceled(3), :runs]
}

test "it doesn't stay for one that must follow its absorber too" {
  expect fates_of(backlog_of(with_followers, "install maps, configure maps, install maps"))
    == [:replaced(2), :runs, :runs]

  expect fates_of(backlog_of(with_followers, "install maps, restart, remove maps"))
    == [:canceled(2), :runs, :spent(0)]
}

test "a type that replaces itself for any target doesn't keep the commands of other targets" {
  types = """
    \{"remove": \{"cancels": \{"install": "same_target"}},
     "launch": \{"replaces": \{"launch": "any_target"}, "follows": \{"install": "same_target"}},
     "pin": \{"follows": \{"launch": "same_target"}}}
    """

  expect fates_of(backlog_of(types, "install maps, launch mail, remove maps"))
    == [:canceled(2), :runs, :spent(0)]
  expect fates_of(backlog_of(types, "launch maps, pin mail, launch notes"))
    == [:replaced(2), :runs, :runs]
}
