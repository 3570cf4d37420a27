import ./examples { backlog_of }

test "an empty backlog has no fates" { expect fates_of([]).is_empty() }

test "the last of several restarts absorbs the others" {
  types = `{"restart": {"replaces": {"restart": "any_target"}}}`
  expect fates_of(backlog_of(types, "restart a, lock, restart b, restart"))
    == [:replaced(3), :runs, :replaced(3), :runs]
}

test "a rule for the same target leaves other targets alone" {
  types = `{"install": {"replaces": {"install": "same_target"}}}`
  expect fates_of(backlog_of(types, "install maps, install mail, install maps"))
    == [:replaced(2), :runs, :runs]
}

test "a command replaces only earlier ones, and only if it runs itself" {
  types = `{"b": {"replaces": {"a": "any_target"}}, "c": {"replaces": {"b": "any_target"}}}`
  expect fates_of(backlog_of(types, "b, a")) == [:runs, :runs]
  expect fates_of(backlog_of(types, "a, b, c")) == [:runs, :replaced(2), :runs]
}

const apps = """
  \{"install": \{"replaces": \{"remove": "same_target"}},
   "remove": \{"cancels": \{"install": "same_target"}, "replaces": \{"update": "same_target"}}}
  """

test "installing an app and removing it leaves nothing" {
  expect fates_of(backlog_of(apps, "install maps, install mail, remove maps"))
    == [:canceled(2), :runs, :spent(0)]
}

test "a removal cancels every earlier install" {
  expect fates_of(backlog_of(apps, "install maps, install maps, remove maps"))
    == [:canceled(2), :canceled(2), :spent(1)]
}

test "a removal runs if it has anything else to do" {
  expect fates_of(backlog_of(apps, "remove maps")) == [:runs]
  expect fates_of(backlog_of(apps, "update maps, install maps, remove maps"))
    == [:replaced(2), :canceled(2), :runs]

  var entries = backlog_of(apps, "install maps, remove maps")
  entries[1].undoes_delivered = true
  expect fates_of(entries) == [:canceled(1), :runs]
}

test "an install that's canceled doesn't take an earlier removal with it" {
  expect fates_of(backlog_of(apps, "remove maps, install maps, remove maps"))
    == [:runs, :canceled(2), :spent(1)]
}

const with_followers = """
  \{"install": \{"replaces": \{"install": "same_target"}},
   "remove": \{"cancels": \{"install": "same_target"}},
   "configure": \{"follows": \{"install": "same_target"}},
   "restart": \{"follows": \{"install": "any_target", "remove": "any_target"}}}
  """

test "an install stays for a command that must follow it, and so does its removal" {
  expect fates_of(backlog_of(with_followers, "install maps, configure maps, remove maps"))
    == [:runs, :runs, :runs]

  expect fates_of(
    backlog_of(with_followers, "install maps, configure maps, install maps, remove maps")
  ) == [:runs, :runs, :canceled(3), :runs]
}

test "an install doesn't stay for a command that must follow its absorber too" {
  expect fates_of(backlog_of(with_followers, "install maps, configure maps, install maps"))
    == [:replaced(2), :runs, :runs]

  expect fates_of(backlog_of(with_followers, "install maps, restart, remove maps"))
    == [:canceled(2), :runs, :spent(0)]
}

test "a type that replaces itself for any target doesn't keep the commands of other targets" {
  types = """
    \{"remove": \{"cancels": \{"install": "same_target"}},
     "launch": \{"replaces": \{"launch": "any_target"}, "follows": \{"install": "same_target"}},
     "pin": \{"follows": \{"launch": "same_target"}}}
    """

  expect fates_of(backlog_of(types, "install maps, launch mail, remove maps"))
    == [:canceled(2), :runs, :spent(0)]
  expect fates_of(backlog_of(types, "launch maps, pin mail, launch notes"))
    == [:replaced(2), :runs, :runs]
}

test "a command is absorbed by the nearest step that lasts as long" {
  types = `{"restart": {"replaces": {"restart": "any_target"}}}`
  expect fates_of(backlog_of(types, "restart, restart until 2, restart until 1"))
    == [:runs, :runs, :runs]
  expect fates_of(backlog_of(types, "restart until 1, restart until 3, restart until 2"))
    == [:replaced(1), :runs, :runs]

  others = `{"b": {"replaces": {"a": "any_target"}}, "c": {"replaces": {"a": "any_target"}}}`
  expect fates_of(backlog_of(others, "a, b until 1, c")) == [:replaced(2), :runs, :runs]
}

test "a removal that expires cancels a lasting install only if both vanish" {
  expect fates_of(backlog_of(with_followers, "install maps, restart, remove maps until 1"))
    == [:canceled(2), :runs, :spent(0)]

  // The first install has to stay, so the removal runs. The last pair has nothing to do with that.
  backlog = "install maps, configure maps, install maps, remove maps until 1"
  expect fates_of(backlog_of(with_followers, backlog + ", install mail, remove mail until 1"))
    == [:replaced(2), :runs, :runs, :runs, :canceled(5), :spent(4)]
}

test "an install that a removal can't absorb still stays for its configure" {
  var entries =
    backlog_of(with_followers, "install maps, configure maps, remove maps until 1, install maps")
  entries[2].undoes_delivered = each(false, true)
  expect fates_of(entries) == [:runs, :runs, :runs, :runs]
}

// Each `use` that has to stay keeps the `setup` before it, which gives the next undo work to do.
test "no command is lost if each undo that runs makes another run, and a lone pair still vanishes" {
  types = """
    \{"use": \{"follows": \{"setup": "any_target"}},
     "undo": \{"cancels": \{"setup": "same_target", "use": "same_target"}},
     "remove": \{"cancels": \{"install": "same_target"}}}
    """

  var backlog = "install maps, remove maps until 1"
  for at in 0..each(1..8) { backlog.add(", setup {at}, use {at + 1}, undo {at} until 1") }
  fates = fates_of(backlog_of(types, backlog))
  expect fates[..2] == [:canceled(1), :spent(0)] and fates[2..].all(fate => fate is :runs)
}

test "a command that another needs is never absorbed and never vanishes, but absorbs others" {
  expect fates_of(backlog_of(with_followers, "install a, install a, install a, upload needs 1"))
    == [:replaced(1), :runs, :runs, :runs]
  expect fates_of(backlog_of(with_followers, "install a, remove a, upload needs 0"))
    == [:runs, :runs, :runs]
  expect fates_of(backlog_of(with_followers, "install a, remove a, upload needs 1"))
    == [:canceled(1), :runs, :runs]
}
