import ./examples { backlog_of }

test "an empty backlog has no fates" { expect fates_of([]).is_empty() }

test "the last of several restarts absorbs the others" {
  types = `{"restart": {"replaces": {"restart": "any_target"}}}`
  expect fates_of(backlog_of(types, "restart a, lock, restart b, restart"))
    == [:replaced(3), :runs, :replaced(3), :runs]
}

test "a rule for the same target leaves other targets alone" {
  types = `{"install": {"replaces": {"install": "same_target"}}}`
  expect fates_of(backlog_of(types, "install maps, install mail, install maps"))
    == [:replaced(2), :runs, :runs]
}

test "a command replaces only earlier ones, and only if it runs itself" {
  types = `{"b": {"replaces": {"a": "any_target"}}, "c": {"replaces": {"b": "any_target"}}}`
  expect fates_of(backlog_of(types, "b, a")) == [:runs, :runs]
  expect fates_of(backlog_of(types, "a, b, c")) == [:runs, :replaced(2), :runs]
}
