import ./examples { backlog_of }

const types = """
  \{"install": \{"follows": \{"wifi": "any_target"}},
   "configure": \{"follows": \{"install": "same_target"}},
   "remove": \{"cancels": \{"install": "same_target"}, "follows": \{"backup": "any_target"}}}
  """

test "commands stay in the order they were queued, if no rule objects" {
  expect run_order([]) == some([])
  expect run_order(backlog_of(types, "lock, wifi, install maps, configure maps")) == [0, 1, 2, 3]
  expect run_order(backlog_of(types, "configure maps, install mail")) == [0, 1]
}

test "a command waits for those that it must follow, and others pass it" {
  expect run_order(backlog_of(types, "configure maps, lock, install maps, wifi, ring"))
    == [1, 3, 2, 0, 4]
}

test "a removal that's held back isn't passed by a newer install" {
  expect run_order(backlog_of(types, "remove maps, install maps, install mail, backup"))
    == [2, 3, 0, 1]
}

test "where the rules pull both ways, there's no order" {
  contrary = """
    \{"a": \{"replaces": \{"c": "any_target"}, "follows": \{"b": "any_target"}},
     "b": \{"follows": \{"c": "any_target"}}}
    """

  expect run_order(backlog_of(contrary, "a, b, c")) is none
}
