import ./examples { backlog_of }

const types = """
  \{"install": \{"follows": \{"wifi": "any_target"}},
   "configure": \{"follows": \{"install": "same_target"}},
   "remove": \{"cancels": \{"install": "same_target"}, "follows": \{"backup": "any_target"}}}
  """

fn order_of(entries: [Entry]) -> List<Int>? {
  positions = List.filled_by(entries.size, at => at)
  run_order(positions.map(at => positions.filter(other => has_to_wait(entries, at, other))))
}

test "commands stay in the order they were queued, if no rule objects" {
  expect order_of([]) == some([])
  expect order_of(backlog_of(types, "lock, wifi, install maps, configure maps")) == [0, 1, 2, 3]
  expect order_of(backlog_of(types, "configure maps, install mail")) == [0, 1]
}

test "a command waits for those that it must follow, and others pass it" {
  expect order_of(backlog_of(types, "configure maps, lock, install maps, wifi, ring"))
    == [1, 3, 2, 0, 4]
}

test "a removal that's held back isn't passed by a newer install" {
  expect order_of(backlog_of(types, "remove maps, install maps, install mail, backup"))
    == [2, 3, 0, 1]
}

test "where the rules pull both ways, there's no order" {
  contrary = """
    \{"a": \{"replaces": \{"c": "any_target"}, "follows": \{"b": "any_target"}},
     "b": \{"follows": \{"c": "any_target"}}}
    """

  expect order_of(backlog_of(contrary, "a, b, c")) is none
}
