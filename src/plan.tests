import ./examples { backlog_of }

const types = """
  \{"remove": \{"cancels": \{"install": "same_target"}, "follows": \{"backup": "any_target"}},
   "backup": \{"follows": \{"install": "any_target"}}}
  """

test "a plan covers the whole batch, if the rules allow an order for it" {
  expect plan_for([]) == Plan { fates: [], steps: [] }
  expect plan_for(backlog_of(types, "remove maps, backup, install mail")).steps == [2, 1, 0]
  expect plan_for(backlog_of(types, "remove maps, backup, install maps, remove maps"))
    == Plan { fates: [:runs, :runs, :canceled(3), :spent(2)], steps: [1, 0] }
}

test "otherwise it stops just short of the command that leaves none" {
  (before, after) = (each(0..4), each(0..4))
  backlog = "ring, ".repeat(before) + "remove maps, backup, install maps" + ", ring".repeat(after)
  plan = plan_for(backlog_of(types, backlog))
  expect plan.fates.size == before + 2 and plan.steps[before..] == [before + 1, before]
}
