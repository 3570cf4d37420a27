// Keeps an entry from going out before its leaders, where a plan would leave one of those queued.
part of plan

// The steps that would leave a leader queued, with no excuse among these chains. It may be their
// own leader, or that of an entry that they replace.
fn early_steps(entries: [Entry], plan: Plan, chains: Chains) -> BitSet {
  require plan.fates.size <= entries.size
  proved require plan.lists_some_that_run()
  claim result.is_empty() == plan.has_excuses(entries, chains)

  left = positions_of(List.filled_by(entries.size, at => {
    at >= plan.fates.size or not plan.settles(at)
  }))

  var early = BitSet.new()
  for at in 0..plan.fates.size {
    invariant early.is_empty()
      == every done in 0..at { plan.has_excuses_for(entries, chains, done) }

    step = places.place_of(plan.fates, at) else continue
    if left.any(leader => chains.must_follow(entries, at, leader)) and plan.steps.has(step) {
      early.add(step)
    }
  }

  early
}

// Marks the entries that others may really have to wait for: the survivors, and those that can't be
// absorbed until some need is met. The rest are absorbed when their turn comes, so in "configure,
// install, remove, install" the removal doesn't hold up the last install.
fn may_still_run(entries: [Entry], fates: [Fate]) -> List<Bool> {
  require fates.size == entries.size
  claim result.size == entries.size

  ready = positions_of(List.filled_by(fates.size, at => {
    fates[at] is :runs and not entries[at].has_unmet_need()
  }))

  stalled = stalls.stalled_undos(entries, fates, ready)
  List.filled_by(fates.size, at => match fates[at] {
    :runs => true
    :replaced(by) | :canceled(by) => entries[by].has_unmet_need() or stalled.has(by)
    :spent(_) => stalled.has(at)
  })
}

// Leaves out the early steps, and those that wait for them. Returns none if no step can go then.
fn without_early_steps(entries: [Entry], chains: Chains, plan: Plan, is_goal: [Bool]) -> Plan? {
  require is_goal.size == entries.size
  proved require plan.is_sound(entries) and plan.stalls_for_cause(entries)
  claim if result is some(shorter) {
    shorter.fates == plan.fates
      and not shorter.steps.is_empty()
      and shorter.is_sound(entries)
      and shorter.stalls_for_cause(entries)
      and shorter.has_excuses(entries, chains)
  }

  if plan.steps.is_empty() { return none }
  var held = early_steps(entries, plan, chains)
  if held.is_empty() { return plan }

  inherited = places.inherited_leaders(entries, plan.fates)
  for step in plan.steps {
    if inherited[step].has_any(held)
        or held.iter().any(other => ordering.has_to_wait(entries, step, other)) {
      held.add(step)
    }
  }

  // What was to go only for their sake stays queued with them, and may be another step's leader.
  is_still_goal =
    List.filled_by(entries.size, at => { is_goal[at] and plan.steps.has(at) and not held.has(at) })

  shorter = try plan_with(entries, plan.fates, is_still_goal)
  if shorter.steps.is_empty() or not early_steps(entries, shorter, chains).is_empty() {
    return none
  }

  shorter
}

// Marks the goals that no later leader holds up, even by way of others, as far as the
// first of them that's some entry's last such leader. Going further would pass that entry for no
// reason. A leader that would be absorbed is marked only if no other will do.
fn way_to_a_leader(entries: [Entry], chains: Chains, is_goal: [Bool]) -> List<Bool> {
  require is_goal.size == entries.size
  claim result.size == entries.size

  leaders = List.filled_by(entries.size, at => later_leaders(entries, chains, at))
  followers = positions_of(leaders.map(it => not it.is_empty()))
  is_free = List.filled_by(entries.size, at => {
    not followers.any(follower => follower == at or chains.hold(at, behind: follower))
  })

  last = leaders
      .filter_map(it => it.last_where(leader => is_free[leader]))
      .min_by(leader => (not is_goal[leader], leader))
    else -1

  List.filled_by(entries.size, at => at == last or (at < last and is_free[at] and is_goal[at]))
}

fn later_leaders(entries: [Entry], chains: Chains, at: Int) -> List<Int> {
  require 0 <= at < entries.size
  claim every other in result { at < other < entries.size }
  claim every other in at + 1..entries.size {
    if chains.must_follow(entries, at, other) { result.has(other) }
  }

  positions_of(List.filled_by(entries.size, other => {
    other > at and chains.must_follow(entries, at, other)
  }))
}

spec fn Plan.has_excuses(self, entries: [Entry], chains: Chains) -> Bool {
  every at in 0..@fates.size { @has_excuses_for(entries, chains, at) }
}

// If the entry goes out, the chains have each leader that it leaves queued waiting for it.
spec fn Plan.has_excuses_for(self, entries: [Entry], chains: Chains, at: Int) -> Bool {
  every leader in 0..entries.size {
    if @sends_follower(entries, at, leader) {
      (leader < @fates.size and @settles(leader)) or chains.hold(leader, at)
    }
  }
}

// The first follows the second, and is handed over or has its place taken by a step.
spec fn Plan.sends_follower(self, entries: [Entry], at: Int, leader: Int) -> Bool {
  entries[at].follows(entries[leader])
    and places.place_of(@fates, at) is some(step)
    and @steps.has(step)
}

spec fn Plan.leaves_no_leader(self, entries: [Entry]) -> Bool {
  opaque
  every at in 0..@fates.size {
    every leader in 0..entries.size {
      if @sends_follower(entries, at, leader) { leader < @fates.size and @settles(leader) }
    }
  }
}

// No entry goes out, itself or by its replacement, while one that it must follow stays queued,
// wherever that is in the batch. The exception is a leader that has to wait for it.
spec fn Plan.passes_no_leader(self, entries: [Entry]) -> Bool {
  opaque
  every at in 0..@fates.size {
    every leader in 0..entries.size {
      if @sends_follower(entries, at, leader) {
        (leader < @fates.size and @settles(leader)) or ordering.is_behind(entries, leader, at)
      }
    }
  }
}

// Among the steps, what runs in a leader's place comes before what runs in its follower's, with the
// same exception.
spec fn Plan.keeps_places(self, entries: [Entry]) -> Bool {
  opaque
  every at in 0..@fates.size {
    every leader in 0..@fates.size {
      if entries[at].follows(entries[leader]) and not ordering.is_behind(entries, leader, at) {
        every i in 0..@steps.size {
          every j in 0..i {
            not (places.place_of(@fates, at) == @steps[j]
              and places.place_of(@fates, leader) == @steps[i])
          }
        }
      }
    }
  }
}

proof fn sound_plans_keep_places(entries: [Entry], plan: Plan) {
  claim if plan.is_sound(entries) { plan.keeps_places(entries) }

  if plan.is_sound(entries) {
    prove every at in 0..plan.fates.size {
      every leader in 0..plan.fates.size {
        if entries[at].follows(entries[leader])
            and not ordering.is_behind(entries, leader, at)
            and places.place_of(plan.fates, at) is some(step)
            and places.place_of(plan.fates, leader) is some(ahead)
            and ahead != step {
          places.goes_after(entries, plan.fates, step, ahead)
        }
      }
    } by {
      places.goes_after_its_leader(entries, plan.fates, at, leader)
    }
  }
}
