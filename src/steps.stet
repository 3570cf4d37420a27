// Says which entries go out and in what order, given the fates up to a stop and the goals.
part of plan

// Hands over the goals among the entries that have these fates, as far as needs allow. Returns none
// if those steps have no order, or can't go without one that has to wait.
fn plan_with(entries: [Entry], fates: [Fate], is_goal: [Bool]) -> Plan? {
  require fates.size <= entries.size, is_goal.size == entries.size
  proved require are_sound(entries, fates)
  claim if result is some(plan) { plan.fates == fates and plan.is_for(entries, is_goal) }
  claim if places.all_leaders_come_first(entries, fates)
      and no_need_is_unmet(entries, fates.size)
      and (every at in 0..fates.size { is_goal[at] or fates[at] is not :runs }) {
    result is not none
  }

  steps = if has_an_unmet_need(entries[..fates.size]) {
    try steps_before_unmet_need(entries, fates, is_goal)
  } else {
    try steps_in_order(entries, fates, is_goal)
  }

  // The steps bring along all that they wait for, but for a stalled undo and what it cancels.
  plan = plan_of(entries, fates, steps)
  if plan.stalled.is_empty() or not passes_any_it_waits_for(entries, plan) { plan } else { none }
}

// Lines the goals up, and ends the handover before the first with an unmet need. Returns none if
// that leaves no step, or if one has to go after an entry from there on.
fn steps_before_unmet_need(entries: [Entry], fates: [Fate], is_goal: [Bool]) -> List<Int>? {
  require fates.size <= entries.size, is_goal.size == entries.size
  claim if result is some(steps) {
    not steps.is_empty()
      and (every at in steps { 0 <= at < fates.size and fates[at] is :runs })
      and (every at in steps { not entries[at].has_unmet_need() })
      and (every at in steps { is_goal[at] or is_awaited(entries, fates, steps, at) })
      and leave_none_behind(entries, fates, steps)
      and are_in_order(entries, fates, steps)
  }

  claim if result is some(steps) and places.all_leaders_come_first(entries, fates) {
    is_ascending(steps)
  }

  as_lined_up = List.filled_by(fates.size, at => {
    if counts_as_step(entries[at], fates[at]) { Fate.runs } else { fates[at] }
  })

  line = try steps_in_order(entries, as_lined_up, is_goal)
  ready = line[..line.find_where(at => entries[at].has_unmet_need()) else line.size]

  // What was to go only for the sake of the steps from there on stays queued with them.
  is_still_goal = List.filled_by(entries.size, at => is_goal[at] and ready.has(at))
  steps = try steps_in_order(entries, fates, is_still_goal)
  if steps.is_empty() or not steps.all(at => ready.has(at)) { none } else { steps }
}

// The plan that hands these steps over. An entry that stays queued for a need or an absorber may
// yet be skipped or withdrawn, so the undos that count on one are stalled.
fn plan_of(entries: [Entry], fates: [Fate], steps: [Int]) -> Plan {
  require fates.size <= entries.size
  claim result.fates == fates and result.steps == steps and result.stalls_for_cause(entries)
  claim every undo in 0..fates.size {
    stalls.is_stalled_if_a_need_is_unmet(entries, fates, result.stalled, undo)
  }

  covered = entries[..fates.size]
  if has_an_unmet_need(covered) or leaves_an_absorber(fates, steps) {
    Plan { fates, steps, stalled: stalls.stalled_undos(covered, fates, steps) }
  } else {
    Plan { fates, steps }
  }
}

fn has_an_unmet_need(entries: [Entry]) -> Bool { entries.any(it => it.has_unmet_need()) }

fn leaves_an_absorber(fates: [Fate], steps: [Int]) -> Bool {
  claim result != absorbers_all_go(fates, steps)

  fates.any(fate => {
    fate is :replaced(by) | :canceled(by) and fates.get(by) is some(:runs) and not steps.has(by)
  })
}

// Whether a step would pass an earlier entry that it waits for, and leave it queued.
fn passes_any_it_waits_for(entries: [Entry], plan: Plan) -> Bool {
  require plan.fates.size <= entries.size
  proved require plan.lists_some_that_run()
  claim result or plan.passes_none_it_waits_for(entries)

  for at in 0..plan.fates.size {
    if not plan.settles(at)
        and plan.steps.any(step => at < step and ordering.has_to_wait(entries, step, at)) {
      return true
    }
  }

  false
}

// Returns the goals that run and any others that those wait for, unless they have no
// order.
fn steps_in_order(entries: [Entry], fates: [Fate], is_goal: [Bool]) -> List<Int>? {
  require fates.size <= entries.size, is_goal.size == entries.size
  claim if result is some(steps) {
    (every at in steps { 0 <= at < fates.size and fates[at] is :runs })
      and are_just_enough(entries, fates, is_goal, steps)
      and leave_none_behind(entries, fates, steps)
      and are_in_order(entries, fates, steps)
  }

  claim if places.all_leaders_come_first(entries, fates) {
    result is some(steps) and is_ascending(steps)
  }

  inherited = places.inherited_leaders(entries, fates)
  going = steps_to_go(entries, fates, inherited, is_goal)
  blockers = going.map(at => blockers_of(entries, inherited[at], at, going))
  prove every i in 0..going.size {
    every j in 0..going.size {
      blockers[i].has(j) == places.goes_after(entries, fates, going[i], going[j])
    }
  }

  prove ordering.are_in_range(blockers)
  prove if places.all_leaders_come_first(entries, fates) { ordering.are_all_earlier(blockers) } by {
    prove every i in 0..going.size {
      every j in i..going.size { not blockers[i].has(j) }
    }
  }

  order = try ordering.run_order(blockers)
  steps = order.map(next => going[next])
  prove every next in 0..going.size { steps.has(going[next]) } by { prove order.has(next) }
  prove every at: Int { steps.has(at) == going.has(at) }
  steps
}

// Returns where in `going` the entries are that this one has to go after.
fn blockers_of(entries: [Entry], inherited: BitSet, at: Int, going: [Int]) -> List<Int> {
  claim every next: Int {
    result.has(next)
      == (0 <= next < going.size
        and (inherited.has(going[next]) or ordering.waits_for(entries, at, going[next])))
  }

  var found = List<Int>()
  for next, other in going {
    if inherited.has(other) or ordering.has_to_wait(entries, at, other) { found.push(next) }
  }

  found
}

// Returns the goals that run, and any others that those wait for, oldest first.
fn steps_to_go(entries: [Entry], fates: [Fate], inherited: [BitSet], is_goal: [Bool]) -> List<Int> {
  require fates.size <= entries.size, is_goal.size == entries.size
  proved require places.are_inherited(entries, fates, inherited)
  claim every at in result { 0 <= at < fates.size and fates[at] is :runs }
  claim are_just_enough(entries, fates, is_goal, result)
  claim leave_none_behind(entries, fates, result)
  claim every i in 0..result.size {
    every j in 0..i { result[j] < result[i] }
  }

  var goes = List.filled_by(fates.size, at => fates[at] is :runs and is_goal[at])
  var found = positions_of(goes), done = 0
  while done < found.size {
    invariant goes.size == fates.size and 0 <= done <= found.size
    invariant every at in found { 0 <= at < fates.size and fates[at] is :runs }
    invariant every at in 0..fates.size { goes[at] == found.has(at) }
    invariant are_just_enough(entries, fates, is_goal, found)
    invariant every i in 0..done {
      every other in 0..fates.size {
        if awaited_step(entries, fates, found[i], other) is some(awaited) { goes[awaited] }
      }
    }

    step = found[done]
    for other in 0..fates.size {
      invariant every at in found { 0 <= at < fates.size and fates[at] is :runs }
      invariant every at in 0..fates.size { goes[at] == found.has(at) }
      invariant every i in 0..=done {
        every seen in 0..(if i < done { fates.size } else { other }) {
          if awaited_step(entries, fates, found[i], seen) is some(awaited) { goes[awaited] }
        }
      }

      awaited = settling_step(fates, other) else continue
      if not goes[awaited]
          and (awaited == other or other < step)
          and (inherited[step].has(other) or ordering.has_to_wait(entries, step, other)) {
        goes[awaited] = true
        found.push(awaited)
      }
    }

    done += 1
  }

  going = positions_of(goes)
  prove every at: Int { going.has(at) == found.has(at) }
  going
}

spec fn Plan.is_for(self, entries: [Entry], is_goal: [Bool]) -> Bool {
  @is_sound(entries)
    and if no_need_is_unmet(entries, @fates.size) {
      are_just_enough(entries, @fates, is_goal, @steps)
        and (@stalled.is_empty() or not absorbers_all_go(@fates, @steps))
    } else {
      not @steps.is_empty()
        and every at in @steps { is_goal[at] or is_awaited(entries, @fates, @steps, at) }
    }
}

// None comes before one that it has to go after. Otherwise they keep the order that they were
// queued in: a step is passed by a later one only while it's still waiting for another.
spec fn are_in_order(entries: [Entry], fates: [Fate], steps: [Int]) -> Bool {
  ordering.has_no_repeats(steps)
    and (every i in 0..steps.size {
      every j in 0..i { not places.goes_after(entries, fates, steps[j], steps[i]) }
    })
    and every i in 0..steps.size {
      every j in 0..i {
        if steps[j] > steps[i] {
          any k in j..i { places.goes_after(entries, fates, steps[i], steps[k]) }
        }
      }
    }
}

spec fn is_ascending(steps: [Int]) -> Bool {
  every i in 0..steps.size {
    every j in 0..i { steps[j] < steps[i] }
  }
}

// What has to go out if `step` does, on account of `other`. An earlier entry that's absorbed counts
// too: if it were left queued with its absorber, it might yet run, behind a step that had passed
// it.
spec fn awaited_step(entries: [Entry], fates: [Fate], step: Int, other: Int) -> Int? {
  if not places.goes_after(entries, fates, step, other) { return none }
  match fates[other] {
    :runs => other
    :replaced(by) | :canceled(by) => if other < step
        and 0 <= by < fates.size
        and fates[by] is :runs {
      by
    } else {
      none
    }
    :spent(_) => none
  }
}

spec fn is_awaited(entries: [Entry], fates: [Fate], steps: [Int], at: Int) -> Bool {
  any step in steps {
    step != at and any other in 0..fates.size { awaited_step(entries, fates, step, other) == at }
  }
}

spec fn leave_none_behind(entries: [Entry], fates: [Fate], steps: [Int]) -> Bool {
  every step in steps {
    every other in 0..fates.size {
      if awaited_step(entries, fates, step, other) is some(awaited) { steps.has(awaited) }
    }
  }
}

spec fn are_just_enough(entries: [Entry], fates: [Fate], is_goal: [Bool], steps: [Int]) -> Bool {
  (every at in 0..fates.size {
    if fates[at] is :runs and is_goal[at] { steps.has(at) }
  }) and every at in steps { is_goal[at] or is_awaited(entries, fates, steps, at) }
}
