// Searches for how far into a batch a plan can go.
part of plan

// `follows` may call for an order that would change the outcome, as when a removal follows a
// backup, which follows a newer install. The plan then stops short of an entry that brings that
// about, as if the device had checked in before it was queued. But what the rest of the batch would
// absorb stays queued, unless a step waits for it.
fn furthest_plan(entries: [Entry], fates: [Fate], is_goal: [Bool]) -> Plan {
  require fates.size == entries.size, is_goal.size == entries.size
  proved require are_sound(entries, fates)
  proved require every at in 0..fates.size { is_goal[at] == counts_as_step(entries[at], fates[at]) }
  claim result.is_sound(entries)
  claim result.fates == fates or result.fates == simplify.fates_of(entries[..result.fates.size])
  claim not result.steps.is_empty() or result.settles_all(entries)
  claim result.stalls_for_cause(entries)
  claim if places.all_leaders_come_first(entries, fates)
      and no_need_is_unmet(entries, entries.size) {
    result.settles_all(entries)
  }

  // What would survive the whole batch goes out, unless a need is unmet. Anything else goes only
  // for another's sake.
  claim every at in 0..result.fates.size {
    if result.fates[at] is :runs
        and fates[at] is :runs
        and no_need_is_unmet(entries, result.fates.size) {
      result.steps.has(at)
    }
  }

  claim every at in result.steps {
    fates[at] is :runs
      or is_awaited(entries, result.fates, result.steps, at)
      or is_first_in_line(entries, fates, at)
  }

  if plan_with(entries, fates, is_goal) is some(whole) { return whole }
  if longest_plan(entries, is_goal, 0, entries.size) is some(plan) { return plan }

  // No survivor can go yet, so an entry that holds up the oldest one is sent ahead.
  survivor =
    fates.find_where(fate => fate is :runs) else panic("a batch with no survivor has a plan")
  first = first_in_line(entries, survivor)
  with_first = List.filled_by(entries.size, at => is_goal[at] or at == first)
  longest_plan(entries, with_first, first + 1, entries.size) else plan_for_one(entries, first)
}

// Stops after the last of the goals, or sooner if it has to.
fn plan_up_to_last(entries: [Entry], is_goal: [Bool]) -> Plan? {
  require is_goal.size == entries.size
  claim if result is some(plan) { plan.is_sound(entries) and plan.stalls_for_cause(entries) }
  claim if result is some(plan) { plan.fates == simplify.fates_of(entries[..plan.fates.size]) }

  size = (try is_goal.find_last_where(it => it)) + 1
  plan_for_first(entries, size, is_goal) else longest_plan(entries, is_goal, 0, size)
}

// Looks for where to stop, after more than `from` entries and fewer than `to`. Returns none if it
// finds no steps.
fn longest_plan(entries: [Entry], is_goal: [Bool], from: Int, to: Int) -> Plan? {
  require is_goal.size == entries.size, 0 <= from, to <= entries.size
  claim if result is some(plan) { not plan.steps.is_empty() and plan.is_for(entries, is_goal) }
  claim if result is some(plan) { plan.fates == simplify.fates_of(entries[..plan.fates.size]) }

  var longest: Plan? = none, enough = from, too_many = to
  while enough + 1 < too_many {
    size = (enough + too_many) / 2
    if plan_for_first(entries, size, is_goal) is some(plan) {
      enough = size
      if not plan.steps.is_empty() { longest = plan }
    } else {
      too_many = size
    }
  }

  longest
}

fn plan_for_first(entries: [Entry], size: Int, is_goal: [Bool]) -> Plan? {
  require 0 <= size <= entries.size, is_goal.size == entries.size
  claim if result is some(plan) { plan.fates.size == size and plan.is_for(entries, is_goal) }
  claim if result is some(plan) { plan.fates == simplify.fates_of(entries[..size]) }

  plan_with(entries, simplify.fates_of(entries[..size]), is_goal)
}

// It's no later than the oldest survivor, and waits for no earlier entry. Unless it's that
// survivor, one that's no later than that waits for it.
spec fn is_first_in_line(entries: [Entry], fates: [Fate], at: Int) -> Bool {
  waits_for_no_earlier(entries, at) and any later in at..fates.size {
    (if later == at { fates[at] is :runs } else { ordering.waits_for(entries, later, at) })
      and every earlier in 0..later { fates[earlier] is not :runs }
  }
}
