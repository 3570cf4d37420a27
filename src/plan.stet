// Decides what one check-in does with a batch. The entries are in the order that they were queued,
// and `plan_for` sets out the stages.
//
// - The *goals* are the entries that a plan tries to hand over for their own sake. Any other goes
//   only if a step waits for it. At first they're the whole batch's survivors, and a later stage
//   may try again with others.
// - A plan's *stop* is how far into the batch it looks. stops.stet searches for that.
// - For one stop and one set of goals, steps.stet says which entries go, and in what order.
// - An entry's *leaders* are those that it must follow. leaders.stet keeps it from passing them.
// - Where no search finds a step, last_resort.stet picks one.
part stops, steps, leaders, last_resort

import bitset { BitSet }
import ./chains { Chains }
import ./entry { Entry }
import ./ordering
import ./places
import ./simplify { Fate }
import ./stalls

// There's a fate for each of the first entries, and any others wait for a later check-in. `steps`
// has the positions of those that go out now, in order. One that runs but isn't among them stays
// queued, and so do those that it absorbs. The `stalled` undos can't vanish until some need is met
// or some absorber goes out, so they stay queued too, with those that they cancel.
pub data Plan { fates: List<Fate>, steps: List<Int>, stalled: List<Int> = [] }

// Whether the entry is delivered or absorbed by this plan.
pub fn Plan.settles(self, at: Int) -> Bool {
  require 0 <= at < @fates.size

  // An absorbed entry stays queued only while its absorber does.
  claim match @fates[at] {
    :runs => result == @steps.has(at)
    :replaced(by) | :canceled(by) => result
      == if @fates.get(by) is some(:runs) { @steps.has(by) } else { not @stalled.has(by) }
    :spent(_) => result != @stalled.has(at)
  }

  if settling_step(@fates, at) is some(step) { return @steps.has(step) }
  undo = if @fates[at] is :replaced(by) | :canceled(by) { by } else { at }
  not @stalled.has(undo)
}

// The step whose handover settles this entry: itself, or the one that replaces or cancels it.
// There's none if it vanishes. For the order of the steps, see `places.place_of`.
fn settling_step(fates: [Fate], at: Int) -> Int? {
  require 0 <= at < fates.size

  match fates[at] {
    :runs => at
    :replaced(by) | :canceled(by) => if fates.get(by) is some(:runs) { by } else { none }
    :spent(_) => none
  }
}

// The stages of a plan. It goes as far through the batch as it can, but a step that would leave one
// of its leaders queued stays queued too, unless that leader has to wait for it.
pub fn plan_for(entries: [Entry]) -> Plan {
  claim result.is_sound(entries)
  claim result.passes_no_leader(entries)
  claim result.keeps_places(entries) by { sound_plans_keep_places(entries, result) }
  claim result.fates == simplify.fates_of(entries[..result.fates.size])
  claim not result.steps.is_empty() or result.settles_all(entries)
  claim result.stalls_for_cause(entries)
  claim if places.all_leaders_come_first(entries, simplify.fates_of(entries))
      and no_need_is_unmet(entries, entries.size) {
    result.settles_all(entries)
  }

  // Stages 3 to 5 don't change a plan that leaves no leader queued.
  claim if after_stage_2(entries).leaves_no_leader(entries) { result == after_stage_2(entries) }

  // 1. Shorten the whole batch. What's left of it are the goals.
  fates = simplify.fates_of(entries)
  is_goal = goals_of(entries, fates)

  // 2. Put as many of them in order as needs and conflicts allow.
  furthest = furthest_plan(entries, fates, is_goal)

  // 3. Hold back the steps that would leave a leader queued. Most plans have none, even without the
  // excuses that the chains give, which are slow to work out.
  if early_steps(entries, furthest, Chains {}).is_empty() { return furthest }
  chains = Chains(entries, may_still_run(entries, fates))
  if without_early_steps(entries, chains, furthest, is_goal) is some(plan) { return plan }

  // 4. If that holds back every step, go on past them to a leader.
  is_on_the_way = way_to_a_leader(entries, chains, is_goal)
  if plan_up_to_last(entries, is_on_the_way) is some(further)
      and without_early_steps(entries, chains, further, is_on_the_way) is some(plan) {
    return plan
  }

  // 5. If that finds none either, send one entry by itself.
  plan_for_one(entries, first_unhindered(entries, is_on_the_way.find(true) else furthest.steps[0]))
}

fn goals_of(entries: [Entry], fates: [Fate]) -> List<Bool> {
  require fates.size == entries.size

  List.filled_by(fates.size, at => counts_as_step(entries[at], fates[at]))
}

// Whether the entry counts as a step. An undo with an unmet need does, since it can't vanish yet.
fn counts_as_step(entry: Entry, fate: Fate) -> Bool {
  fate is :runs or (fate is :spent(_) and entry.has_unmet_need())
}

fn positions_of(marks: [Bool]) -> List<Int> {
  claim every at in result { 0 <= at < marks.size and marks[at] }
  claim every at in 0..marks.size {
    if marks[at] { result.has(at) }
  }

  claim every i in 0..result.size {
    every j in 0..i { result[j] < result[i] }
  }

  var positions = List<Int>()
  for at, is_marked in marks {
    if is_marked { positions.push(at) }
  }

  positions
}

spec fn after_stage_2(entries: [Entry]) -> Plan {
  fates = simplify.fates_of(entries)
  furthest_plan(entries, fates, goals_of(entries, fates))
}

pub spec fn Plan.is_sound(self, entries: [Entry]) -> Bool {
  are_sound(entries, @fates)
    and @lists_some_that_run()
    and leave_none_behind(entries, @fates, @steps)
    and @passes_none_it_waits_for(entries)
    and are_in_order(entries, @fates, @steps)
    and (if places.all_leaders_come_first(entries, @fates) { is_ascending(@steps) } else { true })
    and (every at in @steps { not entries[at].has_unmet_need() })
    and every undo in 0..@fates.size {
      stalls.is_stalled_if_a_need_is_unmet(entries, @fates, @stalled, undo)
    }
}

spec fn are_sound(entries: [Entry], fates: [Fate]) -> Bool {
  fates.size <= entries.size
    and (every at in 0..fates.size { simplify.is_allowed(entries, fates, at) })
    and (every at in 0..fates.size { simplify.keeps_lifetime(entries, fates, at) })
    and every at in 0..fates.size {
      if fates[at] is :spent(_) { simplify.has_nothing_to_do(entries, fates, at) }
    }
}

pub spec fn Plan.lists_some_that_run(self) -> Bool {
  (every at in @steps { 0 <= at < @fates.size and @fates[at] is :runs })
    and ordering.has_no_repeats(@steps)
}

spec fn Plan.passes_none_it_waits_for(self, entries: [Entry]) -> Bool {
  every at in 0..@fates.size {
    @settles(at) or every step in @steps { step <= at or not ordering.waits_for(entries, step, at) }
  }
}

pub spec fn Plan.settles_all(self, entries: [Entry]) -> Bool {
  @fates.size == entries.size and @stalled.is_empty() and every at in 0..@fates.size {
    if @fates[at] is :runs { @steps.has(at) }
  }
}

// No undo is kept from vanishing unless a need is unmet, or an absorber stays queued.
spec fn Plan.stalls_for_cause(self, entries: [Entry]) -> Bool {
  @stalled.is_empty()
    or not (no_need_is_unmet(entries, @fates.size) and absorbers_all_go(@fates, @steps))
}

// None of the first entries has an unmet need.
spec fn no_need_is_unmet(entries: [Entry], count: Int) -> Bool {
  every at in 0..count { not entries[at].has_unmet_need() }
}

// Each entry that runs and absorbs another is among the steps.
spec fn absorbers_all_go(fates: [Fate], steps: [Int]) -> Bool {
  every fate in fates {
    if fate is :replaced(by) | :canceled(by) and fates.get(by) is some(:runs) { steps.has(by) }
  }
}
