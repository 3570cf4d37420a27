// Decides what one check-in does with a batch. The entries are in the order that they were queued.
// A search's *goals* are the entries that it tries to hand over for their own sake.
part leaders

import bitset { BitSet }
import ./chains { Chains }
import ./entry { Entry }
import ./ordering
import ./places
import ./simplify { Fate }
import ./stalls

// There's a fate for each of the first entries, and any others wait for a later check-in. `steps`
// has the positions of those that go out now, in order. One that runs but isn't among them stays
// queued, and so do those that it absorbs. The `stalled` undos can't vanish until some need is met
// or some absorber goes out, so they stay queued too, with those that they cancel.
pub data Plan { fates: List<Fate>, steps: List<Int>, stalled: List<Int> = [] }

// Whether the entry is delivered or absorbed by this plan.
pub fn Plan.settles(self, at: Int) -> Bool {
  require 0 <= at < @fates.size

  // An absorbed entry stays queued only while its absorber does.
  claim match @fates[at] {
    :runs => result == @steps.has(at)
    :replaced(by) | :canceled(by) => result
      == if @fates.get(by) is some(:runs) { @steps.has(by) } else { not @stalled.has(by) }
    :spent(_) => result != @stalled.has(at)
  }

  if settling_step(@fates, at) is some(step) { return @steps.has(step) }
  undo = if @fates[at] is :replaced(by) | :canceled(by) { by } else { at }
  not @stalled.has(undo)
}

// The step whose handover settles this entry: itself, or the one that replaces or cancels it.
// There's none if it vanishes. For the order of the steps, see `places.place_of`.
fn settling_step(fates: [Fate], at: Int) -> Int? {
  require 0 <= at < fates.size

  match fates[at] {
    :runs => at
    :replaced(by) | :canceled(by) => if fates.get(by) is some(:runs) { by } else { none }
    :spent(_) => none
  }
}

// The stages of a plan. It goes as far through the batch as it can, but a step that would leave one
// of its leaders queued stays queued too, unless that leader has to wait for it.
pub fn plan_for(entries: [Entry]) -> Plan {
  claim result.is_sound(entries)
  claim result.passes_no_leader(entries)
  claim result.keeps_places(entries) by { sound_plans_keep_places(entries, result) }
  claim result.fates == simplify.fates_of(entries[..result.fates.size])
  claim not result.steps.is_empty() or result.settles_all(entries)
  claim result.stalls_for_cause(entries)
  claim if places.all_leaders_come_first(entries, simplify.fates_of(entries))
      and no_need_is_unmet(entries, entries.size) {
    result.settles_all(entries)
  }

  // Stages 3 to 5 don't change a plan that leaves no leader queued.
  claim if after_stage_2(entries).leaves_no_leader(entries) { result == after_stage_2(entries) }

  // 1. Shorten the whole batch. What's left of it are the goals.
  fates = simplify.fates_of(entries)
  is_goal = goals_of(entries, fates)

  // 2. Put as many of them in order as needs and conflicts allow.
  furthest = furthest_plan(entries, fates, is_goal)

  // 3. Hold back the steps that would leave a leader queued. Most plans have none, even without the
  // excuses that the chains give, which are slow to work out.
  if early_steps(entries, furthest, Chains {}).is_empty() { return furthest }
  chains = Chains(entries, may_still_run(entries, fates))
  if without_early_steps(entries, chains, furthest, is_goal) is some(plan) { return plan }

  // 4. If that holds back every step, go on past them to a leader.
  is_on_the_way = way_to_a_leader(entries, chains, is_goal)
  if plan_up_to_last(entries, is_on_the_way) is some(further)
      and without_early_steps(entries, chains, further, is_on_the_way) is some(plan) {
    return plan
  }

  // 5. If that finds none either, send one entry by itself.
  plan_for_one(entries, first_unhindered(entries, is_on_the_way.find(true) else furthest.steps[0]))
}

spec fn after_stage_2(entries: [Entry]) -> Plan {
  fates = simplify.fates_of(entries)
  furthest_plan(entries, fates, goals_of(entries, fates))
}

fn goals_of(entries: [Entry], fates: [Fate]) -> List<Bool> {
  require fates.size == entries.size

  List.filled_by(fates.size, at => counts_as_step(entries[at], fates[at]))
}

// `follows` may call for an order that would change the outcome, as when a removal follows a
// backup, which follows a newer install. The plan then stops short of an entry that brings that
// about, as if the device had checked in before it was queued. But what the rest of the batch would
// absorb stays queued, unless a step waits for it.
fn furthest_plan(entries: [Entry], fates: [Fate], is_goal: [Bool]) -> Plan {
  require fates.size == entries.size, is_goal.size == entries.size
  proved require are_sound(entries, fates)
  proved require every at in 0..fates.size { is_goal[at] == counts_as_step(entries[at], fates[at]) }
  claim result.is_sound(entries)
  claim result.fates == fates or result.fates == simplify.fates_of(entries[..result.fates.size])
  claim not result.steps.is_empty() or result.settles_all(entries)
  claim result.stalls_for_cause(entries)
  claim if places.all_leaders_come_first(entries, fates)
      and no_need_is_unmet(entries, entries.size) {
    result.settles_all(entries)
  }

  // What would survive the whole batch goes out, unless a need is unmet. Anything else goes only
  // for another's sake.
  claim every at in 0..result.fates.size {
    if result.fates[at] is :runs
        and fates[at] is :runs
        and no_need_is_unmet(entries, result.fates.size) {
      result.steps.has(at)
    }
  }

  claim every at in result.steps {
    fates[at] is :runs
      or is_awaited(entries, result.fates, result.steps, at)
      or is_first_in_line(entries, fates, at)
  }

  if plan_with(entries, fates, is_goal) is some(whole) { return whole }
  if longest_plan(entries, is_goal, 0, entries.size) is some(plan) { return plan }

  // No survivor can go yet, so an entry that holds up the oldest one is sent ahead.
  survivor =
    fates.find_where(fate => fate is :runs) else panic("a batch with no survivor has a plan")
  first = first_in_line(entries, survivor)
  with_first = List.filled_by(entries.size, at => is_goal[at] or at == first)
  longest_plan(entries, with_first, first + 1, entries.size) else plan_for_one(entries, first)
}

// Starts from an entry, and goes back through the earlier ones that have to go before it, to one
// that waits for no earlier entry.
fn first_in_line(entries: [Entry], start: Int) -> Int {
  require 0 <= start < entries.size
  claim 0 <= result <= start and waits_for_no_earlier(entries, result)
  claim result == start
    or any later in result + 1..=start { ordering.waits_for(entries, later, result) }

  var first = start
  for earlier in reverse 0..start {
    invariant earlier <= first <= start

    if ordering.has_to_wait(entries, first, earlier) { first = earlier }
  }

  first
}

// Looks for where to stop, after more than `from` entries and fewer than `to`. Returns none if it
// finds no steps.
fn longest_plan(entries: [Entry], is_goal: [Bool], from: Int, to: Int) -> Plan? {
  require is_goal.size == entries.size, 0 <= from, to <= entries.size
  claim if result is some(plan) { not plan.steps.is_empty() and plan.is_for(entries, is_goal) }

  claim if result is some(plan) { plan.fates == simplify.fates_of(entries[..plan.fates.size]) }

  var longest: Plan? = none, enough = from, too_many = to
  while enough + 1 < too_many {
    size = (enough + too_many) / 2
    if plan_for_first(entries, size, is_goal) is some(plan) {
      enough = size
      if not plan.steps.is_empty() { longest = plan }
    } else {
      too_many = size
    }
  }

  longest
}

fn plan_for_first(entries: [Entry], size: Int, is_goal: [Bool]) -> Plan? {
  require 0 <= size <= entries.size, is_goal.size == entries.size
  claim if result is some(plan) { plan.fates.size == size and plan.is_for(entries, is_goal) }
  claim if result is some(plan) { plan.fates == simplify.fates_of(entries[..size]) }

  plan_with(entries, simplify.fates_of(entries[..size]), is_goal)
}

// Hands over the goals among the entries that have these fates, as far as needs allow. Returns none
// if those steps have no order, or can't go without one that has to wait.
fn plan_with(entries: [Entry], fates: [Fate], is_goal: [Bool]) -> Plan? {
  require fates.size <= entries.size, is_goal.size == entries.size
  proved require are_sound(entries, fates)
  claim if result is some(plan) { plan.fates == fates and plan.is_for(entries, is_goal) }
  claim if places.all_leaders_come_first(entries, fates)
      and no_need_is_unmet(entries, fates.size)
      and (every at in 0..fates.size { is_goal[at] or fates[at] is not :runs }) {
    result is not none
  }

  steps = if has_an_unmet_need(entries[..fates.size]) {
    try steps_before_unmet_need(entries, fates, is_goal)
  } else {
    try steps_in_order(entries, fates, is_goal)
  }

  // The steps bring along all that they wait for, but for a stalled undo and what it cancels.
  plan = plan_of(entries, fates, steps)
  if plan.stalled.is_empty() or not passes_any_it_waits_for(entries, plan) { plan } else { none }
}

// Lines the goals up, and ends the handover before the first with an unmet need. Returns none if
// that leaves no step, or if one has to go after an entry from there on.
fn steps_before_unmet_need(entries: [Entry], fates: [Fate], is_goal: [Bool]) -> List<Int>? {
  require fates.size <= entries.size, is_goal.size == entries.size
  claim if result is some(steps) {
    not steps.is_empty()
      and (every at in steps { 0 <= at < fates.size and fates[at] is :runs })
      and (every at in steps { not entries[at].has_unmet_need() })
      and (every at in steps { is_goal[at] or is_awaited(entries, fates, steps, at) })
      and leave_none_behind(entries, fates, steps)
      and are_in_order(entries, fates, steps)
  }

  claim if result is some(steps) and places.all_leaders_come_first(entries, fates) {
    is_ascending(steps)
  }

  as_lined_up = List.filled_by(fates.size, at => {
    if counts_as_step(entries[at], fates[at]) { Fate.runs } else { fates[at] }
  })

  line = try steps_in_order(entries, as_lined_up, is_goal)
  ready = line[..line.find_where(at => entries[at].has_unmet_need()) else line.size]

  // What was to go only for the sake of the steps from there on stays queued with them.
  is_still_goal = List.filled_by(entries.size, at => is_goal[at] and ready.has(at))
  steps = try steps_in_order(entries, fates, is_still_goal)
  if steps.is_empty() or not steps.all(at => ready.has(at)) { none } else { steps }
}

// The plan that hands these steps over. An entry that stays queued for a need or an absorber may
// yet be skipped or withdrawn, so the undos that count on one are stalled.
fn plan_of(entries: [Entry], fates: [Fate], steps: [Int]) -> Plan {
  require fates.size <= entries.size
  claim result.fates == fates and result.steps == steps and result.stalls_for_cause(entries)
  claim every undo in 0..fates.size {
    stalls.is_stalled_if_a_need_is_unmet(entries, fates, result.stalled, undo)
  }

  covered = entries[..fates.size]
  if has_an_unmet_need(covered) or leaves_an_absorber(fates, steps) {
    Plan { fates, steps, stalled: stalls.stalled_undos(covered, fates, steps) }
  } else {
    Plan { fates, steps }
  }
}

fn has_an_unmet_need(entries: [Entry]) -> Bool { entries.any(it => it.has_unmet_need()) }

fn leaves_an_absorber(fates: [Fate], steps: [Int]) -> Bool {
  claim result != absorbers_all_go(fates, steps)

  fates.any(fate => {
    fate is :replaced(by) | :canceled(by) and fates.get(by) is some(:runs) and not steps.has(by)
  })
}

// Whether a step would pass an earlier entry that it waits for, and leave it queued.
fn passes_any_it_waits_for(entries: [Entry], plan: Plan) -> Bool {
  require plan.fates.size <= entries.size
  proved require plan.lists_some_that_run()
  claim result or plan.passes_none_it_waits_for(entries)

  for at in 0..plan.fates.size {
    if not plan.settles(at)
        and plan.steps.any(step => at < step and ordering.has_to_wait(entries, step, at)) {
      return true
    }
  }

  false
}

// Whether the entry counts as a step. An undo with an unmet need does, since it can't vanish yet.
fn counts_as_step(entry: Entry, fate: Fate) -> Bool {
  fate is :runs or (fate is :spent(_) and entry.has_unmet_need())
}

// Returns the goals that run and any others that those wait for, unless they have no
// order.
fn steps_in_order(entries: [Entry], fates: [Fate], is_goal: [Bool]) -> List<Int>? {
  require fates.size <= entries.size, is_goal.size == entries.size
  claim if result is some(steps) {
    (every at in steps { 0 <= at < fates.size and fates[at] is :runs })
      and are_just_enough(entries, fates, is_goal, steps)
      and leave_none_behind(entries, fates, steps)
      and are_in_order(entries, fates, steps)
  }

  claim if places.all_leaders_come_first(entries, fates) {
    result is some(steps) and is_ascending(steps)
  }

  inherited = places.inherited_leaders(entries, fates)
  going = steps_to_go(entries, fates, inherited, is_goal)
  blockers = going.map(at => blockers_of(entries, inherited[at], at, going))
  prove every i in 0..going.size {
    every j in 0..going.size {
      blockers[i].has(j) == places.goes_after(entries, fates, going[i], going[j])
    }
  }

  prove ordering.are_in_range(blockers)
  prove if places.all_leaders_come_first(entries, fates) { ordering.are_all_earlier(blockers) } by {
    prove every i in 0..going.size {
      every j in i..going.size { not blockers[i].has(j) }
    }
  }

  order = try ordering.run_order(blockers)
  steps = order.map(next => going[next])
  prove every next in 0..going.size { steps.has(going[next]) } by { prove order.has(next) }
  prove every at: Int { steps.has(at) == going.has(at) }
  steps
}

// Returns where in `going` the entries are that this one has to go after.
fn blockers_of(entries: [Entry], inherited: BitSet, at: Int, going: [Int]) -> List<Int> {
  claim every next: Int {
    result.has(next)
      == (0 <= next < going.size
        and (inherited.has(going[next]) or ordering.waits_for(entries, at, going[next])))
  }

  var found = List<Int>()
  for next, other in going {
    if inherited.has(other) or ordering.has_to_wait(entries, at, other) { found.push(next) }
  }

  found
}

// Returns the goals that run, and any others that those wait for, oldest first.
fn steps_to_go(entries: [Entry], fates: [Fate], inherited: [BitSet], is_goal: [Bool]) -> List<Int> {
  require fates.size <= entries.size, is_goal.size == entries.size
  proved require places.are_inherited(entries, fates, inherited)
  claim every at in result { 0 <= at < fates.size and fates[at] is :runs }
  claim are_just_enough(entries, fates, is_goal, result)
  claim leave_none_behind(entries, fates, result)
  claim every i in 0..result.size {
    every j in 0..i { result[j] < result[i] }
  }

  var goes = List.filled_by(fates.size, at => fates[at] is :runs and is_goal[at])
  var found = positions_of(goes), done = 0
  while done < found.size {
    invariant goes.size == fates.size and 0 <= done <= found.size
    invariant every at in found { 0 <= at < fates.size and fates[at] is :runs }
    invariant every at in 0..fates.size { goes[at] == found.has(at) }
    invariant are_just_enough(entries, fates, is_goal, found)
    invariant every i in 0..done {
      every other in 0..fates.size {
        if awaited_step(entries, fates, found[i], other) is some(awaited) { goes[awaited] }
      }
    }

    step = found[done]
    for other in 0..fates.size {
      invariant every at in found { 0 <= at < fates.size and fates[at] is :runs }
      invariant every at in 0..fates.size { goes[at] == found.has(at) }
      invariant every i in 0..=done {
        every seen in 0..(if i < done { fates.size } else { other }) {
          if awaited_step(entries, fates, found[i], seen) is some(awaited) { goes[awaited] }
        }
      }

      awaited = settling_step(fates, other) else continue
      if not goes[awaited]
          and (awaited == other or other < step)
          and (inherited[step].has(other) or ordering.has_to_wait(entries, step, other)) {
        goes[awaited] = true
        found.push(awaited)
      }
    }

    done += 1
  }

  going = positions_of(goes)
  prove every at: Int { going.has(at) == found.has(at) }
  going
}

fn positions_of(marks: [Bool]) -> List<Int> {
  claim every at in result { 0 <= at < marks.size and marks[at] }
  claim every at in 0..marks.size {
    if marks[at] { result.has(at) }
  }

  claim every i in 0..result.size {
    every j in 0..i { result[j] < result[i] }
  }

  var positions = List<Int>()
  for at, is_marked in marks {
    if is_marked { positions.push(at) }
  }

  positions
}

pub spec fn Plan.is_sound(self, entries: [Entry]) -> Bool {
  are_sound(entries, @fates)
    and @lists_some_that_run()
    and leave_none_behind(entries, @fates, @steps)
    and @passes_none_it_waits_for(entries)
    and are_in_order(entries, @fates, @steps)
    and (if places.all_leaders_come_first(entries, @fates) { is_ascending(@steps) } else { true })
    and (every at in @steps { not entries[at].has_unmet_need() })
    and every undo in 0..@fates.size {
      stalls.is_stalled_if_a_need_is_unmet(entries, @fates, @stalled, undo)
    }
}

spec fn Plan.passes_none_it_waits_for(self, entries: [Entry]) -> Bool {
  every at in 0..@fates.size {
    @settles(at) or every step in @steps { step <= at or not ordering.waits_for(entries, step, at) }
  }
}

// None comes before one that it has to go after. Otherwise they keep the order that they were
// queued in: a step is passed by a later one only while it's still waiting for another.
spec fn are_in_order(entries: [Entry], fates: [Fate], steps: [Int]) -> Bool {
  ordering.has_no_repeats(steps)
    and (every i in 0..steps.size {
      every j in 0..i { not places.goes_after(entries, fates, steps[j], steps[i]) }
    })
    and every i in 0..steps.size {
      every j in 0..i {
        if steps[j] > steps[i] {
          any k in j..i { places.goes_after(entries, fates, steps[i], steps[k]) }
        }
      }
    }
}

// None of the first entries has an unmet need.
spec fn no_need_is_unmet(entries: [Entry], count: Int) -> Bool {
  every at in 0..count { not entries[at].has_unmet_need() }
}

// Each entry that runs and absorbs another is among the steps.
spec fn absorbers_all_go(fates: [Fate], steps: [Int]) -> Bool {
  every fate in fates {
    if fate is :replaced(by) | :canceled(by) and fates.get(by) is some(:runs) { steps.has(by) }
  }
}

// No undo is kept from vanishing unless a need is unmet, or an absorber stays queued.
spec fn Plan.stalls_for_cause(self, entries: [Entry]) -> Bool {
  @stalled.is_empty()
    or not (no_need_is_unmet(entries, @fates.size) and absorbers_all_go(@fates, @steps))
}

spec fn Plan.is_for(self, entries: [Entry], is_goal: [Bool]) -> Bool {
  @is_sound(entries)
    and if no_need_is_unmet(entries, @fates.size) {
      are_just_enough(entries, @fates, is_goal, @steps)
        and (@stalled.is_empty() or not absorbers_all_go(@fates, @steps))
    } else {
      not @steps.is_empty()
        and every at in @steps { is_goal[at] or is_awaited(entries, @fates, @steps, at) }
    }
}

spec fn are_sound(entries: [Entry], fates: [Fate]) -> Bool {
  fates.size <= entries.size
    and (every at in 0..fates.size { simplify.is_allowed(entries, fates, at) })
    and (every at in 0..fates.size { simplify.keeps_lifetime(entries, fates, at) })
    and every at in 0..fates.size {
      if fates[at] is :spent(_) { simplify.has_nothing_to_do(entries, fates, at) }
    }
}

pub spec fn Plan.lists_some_that_run(self) -> Bool {
  (every at in @steps { 0 <= at < @fates.size and @fates[at] is :runs })
    and ordering.has_no_repeats(@steps)
}

pub spec fn Plan.settles_all(self, entries: [Entry]) -> Bool {
  @fates.size == entries.size and @stalled.is_empty() and every at in 0..@fates.size {
    if @fates[at] is :runs { @steps.has(at) }
  }
}

// What has to go out if `step` does, on account of `other`. An earlier entry that's absorbed counts
// too: if it were left queued with its absorber, it might yet run, behind a step that had passed
// it.
spec fn awaited_step(entries: [Entry], fates: [Fate], step: Int, other: Int) -> Int? {
  if not places.goes_after(entries, fates, step, other) { return none }
  match fates[other] {
    :runs => other
    :replaced(by) | :canceled(by) => if other < step
        and 0 <= by < fates.size
        and fates[by] is :runs {
      by
    } else {
      none
    }
    :spent(_) => none
  }
}

spec fn is_awaited(entries: [Entry], fates: [Fate], steps: [Int], at: Int) -> Bool {
  any step in steps {
    step != at and any other in 0..fates.size { awaited_step(entries, fates, step, other) == at }
  }
}

// It's no later than the oldest survivor, and waits for no earlier entry. Unless it's that
// survivor, one that's no later than that waits for it.
spec fn is_first_in_line(entries: [Entry], fates: [Fate], at: Int) -> Bool {
  waits_for_no_earlier(entries, at) and any later in at..fates.size {
    (if later == at { fates[at] is :runs } else { ordering.waits_for(entries, later, at) })
      and every earlier in 0..later { fates[earlier] is not :runs }
  }
}

spec fn waits_for_no_earlier(entries: [Entry], at: Int) -> Bool {
  every earlier in 0..at { not ordering.waits_for(entries, at, earlier) }
}

spec fn leave_none_behind(entries: [Entry], fates: [Fate], steps: [Int]) -> Bool {
  every step in steps {
    every other in 0..fates.size {
      if awaited_step(entries, fates, step, other) is some(awaited) { steps.has(awaited) }
    }
  }
}

spec fn are_just_enough(entries: [Entry], fates: [Fate], is_goal: [Bool], steps: [Int]) -> Bool {
  (every at in 0..fates.size {
    if fates[at] is :runs and is_goal[at] { steps.has(at) }
  }) and every at in steps { is_goal[at] or is_awaited(entries, fates, steps, at) }
}

spec fn is_ascending(steps: [Int]) -> Bool {
  every i in 0..steps.size {
    every j in 0..i { steps[j] < steps[i] }
  }
}
