// Decides what one check-in does with a batch. The entries are in the order that they were queued.
import ./entry { Entry }
import ./ordering
import ./simplify { Fate }

// There's a fate for each of the first entries, and any others wait for a later check-in. `steps`
// has the positions of those that run, in order.
pub data Plan { fates: List<Fate>, steps: List<Int> }

// `follows` may call for an order that would change the outcome, as when a removal follows a
// backup, which follows a newer install. The plan then stops short of an entry that brings that
// about, just as if the device had checked in before it was queued.
pub fn plan_for(entries: [Entry]) -> Plan {
  claim result.is_sound(entries)
  claim result.fates == simplify.fates_of(entries[..result.fates.size])
  claim entries.is_empty() or not result.fates.is_empty()
  claim if ordering.is_in_order(entries) {
    result.fates.size == entries.size and result.is_oldest_first()
  }

  if plan_for_all(entries) is some(whole) { return whole }

  var plan = plan_for_all(entries[..1]) else panic("no type follows itself")
  var too_many = entries.size
  while plan.fates.size + 1 < too_many {
    invariant plan.is_sound(entries) and plan.fates.size >= 1

    size = (plan.fates.size + too_many) / 2
    if plan_for_all(entries[..size]) is some(longer) { plan = longer } else { too_many = size }
  }

  plan
}

fn plan_for_all(entries: [Entry]) -> Plan? {
  claim if result is some(plan) { plan.fates.size == entries.size and plan.is_sound(entries) }
  claim if result is some(plan) { plan.fates == simplify.fates_of(entries) }
  claim if ordering.is_in_order(entries) { result is some(plan) and plan.is_oldest_first() }

  fates = simplify.fates_of(entries)
  var running = List<Int>()
  for at, fate in fates {
    invariant every done in 0..at {
      if fates[done] is :runs { running.has(done) }
    }

    invariant every done in running { 0 <= done < at and fates[done] is :runs }
    invariant every i in 0..running.size {
      every j in 0..i { running[j] < running[i] }
    }

    if fate is :runs { running.push(at) }
  }

  survivors = running.map(at => copy entries[at])
  prove if ordering.is_in_order(entries) { ordering.is_in_order(survivors) }
  order = try ordering.run_order(survivors)
  steps = order.map(next => running[next])
  prove every next in 0..running.size { steps.has(running[next]) } by { prove order.has(next) }

  prove ordering.keeps_rules(entries, steps)
  prove ordering.passes_only_the_waiting(entries, steps)
  Plan { fates, steps }
}

pub spec fn Plan.is_sound(self, entries: [Entry]) -> Bool {
  @fates.size <= entries.size
    and (every at in 0..@fates.size { simplify.is_allowed(entries, @fates, at) })
    and (every at in 0..@fates.size { simplify.keeps_lifetime(entries, @fates, at) })
    and (every at in 0..@fates.size {
      if @fates[at] is :spent(_) { simplify.has_nothing_to_do(entries, @fates, at) }
    })
    and @lists_those_that_run()
    and ordering.keeps_rules(entries, @steps)
    and ordering.passes_only_the_waiting(entries, @steps)
}

pub spec fn Plan.lists_those_that_run(self) -> Bool {
  (every at in @steps { 0 <= at < @fates.size and @fates[at] is :runs })
    and (every at in 0..@fates.size {
      if @fates[at] is :runs { @steps.has(at) }
    })
    and ordering.has_no_repeats(@steps)
}

pub spec fn Plan.is_oldest_first(self) -> Bool {
  every i in 0..@steps.size {
    every j in 0..i { @steps[j] < @steps[i] }
  }
}
