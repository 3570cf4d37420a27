// Decides what one check-in does with a batch. The entries are in the order that they were queued.
import ./entry { Entry }
import ./ordering
import ./simplify { Fate }

// There's a fate for each of the first entries, and any others wait for a later check-in. `steps`
// has the positions of those that run, in order.
pub data Plan { fates: List<Fate>, steps: List<Int> }

// `follows` may call for an order that would change the outcome, as when a removal follows a
// backup, which follows a newer install. The plan then stops short of an entry that brings that
// about, just as if the device had checked in before it was queued.
pub fn plan_for(entries: [Entry]) -> Plan {
  if plan_for_all(entries) is some(whole) { return whole }

  var plan = plan_for_all(entries[..1]) else panic("no type follows itself")
  var too_many = entries.size
  while plan.fates.size + 1 < too_many {
    size = (plan.fates.size + too_many) / 2
    if plan_for_all(entries[..size]) is some(longer) { plan = longer } else { too_many = size }
  }

  plan
}

fn plan_for_all(entries: [Entry]) -> Plan? {
  fates = simplify.fates_of(entries)
  var running = List<Int>()
  for at, fate in fates {
    if fate is :runs { running.push(at) }
  }

  order = try ordering.run_order(running.map(at => copy entries[at]))
  Plan { fates, steps: order.map(next => running[next]) }
}
