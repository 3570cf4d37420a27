// Picks one entry to go by itself, where no search has found a step. Something has to go, or the
// device would never get any further.
part of plan

fn plan_for_one(entries: [Entry], step: Int) -> Plan {
  require 0 <= step < entries.size, not entries[step].has_unmet_need()
  proved require waits_for_no_earlier(entries, step)
  claim result.steps == [step] and result.fates == simplify.fates_of(entries[..result.fates.size])
  claim result.is_sound(entries) and result.stalls_for_cause(entries)
  claim if is_unhindered(entries, step) { result.passes_no_leader(entries) }

  first = entries[..step + 1]
  fates = simplify.fates_of(first)
  steps: List<Int> = [step]

  // It would have to wait for any entry that it absorbed.
  prove simplify.is_allowed(first, fates, step)
  prove fates[step] is :runs
  prove every at in 0..step { places.place_of(fates, at) != step }
  prove every at in 0..=step { not places.inherits(entries, fates, step, at) }
  prove are_sound(entries, fates)

  plan_of(entries, fates, steps)
}

// Starts from an entry, and goes back through the earlier ones that have to go before it, to one
// that waits for no earlier entry.
fn first_in_line(entries: [Entry], start: Int) -> Int {
  require 0 <= start < entries.size
  claim 0 <= result <= start and waits_for_no_earlier(entries, result)
  claim result == start
    or any later in result + 1..=start { ordering.waits_for(entries, later, result) }

  var first = start
  for earlier in reverse 0..start {
    invariant earlier <= first <= start

    if ordering.has_to_wait(entries, first, earlier) { first = earlier }
  }

  first
}

// Starts from an entry, and goes on through those that have to go before it, to one that can go by
// itself. Here every entry counts as a link, so no leader leads back to an entry that's been tried.
fn first_unhindered(entries: [Entry], start: Int) -> Int {
  require 0 <= start < entries.size
  claim 0 <= result < entries.size and is_unhindered(entries, result)

  chains = Chains(entries, List.filled(entries.size, true))
  var first = start
  loop {
    first = first_in_line(entries, first)
    first = later_leaders(entries, chains, first).first() else return first
  }
}

spec fn waits_for_no_earlier(entries: [Entry], at: Int) -> Bool {
  every earlier in 0..at { not ordering.waits_for(entries, at, earlier) }
}

// It waits for no earlier entry, and any later one that it follows has to wait for it.
spec fn is_unhindered(entries: [Entry], at: Int) -> Bool {
  waits_for_no_earlier(entries, at) and every later in at + 1..entries.size {
    if entries[at].follows(entries[later]) { ordering.is_behind(entries, later, at) }
  }
}
