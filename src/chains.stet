// Works out which entries wait for which, even by way of others. That's the one excuse for handing
// an entry over before one that it must follow.
import bitset { BitSet }
import ./entry { Entry }
import ./ordering

// By position, the entries that each is known to wait for. `Chains {}` knows of none.
pub data Chains { awaited: List<BitSet> = [] }

// Follows the chains of waiting whose middle entries are all marked as links.
pub fn Chains.new(entries: [Entry], is_link: [Bool]) -> Chains {
  require is_link.size == entries.size
  claim result.are_true_of(entries)

  var awaited = List.filled_by(entries.size, at => awaited_directly(entries, at))
  for link in 0..entries.size {
    if not is_link[link] { continue }
    further = copy awaited[link]
    for at in 0..entries.size {
      invariant every i in 0..entries.size { are_ahead_of(entries, i, awaited[i]) }

      if not awaited[at].has(link) { continue }
      prove are_ahead_of(entries, at, further)
      awaited[at].add_all(further)
    }
  }

  Chains { awaited }
}

fn awaited_directly(entries: [Entry], at: Int) -> BitSet {
  require 0 <= at < entries.size
  claim are_ahead_of(entries, at, result)

  var awaited = BitSet.new()
  for other in 0..entries.size {
    if ordering.has_to_wait(entries, at, other) { awaited.add(other) }
  }

  awaited
}

pub fn Chains.hold(self, at: Int, behind: Int) -> Bool {
  @awaited.get(at) is some(awaited) and awaited.has(behind)
}

// Whether the entry follows the other, and has no excuse to go first.
pub fn Chains.must_follow(self, entries: [Entry], at: Int, leader: Int) -> Bool {
  require 0 <= at < entries.size, 0 <= leader < entries.size

  entries[at].follows(entries[leader]) and not @hold(leader, behind: at)
}

pub spec fn Chains.are_true_of(self, entries: [Entry]) -> Bool {
  every at in 0..entries.size {
    every other in 0..entries.size {
      if @hold(at, other) { ordering.is_behind(entries, at, other) }
    }
  }
}

spec fn are_ahead_of(entries: [Entry], at: Int, others: BitSet) -> Bool {
  every other in 0..entries.size {
    if others.has(other) { ordering.is_behind(entries, at, other) }
  }
}
