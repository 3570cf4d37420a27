// A queued command as the rules see it, and how the rules relate two of them.
import bitset { BitSet }
import ./command_type { Scope, Verb }
import ./numbering { Numbering }
import ./places
import ./rulebook { Relations, Rulebook, Scopes }

// A check-in compares every pair of entries, so their types and targets are numbers and not text.
// The numbers mean something only among the entries from one call of `entries_of`.
pub type Entry {
  pub readonly position: Size,
  type_number: Size,
  target_number: Size,
  relations: Frozen<Relations>,
  pub readonly expires_at: Moment?,
  // Whether a queued command needs this one, from either side of a barrier.
  pub readonly is_needed: Bool,
  // By position, whether this one needs that earlier entry, even by way of others. It's empty if
  // all of its needs are met.
  needed: Frozen<List<Bool>>,
  // The later entries that it may have to go after, if it takes another's place (see places.stet).
  pub readonly inheritable_leaders: BitSet = BitSet.new(),
  // Whether the device has ever been handed a command that this one undoes. It's looked up only if
  // this one cancels an earlier entry.
  pub undoes_delivered: Bool = false,
}

pub data Described {
  type_name: Text,
  target: Text,
  expires_at: Moment?,
  is_needed: Bool = false,
  unmet_needs: List<Int> = [],  // the positions of earlier commands
}

pub fn entries_of(commands: [Described], book: Rulebook) -> List<Entry> {
  claim result.size == commands.size

  // The entries relate just as the definitions say that their commands do.
  claim every a in 0..commands.size {
    every b in 0..commands.size {
      result[a].replaces(result[b]) == says(book, commands[a], :replaces, commands[b])
        and result[a].cancels(result[b]) == says(book, commands[a], :cancels, commands[b])
        and result[a].follows(result[b])
          == (says(book, commands[a], :follows, commands[b]) and not result[b].needs(result[a]))
    }
  }

  claim every at in 0..commands.size { result[at].has_rules_of(commands[at].type_name, book) }
  claim every at in 0..commands.size {
    result[at].expires_at == commands[at].expires_at
      and result[at].is_needed == commands[at].is_needed
      and result[at].has_unmet_need() != commands[at].unmet_needs.is_empty()
  }

  var known = Map<Text, Frozen<Relations>>(), targets = Numbering(), entries = List<Entry>()
  for at, Described { type_name, target, expires_at, is_needed, unmet_needs } in commands {
    invariant entries.size == at
    invariant every name, relations in known { book.is_defined_as(name, relations) }
    invariant every done in 0..at { entries[done].is_for(commands[done], book, targets) }

    relations = known.get_or_insert_by(type_name, () => Frozen.of(book.relations_of(type_name)))
    type_number = book.number_of(type_name)
    needed = Frozen.of(needed_by(entries, unmet_needs))
    entries.push(Entry {
      position: at,
      type_number,
      target_number: targets.add(target),
      relations,
      expires_at,
      is_needed,
      needed,
    })
  }

  for at, leaders in take places.inheritable_leaders(entries) {
    entries[at].inheritable_leaders = leaders
  }

  entries
}

// Marks these of the earlier entries, and all that they need in turn.
fn needed_by(earlier: [Entry], unmet_needs: [Int]) -> List<Bool> {
  claim result.is_empty() == unmet_needs.is_empty()

  if unmet_needs.is_empty() { return [] }
  var needed = List.filled(earlier.size, false)
  for need in unmet_needs {
    needed[need] = true
    for at, is_needed in earlier[need].needed {
      if is_needed { needed[at] = true }
    }
  }

  needed
}

fn Entry.matches(self, scopes: Scopes, other: Entry) -> Bool {
  some(some(scope)) = scopes.get(other.type_number) else return false
  scope is :any_target or @target_number == other.target_number
}

pub fn Entry.replaces(self, other: Entry) -> Bool { @matches(@relations.replaces, other) }
pub fn Entry.cancels(self, other: Entry) -> Bool { @matches(@relations.cancels, other) }
pub fn Entry.overrides(self, other: Entry) -> Bool { @replaces(other) or @cancels(other) }

pub fn Entry.needs(self, other: Entry) -> Bool { @needed.get(other.position) == some(true) }
pub fn Entry.has_unmet_need(self) -> Bool { not @needed.is_empty() }

// A command comes after those that it needs, whatever their definitions say.
pub fn Entry.follows(self, other: Entry) -> Bool {
  @matches(@relations.follows, other) and not other.needs(self)
}

pub fn Entry.undoes(self, other: Entry) -> Bool {
  @cancels(other) or @matches(@relations.undoes, other)
}

// Whether it must follow the other, counting each as any type that it stands in for.
pub fn Entry.relies_on(self, other: Entry) -> Bool {
  @follows(other) or @matches(@relations.relies_on, other)
}

// No expiry counts as the latest.
pub fn Entry.expires_before(self, other: Entry) -> Bool {
  deadline = @expires_at else return false
  other_deadline = other.expires_at else return true
  deadline < other_deadline
}

// Whether it may have work to do, whatever becomes of the earlier entries.
pub fn Entry.matters_alone(self) -> Bool { @undoes_delivered or @relations.is_toggle or @is_needed }

// Which commands of that type this one undoes.
pub fn Entry.undo_scope(self, type_number: Size) -> Scope? {
  rulebook.wider(@relations.cancels[type_number], @relations.undoes[type_number])
}

// Whether the two have to run in the order that they were queued. An order that the definitions
// only imply gives way to a `follows` that says otherwise.
pub fn Entry.clashes_with(self, earlier: Entry) -> Bool {
  if @overrides(earlier) or earlier.overrides(self) { return true }
  (@stays_behind(earlier) or earlier.stays_ahead_of(self)) and not earlier.follows(self)
}

fn Entry.stays_behind(self, earlier: Entry) -> Bool { @matches(@relations.stays_behind, earlier) }

fn Entry.stays_ahead_of(self, later: Entry) -> Bool {
  @matches(@relations.stays_ahead, later) and not places.gives_way_to(self, later)
}

pub spec fn says(book: Rulebook, a: Described, verb: Verb, b: Described) -> Bool {
  book.definitions.get(a.type_name) is some(definition)
    and definition.says(verb, a.target, b.type_name, b.target)
}

spec fn Entry.is_for(self, command: Described, book: Rulebook, targets: Numbering) -> Bool {
  book.types.numbers.get(command.type_name) == @type_number
    and targets.numbers.get(command.target) == @target_number
    and @expires_at == command.expires_at
    and @is_needed == command.is_needed
    and @has_unmet_need() != command.unmet_needs.is_empty()
    and @has_rules_of(command.type_name, book)
}

pub spec fn Entry.has_rules_of(self, type_name: Str, book: Rulebook) -> Bool {
  book.is_defined_as(type_name, @relations)
}

// They differ at most in `undoes_delivered`.
pub spec fn Entry.is_like(self, other: Entry) -> Bool {
  @type_number == other.type_number
    and @target_number == other.target_number
    and @expires_at == other.expires_at
    and @is_needed == other.is_needed
    and @position == other.position
    and identical(@needed, other.needed)
    and identical(@inheritable_leaders, other.inheritable_leaders)
    and identical(@relations, other.relations)
}
