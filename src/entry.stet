// A queued command as the rules see it, and how the rules relate two of them.
import ./command_type { Scope, Verb }
import ./numbering { Numbering }
import ./rulebook { Relations, Rulebook, Scopes }

// A check-in compares every pair of entries, so their types and targets are numbers and not text.
// The numbers mean something only among the entries from one call of `entries_of`.
pub type Entry {
  type_number: Size,
  target_number: Size,
  relations: Frozen<Relations>,
  pub readonly expires_at: Moment?,
  // Whether a queued command needs this one, from either side of a barrier.
  pub readonly has_dependents: Bool,
  // Whether the device has ever been handed a command that this one undoes. It's looked up only if
  // this one cancels an earlier entry.
  pub undoes_delivered: Bool = false,
}

pub data Described {
  type_name: Text,
  target: Text,
  expires_at: Moment?,
  has_dependents: Bool = false,
}

pub fn entries_of(commands: [Described], book: Rulebook) -> List<Entry> {
  claim result.size == commands.size

  // The entries relate just as the definitions say that their commands do.
  claim every a in 0..commands.size {
    every b in 0..commands.size {
      result[a].replaces(result[b]) == says(book, commands[a], :replaces, commands[b])
        and result[a].cancels(result[b]) == says(book, commands[a], :cancels, commands[b])
        and result[a].follows(result[b]) == says(book, commands[a], :follows, commands[b])
    }
  }

  claim every at in 0..commands.size { result[at].has_rules_of(commands[at].type_name, book) }
  claim every at in 0..commands.size {
    result[at].expires_at == commands[at].expires_at
      and result[at].has_dependents == commands[at].has_dependents
  }

  var known = Map<Text, Frozen<Relations>>(), targets = Numbering(), entries = List<Entry>()
  for at, Described { type_name, target, expires_at, has_dependents } in commands {
    invariant entries.size == at
    invariant every name, relations in known { book.is_defined_as(name, relations) }
    invariant every done in 0..at { entries[done].is_for(commands[done], book, targets) }

    relations = known.get_or_insert_by(type_name, () => Frozen.of(book.relations_of(type_name)))
    type_number = book.number_of(type_name)
    entries.push(Entry {
      type_number,
      target_number: targets.add(target),
      relations,
      expires_at,
      has_dependents,
    })
  }

  entries
}

fn Entry.matches(self, scopes: Scopes, other: Entry) -> Bool {
  some(some(scope)) = scopes.get(other.type_number) else return false
  scope is :any_target or @target_number == other.target_number
}

pub fn Entry.replaces(self, other: Entry) -> Bool { @matches(@relations.replaces, other) }
pub fn Entry.cancels(self, other: Entry) -> Bool { @matches(@relations.cancels, other) }
pub fn Entry.follows(self, other: Entry) -> Bool { @matches(@relations.follows, other) }
pub fn Entry.overrides(self, other: Entry) -> Bool { @replaces(other) or @cancels(other) }

pub fn Entry.undoes(self, other: Entry) -> Bool {
  @cancels(other) or @matches(@relations.undoes, other)
}

// Whether it must follow the other, counting each as any type that it stands in for.
pub fn Entry.relies_on(self, other: Entry) -> Bool {
  @follows(other) or @matches(@relations.relies_on, other)
}

// No expiry counts as the latest.
pub fn Entry.expires_before(self, other: Entry) -> Bool {
  deadline = @expires_at else return false
  other_deadline = other.expires_at else return true
  deadline < other_deadline
}

// Whether it may have work to do, whatever becomes of the earlier entries.
pub fn Entry.matters_alone(self) -> Bool {
  @undoes_delivered or @relations.is_toggle or @has_dependents
}

// Which commands of that type this one undoes.
pub fn Entry.undo_scope(self, type_number: Size) -> Scope? {
  rulebook.wider(@relations.cancels[type_number], @relations.undoes[type_number])
}

// Whether the two have to run in the order that they were queued. An order that the definitions
// only imply gives way to a `follows` that says otherwise.
pub fn Entry.clashes_with(self, earlier: Entry) -> Bool {
  if @overrides(earlier) or earlier.overrides(self) { return true }
  is_implied = @matches(@relations.stays_behind, earlier)
    or earlier.matches(earlier.relations.stays_ahead, self)
  is_implied and not earlier.follows(self)
}

pub spec fn says(book: Rulebook, a: Described, verb: Verb, b: Described) -> Bool {
  book.definitions.get(a.type_name) is some(definition)
    and definition.says(verb, a.target, b.type_name, b.target)
}

spec fn Entry.is_for(self, command: Described, book: Rulebook, targets: Numbering) -> Bool {
  book.types.numbers.get(command.type_name) == @type_number
    and targets.numbers.get(command.target) == @target_number
    and @expires_at == command.expires_at
    and @has_dependents == command.has_dependents
    and @has_rules_of(command.type_name, book)
}

pub spec fn Entry.has_rules_of(self, type_name: Str, book: Rulebook) -> Bool {
  book.is_defined_as(type_name, @relations)
}

// They differ at most in `undoes_delivered`.
pub spec fn Entry.is_like(self, other: Entry) -> Bool {
  @type_number == other.type_number
    and @target_number == other.target_number
    and @expires_at == other.expires_at
    and @has_dependents == other.has_dependents
    and identical(@relations, other.relations)
}
