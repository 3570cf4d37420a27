// A queued command as the rules see it, and how the rules relate two of them.
import ./command_type { CommandType, Scope }

type Verb = replaces | cancels | follows
data Rule { verb: Verb, scope: Scope }

// A check-in compares every pair of entries, so their types and targets are numbers and not text.
// The numbers mean something only among the entries from one call of `entries_of`.
pub type Entry {
  type_number: Size,
  target_number: Size,
  rules: Frozen<List<Rule?>>,  // by the other entry's type
  pub undoes_delivered: Bool,
}

pub data Described {
  type_name: Text,
  target: Text,
  // Whether the device has ever been handed a command that this one cancels.
  undoes_delivered: Bool = false,
}

// `definitions` has the type of each command.
pub fn entries_of(commands: [Described], definitions: Map<Text, CommandType>) -> List<Entry> {
  var type_numbers = Map<Text, Size>(), target_numbers = Map<Text, Size>()
  for name, _ in definitions { type_numbers[name] = type_numbers.size }
  rules = definitions.map((_, definition) => Frozen.of(numbered_rules(definition, type_numbers)))

  var entries = List<Entry>()
  for command in commands {
    type_number = type_numbers.get(command.type_name) else panic("its type has a definition")
    target_number = target_numbers.get_or_insert(command.target, entries.size)
    undoes_delivered = command.undoes_delivered
    entries.push(Entry { type_number, target_number, rules: rules[type_number], undoes_delivered })
  }

  entries
}

// A definition names another type in at most one of its rules.
fn numbered_rules(definition: CommandType, type_numbers: Map<Text, Size>) -> List<Rule?> {
  var rules = List<Rule?>.filled(type_numbers.size, none)
  for verb in Verb.all {
    named = match verb {
      :replaces => definition.replaces
      :cancels => definition.cancels
      :follows => definition.follows
    }

    for name, scope in named {
      if type_numbers.get(name) is some(number) { rules[number] = Rule { verb, scope } }
    }
  }

  rules
}

fn Entry.verb_for(self, other: Entry) -> Verb? {
  some(some(rule)) = @rules.get(other.type_number) else return none
  if rule.scope is :any_target or @target_number == other.target_number { rule.verb } else { none }
}

pub fn Entry.replaces(self, other: Entry) -> Bool { @verb_for(other) == :replaces }
pub fn Entry.cancels(self, other: Entry) -> Bool { @verb_for(other) == :cancels }
pub fn Entry.follows(self, other: Entry) -> Bool { @verb_for(other) == :follows }
pub fn Entry.overrides(self, other: Entry) -> Bool { @replaces(other) or @cancels(other) }
