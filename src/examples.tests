// Backlogs for the tests of the pure functions, written as text.
import json
import ./command_type { CommandType }
import ./entry { Described, Entry }
import ./rulebook { Rulebook }

// `types` is a JSON object of definitions by name, and a type that it leaves out has no rules.
// `backlog` is written as in "install maps, restart".
pub fn backlog_of(types: Str, backlog: Str) -> List<Entry> {
  var definitions = json.decode<Map<Text, CommandType>>(types), commands = List<Described>()
  for name in definitions.values().flat_map(definition => definition.named_types()) {
    if not definitions.has(name) { definitions[name] = CommandType {} }
  }

  for command in backlog.split(',') {
    (type_name, target) = command.trim().cut(' ')
    if not definitions.has(type_name) { definitions[type_name] = CommandType {} }
    commands.push(Described { type_name, target: target else "" })
  }

  entry.entries_of(commands, Rulebook(definitions))
}
