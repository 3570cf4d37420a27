// Backlogs for the tests of the pure functions, written as text.
import json
import ./command_type { CommandType }
import ./entry { Entry }

// `types` is a JSON object of definitions by name, and a type that it leaves out has no rules.
// `backlog` is written as in "install maps, restart".
pub fn backlog_of(types: Str, backlog: Str) -> List<Entry> {
  definitions = json.decode<Map<Text, CommandType>>(types)
  backlog.split(',').map(command => {
    (type_name, target) = command.trim().cut(' ')
    definition = Frozen.of(definitions.get(type_name) else CommandType {})
    Entry { type_name, target: target else "", definition }
  })
}
