// Backlogs for the tests of the pure functions, written as text.
import json
import ./command_type { CommandType }
import ./entry { Described, Entry }
import ./rulebook { Rulebook }

// `types` is a JSON object of definitions by name, and a type that it leaves out has no rules.
// `backlog` is written as in "install maps, restart until 3", where 3 is the hour of an expiry.
// A command that ends with "needs 0 2" needs the first and the third.
pub fn backlog_of(types: Str, backlog: Str) -> List<Entry> {
  var definitions = json.decode<Map<Text, CommandType>>(types), commands = List<Described>()
  for name in definitions.values().flat_map(definition => definition.named_types()) {
    if not definitions.has(name) { definitions[name] = CommandType {} }
  }

  for command in backlog.split(',') {
    (timed, needed) = command.trim().cut_text(" needs ")
    needs = (needed else "").words().map(word => word.to_int() else panic("not a position"))
    for at in needs { commands[at].is_needed = true }
    (action, hour) = timed.cut_text(" until ")
    (type_name, target) = action.cut(' ')
    expires_at = hour.map(text => Moment.epoch() + 1h * (text.to_int() else panic("not an hour")))
    if not definitions.has(type_name) { definitions[type_name] = CommandType {} }
    commands.push(Described { type_name, target: target else "", expires_at, unmet_needs: needs })
  }

  entry.entries_of(commands, Rulebook(definitions))
}
