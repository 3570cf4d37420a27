// A queued command as the rules see it, and how the rules relate two of them.
import ./command_type { CommandType, Scope }

pub data Entry {
  type_name: Text,
  target: Text,
  definition: Frozen<CommandType>,
  // Whether the device has ever been handed a command that this one cancels.
  undoes_delivered: Bool = false,
}

pub fn Entry.replaces(self, other: Entry) -> Bool {
  @reaches(@definition.replaces.get(other.type_name), other)
}

pub fn Entry.cancels(self, other: Entry) -> Bool {
  @reaches(@definition.cancels.get(other.type_name), other)
}

pub fn Entry.overrides(self, other: Entry) -> Bool { @replaces(other) or @cancels(other) }

pub fn Entry.follows(self, other: Entry) -> Bool {
  @reaches(@definition.follows.get(other.type_name), other)
}

fn Entry.reaches(self, rule: Scope?, other: Entry) -> Bool {
  match rule {
    some(:same_target) => @target == other.target
    some(:any_target) => true
    none => false
  }
}
