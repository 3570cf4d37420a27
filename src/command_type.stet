// What an administrator says about one type of command.
import json { Json }
import ./names { Name }

// A check-in works out what the whole catalog implies for each type that's queued.
pub const max_types = 250

// Whether a rule relates only commands that have the same target, such as one app, or any two.
pub type Scope = same_target | any_target

// By the name of the other type. The limit bounds the work of a check-in.
pub type Rules = Map<Name, Scope> where it.size <= 100, "may name at most 100 types"

pub data CommandType {
  // Nothing is combined with a barrier or across one, and it's handed over alone.
  is_barrier: Bool = false,
  // Without this, installs that were sent with no target would all count as the same app.
  needs_target: Bool = false,
  // This command makes an earlier one of these pointless.
  replaces: Rules = Map(),
  // This command undoes all earlier ones of these, and does nothing else.
  cancels: Rules = Map(),
  // This command runs after these, even if it was queued first.
  follows: Rules = Map(),
}

pub CommandType is Json { is_barrier as "barrier" }

pub fn CommandType.named_types(self) -> List<Name> {
  @replaces.keys() + @cancels.keys() + @follows.keys()
}

pub type Verb = replaces | cancels | follows

// Whether the definition says that a command of this type replaces, cancels or follows another.
// This is what the rules and claims go by. The code that they check mustn't call it.
pub fn CommandType.says(self, verb: Verb, target: Str, other_type: Str, other_target: Str) -> Bool {
  scope = match verb {
    :replaces => @replaces.get(other_type)
    :cancels => @cancels.get(other_type)
    :follows => @follows.get(other_type)
  }

  scope == :any_target or (scope == :same_target and target == other_target)
}
