// Defining command types, and refusing rules that contradict each other.
import error
import json { Json }
import server/http { Request, Response }
import server/verbs { Verbs }
import ./access { Administrator, Sender }
import ./command_type { CommandType, max_types }
import ./names { Name }
import ./paging { Listing, Wanted }
import ./state { database, State }

pub fn add_routes(edit router: http.Router<Text>) {
  router.read("GET /command-types", list)
  router.read("GET /command-types/:name", show)

  // allow(mass-assignment): an administrator sets every field of a type
  router.write("PUT /command-types/:name", define)
}

data NamedType is Json { name: Text, definition: CommandType }

fn list(_: Sender, request: Request, wanted: Wanted) -> Listing<NamedType> {
  database.read(request, state => {
    wanted.page_of(state.types.all(), (name, definition) => NamedType { name, definition })
  })
}

fn show(_: Sender, request: Request, name: Name) -> CommandType {
  error.found(database.read(request, state => state.types.get(name)))
}

fn define(
  administrator: Administrator,
  request: Request,
  name: Name,
  new: CommandType,
) -> Response {
  database.write(request, administrator.caller, (state, _) => {
    check_definition(state, name, new)
    status: u16 = if state.types.has(name) { 200 } else { 201 }
    state.types.put(name, new)
    http.json(status, json.encode(new))
  })
}

fn check_definition(state: State, name: Str, new: CommandType) {
  if not state.types.has(name) and state.types.size() >= max_types {
    fail error.conflict("There may be {max_types} types at most.", code: "too_many_types")
  }

  if state.types.get(name) is some(current) and current.is_barrier != new.is_barrier {
    fail error.conflict("Whether a type is a barrier can't be changed.", code: "barrier_changed")
  }

  for other in new.named_types() {
    other_type = if other == name { some(copy new) } else { state.types.get(other) }
    named = other_type else fail error.new(422, "A rule names an undefined type.", "unknown_type")
    if new.is_barrier or named.is_barrier {
      fail error.new(422, "A barrier is never combined or reordered.", "rule_on_barrier")
    }
  }

  if new.cancels.has(name) {
    fail error.new(422, "A type can't cancel itself.", "cancels_itself")
  }

  // If a removal had to follow the installs that it cancels, an old one would undo a newer install.
  if Set.of(new.named_types()).size < new.named_types().size {
    fail error.new(422, "Only one of a type's rules may name another type.", "conflicting_rules")
  }

  if would_follow_itself(state, name, new) {
    fail error.new(422, "The type would have to follow itself.", "follows_itself")
  }
}

// The stored types have no cycle, so a new one would have to pass through `name`.
fn would_follow_itself(state: State, name: Str, new: CommandType) -> Bool {
  var to_visit = new.follows.keys(), seen = Set.of(to_visit)
  while to_visit.pop() is some(leader) {
    if leader == name { return true }
    definition = state.types.get(leader) else panic("a rule names only defined types")
    for next, _ in definition.follows {
      if not seen.has(next) {
        seen.add(next)
        to_visit.push(next)
      }
    }
  }

  false
}
