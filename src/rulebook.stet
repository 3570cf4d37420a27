// The administrators' definitions, with their types numbered, and what they imply.
import ./command_type { CommandType, Rules, Scope }
import ./numbering { Numbering }

// By the number of the other type. None means that the two aren't related in this way.
pub type Scopes = List<Scope?>

// How one type relates to the others. The first three are just what its definition says.
//
// A type that replaces another, even by way of a third, *stands in* for it, as an upgrade does for
// an install. The rest take that into account, though no rule may name the upgrade.
pub data Relations {
  replaces: Scopes,
  cancels: Scopes,
  follows: Scopes,
  undoes: Scopes,        // other types whose effect it would take away
  relies_on: Scopes,     // earlier commands whose effect it may need
  stays_behind: Scopes,  // earlier commands that it mustn't pass
  stays_ahead: Scopes,   // later commands that mustn't pass it
  // Whether a type that it cancels also cancels it, as with a lock and an unlock. Neither is then
  // just an undo, since the device may have started out either way.
  is_toggle: Bool,
}

// The type whose rule names another.
data Link { type_number: Size, scope: Scope }

pub type Rulebook {
  pub readonly definitions: Map<Text, CommandType>,
  pub readonly types: Numbering,
  replacers: List<List<Link>>,  // by the type that they replace
  cancelers: List<List<Link>>,  // by the type that they cancel
}

pub fn Rulebook.new(take definitions: Map<Text, CommandType>) -> Rulebook {
  claim identical(result.definitions, old definitions)

  var types = Numbering()
  for name, _ in definitions { _ = types.add(name) }
  var replacers = List.filled(types.texts.size, List<Link>()), cancelers = copy replacers
  for name, definition in definitions {
    add_links(edit replacers, types, name, definition.replaces)
    add_links(edit cancelers, types, name, definition.cancels)
  }

  Rulebook { definitions, types, replacers, cancelers }
}

fn add_links(edit links: List<List<Link>>, types: Numbering, name: Str, rules: Rules) {
  type_number = number_in(types, name)
  for other, scope in rules {
    links[number_in(types, other)].push(Link { type_number, scope })
  }
}

fn number_in(types: Numbering, name: Str) -> Size {
  types.numbers.get(name) else panic("only defined types are named, and none is ever removed")
}

pub fn Rulebook.number_of(self, name: Str) -> Size { number_in(@types, name) }

pub fn Rulebook.relations_of(self, name: Str) -> Relations {
  claim @is_defined_as(name, result)

  definition = @definitions.get(name) else panic("types are never removed")
  own = @number_of(name)
  replaces = @numbered(definition.replaces)
  cancels = @numbered(definition.cancels)
  follows = @numbered(definition.follows)

  // An earlier removal leaves nothing for a later one to undo.
  var undoes = merged(replaces, cancels)
  undoes[own] = none
  @add_stand_ins(edit undoes)
  undoes[own] = none

  var stays_ahead = copy undoes
  stays_ahead[own] = :same_target

  // A configure belongs to the install before it, and mustn't be carried past a removal to the
  // next.
  for leader, scope in follows {
    if scope != :same_target { continue }
    stays_ahead[leader] = wider(stays_ahead[leader], scope)
    for link in @cancelers[leader] {
      stays_ahead[link.type_number] = wider(stays_ahead[link.type_number], link.scope)
    }
  }

  @add_stand_ins(edit stays_ahead)

  var relies_on = copy follows
  @add_stand_ins(edit relies_on)
  stays_behind = merged(stays_ahead, relies_on)

  is_toggle = @cancelers[own].any(link => cancels[link.type_number] is not none)
  Relations { replaces, cancels, follows, undoes, relies_on, stays_behind, stays_ahead, is_toggle }
}

fn Rulebook.numbered(self, rules: Rules) -> Scopes {
  claim @is_numbered_as(rules, result)

  var scopes = List<Scope?>.filled(@types.texts.size, none)
  for name, scope in rules {
    invariant every done, _ in rules { _rest.has(done) or @types.numbers.has(done) }
    invariant scopes.size == @types.texts.size and every number, text in @types.texts {
      scopes[number] == if _rest.has(text) { none } else { rules.get(text) }
    }

    scopes[@number_of(name)] = scope
  }

  scopes
}

fn Rulebook.add_stand_ins(self, edit scopes: Scopes) {
  var to_visit = List<Size>()
  for number, scope in scopes {
    if scope is not none { to_visit.push(number) }
  }

  while to_visit.pop() is some(replaced) {
    for link in @replacers[replaced] {
      scope = wider(scopes[link.type_number], wider(scopes[replaced], link.scope))
      if scope != scopes[link.type_number] {
        scopes[link.type_number] = scope
        to_visit.push(link.type_number)
      }
    }
  }
}

fn merged(a: Scopes, b: Scopes) -> Scopes { List.filled_by(a.size, at => wider(a[at], b[at])) }

pub fn wider(a: Scope?, b: Scope?) -> Scope? {
  if a is none or b == :any_target { b } else { a }
}

pub spec fn Rulebook.is_defined_as(self, name: Str, relations: Relations) -> Bool {
  @definitions.get(name) is some(definition)
    and @is_numbered_as(definition.replaces, relations.replaces)
    and @is_numbered_as(definition.cancels, relations.cancels)
    and @is_numbered_as(definition.follows, relations.follows)
}

pub spec fn Rulebook.is_numbered_as(self, rules: Rules, scopes: [Scope?]) -> Bool {
  (every name, _ in rules { @types.numbers.has(name) })
    and scopes.size == @types.texts.size
    and every number in 0..scopes.size { scopes[number] == rules.get(@types.texts[number]) }
}
