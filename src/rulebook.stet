// The administrators' definitions, with their types numbered, and what they imply.
import ./command_type { CommandType, Rules, Scope }
import ./numbering { Numbering }

// By the number of the other type. None means that the two aren't related in this way.
pub type Scopes = List<Scope?>

// How one type relates to the others. The first three are just what its definition says.
//
// A type that replaces another, even by way of a third, *stands in* for it, as an upgrade does for
// an install. The rest take that into account on both sides: a rule about installs bears on an
// upgrade, and so do an install's own rules.
pub data Relations {
  replaces: Scopes,
  cancels: Scopes,
  follows: Scopes,
  undoes: Scopes,        // other types whose effect it would take away
  relies_on: Scopes,     // earlier commands whose effect it may need
  stays_behind: Scopes,  // earlier commands that it mustn't pass
  stays_ahead: Scopes,   // later commands that mustn't pass it
  // Whether a type that it cancels also cancels it, as with a lock and an unlock. Neither is then
  // just an undo, since the device may have started out either way.
  is_toggle: Bool,
}

data Link { type_number: Size, scope: Scope }

// For each type, by its number, the types at the other end of one kind of rule.
type Links = List<List<Link>>

pub type Rulebook {
  pub readonly definitions: Map<Text, CommandType>,
  pub readonly types: Numbering,
  replacers: Links,
  // These two leave out a type's link to itself, since it isn't its own stand-in.
  stood_in_for: Links,
  stand_ins: Links,
  canceled: Links,
  cancelers: Links,
  followed: Links,
}

pub fn Rulebook.new(take definitions: Map<Text, CommandType>) -> Rulebook {
  claim identical(result.definitions, old definitions)

  var types = Numbering()
  for name, _ in definitions { _ = types.add(name) }
  replaced = definitions.map((_, definition) => links_of(types, definition.replaces))
  canceled = definitions.map((_, definition) => links_of(types, definition.cancels))
  followed = definitions.map((_, definition) => links_of(types, definition.follows))
  stood_in_for =
    List.filled_by(replaced.size, own => replaced[own].filter(link => link.type_number != own))

  (replacers, stand_ins) = (turned_around(replaced), turned_around(stood_in_for))
  cancelers = turned_around(canceled)
  Rulebook { definitions, types, replacers, stood_in_for, stand_ins, canceled, cancelers, followed }
}

fn links_of(types: Numbering, rules: Rules) -> List<Link> {
  rules.map((name, scope) => Link { type_number: number_in(types, name), scope })
}

fn turned_around(links: Links) -> Links {
  var turned = List.filled(links.size, List<Link>())
  for type_number, named in links {
    for link in named {
      turned[link.type_number].push(Link { type_number, scope: link.scope })
    }
  }

  turned
}

fn number_in(types: Numbering, name: Str) -> Size {
  types.numbers.get(name) else panic("only defined types are named, and none is ever removed")
}

pub fn Rulebook.number_of(self, name: Str) -> Size { number_in(@types, name) }

pub fn Rulebook.relations_of(self, name: Str) -> Relations {
  claim @is_defined_as(name, result)

  definition = @definitions.get(name) else panic("types are never removed")
  own = @number_of(name)
  replaces = @numbered(definition.replaces)
  cancels = @numbered(definition.cancels)
  follows = @numbered(definition.follows)

  // The type itself, and all that it stands in for.
  var roles = List<Scope?>.filled(@types.texts.size, none)
  roles[own] = :same_target
  spread(edit roles, @stood_in_for)
  canceled_by_roles = linked_from(roles, @canceled)

  // An earlier removal leaves nothing for a later one to undo.
  var undoes = merged(roles, canceled_by_roles)
  undoes[own] = none
  spread(edit undoes, @replacers)
  undoes[own] = none

  var stays_ahead = merged(undoes, @tied_to(roles))
  stays_ahead[own] = wider(stays_ahead[own], :same_target)
  spread(edit stays_ahead, @replacers)

  var relies_on = linked_from(roles, @followed)
  spread(edit relies_on, @stand_ins)
  stays_behind = merged(stays_ahead, relies_on)

  var opposites = linked_from(roles, @cancelers)
  opposites[own] = none
  spread(edit opposites, @stand_ins)
  is_toggle = overlap(opposites, canceled_by_roles)

  Relations { replaces, cancels, follows, undoes, relies_on, stays_behind, stays_ahead, is_toggle }
}

// The types that these follow for the same target, and those that take their effect away. A
// configure belongs to the install before it, and mustn't be carried past a removal to the next.
fn Rulebook.tied_to(self, roles: Scopes) -> Scopes {
  var leaders = List<Scope?>.filled(roles.size, none)
  for role, scope in roles {
    if scope is none { continue }
    for link in @followed[role] {
      if link.scope is :same_target { _ = widen(edit leaders, link, scope) }
    }
  }

  spread(edit leaders, @stood_in_for)
  merged(leaders, linked_from(leaders, @cancelers))
}

fn Rulebook.numbered(self, rules: Rules) -> Scopes {
  claim @is_numbered_as(rules, result)

  var scopes = List<Scope?>.filled(@types.texts.size, none)
  for name, scope in rules {
    invariant every done, _ in rules { _rest.has(done) or @types.numbers.has(done) }
    invariant scopes.size == @types.texts.size and every number, text in @types.texts {
      scopes[number] == if _rest.has(text) { none } else { rules.get(text) }
    }

    scopes[@number_of(name)] = scope
  }

  scopes
}

// The types that are one link away from these.
fn linked_from(scopes: Scopes, links: Links) -> Scopes {
  var linked = List<Scope?>.filled(scopes.size, none)
  for number, scope in scopes {
    if scope is none { continue }
    for link in links[number] { _ = widen(edit linked, link, scope) }
  }

  linked
}

// Adds the types that are any number of links away.
fn spread(edit scopes: Scopes, links: Links) {
  var to_visit = List<Size>()
  for number, scope in scopes {
    if scope is not none { to_visit.push(number) }
  }

  while to_visit.pop() is some(number) {
    scope = scopes[number]
    for link in links[number] {
      if widen(edit scopes, link, scope) { to_visit.push(link.type_number) }
    }
  }
}

// Adds the type that a link leads to, from one that has this scope. Returns whether that's news.
fn widen(edit scopes: Scopes, link: Link, from: Scope?) -> Bool {
  scope = wider(scopes[link.type_number], wider(from, link.scope))
  replace(edit scopes[link.type_number], scope) != scope
}

fn merged(a: Scopes, b: Scopes) -> Scopes { List.filled_by(a.size, at => wider(a[at], b[at])) }

fn overlap(a: Scopes, b: Scopes) -> Bool {
  for at, scope in a {
    if scope is not none and b[at] is not none { return true }
  }

  false
}

pub fn wider(a: Scope?, b: Scope?) -> Scope? {
  if a is none or b == :any_target { b } else { a }
}

pub spec fn Rulebook.is_defined_as(self, name: Str, relations: Relations) -> Bool {
  @definitions.get(name) is some(definition)
    and @is_numbered_as(definition.replaces, relations.replaces)
    and @is_numbered_as(definition.cancels, relations.cancels)
    and @is_numbered_as(definition.follows, relations.follows)
}

pub spec fn Rulebook.is_numbered_as(self, rules: Rules, scopes: [Scope?]) -> Bool {
  (every name, _ in rules { @types.numbers.has(name) })
    and scopes.size == @types.texts.size
    and every number in 0..scopes.size { scopes[number] == rules.get(@types.texts[number]) }
}
