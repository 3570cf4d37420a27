import server/scenarios { Reply }
import ./scenes { add_staff, administrator, with_server }

with scenarios

fn put_type(name: Str, definition: Str) -> Reply {
  administrator().put("/command-types/{name}", definition)
}

test "an administrator defines and redefines a type, and staff read it" {
  with_server(() => {
    ann = add_staff("ann")
    expect ann.put("/command-types/restart", `{}`).status() == 403
    expect put_type("restart", `{}`).status() == 201
    expect put_type("restart", `{"replaces":{"restart":"same_target"}}`).status() == 200
    expect ann.get("/command-types/restart").text_at("replaces.restart") == "same_target"
    expect ann.get("/command-types").text_at("items.0.name") == "restart"
    expect ann.get("/command-types/lock").status() == 404
  })
}

test "rules that make no sense are refused, and change nothing" {
  with_server(() => {
    _ = put_type("reset", `{"barrier":true}`)
    _ = put_type("install", `{}`)
    before = administrator().get("/command-types").body

    for (name, definition, code) in [
      ("install", `{"barrier":true}`, "barrier_changed"),
      ("reset", `{}`, "barrier_changed"),
      ("remove", `{"cancels":{"instal":"same_target"}}`, "unknown_type"),
      ("remove", `{"replaces":{"reset":"any_target"}}`, "rule_on_barrier"),
      ("reset", `{"barrier":true,"follows":{"install":"any_target"}}`, "rule_on_barrier"),
      ("toggle", `{"cancels":{"toggle":"same_target"}}`, "cancels_itself"),
      ("remove", `{"follows":{"remove":"same_target"}}`, "follows_itself"),
      (
        "remove",
        `{"replaces":{"install":"any_target"},"cancels":{"install":"same_target"}}`,
        "conflicting_rules",
      ),
      (
        "remove",
        `{"follows":{"install":"any_target"},"cancels":{"install":"same_target"}}`,
        "conflicting_rules",
      ),
    ] {
      expect put_type(name, definition).text_at("error") == code
    }

    expect put_type("remove", `{"cancels":{"install":"sometimes"}}`).status() == 400
    expect administrator().get("/command-types").body == before
  })
}

test "a type can't follow itself by way of others" {
  with_server(() => {
    _ = put_type("a", `{}`)
    _ = put_type("b", `{"follows":{"a":"same_target"}}`)
    expect put_type("c", `{"follows":{"a":"any_target","b":"any_target"}}`).status() == 201
    expect put_type("d", `{"follows":{"c":"any_target"}}`).status() == 201
    expect put_type("a", `{"follows":{"d":"any_target"}}`).text_at("error") == "follows_itself"
  })
}

test "there may be 250 types, and any of them can still be redefined" {
  set_time_limit(120s)
  with_server(() => {
    for number in 0..250 { expect put_type("type{number}", `{}`).status() == 201 }
    one_more = put_type("type250", `{}`)
    expect one_more.status() == 409 and one_more.text_at("error") == "too_many_types"
    expect administrator().get("/command-types/type250").status() == 404
    expect put_type("type0", `{"replaces":{"type249":"same_target"}}`).status() == 200
  })
}

test "types can be redefined, but not added, in a catalog that was larger before the limit" {
  var state = State {}
  for number in 0..300 { state.types.insert("type{number}", CommandType {}) }
  expect check_definition(state, "type299", CommandType { needs_target: true }) succeeds
  expect check_definition(state, "type300", CommandType {}) fails error.Error { status: 409, .. }
}
