// Races, failures and access, across all of the routes.
import json
import tasks
import server/access_test { Customer }
import server/request_search
import server/scenarios { Reply, TestClient, anonymous }
import server/two_worlds
import ./scenes {
  add_device, add_staff, administrator, define_type, report, run_steps, send, send_all, set_up,
  status_of, steps_in, try_send, with_server, withdraw,
}

with scenarios

test "check-ins at the same time get the same steps" {
  with_server(() => {
    (ann, tablet) = set_up()
    _ = send_all(ann, "restart, install maps, restart, reset")
    replies = simulate(only: [], () => tasks.map_index(3, _ => tablet.post("/check-in", `{}`)))
    expect replies.all(reply => steps_in(reply) == ["install maps", "restart"])
  })
}

test "a removal that races a check-in either cancels the install or follows it" {
  with_server(() => {
    (ann, tablet) = set_up()
    _ = send(ann, "install maps")
    (_, reply) = simulate(only: [], () => {
      tasks.all(() => send(ann, "remove maps"), () => tablet.post("/check-in", `{}`))
    })

    expect run_steps(tablet)
      == if steps_in(reply).is_empty() { "" } else { "install maps | remove maps" }
  })
}

test "of two results for one step, only one is kept" {
  with_server(() => {
    (ann, tablet) = set_up()
    id = send(ann, "restart")
    _ = tablet.post("/check-in", `{}`)
    outcomes = ["ran", "failed"]
    replies = simulate(only: [], () => tasks.map_index(2, at => report(tablet, id, outcomes[at])))
    for at, reply in replies {
      expect (reply.int_at("refused.size") == 0) == (status_of(id) == outcomes[at])
    }
  })
}

test "a reset that races its backup's failure is refused or skipped, and never left queued" {
  with_server(() => {
    (ann, tablet) = set_up()
    backup = send(ann, "install backup")
    _ = tablet.post("/check-in", `{}`)
    (queued, _) = simulate(only: [], () => {
      tasks.all(() => try_send(ann, "reset", [backup]), () => report(tablet, backup, "failed"))
    })

    expect queued.status() == 409 or status_of(queued.text_at("id")) == "skipped"
    expect run_steps(tablet) == ""
  })
}

test "a need that races a check-in either keeps its command from being absorbed, or is refused" {
  with_server(() => {
    (ann, tablet) = set_up()
    (first, _) = (send(ann, "restart"), send(ann, "restart"))
    (queued, _) = simulate(only: [], () => {
      tasks.all(() => try_send(ann, "reset", [first]), () => tablet.post("/check-in", `{}`))
    })

    expect run_steps(tablet)
      == if queued.status() == 409 { "restart" } else { "restart, restart | reset" }
  })
}

test "whatever fails, a failure is saved together with the skips that it causes" {
  with_server(() => {
    (ann, tablet) = set_up()
    backup = send(ann, "install backup")
    reset = try_send(ann, "reset", [backup]).text_at("id")
    _ = tablet.post("/check-in", `{}`)
    _ = simulate(() => report(tablet, backup, "failed"))
    expect status_of(reset) == if status_of(backup) == "failed" { "skipped" } else { "queued" }
  })
}

test "a reset whose withdrawal races a check-in is either withdrawn or handed over, never both" {
  with_server(() => {
    (ann, tablet) = set_up()
    reset = send(ann, "reset")
    (withdrawal, reply) = simulate(only: [], () => {
      tasks.all(() => withdraw(ann, reset), () => tablet.post("/check-in", `{}`))
    })

    expect (withdrawal.status(), status_of(reset), run_steps(tablet))
      == if steps_in(reply).is_empty() {
        (200, "withdrawn", "")
      } else {
        (409, "delivered", "reset")
      }
  })
}

test "two who withdraw a command at once get the same reply, and nothing is left needing it" {
  with_server(() => {
    (ann, tablet) = set_up()
    backup = send(ann, "install backup")
    callers = [copy ann, administrator()]
    (replies, queued) = simulate(only: [], () => {
      tasks.all(
        () => tasks.map_index(2, at => withdraw(callers[at], backup)),
        () => try_send(ann, "reset", [backup]),
      )
    })

    expect replies[0].status() == 200 and replies[0].body == replies[1].body
    expect queued.status() == 409 or status_of(queued.text_at("id")) == "skipped"
    expect run_steps(tablet) == ""
  })
}

test "whatever fails, an acknowledged withdrawal is kept, together with the skips that it causes" {
  with_server(() => {
    (ann, _) = set_up()
    backup = send(ann, "install backup")
    reset = try_send(ann, "reset", [backup]).text_at("id")
    reply = simulate(() => withdraw(ann, backup))
    was_saved = status_of(backup) == "withdrawn"
    expect was_saved or reply.end is not :status(200)
    expect status_of(reset) == if was_saved { "skipped" } else { "queued" }
  })
}

fn queue_reset(sender: TestClient, number: Int) -> Reply {
  sender.with_header("idempotency-key", "key-{number}")
    .post("/devices/tablet/commands", `{"type":"reset"}`)
}

test "whatever fails, an acknowledged command is kept, and a retry doesn't queue it twice" {
  with_server(() => {
    (ann, tablet) = set_up()
    replies = simulate(() => tasks.map_index(2, number => queue_reset(ann, number)))
    for reply in replies {
      if reply.end is :status(201) { expect status_of(reply.text_at("id")) == "queued" }
    }

    for number in 0..2 { expect queue_reset(ann, number).status() == 201 }
    expect run_steps(tablet) == "reset | reset"
  })
}

test "whatever fails in a check-in, steps that the device has seen aren't rewritten" {
  with_server(() => {
    (ann, tablet) = set_up()
    ids = send_all(ann, "restart, restart, install maps")
    reply = simulate(() => tablet.post("/check-in", `{}`))

    // A check-in that got no reply was saved whole, or not at all.
    was_saved = status_of(ids[0]) == "absorbed"
    expect was_saved or reply.end is not :status(200)
    _ = send(ann, "remove maps")
    expect run_steps(tablet)
      == if was_saved { "restart, install maps | remove maps" } else { "restart" }
  })
}

// The customers that are kept apart are devices. Staff serve them all.
fn set_up_customer(name: Str) -> Customer {
  define_type("reset", `{"barrier":true}`)
  for plain in ["wifi", "configure", "update"] { define_type(plain, `{"barrier":false}`) }
  define_type("install", `{"replaces":{"install":"same_target","update":"same_target"}}`)
  define_type("remove", `{"cancels":{"install":"same_target","configure":"same_target"}}`)
  define_type("restart", `{"follows":{"install":"any_target","wifi":"any_target"}}`)
  (sender, device) = (add_staff(name), add_device(name))
  for type_name in ["restart", "install", "install", "reset", "install", "remove"] {
    body = json.object().put("type", type_name).put("target", "app of {name}").finish()
    expect sender.post("/devices/{name}/commands", body).status() == 201
  }

  mistake = sender.post("/devices/{name}/commands", `{"type":"reset"}`).text_at("id")
  expect withdraw(sender, mistake).status() == 200

  _ = report(device, device.post("/check-in", `{}`).text_at("steps.0.id"), "ran")
  Customer {
    people: [device],
    staff: [administrator(), sender],
    staff_only: ["/command-types/*", "/commands/*", "/devices/*", "/staff/*"],
  }
}

test "a device reaches nothing but its own commands" {
  set_time_limit(5m)
  access_test.run(with_server, set_up_customer)
}

test "a device can't tell what another has been sent, or has run" {
  two_worlds.run(with_server, worlds => {
    (ann, tablet) = set_up()
    phone = add_device("phone")
    for type_name in ["install", "remove", "restart"] {
      body = json.object().put("type", type_name).put("target", "maps").finish()
      expect ann.post("/devices/phone/commands", body).status() == 201
    }

    secret = worlds.secretly(owner: ann, outsiders: [copy phone, anonymous()], () => {
      queued = ann.post("/devices/tablet/commands", `{"type":"install","target":"maps"}`)
      _ = tablet.post("/check-in", `{}`)
      queued
    })

    reply = report(phone, secret.text_at("id"), "ran")
    expect steps_in(reply) == ["restart maps"]
  })
}

test "no sequence of requests breaks a rule" (seed: request_search.Seed) {
  request_search.run(with_server, seed, set_up_customer)
}
