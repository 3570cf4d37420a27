// What a device and the service say to each other: steps, results, repeats and refusals.
import json { Json }
import server/scenarios { as_user, kill, move_clock, start, wait }
import ./scenes {
  add_device, administrator, report, report_all, run_backlog, run_steps, send, send_all, set_up,
  status_of, steps_in, with_server,
}

with scenarios

test "a device gets its commands in order, and senders see how each ended" {
  with_server(() => {
    (ann, tablet) = set_up()
    (maps, mail) = (send(ann, "install maps"), send(ann, "install mail"))
    expect steps_in(tablet.post("/check-in", `{}`)) == ["install maps", "install mail"]
    expect status_of(maps) == "delivered"

    _ = report(tablet, maps, "ran")
    failure = `{"results":[{"outcome":"failed","detail":"no space","id":"` + mail + `"}]}`
    expect tablet.post("/check-in", failure).body == `{"steps":[],"more":false,"refused":[]}`
    expect status_of(maps) == "ran" and status_of(mail) == "failed"
    expect ann.get("/commands?status=failed").text_at("items.0.detail") == "no space"
  })
}

test "steps are sent again, and nothing new is, until the device has reported on them" {
  with_server(() => {
    (ann, tablet) = set_up()
    (maps, mail) = (send(ann, "install maps"), send(ann, "install mail"))
    first = tablet.post("/check-in", `{}`)
    _ = send(ann, "restart")
    kill()
    start([])

    again = tablet.post("/check-in", `{}`)
    expect again.json_at("steps") == first.json_at("steps") and again.json_at("more") == "true"
    expect steps_in(report(tablet, maps, "ran")) == ["install mail"]
    expect steps_in(report(tablet, mail, "failed")) == ["restart"]
  })
}

test "a barrier is handed over alone, between the commands on either side" {
  with_server(() => {
    (ann, tablet) = set_up()
    expect run_backlog(ann, tablet, "restart, reset, reset, restart")
      == "restart | reset | reset | restart"
  })
}

test "nothing passes a barrier, or a step before one, until the device has reported on it" {
  with_server(() => {
    (ann, tablet) = set_up()
    ids = send_all(ann, "install maps, install mail, reset, restart")
    _ = tablet.post("/check-in", `{}`)
    expect steps_in(report(tablet, ids[1], "ran")) == ["install maps"]
    expect steps_in(report(tablet, ids[0], "failed")) == ["reset"]
    expect steps_in(tablet.post("/check-in", `{}`)) == ["reset"] and status_of(ids[3]) == "queued"
    expect steps_in(report(tablet, ids[2], "failed")) == ["restart"]
  })
}

test "a result may be repeated, but not changed, early or for another device" {
  with_server(() => {
    (ann, tablet) = set_up()
    (restart, reset) = (send(ann, "restart"), send(ann, "reset"))
    phone = add_device("phone")
    expect steps_in(phone.post("/check-in", `{}`)).is_empty()
    _ = tablet.post("/check-in", `{}`)

    expect report(phone, restart, "ran").text_at("refused.0.reason") == "unknown_command"
    expect report(tablet, "nothing", "ran").text_at("refused.0.reason") == "unknown_command"
    expect report(tablet, reset, "ran").text_at("refused.0.reason") == "not_delivered"
    for _ in 0..2 {
      expect report(tablet, restart, "ran").int_at("refused.size") == 0
    }

    expect report(tablet, restart, "failed").text_at("refused.0.reason") == "already_reported"
    expect status_of(restart) == "ran" and status_of(reset) == "delivered"
  })
}

test "a long error message doesn't hold up a device's results, or its next steps" {
  with_server(() => {
    (ann, tablet) = set_up()
    id = send(ann, "install maps")
    _ = tablet.post("/check-in", `{}`)
    _ = send(ann, "reset")
    failure = `{"results":[{"outcome":"failed","id":"` + id + `","detail":"` + "x".repeat(501)
    reply = tablet.post("/check-in", failure + `"}]}`)
    expect reply.status() == 200 and steps_in(reply) == ["reset"]
    expect ann.get("/commands/{id}").text_at("detail") == "x".repeat(500)
  })
}

// The detail is `words`, as many times over as it says.
data Said { outcome: Outcome, words: Text, times: u8 }
data SentResult is Json { id: Text, outcome: Outcome, detail: Text }

test "whatever a device says of one step, its other results are saved" (first: Said, second: Said) {
  with_server(() => {
    (ann, tablet) = set_up()
    ids = [send(ann, "install maps"), send(ann, "install mail", 1h)]
    _ = tablet.post("/check-in", `{}`)
    results = List.filled_by(2, at => {
      said = if at == 0 { first } else { second }
      SentResult { id: ids[at], outcome: said.outcome, detail: said.words.repeat(said.times) }
    })

    reply = tablet.post("/check-in", json.object().put("results", results).finish())
    expect reply.status() == 200

    // The first step has no expiry, so it can't have expired.
    refused_count = if first.outcome is :expired { 1 } else { 0 }
    expect reply.int_at("refused.size") == refused_count
    for sent in results[refused_count..] {
      shown = ann.get("/commands/{sent.id}")
      expect shown.text_at("status") == sent.outcome.name
      expect shown.text_at("detail") == sent.detail.first_bytes(500)
    }
  })
}

test "only a device checks in" {
  with_server(() => {
    (ann, _) = set_up()
    expect ann.post("/check-in", `{}`).status() == 403
    expect administrator().post("/check-in", `{}`).status() == 403
  })
}

test "an expired command isn't delivered, even before the background job has noticed" {
  with_server(() => {
    (ann, tablet) = set_up()
    maps = send(ann, "install maps", 1h)
    _ = send(ann, "install mail", 2h)
    move_clock(1h)
    expect run_steps(tablet) == "install mail" and status_of(maps) == "expired"
  })
}

test "once a command is delivered, only its device can call it expired" {
  with_server(() => {
    (ann, tablet) = set_up()
    (maps, mail) = (send(ann, "install maps", 1m), send(ann, "install mail"))
    steps = tablet.post("/check-in", `{}`).json_at("steps")
    expect steps.contains("expires_at")
    wait(2m)
    expect tablet.post("/check-in", `{}`).json_at("steps") == steps

    expect report(tablet, mail, "expired").text_at("refused.0.reason") == "has_no_expiry"
    _ = report(tablet, maps, "expired")
    expect status_of(maps) == "expired" and status_of(mail) == "delivered"
  })
}

test "a check-in with an unknown outcome is refused, and none of its results is saved" {
  with_server(() => {
    (ann, tablet) = set_up()
    ids = send_all(ann, "upload, backup")
    expect steps_in(tablet.post("/check-in", `{}`)) == ["upload", "backup"]
    expect report_all(tablet, [(ids[0], "ran"), (ids[1], "done")]).status() == 400
    expect ids.all(id => status_of(id) == "delivered")
  })
}

test "a device whose token is replaced gets its unreported steps with the new one" {
  with_server(() => {
    (ann, old_tablet) = set_up()
    ids = send_all(ann, "reset, upload")
    first = old_tablet.post("/check-in", `{}`)
    expect steps_in(first) == ["reset"]

    tablet = as_user("tablet").with_login(administrator().post("/devices/tablet/token", ""))
    expect old_tablet.post("/check-in", `{}`).status() == 401
    expect tablet.post("/check-in", `{}`).json_at("steps") == first.json_at("steps")
    expect steps_in(report(tablet, ids[0], "ran")) == ["upload"]
  })
}
