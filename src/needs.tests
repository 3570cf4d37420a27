import server/scenarios { TestClient, move_clock, wait }
import ./scenes {
  absorber_of, add_device, add_staff, define_type, report, run_steps, send, set_up, try_send,
  with_server, administrator, send_until, status_of, steps_in, refusal_in, send_all, send_needing,
  unmet_need_of, now, run_backlog,
}

with scenarios

// Here a backup replaces earlier ones, and an inventory follows installs.
fn set_up_replacing_backups() -> (TestClient, TestClient) {
  clients = set_up()
  define_type("backup", `{"replaces":{"backup":"any_target"}}`)
  define_type("inventory", `{"follows":{"install":"any_target"}}`)
  clients
}

test "staff see what each command needs, and a device doesn't" {
  with_server(() => {
    (ann, tablet) = set_up_replacing_backups()
    backup = send(add_staff("bo"), "backup")
    expect ann.get("/commands/{backup}").json_at("needs") == "[]"
    expect run_steps(tablet) == "backup"

    // A need that has run already holds nothing up.
    queued = try_send(ann, "reset", List.filled(11, backup))
    expect queued.json_at("needs") == "[\"{backup}\"]"
    expect ann.get("/commands").json_at("items.0") == queued.body
    reply = tablet.post("/check-in", `{}`)
    expect reply.text_at("steps.0.type") == "reset" and not reply.contains("need")
  })
}

test "a command may need ten others, but not eleven" {
  with_server(() => {
    (ann, _) = set_up_replacing_backups()
    ids = List.filled_by(11, _ => send(ann, "upload"))
    expect try_send(ann, "reset", ids).status() == 400
    expect try_send(ann, "reset", ids[1..] + ids[1..]).int_at("needs.size") == 10
    expect ann.get("/commands").int_at("items.size") == 12
  })
}

test "a need that could never be met is refused, and nothing is queued" {
  with_server(() => {
    (ann, tablet) = set_up_replacing_backups()
    _ = add_device("phone")
    elsewhere = ann.post("/devices/phone/commands", `{"type":"backup"}`).text_at("id")
    (absorbed, failed) = (send(ann, "backup"), send(ann, "backup"))
    _ = tablet.post("/check-in", `{}`)
    _ = report(tablet, failed, "failed")
    (expired, good) = (send(ann, "upload", 1m), send(ann, "upload"))
    move_clock(1m)

    for need in [expired, absorbed, copy failed] {
      expect refusal_in(try_send(ann, "reset", [copy good, need])) == "409 need_not_met"
    }

    for need in [elsewhere, "nothing", "", "x".repeat(10_000)] {
      expect refusal_in(try_send(ann, "reset", [copy failed, need])) == "422 unknown_need"
    }

    expect ann.get("/commands").int_at("items.size") == 5
  })
}

test "a reset is skipped once its backup expires in the drawer, and still counts as a barrier" {
  with_server(() => {
    (ann, tablet) = set_up_replacing_backups()
    deadline = now() + 4h
    _ = send(ann, "restart")
    backup = send_until(ann, "backup", deadline)
    upload = send_needing(ann, "upload", backup, deadline)
    reset = send_needing(ann, "reset", backup)
    _ = send(ann, "restart")
    wait(4h + 1m)

    expect status_of(backup) == "expired" and status_of(upload) == "expired"
    for path in ["/commands", "/devices/tablet/commands"] {
      listed = ann.get("{path}?status=skipped")
      expect listed.int_at("items.size") == 1 and listed.text_at("items.0.id") == reset
    }

    expect unmet_need_of(reset) == backup
      and not ann.get("/commands/{reset}").contains("delivered_at")
    expect refusal_in(try_send(ann, "upload", [reset])) == "409 need_not_met"
    expect run_steps(tablet) == "restart | restart"
  })
}

test "a report skips those that need its step at once, though other steps are unreported" {
  with_server(() => {
    (ann, tablet) = set_up_replacing_backups()
    (backup, upload) = (send(ann, "backup", 1h), send(ann, "upload"))
    _ = tablet.post("/check-in", `{}`)
    reset = try_send(ann, "reset", [upload, copy backup]).text_at("id")
    install = send_needing(ann, "install maps", reset)

    expect steps_in(report(tablet, backup, each("failed", "expired"))) == ["upload"]
    expect unmet_need_of(reset) == backup and unmet_need_of(install) == reset
    expect report(tablet, reset, "ran").text_at("refused.0.reason") == "not_delivered"
    expect run_steps(tablet) == "upload"
  })
}

test "a check-in that's the first to notice an expiry skips the commands that need that one" {
  with_server(() => {
    (ann, tablet) = set_up_replacing_backups()
    backup = send(ann, "backup", 1h)
    upload = send_needing(ann, "upload", backup, now() + 2h)
    reset = send_needing(ann, "reset", upload)
    move_clock(3h)
    expect run_steps(tablet) == ""
    expect status_of(upload) == "expired" and unmet_need_of(reset) == upload
  })
}

test "a backup isn't absorbed while a reset behind it needs it" {
  with_server(() => {
    (ann, tablet) = set_up_replacing_backups()
    backups = List.filled_by(3, _ => send(ann, "backup"))
    _ = send_needing(ann, "reset", backups[1])
    expect run_steps(tablet) == "backup, backup | reset"
    expect absorber_of(backups[0]) == backups[1]
  })
}

test "a reset goes out only once its backup has run" {
  with_server(() => {
    (ann, tablet) = set_up_replacing_backups()
    backup = send(ann, "backup")
    reset = send_needing(ann, "reset", backup)
    install = send_needing(ann, "install maps", reset)
    _ = send(ann, "restart")
    if each(true, false) {
      expect run_steps(tablet) == "backup | reset | install maps, restart"
      return
    }

    expect steps_in(tablet.post("/check-in", `{}`)) == ["backup"]
    expect steps_in(report(tablet, backup, "failed")) == ["restart"]
    expect unmet_need_of(reset) == backup and unmet_need_of(install) == reset
  })
}

test "of restarts that each need an install, the last whose install ran absorbs the others" {
  with_server(() => {
    (ann, tablet) = set_up_replacing_backups()
    var installs = List<Text>(), restarts = List<Text>()
    for at, app in ["a", "b", "c", "d", "e"] {
      installs.push(send(ann, "install {app}"))
      restarts.push(send_needing(ann, "restart", installs[at]))
    }

    expect steps_in(tablet.post("/check-in", `{}`))
      == ["install a", "install b", "install c", "install d", "install e"]
    expect restarts.all(id => status_of(id) == "queued")
    for id in installs[..4] { _ = report(tablet, id, "ran") }

    (outcome, last) = each(("ran", 4), ("failed", 3))
    reply = report(tablet, installs[4], outcome)
    expect steps_in(reply) == ["restart"] and reply.text_at("steps.0.id") == restarts[last]
    expect restarts[..last].all(id => absorber_of(id) == restarts[last])
    if outcome == "failed" { expect unmet_need_of(restarts[4]) == installs[4] }
  })
}

test "a command comes after those that it needs, and later steps don't pass it" {
  with_server(() => {
    (ann, tablet) = set_up_replacing_backups()
    (backlog, steps) = each(
      ("install maps, upload needs 0, remove maps", "install maps | upload, remove maps"),
      ("backup 1, backup 2, backup 3, upload needs 1", "backup 2, backup 3 | upload"),
      ("inventory, upload needs 0, install maps", "install maps, inventory | upload"),
      ("inventory, install maps needs 0", "inventory | install maps"),
    )

    expect run_backlog(ann, tablet, backlog) == steps
  })
}

test "a command that waits can still expire, or be absorbed" {
  with_server(() => {
    (ann, tablet) = set_up_replacing_backups()
    ids = send_all(ann, "backup, restart needs 0, restart")
    upload = send_needing(ann, "upload", ids[0], now() + 1h)
    expect steps_in(tablet.post("/check-in", `{}`)) == ["backup", "restart"]
    wait(61m)
    _ = report(tablet, ids[0], "failed")
    expect absorber_of(ids[1]) == ids[2] and status_of(upload) == "expired"
  })
}

test "an install waits with a removal that needs a backup, and runs if that's skipped" {
  with_server(() => {
    (ann, tablet) = set_up_replacing_backups()
    ids = send_all(ann, "install maps, backup, remove maps needs 1")
    expect steps_in(tablet.post("/check-in", `{}`)) == ["backup"]
    expect status_of(ids[0]) == "queued" and status_of(ids[2]) == "queued"
    if each(true, false) {
      expect steps_in(report(tablet, ids[1], "ran")).is_empty()
      expect absorber_of(ids[0]) == ids[2] and absorber_of(ids[2]) == ids[0]
    } else {
      expect steps_in(report(tablet, ids[1], "failed")) == ["install maps"]
      expect unmet_need_of(ids[2]) == ids[1]
    }
  })
}
