import server/scenarios { anonymous, kill, move_clock, start }
import ./scenes {
  absorber_of, add_staff, administrator, define_type, refusal_in, report, run_steps, send, send_all,
  send_needing, set_up, status_of, steps_in, try_send, unmet_need_of, with_server, withdraw,
}

with scenarios

test "a withdrawn reset isn't handed over, but still counts as a barrier" {
  with_server(() => {
    (ann, tablet) = set_up()
    reset = send_all(ann, "restart, reset, restart")[1]
    move_clock(1h)
    reply = withdraw(ann, reset)
    expect reply.status() == 200 and reply.text_at("status") == "withdrawn"
    expect reply.text_at("withdrawn_by") == "staff:ann"
    expect reply.text_at("finished_at") > reply.text_at("queued_at")
    for path in ["/commands", "/devices/tablet/commands"] {
      expect ann.get("{path}?status=withdrawn").json_at("items") == "[{reply.body}]"
    }

    expect not tablet.post("/check-in", `{}`).contains("withdrawn")
    expect report(tablet, reset, "ran").text_at("refused.0.reason") == "not_delivered"
    expect run_steps(tablet) == "restart | restart"
  })
}

test "if an install or its removal is withdrawn, the other runs" {
  with_server(() => {
    (ann, tablet) = set_up()
    (at, steps) = each((1, "install maps"), (0, "remove maps"))
    expect withdraw(ann, send_all(ann, "install maps, remove maps")[at]).status() == 200
    expect run_steps(tablet) == steps
  })
}

test "if the last of three restarts is withdrawn, the second absorbs the first" {
  with_server(() => {
    (ann, tablet) = set_up()
    ids = send_all(ann, "restart, restart, restart")
    expect withdraw(ann, ids[2]).status() == 200
    expect run_steps(tablet) == "restart"
    expect status_of(ids[1]) == "ran" and absorber_of(ids[0]) == ids[1]
  })
}

test "those that need a withdrawn command are skipped at once, whoever sent them" {
  with_server(() => {
    (ann, tablet) = set_up()
    (backup, bob) = (send(ann, "backup"), add_staff("bob"))
    reset = send_needing(bob, "reset", backup)
    install = send_needing(bob, "install maps", reset)
    _ = send(bob, "restart")

    expect withdraw(ann, backup).status() == 200
    expect unmet_need_of(reset) == backup and unmet_need_of(install) == reset
    expect refusal_in(try_send(ann, "upload", [backup])) == "409 need_not_met"
    expect refusal_in(withdraw(bob, reset)) == "409 too_late"
    expect run_steps(tablet) == "restart"
  })
}

test "an install vanishes with its removal once the upload that needed it is withdrawn" {
  with_server(() => {
    (ann, tablet) = set_up()
    ids = send_all(ann, "install maps, upload needs 0, remove maps")
    expect withdraw(ann, ids[1]).status() == 200
    expect run_steps(tablet) == ""
    expect absorber_of(ids[0]) == ids[2] and absorber_of(ids[2]) == ids[0]
    expect refusal_in(withdraw(ann, ids[each(0, 2)])) == "409 too_late"
  })
}

test "an install that waited with its removal runs once that's withdrawn" {
  with_server(() => {
    (ann, tablet) = set_up()
    ids = send_all(ann, "install maps, backup, remove maps needs 1")
    expect steps_in(tablet.post("/check-in", `{}`)) == ["backup"]
    expect withdraw(ann, ids[2]).status() == 200
    expect steps_in(report(tablet, ids[1], "ran")) == ["install maps"]
    expect refusal_in(withdraw(ann, ids[1])) == "409 too_late" and status_of(ids[1]) == "ran"
  })
}

test "only its sender or an administrator withdraws a command, and doing so again changes nothing" {
  with_server(() => {
    (ann, tablet) = set_up()
    (upload, bob) = (send(ann, "upload", 1h), add_staff("bob"))
    expect withdraw(bob, upload).status() == 403 and withdraw(tablet, upload).status() == 403
    expect withdraw(anonymous(), upload).status() == 401 and status_of(upload) == "queued"
    expect withdraw(ann, "nothing").status() == 404 and withdraw(tablet, "nothing").status() == 403

    first = withdraw(administrator(), upload)
    expect first.text_at("withdrawn_by") == "root"
    kill()
    start([])
    move_clock(each(1m, 2h))

    again = withdraw(ann, upload)
    expect again.status() == 200 and again.body == first.body
    expect withdraw(bob, upload).status() == 403
  })
}

test "staff don't count as the administrator whose name they have" {
  with_server(() => {
    _ = set_up()
    expect withdraw(add_staff("root"), send(administrator(), "upload")).status() == 403
  })
}

test "a command can't be withdrawn once it's handed over, even if its device hasn't reported" {
  with_server(() => {
    (ann, tablet) = set_up()
    ids = send_all(ann, "reset, upload needs 0")
    steps = tablet.post("/check-in", `{}`).json_at("steps")
    for caller in [ann, administrator()] {
      expect refusal_in(withdraw(caller, ids[0])) == "409 too_late"
    }

    expect withdraw(add_staff("bob"), ids[0]).status() == 403
    expect tablet.post("/check-in", `{}`).json_at("steps") == steps
    expect status_of(ids[0]) == "delivered" and status_of(ids[1]) == "queued"
    _ = report(tablet, ids[0], "failed")
    expect refusal_in(withdraw(administrator(), ids[0])) == "409 too_late"
  })
}

test "a command can't be withdrawn once its time is up, even before the job has noticed" {
  with_server(() => {
    (ann, tablet) = set_up()
    upload = send(ann, "upload", 1h)
    move_clock(1h)
    expect refusal_in(withdraw(ann, upload)) == "409 too_late"
    expect run_steps(tablet) == "" and status_of(upload) == "expired"
    expect refusal_in(withdraw(ann, upload)) == "409 too_late"
  })
}

test "a removal doesn't vanish if it would have work to do once a queued command was withdrawn" {
  with_server(() => {
    (ann, tablet) = set_up()
    define_type("configure", `{"follows":{"install":"same_target"}}`)
    define_type("wipe", `{"cancels":{"install":"same_target"},"replaces":{"wipe":"same_target"}}`)
    define_type("install", `{}`)
    ids = send_all(ann, "wipe a, install a, wipe a, install a, remove a")

    // The check-in stops short of this install, so the wipes stay queued for the last to absorb.
    last_wipe = send_all(ann, "configure b, remove b, install b, wipe a")[3]
    expect steps_in(tablet.post("/check-in", `{}`)) == ["configure b", "remove b"]
    if each(true, false) {
      expect run_steps(tablet) == "configure b, remove b | install b, wipe a"
      return
    }

    for id in [copy ids[2], last_wipe] { expect withdraw(ann, id).status() == 200 }
    expect run_steps(tablet) == "configure b, remove b | wipe a, install b"
    expect absorber_of(ids[1]) == ids[4]
  })
}
