// Which commands a check-in absorbs, and which still run.
import server/scenarios { move_clock }
import ./scenes {
  absorber_of, define_type, now, report, run_backlog, run_steps, send, send_all, send_until, set_up,
  status_of, steps_in, with_server,
}

with scenarios

test "five restarts become one, which the others name" {
  with_server(() => {
    (ann, tablet) = set_up()
    ids = List.filled_by(5, _ => send(ann, "restart"))
    expect run_steps(tablet) == "restart" and status_of(ids[4]) == "ran"
    for id in ids[..4] {
      shown = ann.get("/commands/{id}")
      expect shown.text_at("status") == "absorbed" and shown.text_at("absorbed_by") == ids[4]
      expect shown.text_at("absorbed_because") == "replaced"
    }
  })
}

test "nothing is combined across a barrier, even one that has expired" {
  with_server(() => {
    (ann, tablet) = set_up()
    _ = send_all(ann, "restart, restart")
    _ = send(ann, "reset", 1m)
    _ = send_all(ann, "restart, restart")
    move_clock(1m)
    expect run_steps(tablet) == "restart | restart"
  })
}

test "a command that has expired absorbs nothing" {
  with_server(() => {
    (ann, tablet) = set_up()
    (lasting, brief) = (send(ann, "restart"), send(ann, "restart", 1m))
    move_clock(1m)
    expect run_steps(tablet) == "restart"
    expect status_of(lasting) == "ran" and status_of(brief) == "expired"
  })
}

test "an install and its removal absorb each other, and the next barrier is handed over" {
  with_server(() => {
    (ann, tablet) = set_up()
    (install, remove) = (send(ann, "install maps"), send(ann, "remove maps"))
    _ = send(ann, "reset")
    expect run_steps(tablet) == "reset"

    for (id, other, reason) in [
      (copy install, copy remove, "canceled"),
      (copy remove, copy install, "nothing_left_to_undo"),
    ] {
      shown = ann.get("/commands/{id}")
      expect shown.text_at("absorbed_by") == other and shown.text_at("absorbed_because") == reason
    }
  })
}

test "a removal still runs if the device was ever handed the app" {
  with_server(() => {
    (ann, tablet) = set_up()
    first = send(ann, "install maps")
    _ = tablet.post("/check-in", `{}`)
    _ = send_all(ann, "install maps, install mail, remove maps, remove mail")

    expect steps_in(report(tablet, first, each("ran", "failed"))) == ["remove maps"]
  })
}

test "a removal still runs after an upgrade that ran in an install's place" {
  with_server(() => {
    (ann, tablet) = set_up()
    define_type("upgrade", `{"replaces":{"install":"same_target"}}`)
    expect run_backlog(ann, tablet, "install maps, upgrade maps") == "upgrade maps"

    expect run_backlog(ann, tablet, "install maps, install mail, remove maps, remove mail")
      == "remove maps"
  })
}

test "a command that cancels the installs of any app still runs if the device was handed one" {
  with_server(() => {
    (ann, tablet) = set_up()
    define_type("remove_all", `{"cancels":{"install":"any_target"}}`)
    expect run_backlog(ann, tablet, "install maps, remove_all, reset, install mail")
      == "reset | install mail"

    expect run_backlog(ann, tablet, "install maps, remove_all") == "remove_all"
  })
}

test "of a lock and an unlock that cancel each other, the later one runs" {
  with_server(() => {
    (ann, tablet) = set_up()
    define_type("lock", `{}`)
    define_type("unlock", `{"cancels":{"lock":"any_target"}}`)
    define_type("lock", `{"cancels":{"unlock":"any_target"}}`)
    (unlock, lock) = (send(ann, "unlock"), send(ann, "lock"))
    expect run_steps(tablet) == "lock"
    expect ann.get("/commands/{unlock}").text_at("absorbed_by") == lock
  })
}

test "a command that stands in for a lock doesn't vanish with the unlock that it cancels" {
  with_server(() => {
    (ann, tablet) = set_up()
    define_type("lock", `{}`)
    define_type("unlock", `{"cancels":{"lock":"any_target"}}`)
    define_type("lost_mode", `{"replaces":{"lock":"any_target"},"cancels":{"unlock":"any_target"}}`)
    expect run_backlog(ann, tablet, "unlock, lost_mode") == "lost_mode"
  })
}

test "an upgrade stays for a configure that needs its app, as an install would" {
  with_server(() => {
    (ann, tablet) = set_up()
    define_type("upgrade", `{"replaces":{"install":"same_target","upgrade":"same_target"}}`)
    define_type("configure", `{"follows":{"install":"same_target"}}`)
    backlog = "upgrade maps, configure maps, upgrade maps"
    expect run_backlog(ann, tablet, backlog) == backlog
  })
}

fn define_locks() {
  define_type("unlock", `{}`)
  define_type("lock", `{"replaces":{"lock":"any_target"},"cancels":{"unlock":"any_target"}}`)
  define_type("unlock", `{"cancels":{"lock":"any_target"}}`)
}

test "a lock with no expiry isn't lost to one that expires on the device" {
  with_server(() => {
    (ann, tablet) = set_up()
    define_locks()
    (lasting, brief) = (send(ann, "lock"), send(ann, "lock", 1h))
    reply = tablet.post("/check-in", `{}`)
    expect steps_in(reply) == ["lock", "lock"]
    expect reply.text_at("steps.0.id") == lasting and reply.text_at("steps.1.id") == brief

    move_clock(2h)
    _ = report(tablet, lasting, "ran")
    _ = report(tablet, brief, "expired")
    expect status_of(lasting) == "ran" and status_of(brief) == "expired"
  })
}

test "a lock with no expiry isn't lost to an unlock that expires" {
  with_server(() => {
    (ann, tablet) = set_up()
    define_locks()
    _ = send(ann, "lock")
    _ = send(ann, "unlock", 1h)
    expect run_steps(tablet) == "lock, unlock"
  })
}

test "a step absorbs the commands that expire no later than it does" {
  with_server(() => {
    (ann, tablet) = set_up()
    (sooner, later) = (now() + 1h, now() + 2h)
    expiries: [Moment?; 3] =
      each([some(sooner), some(later), some(later)], [none, some(later), none])

    ids = expiries.map(expires_at => send_until(ann, "restart", expires_at))
    expect run_steps(tablet) == "restart" and status_of(ids[2]) == "ran"
    expect absorber_of(ids[0]) == ids[2] and absorber_of(ids[1]) == ids[2]
  })
}

test "an install vanishes with a removal that expires, unless the removal has to run" {
  with_server(() => {
    (ann, tablet) = set_up()
    expect run_backlog(ann, tablet, "install mail") == "install mail"
    (install, remove) = (send(ann, "install maps"), send(ann, "remove maps", 1h))
    expect run_steps(tablet) == ""
    expect absorber_of(install) == remove and absorber_of(remove) == install

    _ = send(ann, "install mail")
    _ = send(ann, "remove mail", 1h)
    expect run_steps(tablet) == "install mail, remove mail"
  })
}

test "a tablet restarts once, however often the check-in has to stop short" {
  with_server(() => {
    (ann, tablet) = set_up()
    define_type("configure", `{"follows":{"install":"same_target"}}`)
    restarts = ["a", "b", "c", "d", "e"].map(app => {
      _ = send_all(ann, "configure {app}, remove {app}, install {app}")
      send(ann, "restart")
    })

    expect run_steps(tablet)
      == "configure a, remove a | install a, configure b, remove b | "
        + "install b, configure c, remove c | install c, configure d, remove d | "
        + "install d, configure e, remove e | install e, restart"

    expect status_of(restarts[4]) == "ran"
    for id in restarts[..4] {
      expect absorber_of(id) == restarts[4]
      expect ann.get("/commands/{id}").text_at("absorbed_because") == "replaced"
    }
  })
}

test "an install and its removal vanish, though the check-in stops between them" {
  with_server(() => {
    (ann, tablet) = set_up()
    define_type("configure", `{"follows":{"install":"same_target"}}`)
    backlog = "install mail, configure maps, remove maps, install maps, remove mail"
    expect run_backlog(ann, tablet, backlog) == "configure maps, remove maps | install maps"
  })
}

test "an upgrade vanishes with a download that it cancels, but not with one that it replaces" {
  with_server(() => {
    (ann, tablet) = set_up()
    define_type("download", `{}`)
    (definition, steps) = each(
      (`{"cancels":{"download":"same_target"}}`, ""),
      (`{"replaces":{"download":"same_target"}}`, "upgrade maps"),
    )

    define_type("upgrade", definition)
    expect run_backlog(ann, tablet, "download maps, upgrade maps") == steps
  })
}
