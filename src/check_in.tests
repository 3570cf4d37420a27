import json { Json }
import server/scenarios { kill, move_clock, start, wait }
import ./scenes {
  absorber_of, add_device, define_type, administrator, report, now, run_backlog, run_steps, send,
  send_all, send_until, set_up, status_of, steps_in, with_server,
}

with scenarios

test "a device gets its commands in order, and senders see how each ended" {
  with_server(() => {
    (ann, tablet) = set_up()
    (maps, mail) = (send(ann, "install maps"), send(ann, "install mail"))
    expect steps_in(tablet.post("/check-in", `{}`)) == ["install maps", "install mail"]
    expect status_of(maps) == "delivered"

    _ = report(tablet, maps, "ran")
    failure = `{"results":[{"outcome":"failed","detail":"no space","id":"` + mail + `"}]}`
    expect tablet.post("/check-in", failure).body == `{"steps":[],"more":false,"refused":[]}`
    expect status_of(maps) == "ran" and status_of(mail) == "failed"
    expect ann.get("/commands?status=failed").text_at("items.0.detail") == "no space"
  })
}

test "steps are sent again, and nothing new is, until the device has reported on them" {
  with_server(() => {
    (ann, tablet) = set_up()
    (maps, mail) = (send(ann, "install maps"), send(ann, "install mail"))
    first = tablet.post("/check-in", `{}`)
    _ = send(ann, "restart")
    kill()
    start([])

    again = tablet.post("/check-in", `{}`)
    expect again.json_at("steps") == first.json_at("steps") and again.json_at("more") == "true"
    expect steps_in(report(tablet, maps, "ran")) == ["install mail"]
    expect steps_in(report(tablet, mail, "failed")) == ["restart"]
  })
}

test "a barrier is handed over alone, between the commands on either side" {
  with_server(() => {
    (ann, tablet) = set_up()
    expect run_backlog(ann, tablet, "restart, reset, reset, restart")
      == "restart | reset | reset | restart"
  })
}

test "nothing passes a barrier, or a step before one, until the device has reported on it" {
  with_server(() => {
    (ann, tablet) = set_up()
    ids = send_all(ann, "install maps, install mail, reset, restart")
    _ = tablet.post("/check-in", `{}`)
    expect steps_in(report(tablet, ids[1], "ran")) == ["install maps"]
    expect steps_in(report(tablet, ids[0], "failed")) == ["reset"]
    expect steps_in(tablet.post("/check-in", `{}`)) == ["reset"] and status_of(ids[3]) == "queued"
    expect steps_in(report(tablet, ids[2], "failed")) == ["restart"]
  })
}

test "a result may be repeated, but not changed, early or for another device" {
  with_server(() => {
    (ann, tablet) = set_up()
    (restart, reset) = (send(ann, "restart"), send(ann, "reset"))
    phone = add_device("phone")
    expect steps_in(phone.post("/check-in", `{}`)).is_empty()
    _ = tablet.post("/check-in", `{}`)

    expect report(phone, restart, "ran").text_at("refused.0.reason") == "unknown_command"
    expect report(tablet, "nothing", "ran").text_at("refused.0.reason") == "unknown_command"
    expect report(tablet, reset, "ran").text_at("refused.0.reason") == "not_delivered"
    for _ in 0..2 {
      expect report(tablet, restart, "ran").int_at("refused.size") == 0
    }

    expect report(tablet, restart, "failed").text_at("refused.0.reason") == "already_reported"
    expect status_of(restart) == "ran" and status_of(reset) == "delivered"
  })
}

test "a long error message doesn't hold up a device's results, or its next steps" {
  with_server(() => {
    (ann, tablet) = set_up()
    id = send(ann, "install maps")
    _ = tablet.post("/check-in", `{}`)
    _ = send(ann, "reset")
    failure = `{"results":[{"outcome":"failed","id":"` + id + `","detail":"` + "x".repeat(501)
    reply = tablet.post("/check-in", failure + `"}]}`)
    expect reply.status() == 200 and steps_in(reply) == ["reset"]
    expect ann.get("/commands/{id}").text_at("detail") == "x".repeat(500)
  })
}

// The detail is `words`, as many times over as it says.
data Said { outcome: Outcome, words: Text, times: u8 }
data SentResult is Json { id: Text, outcome: Outcome, detail: Text }

test "whatever a device says of one step, its other results are saved" (first: Said, second: Said) {
  with_server(() => {
    (ann, tablet) = set_up()
    ids = [send(ann, "install maps"), send(ann, "install mail", 1h)]
    _ = tablet.post("/check-in", `{}`)
    results = List.filled_by(2, at => {
      said = if at == 0 { first } else { second }
      SentResult { id: ids[at], outcome: said.outcome, detail: said.words.repeat(said.times) }
    })

    reply = tablet.post("/check-in", json.object().put("results", results).finish())
    expect reply.status() == 200

    // The first step has no expiry, so it can't have expired.
    refused_count = if first.outcome is :expired { 1 } else { 0 }
    expect reply.int_at("refused.size") == refused_count
    for sent in results[refused_count..] {
      shown = ann.get("/commands/{sent.id}")
      expect shown.text_at("status") == sent.outcome.name
      expect shown.text_at("detail") == sent.detail.first_bytes(500)
    }
  })
}

test "only a device checks in" {
  with_server(() => {
    (ann, _) = set_up()
    expect ann.post("/check-in", `{}`).status() == 403
    expect administrator().post("/check-in", `{}`).status() == 403
  })
}

test "an expired command isn't delivered, even before the background job has noticed" {
  with_server(() => {
    (ann, tablet) = set_up()
    maps = send(ann, "install maps", 1h)
    _ = send(ann, "install mail", 2h)
    move_clock(1h)
    expect run_steps(tablet) == "install mail" and status_of(maps) == "expired"
  })
}

test "once a command is delivered, only its device can call it expired" {
  with_server(() => {
    (ann, tablet) = set_up()
    (maps, mail) = (send(ann, "install maps", 1m), send(ann, "install mail"))
    steps = tablet.post("/check-in", `{}`).json_at("steps")
    expect steps.contains("expires_at")
    wait(2m)
    expect tablet.post("/check-in", `{}`).json_at("steps") == steps

    expect report(tablet, mail, "expired").text_at("refused.0.reason") == "has_no_expiry"
    _ = report(tablet, maps, "expired")
    expect status_of(maps) == "expired" and status_of(mail) == "delivered"
  })
}

test "five restarts become one, which the others name" {
  with_server(() => {
    (ann, tablet) = set_up()
    ids = List.filled_by(5, _ => send(ann, "restart"))
    expect run_steps(tablet) == "restart" and status_of(ids[4]) == "ran"
    for id in ids[..4] {
      shown = ann.get("/commands/{id}")
      expect shown.text_at("status") == "absorbed" and shown.text_at("absorbed_by") == ids[4]
      expect shown.text_at("absorbed_because") == "replaced"
    }
  })
}

test "nothing is combined across a barrier, even one that has expired" {
  with_server(() => {
    (ann, tablet) = set_up()
    _ = send_all(ann, "restart, restart")
    _ = send(ann, "reset", 1m)
    _ = send_all(ann, "restart, restart")
    move_clock(1m)
    expect run_steps(tablet) == "restart | restart"
  })
}

test "a command that has expired absorbs nothing" {
  with_server(() => {
    (ann, tablet) = set_up()
    (lasting, brief) = (send(ann, "restart"), send(ann, "restart", 1m))
    move_clock(1m)
    expect run_steps(tablet) == "restart"
    expect status_of(lasting) == "ran" and status_of(brief) == "expired"
  })
}

test "an install and its removal absorb each other, and the next barrier is handed over" {
  with_server(() => {
    (ann, tablet) = set_up()
    (install, remove) = (send(ann, "install maps"), send(ann, "remove maps"))
    _ = send(ann, "reset")
    expect run_steps(tablet) == "reset"

    for (id, other, reason) in [
      (copy install, copy remove, "canceled"),
      (copy remove, copy install, "nothing_left_to_undo"),
    ] {
      shown = ann.get("/commands/{id}")
      expect shown.text_at("absorbed_by") == other and shown.text_at("absorbed_because") == reason
    }
  })
}

test "a removal still runs if the device was ever handed the app" {
  with_server(() => {
    (ann, tablet) = set_up()
    first = send(ann, "install maps")
    _ = tablet.post("/check-in", `{}`)
    _ = send_all(ann, "install maps, install mail, remove maps, remove mail")

    expect steps_in(report(tablet, first, each("ran", "failed"))) == ["remove maps"]
  })
}

test "so it does after an upgrade that ran in an install's place" {
  with_server(() => {
    (ann, tablet) = set_up()
    define_type("upgrade", `{"replaces":{"install":"same_target"}}`)
    expect run_backlog(ann, tablet, "install maps, upgrade maps") == "upgrade maps"

    expect run_backlog(ann, tablet, "install maps, install mail, remove maps, remove mail")
      == "remove maps"
  })
}

test "so does a command that cancels the installs of any app" {
  with_server(() => {
    (ann, tablet) = set_up()
    define_type("remove_all", `{"cancels":{"install":"any_target"}}`)
    expect run_backlog(ann, tablet, "install maps, remove_all, reset, install mail")
      == "reset | install mail"

    expect run_backlog(ann, tablet, "install maps, remove_all") == "remove_all"
  })
}

test "of a lock and an unlock that cancel each other, the later one runs" {
  with_server(() => {
    (ann, tablet) = set_up()
    define_type("lock", `{}`)
    define_type("unlock", `{"cancels":{"lock":"any_target"}}`)
    define_type("lock", `{"cancels":{"unlock":"any_target"}}`)
    (unlock, lock) = (send(ann, "unlock"), send(ann, "lock"))
    expect run_steps(tablet) == "lock"
    expect ann.get("/commands/{unlock}").text_at("absorbed_by") == lock
  })
}

test "so does a command that stands in for the lock" {
  with_server(() => {
    (ann, tablet) = set_up()
    define_type("lock", `{}`)
    define_type("unlock", `{"cancels":{"lock":"any_target"}}`)
    define_type("lost_mode", `{"replaces":{"lock":"any_target"},"cancels":{"unlock":"any_target"}}`)
    expect run_backlog(ann, tablet, "unlock, lost_mode") == "lost_mode"
  })
}

test "a command is moved behind those that it must follow, but not across a barrier" {
  with_server(() => {
    (ann, tablet) = set_up()
    define_type("restart", `{"follows":{"install":"any_target"}}`)
    _ = send_all(ann, "restart, install maps, reset, install mail")
    expect steps_in(tablet.post("/check-in", `{}`)) == ["install maps", "restart"]

    // New rules don't touch what has been delivered.
    define_type("restart", `{}`)
    expect run_steps(tablet) == "install maps, restart | reset | install mail"
  })
}

test "where `follows` would put an old removal after a newer install, the install waits" {
  with_server(() => {
    (ann, tablet) = set_up()
    define_type("backup", `{"follows":{"install":"any_target"}}`)
    define_type("remove", `{"cancels":{"install":"same_target"},"follows":{"backup":"any_target"}}`)
    expect run_backlog(ann, tablet, "remove maps, backup, install maps, restart")
      == "backup, remove maps | install maps, restart"
  })
}

test "a configure isn't carried past a removal, to the install after it" {
  with_server(() => {
    (ann, tablet) = set_up()
    define_type("configure", `{"follows":{"install":"same_target"}}`)
    expect run_backlog(ann, tablet, "install maps, configure maps, remove maps, install maps")
      == "install maps, configure maps, remove maps | install maps"
  })
}

test "an upgrade stays for a configure that needs its app, as an install would" {
  with_server(() => {
    (ann, tablet) = set_up()
    define_type("upgrade", `{"replaces":{"install":"same_target","upgrade":"same_target"}}`)
    define_type("configure", `{"follows":{"install":"same_target"}}`)
    backlog = "upgrade maps, configure maps, upgrade maps"
    expect run_backlog(ann, tablet, backlog) == backlog
  })
}

test "a purge that replaces removals undoes an install, and keeps its order with one" {
  with_server(() => {
    (ann, tablet) = set_up()
    define_type("configure", `{}`)
    define_type(
      "purge",
      `{"replaces":{"remove":"same_target"},"cancels":{"configure":"same_target"},`
        + `"follows":{"backup":"any_target"}}`,
    )

    (backlog, steps) = each(
      ("purge maps, install maps, backup", "backup, purge maps, install maps"),
      ("install maps, configure maps, purge maps", "install maps, purge maps"),
    )

    expect run_backlog(ann, tablet, backlog) == steps
  })
}

test "a reconfigure that replaces configures needs its app as they do" {
  with_server(() => {
    (ann, tablet) = set_up()
    define_type("wifi", `{}`)
    define_type("install", `{"follows":{"wifi":"any_target"}}`)
    define_type("configure", `{"follows":{"install":"same_target"}}`)
    define_type("reconfigure", `{"replaces":{"configure":"same_target"}}`)
    (backlog, steps) = each(
      ("install a, configure a, reconfigure a, wifi", "wifi, install a, reconfigure a"),
      ("install a, reconfigure a, remove a", "install a, reconfigure a, remove a"),
    )

    expect run_backlog(ann, tablet, backlog) == steps
  })
}

fn define_locks() {
  define_type("unlock", `{}`)
  define_type("lock", `{"replaces":{"lock":"any_target"},"cancels":{"unlock":"any_target"}}`)
  define_type("unlock", `{"cancels":{"lock":"any_target"}}`)
}

test "a lock with no expiry isn't lost to one that expires on the device" {
  with_server(() => {
    (ann, tablet) = set_up()
    define_locks()
    (lasting, brief) = (send(ann, "lock"), send(ann, "lock", 1h))
    reply = tablet.post("/check-in", `{}`)
    expect steps_in(reply) == ["lock", "lock"]
    expect reply.text_at("steps.0.id") == lasting and reply.text_at("steps.1.id") == brief

    move_clock(2h)
    _ = report(tablet, lasting, "ran")
    _ = report(tablet, brief, "expired")
    expect status_of(lasting) == "ran" and status_of(brief) == "expired"
  })
}

test "nor to an unlock that expires" {
  with_server(() => {
    (ann, tablet) = set_up()
    define_locks()
    _ = send(ann, "lock")
    _ = send(ann, "unlock", 1h)
    expect run_steps(tablet) == "lock, unlock"
  })
}

test "a step absorbs the commands that expire no later than it does" {
  with_server(() => {
    (ann, tablet) = set_up()
    (sooner, later) = (now() + 1h, now() + 2h)
    expiries: [Moment?; 3] =
      each([some(sooner), some(later), some(later)], [none, some(later), none])

    ids = expiries.map(expires_at => send_until(ann, "restart", expires_at))
    expect run_steps(tablet) == "restart" and status_of(ids[2]) == "ran"
    expect absorber_of(ids[0]) == ids[2] and absorber_of(ids[1]) == ids[2]
  })
}

test "an install vanishes with a removal that expires, unless the removal has to run" {
  with_server(() => {
    (ann, tablet) = set_up()
    expect run_backlog(ann, tablet, "install mail") == "install mail"
    (install, remove) = (send(ann, "install maps"), send(ann, "remove maps", 1h))
    expect run_steps(tablet) == ""
    expect absorber_of(install) == remove and absorber_of(remove) == install

    _ = send(ann, "install mail")
    _ = send(ann, "remove mail", 1h)
    expect run_steps(tablet) == "install mail, remove mail"
  })
}

test "a tablet restarts once, however often the check-in has to stop short" {
  with_server(() => {
    (ann, tablet) = set_up()
    define_type("configure", `{"follows":{"install":"same_target"}}`)
    restarts = ["a", "b", "c", "d", "e"].map(app => {
      _ = send_all(ann, "configure {app}, remove {app}, install {app}")
      send(ann, "restart")
    })

    expect run_steps(tablet)
      == "configure a, remove a | install a, configure b, remove b | "
        + "install b, configure c, remove c | install c, configure d, remove d | "
        + "install d, configure e, remove e | install e, restart"

    expect status_of(restarts[4]) == "ran"
    for id in restarts[..4] {
      expect absorber_of(id) == restarts[4]
      expect ann.get("/commands/{id}").text_at("absorbed_because") == "replaced"
    }
  })
}

test "a configure waits for the later install that would replace its own" {
  with_server(() => {
    (ann, tablet) = set_up()
    define_type("configure", `{"follows":{"install":"same_target"}}`)
    first = "install mail, configure mail, configure maps, remove maps"
    expect run_backlog(ann, tablet, "{first}, install maps, install mail")
      == "configure maps, remove maps | install maps, install mail, configure mail"
  })
}

test "an install and its removal vanish, though the check-in stops between them" {
  with_server(() => {
    (ann, tablet) = set_up()
    define_type("configure", `{"follows":{"install":"same_target"}}`)
    backlog = "install mail, configure maps, remove maps, install maps, remove mail"
    expect run_backlog(ann, tablet, backlog) == "configure maps, remove maps | install maps"
  })
}

test "a held-back sync is passed by vpn_off, unless that follows it" {
  with_server(() => {
    (ann, tablet) = set_up()
    define_type("vpn_on", `{}`)
    define_type("sync", `{"follows":{"vpn_on":"any_target","backup":"any_target"}}`)
    (follows, steps) = each(
      (`{}`, "vpn_on, vpn_off, backup, sync"),
      (`{"sync":"any_target"}`, "vpn_on, backup, sync, vpn_off"),
    )

    define_type("vpn_off", `{"cancels":{"vpn_on":"any_target"},"follows":` + follows + "}")
    expect run_backlog(ann, tablet, "vpn_on, sync, vpn_off, backup") == steps
  })
}

test "an upgrade vanishes with a download that it cancels, but not with one that it replaces" {
  with_server(() => {
    (ann, tablet) = set_up()
    define_type("download", `{}`)
    (definition, steps) = each(
      (`{"cancels":{"download":"same_target"}}`, ""),
      (`{"replaces":{"download":"same_target"}}`, "upgrade maps"),
    )

    define_type("upgrade", definition)
    expect run_backlog(ann, tablet, "download maps, upgrade maps") == steps
  })
}
