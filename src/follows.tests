// The order of a device's steps. A command runs after one that it follows, even if the two aren't
// handed over together.
import server/scenarios { TestClient, move_clock }
import ./scenes {
  define_type, report, run_backlog, run_steps, send, send_all, set_up, status_of, steps_in,
  with_server, withdraw,
}

with scenarios

test "a command is moved behind those that it must follow, but not across a barrier" {
  with_server(() => {
    (ann, tablet) = set_up()
    define_type("restart", `{"follows":{"install":"any_target"}}`)
    _ = send_all(ann, "restart, install maps, reset, install mail")
    expect steps_in(tablet.post("/check-in", `{}`)) == ["install maps", "restart"]

    // New rules don't touch what has been delivered.
    define_type("restart", `{}`)
    expect run_steps(tablet) == "install maps, restart | reset | install mail"
  })
}

test "where `follows` would put an old removal after a newer install, the install waits" {
  with_server(() => {
    (ann, tablet) = set_up()
    define_type("backup", `{"follows":{"install":"any_target"}}`)
    define_type("remove", `{"cancels":{"install":"same_target"},"follows":{"backup":"any_target"}}`)
    expect run_backlog(ann, tablet, "remove maps, backup, install maps, restart")
      == "backup, remove maps | install maps, restart"
  })
}

test "a configure isn't carried past a removal, to the install after it" {
  with_server(() => {
    (ann, tablet) = set_up()
    define_type("configure", `{"follows":{"install":"same_target"}}`)
    expect run_backlog(ann, tablet, "install maps, configure maps, remove maps, install maps")
      == "install maps, configure maps, remove maps | install maps"
  })
}

test "a purge that replaces removals undoes an install, and keeps its order with one" {
  with_server(() => {
    (ann, tablet) = set_up()
    define_type("configure", `{}`)
    define_type(
      "purge",
      `{"replaces":{"remove":"same_target"},"cancels":{"configure":"same_target"},`
        + `"follows":{"backup":"any_target"}}`,
    )

    (backlog, steps) = each(
      ("purge maps, install maps, backup", "backup, purge maps, install maps"),
      ("install maps, configure maps, purge maps", "install maps, purge maps"),
    )

    expect run_backlog(ann, tablet, backlog) == steps
  })
}

test "a reconfigure that replaces configures needs its app as they do" {
  with_server(() => {
    (ann, tablet) = set_up()
    define_type("wifi", `{}`)
    define_type("install", `{"follows":{"wifi":"any_target"}}`)
    define_type("configure", `{"follows":{"install":"same_target"}}`)
    define_type("reconfigure", `{"replaces":{"configure":"same_target"}}`)
    (backlog, steps) = each(
      ("install a, configure a, reconfigure a, wifi", "wifi, install a, reconfigure a"),
      ("install a, reconfigure a, remove a", "install a, reconfigure a, remove a"),
    )

    expect run_backlog(ann, tablet, backlog) == steps
  })
}

test "a configure waits for the later install that would replace its own" {
  with_server(() => {
    (ann, tablet) = set_up()
    define_type("configure", `{"follows":{"install":"same_target"}}`)
    first = "install mail, configure mail, configure maps, remove maps"
    expect run_backlog(ann, tablet, "{first}, install maps, install mail")
      == "configure maps, remove maps | install maps, install mail, configure mail"
  })
}

test "a held-back sync is passed by vpn_off, unless that follows it" {
  with_server(() => {
    (ann, tablet) = set_up()
    define_type("vpn_on", `{}`)
    define_type("sync", `{"follows":{"vpn_on":"any_target","backup":"any_target"}}`)
    (follows, steps) = each(
      (`{}`, "vpn_on, vpn_off, backup, sync"),
      (`{"sync":"any_target"}`, "vpn_on, backup, sync, vpn_off"),
    )

    define_type("vpn_off", `{"cancels":{"vpn_on":"any_target"},"follows":` + follows + "}")
    expect run_backlog(ann, tablet, "vpn_on, sync, vpn_off, backup") == steps
  })
}

fn set_up_wipes() -> (TestClient, TestClient) {
  clients = set_up()
  for plain in ["install", "lock"] { define_type(plain, `{}`) }
  define_type("configure", `{"follows":{"install":"same_target"}}`)
  define_type("upgrade", `{"replaces":{"install":"same_target"}}`)
  define_type("reconfigure", `{"replaces":{"configure":"same_target"}}`)
  define_type("wipe", `{"follows":{"backup":"any_target"}}`)
  define_type("full_backup", `{"replaces":{"backup":"any_target"}}`)
  define_type("secure_wipe", `{"replaces":{"wipe":"any_target"}}`)
  define_type("unlock", `{"cancels":{"lock":"any_target"}}`)
  define_type("lock", `{"cancels":{"unlock":"any_target"}}`)
  clients
}

test "a need among other commands doesn't send a wipe before its backup" {
  with_server(() => {
    (ann, tablet) = set_up_wipes()
    backlog = "wipe, upload, install maps needs 1, remove maps, install maps, backup"
    expect run_backlog(ann, tablet, backlog) == "upload | install maps, backup, wipe"
  })
}

test "a need on one of two locks doesn't send a wipe before its backup" {
  with_server(() => {
    (ann, tablet) = set_up_wipes()
    expect run_backlog(ann, tablet, "wipe, lock, lock, unlock needs 2, backup")
      == "lock, lock | unlock, backup, wipe"
  })
}

test "a conflict over an app doesn't send a wipe before its backup" {
  with_server(() => {
    (ann, tablet) = set_up_wipes()
    expect run_backlog(ann, tablet, "wipe, configure maps, remove maps, install maps, backup")
      == "configure maps, remove maps | install maps, backup, wipe"
  })
}

test "a configure waits to see whether its install is removed" {
  with_server(() => {
    (ann, tablet) = set_up_wipes()
    ids = send_all(ann, "configure maps, install maps, upload, remove maps needs 2")
    expect steps_in(tablet.post("/check-in", `{}`)) == ["upload"]
    (outcome, removal, steps) = each(
      ("failed", "skipped", "install maps, configure maps"),
      ("ran", "withdrawn", "install maps, configure maps"),
      ("ran", "absorbed", "configure maps"),
    )

    if removal == "withdrawn" { expect withdraw(ann, ids[3]).status() == 200 }
    expect steps_in(report(tablet, ids[2], outcome)).join(", ") == steps
    expect status_of(ids[3]) == removal
  })
}

test "the install goes out first if the removal has to wait for the configure" {
  with_server(() => {
    (ann, tablet) = set_up_wipes()
    ids = send_all(ann, "configure maps, install maps, upload needs 0, remove maps needs 2")
    expect steps_in(tablet.post("/check-in", `{}`)) == ["install maps"]
    expect steps_in(report(tablet, ids[1], "ran")) == ["configure maps"]
    expect steps_in(report(tablet, ids[0], "ran")) == ["upload"]
    expect steps_in(report(tablet, ids[2], "failed")).is_empty() and status_of(ids[3]) == "skipped"
  })
}

test "a wipe runs after its backup, if the full backup that was to replace that is skipped" {
  with_server(() => {
    (ann, tablet) = set_up_wipes()
    ids = send_all(ann, "wipe, backup, upload, full_backup needs 2")
    expect steps_in(tablet.post("/check-in", `{}`)) == ["upload"]
    expect steps_in(report(tablet, ids[2], "failed")) == ["backup", "wipe"]
  })
}

test "a wipe doesn't wait for a backup that waits for it, or that no rule names" {
  with_server(() => {
    (ann, tablet) = set_up_wipes()
    (backlog, steps) = each(
      ("wipe, upload needs 0, backup needs 1", "wipe | upload | backup"),
      ("wipe, upload needs 0, upload, backup needs 2", "wipe | upload, upload | backup"),
      ("wipe, full_backup", "wipe, full_backup"),
    )

    expect run_backlog(ann, tablet, backlog) == steps
  })
}

test "two backups keep their order, even if only the first has to wait for the wipe" {
  with_server(() => {
    (ann, tablet) = set_up_wipes()
    expect run_backlog(ann, tablet, "wipe, backup needs 0, backup") == "wipe | backup, backup"
  })
}

test "a removal that vanishes doesn't keep an install behind its configure" {
  with_server(() => {
    (ann, tablet) = set_up_wipes()
    expect run_backlog(ann, tablet, "configure maps, install maps, remove maps, install maps")
      == "install maps, configure maps"
  })
}

test "a configure still runs if its install vanishes" {
  with_server(() => {
    (ann, tablet) = set_up_wipes()
    expect run_backlog(ann, tablet, "configure maps, install maps, remove maps") == "configure maps"
  })
}

test "a wipe still runs if its backup fails" {
  with_server(() => {
    (ann, tablet) = set_up_wipes()
    ids = send_all(ann, "wipe, backup")
    expect steps_in(tablet.post("/check-in", `{}`)) == ["backup", "wipe"]
    expect steps_in(report(tablet, ids[1], "failed")) == ["wipe"]
  })
}

test "a replacement keeps the place of a backup, or of a wipe" {
  with_server(() => {
    (ann, tablet) = set_up_wipes()
    (backlog, steps) = each(
      ("wipe, backup, full_backup", "full_backup, wipe"),
      ("wipe, secure_wipe, backup", "backup, secure_wipe"),
      ("wipe, secure_wipe, backup, full_backup", "full_backup, secure_wipe"),
      ("wipe, backup, full_backup, install maps", "full_backup, wipe, install maps"),
      ("configure maps, reconfigure maps, install maps", "install maps, reconfigure maps"),
    )

    expect run_backlog(ann, tablet, backlog) == steps
  })
}

test "a replacement keeps the place of a backup and of a wipe across handovers" {
  with_server(() => {
    (ann, tablet) = set_up_wipes()
    conflict = "configure maps, remove maps, install maps"
    expect run_backlog(ann, tablet, "wipe, secure_wipe, {conflict}, backup, full_backup")
      == "configure maps, remove maps | install maps, full_backup, secure_wipe"
  })
}

test "a replaced command runs after all, if its replacement has to wait for its follower" {
  with_server(() => {
    (ann, tablet) = set_up_wipes()
    (backlog, steps) = each(
      ("wipe, backup, full_backup needs 0", "backup, wipe | full_backup"),
      ("configure maps, install maps, upgrade maps", "install maps, configure maps | upgrade maps"),
    )

    expect run_backlog(ann, tablet, backlog) == steps
  })
}

test "a replacement doesn't wait for a backup that needs it" {
  with_server(() => {
    (ann, tablet) = set_up_wipes()
    expect run_backlog(ann, tablet, "wipe, secure_wipe, backup needs 1") == "secure_wipe | backup"
  })
}

test "a wipe that waits for its backup goes out once that's skipped or withdrawn" {
  with_server(() => {
    (ann, tablet) = set_up_wipes()
    ids = send_all(ann, "wipe, upload, backup needs 1")
    expect steps_in(tablet.post("/check-in", `{}`)) == ["upload"]
    (outcome, backup) = each(("failed", "skipped"), ("ran", "withdrawn"))
    if backup == "withdrawn" { expect withdraw(ann, ids[2]).status() == 200 }
    expect steps_in(report(tablet, ids[1], outcome)) == ["wipe"] and status_of(ids[2]) == backup
  })
}

test "a wipe can expire while it waits for its backup" {
  with_server(() => {
    (ann, tablet) = set_up_wipes()
    wipe = send(ann, "wipe", 1h)
    upload = send_all(ann, "upload, backup needs 0")[0]
    expect steps_in(tablet.post("/check-in", `{}`)) == ["upload"]
    move_clock(1h)
    expect steps_in(report(tablet, upload, "ran")) == ["backup"] and status_of(wipe) == "expired"
  })
}

test "a wipe stops waiting for its backup if its type is redefined with no rules" {
  with_server(() => {
    (ann, tablet) = set_up_wipes()
    ids = send_all(ann, "wipe, upload, backup needs 1")
    expect steps_in(tablet.post("/check-in", `{}`)) == ["upload"]
    define_type("wipe", `{}`)
    expect steps_in(report(tablet, ids[1], "ran")) == ["wipe", "backup"]
  })
}
