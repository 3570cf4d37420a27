import server/scenarios { Reply, TestClient, move_clock }
import ./scenes {
  add_device, add_staff, define_type, report, run_steps, send, set_up, try_send, with_server,
}

with scenarios

fn set_up_backups() -> (TestClient, TestClient) {
  clients = set_up()
  define_type("backup", `{"replaces":{"backup":"any_target"}}`)
  define_type("inventory", `{"follows":{"install":"any_target"}}`)
  define_type("upload", `{}`)
  clients
}

fn refusal_in(reply: Reply) -> Text { "{reply.status()} {reply.text_at("error")}" }

test "staff see what each command needs, and a device doesn't" {
  with_server(() => {
    (ann, tablet) = set_up_backups()
    backup = send(add_staff("bo"), "backup")
    expect ann.get("/commands/{backup}").json_at("needs") == "[]"
    expect run_steps(tablet) == "backup"

    // A need that has run already holds nothing up.
    queued = try_send(ann, "reset", List.filled(11, backup))
    expect queued.json_at("needs") == "[\"{backup}\"]"
    expect ann.get("/commands").json_at("items.0") == queued.body
    reply = tablet.post("/check-in", `{}`)
    expect reply.text_at("steps.0.type") == "reset" and not reply.contains("need")
  })
}

test "a command may need ten others, but not eleven" {
  with_server(() => {
    (ann, _) = set_up_backups()
    ids = List.filled_by(11, _ => send(ann, "upload"))
    expect try_send(ann, "reset", ids).status() == 400
    expect try_send(ann, "reset", ids[1..] + ids[1..]).int_at("needs.size") == 10
    expect ann.get("/commands").int_at("items.size") == 12
  })
}

test "a need that could never be met is refused, and nothing is queued" {
  with_server(() => {
    (ann, tablet) = set_up_backups()
    _ = add_device("phone")
    elsewhere = ann.post("/devices/phone/commands", `{"type":"backup"}`).text_at("id")
    (absorbed, failed) = (send(ann, "backup"), send(ann, "backup"))
    _ = tablet.post("/check-in", `{}`)
    _ = report(tablet, failed, "failed")
    (expired, good) = (send(ann, "upload", 1m), send(ann, "upload"))
    move_clock(1m)

    for need in [expired, absorbed, copy failed] {
      expect refusal_in(try_send(ann, "reset", [copy good, need])) == "409 need_not_met"
    }

    for need in [elsewhere, "nothing", "", "x".repeat(10_000)] {
      expect refusal_in(try_send(ann, "reset", [copy failed, need])) == "422 unknown_need"
    }

    expect ann.get("/commands").int_at("items.size") == 5
  })
}
