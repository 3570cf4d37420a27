import server/scenarios { wait }
import ./scenes {
  add_device, add_staff, administrator, ids_in, send, send_all, set_up, status_of, try_send,
  with_server,
}

with scenarios

test "a queued command is shown as it was sent" {
  with_server(() => {
    (ann, _) = set_up()
    payload = `{"version":1.10,"size":123456789012345678901234567890}`
    body = `{"type":"install","target":"maps","payload":` + payload + "}"
    queued = ann.post("/devices/tablet/commands", body)
    expect queued.status() == 201 and queued.body.contains(payload)
    expect queued.text_at("status") == "queued" and queued.text_at("sender") == "staff:ann"
    expect ann.get("/commands/{queued.text_at("id")}").body == queued.body
    expect ann.get("/commands/nothing").status() == 404
  })
}

test "a command is refused if it couldn't be delivered as meant" {
  with_server(() => {
    (ann, _) = set_up()
    expect ann.post("/devices/phone/commands", `{"type":"restart"}`).status() == 404

    with_payload = `{"type":"restart","payload":`
    for (body, code) in [
      (copy `{"type":"explode"}`, "unknown_type"),
      (copy `{"type":"install"}`, "target_needed"),
      (copy `{"type":"restart","expires_at":"2027-03-01T09:00:00Z"}`, "already_expired"),
      (copy `{"type":"restart","expires_at":"9999-12-31T23:59:59-01:00"}`, "bad_request"),
      (with_payload + json.quote("a".repeat(8_191)) + "}", "payload_too_large"),
      (with_payload + "[".repeat(33) + "]".repeat(33) + "}", "payload_too_large"),
    ] {
      expect ann.post("/devices/tablet/commands", body).text_at("error") == code
    }

    expect ann.get("/commands").int_at("items.size") == 0
  })
}

test "commands are listed by device and by sender, oldest first" {
  with_server(() => {
    (ann, _) = set_up()
    _ = add_device("phone")
    (first, second) = (send(ann, "restart"), send(add_staff("bo"), "restart"))
    third = ann.post("/devices/phone/commands", `{"type":"restart"}`).text_at("id")

    expect ids_in(ann.get("/commands")) == [copy first, third]
    expect ids_in(administrator().get("/devices/tablet/commands?status=queued")) == [first, second]
    expect ann.get("/commands?status=lost").status() == 400
    expect ann.get("/devices/watch/commands").status() == 404
  })
}

test "a device's commands with one status are listed a page at a time" {
  with_server(() => {
    (ann, _) = set_up()
    ids = send_all(ann, "upload, upload, upload, upload")
    expect scenes.withdraw(ann, ids[1]).status() == 200

    queued = "/devices/tablet/commands?status=queued"
    first = ann.get("{queued}&limit=2")
    expect ids_in(first) == [copy ids[0], copy ids[2]]
    last = ann.get("{queued}&limit=2&from={first.text_at("next")}")
    expect ids_in(last) == ids[3..] and not last.body.contains("next")
    expect ann.get("{queued}&limit=2&from=nonsense").body == first.body

    expect ann.get("{queued}&limit=200").status() == 200
    expect ann.get("{queued}&limit={each(0, 201)}").status() == 400
  })
}

test "a target may have 255 bytes, however few characters that is" {
  with_server(() => {
    (ann, _) = set_up()
    expect try_send(ann, "upload " + "é".repeat(127) + "x", []).status() == 201
    expect try_send(ann, "upload " + "é".repeat(128), []).status() == 400
  })
}

test "a device can't queue or read commands" {
  with_server(() => {
    (ann, tablet) = set_up()
    id = send(ann, "restart")
    expect tablet.post("/devices/tablet/commands", `{"type":"restart"}`).status() == 403
    expect tablet.get(each("/commands", "/commands/{id}", "/devices/tablet/commands")).status()
      == 403
  })
}

test "a sender sees a command expire while its device is away" {
  with_server(() => {
    (ann, _) = set_up()
    (soon, late) = (send(ann, "restart", 1m), send(ann, "restart", 24h * 365 * 7_000))
    wait(58s)
    expect status_of(soon) == "queued"
    wait(4s)
    expect status_of(soon) == "expired" and status_of(late) == "queued"
  })
}
