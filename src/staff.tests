import server/scenarios
import ./scenes {
  add_staff, administrator, ids_in, named, send_all, set_up, steps_in, with_server, withdraw,
}

with scenarios

test "a member of staff has access until they're removed" {
  with_server(() => {
    ann = add_staff("ann")
    expect administrator().post("/staff", named("ann")).status() == 409
    expect administrator().get("/staff").json_at("items") == `["ann"]`
    expect ann.get("/devices").status() == 200

    expect administrator().delete("/staff/ann").status() == 204
    expect ann.get("/devices").status() == 401
    expect administrator().delete("/staff/ann").status() == 404
  })
}

test "only an administrator manages staff" {
  with_server(() => {
    ann = add_staff("ann")
    expect ann.post("/staff", named("bo")).status() == 403
    expect ann.delete("/staff/ann").status() == 403
    expect ann.get("/staff").status() == 403
  })
}

test "a removed member's commands stay, and pass to whoever is given that name" {
  with_server(() => {
    (_, tablet) = set_up()
    ids = send_all(add_staff("bob"), "upload, reset")
    expect administrator().delete("/staff/bob").status() == 204
    expect steps_in(tablet.post("/check-in", `{}`)) == ["upload"]

    new_bob = add_staff("bob")
    expect ids_in(new_bob.get("/commands")) == ids
    expect withdraw(new_bob, ids[1]).text_at("withdrawn_by") == "staff:bob"
  })
}
